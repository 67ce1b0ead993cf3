// Steps and questions that the page tests share.
import test_tabs { BrowserTab, css }

// The text of the one element that matches.
pub fn text_of(tab: BrowserTab, selector: Str) -> Text {
  [text] = tab.texts(css(selector)) else panic("{selector} doesn't match exactly one element")
  text
}
