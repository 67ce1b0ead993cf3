// Steps and questions about the saved game. A page hears a test's save as another tab's.
import json
import test_tabs { BrowserTab }
import ./story { Story }

// Players' games are kept under this key, so the tests spell it apart from the code.
const storage_key = "two-talons"

pub fn save_text(tab: BrowserTab, text: Str?, is_heard: Bool = true) {
  tab.store(:local, storage_key, text, is_heard: is_heard)
}

pub fn save_story(tab: BrowserTab, story: Story) { save_text(tab, json.encode(story)) }

// A tab that's frozen, or in the back/forward cache, misses another tab's save like this.
pub fn save_unheard(tab: BrowserTab, newer: Story) {
  save_text(tab, json.encode(newer), is_heard: false)
}

pub fn saved_text(tab: BrowserTab) -> Text {
  tab.stored(:local, storage_key) else panic("nothing has been saved")
}

pub fn saved_story(tab: BrowserTab) -> Story { json.decode<Story>(saved_text(tab)) }

pub fn expect_saved(tab: BrowserTab, story: Story) { expect saved_text(tab) == json.encode(story) }
