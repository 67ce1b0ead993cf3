// The example in README.md, step by step. If this has to change, so does that.
import test_tabs { css, open_tab, wait }
import ./playing { stops_shown, text_of, warning }
import ./saves { save_text }

test "the README's example flight goes as it says" with test_tabs {
  set_time_limit(120s)
  tab = open_tab("/")
  save_text(tab, `{"shuffle":{"fresh":4},"moves":[],"earlier_best":0}`, is_heard: false)
  tab.reload()
  tab.set_frame_rate(10)

  tab.click(css("h1"))
  for name in ["Flora, 3 t", "Coco, 2 t"] {
    tab.press("d")
    expect text_of(tab, ".narration").starts_with(name)
    tab.press("left")
  }

  expect text_of(tab, ".verdict").starts_with(warning)
  expect text_of(tab, ".verdict").ends_with("2 peanuts could fix it.")

  tab.press("c")
  for label in ["Coco, 2 t, for Coral", "Pay and coax"] { tab.click(label) }
  expect tab.texts(css(".pouch, .tag")) == ["1", "3 t", "2 t"]

  tab.press("d")
  expect text_of(tab, ".narration").starts_with("Ludwig, 5 t")
  tab.press("right")
  expect text_of(tab, ".verdict").starts_with("A different order stays balanced.")

  tab.drag(css(".place b", text: "Luna"), css(".place b", text: "Fern"))
  wait(1s)
  expect stops_shown(tab) == ["Luna", "Fern", "Coral"]
  expect text_of(tab, ".verdict") == "Balanced all the way."

  tab.press("t")
  wait(10s)
  expect tab.texts(css(".purse, .pouch, .planner h2")) == ["30 coins", "4", "Flight 2 of 4"]
}
