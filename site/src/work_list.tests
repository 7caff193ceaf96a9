import test_tabs { BrowserTab, css }
import ./page_helpers { open_shot, press_keys, selected }

with test_tabs

fn listed(tab: BrowserTab, layer: Str) -> List<Text> {
  tab.texts(css("[aria-label='{layer} drawings'] li"))
}

fn counts(tab: BrowserTab) -> List<Text> { tab.texts(css(".work-list .segmented button")) }

test "a reused drawing is listed once, and each layer has its own numbers" {
  tab = open_shot(8, ["10 2 . 10 x 2 10", ". . . . . . . 2"])
  expect listed(tab, "Mouth") == ["2 3 frames", "10 4 frames"]
  expect listed(tab, "Body") == ["2 1 frame"]
  expect counts(tab) == ["3 to make", "0 made"]
  expect tab.attribute("Find Mouth 2", "data-tip") == "Used 2 times, from frame 2"
  tab.click("Find Body 2")
  expect selected(tab) == "Body · frame 8"
}

test "a drawing that's ticked off stays made when it's used again" {
  tab = open_shot(8, ["1 2", "1"])
  tab.click("Mouth 1 is made")
  tab.click(css("#cell-4-1"))
  press_keys(tab, "1 enter")
  expect counts(tab) == ["2 to make", "1 made"]
  expect listed(tab, "Mouth") == ["2 3 frames"] and listed(tab, "Body") == ["1 8 frames"]
  tab.click("1 made")
  expect listed(tab, "Mouth") == ["1 5 frames"]
  tab.press_in("Mouth 1 is made", "space")
  expect counts(tab) == ["3 to make", "0 made"] and tab.is_visible("Play")
}

test "a number that's rubbed out and used afresh keeps its tick" {
  tab = open_shot(8, ["1"])
  tab.click("Mouth 1 is made")
  tab.press("delete")
  expect counts(tab) == ["0 to make", "0 made"]
  press_keys(tab, "1 enter")
  expect counts(tab) == ["0 to make", "1 made"]
}

test "a tick is for one layer's drawing, and not for another's with that number" {
  tab = open_shot(8, ["1", "1"])
  tab.click("Body 1 is made")
  expect listed(tab, "Mouth") == ["1 8 frames"] and listed(tab, "Body").is_empty()
}

test "the list says when it's empty, and when it's finished" {
  tab = open_shot(8, [])
  expect tab.has_text(css(".work-list"), "Type drawing numbers on the sheet")
  press_keys(tab, "1 enter")
  tab.click("Mouth 1 is made")
  expect tab.is_visible("Every drawing is made. That's a wrap!")
}
