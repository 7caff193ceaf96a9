import test_tabs { BrowserTab, css }
import ./page_helpers { cell, open_shot, press_keys }

with test_tabs

const stage = css("#stage")

fn draw_line(tab: BrowserTab, y: F64) {
  tab.point_at(stage, 100.0, y)
  tab.pointer_down()
  tab.point_at(stage, 300.0, y)
  tab.pointer_up()
}

fn shown(tab: BrowserTab, kind: Str) -> Text? {
  target = css("#stage .{kind}")
  if tab.count(target) == 0 { none } else { tab.attribute(target, "d") }
}

test "a sketch takes its card's place, wherever that drawing is used" {
  tab = open_shot(4, ["1 2 1"])
  draw_line(tab, 50.0)
  expect tab.is_disabled("Undo")
  tab.click("Sketch")
  draw_line(tab, 100.0)
  tab.reload()
  tab.click(cell(1, 2))
  expect shown(tab, "current") is none and tab.count(css(".stand-in")) == 1
  tab.click(cell(1, 3))
  expect shown(tab, "current") == "M100 100L300 100" and tab.count(css(".stand-in")) == 0
}

test "each stroke is a step to undo, and so is Wipe" {
  tab = open_shot(4, ["1"])
  tab.press("s")
  draw_line(tab, 100.0)
  draw_line(tab, 200.0)
  tab.click("Wipe")
  expect shown(tab, "current") is none
  tab.press("ctrl+z")
  expect shown(tab, "current") == "M100 100L300 100M100 200L300 200"
  tab.press("ctrl+z")
  expect shown(tab, "current") == "M100 100L300 100"
}

test "a stroke and Wipe are for the cursor's layer alone" {
  tab = open_shot(4, ["1 x", "1"])
  tab.press("s")
  draw_line(tab, 100.0)
  tab.click(cell(2, 2))
  draw_line(tab, 200.0)
  expect shown(tab, "current") == "M100 200L300 200"
  tab.click("Wipe")
  expect shown(tab, "current") is none
  tab.click(cell(1, 1))
  expect shown(tab, "current") == "M100 100L300 100"
}

test "the neighboring drawing shows through" {
  tab = open_shot(4, ["1 2"])
  tab.press("s")
  draw_line(tab, 100.0)
  tab.click(cell(1, 3))
  expect tab.is_visible("Sketching Mouth 2") and shown(tab, "onion") == "M100 100L300 100"
}

test "a stroke is dropped if its touch is interrupted, or the cursor leaves its drawing" {
  tab = open_shot(4, ["1 2"])
  tab.press("s")
  tab.finger_down(stage, 100.0, 100.0)
  tab.finger_move(stage, 200.0, 100.0)
  tab.cancel_touch()
  tab.point_at(stage, 100.0, 100.0)
  tab.pointer_down()
  tab.press_in("Exposure sheet", "down")
  tab.pointer_up()
  expect tab.is_disabled("Undo")
}

test "the arrow keys still work after a stroke, and an empty frame can't be sketched on" {
  tab = open_shot(4, ["1"])
  tab.press("s")
  draw_line(tab, 100.0)
  press_keys(tab, "right")
  expect tab.is_visible("Put the cursor on a drawing to sketch it.")
}
