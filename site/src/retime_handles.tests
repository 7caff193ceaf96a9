import test_tabs { BrowserTab, css, wait }
import ./page_helpers { cell, column_text, last_toast, open_shot, press_keys, select, selected }

with test_tabs

const end = "End of the range"

// Holds a handle, and moves it to the bottom of a frame's row.
fn pull(tab: BrowserTab, handle: Str, frame: Int) {
  tab.hover(handle)
  tab.pointer_down()
  tab.point_at(cell(1, frame), 20.0, 23.0)
}

test "a drag shows the new timing as it goes, and is one step to undo" {
  tab = open_shot(16, ["1 2 3* 4 5 6"])
  select(tab, 1, 1, 5)
  pull(tab, end, 11)
  expect column_text(tab, 1, 12) == "1 2 3* | | 4 | | 5 | | 6"
  tab.point_at(cell(1, 8), 20.0, 23.0)
  expect selected(tab) == "Retiming frames 1–5 to frames 1–8 · 0.33 s"
  tab.pointer_up()
  expect column_text(tab, 1, 10) == "1 2 3* | 4 | 5 | 6 |"
  tab.press("ctrl+z")
  expect column_text(tab, 1, 7) == "1 2 3* 4 5 6 |" and tab.is_disabled("Undo")
}

test "a drag shows new timing on just the selected layers" {
  tab = open_shot(8, ["1 2", "3 4", "5 6"])
  select(tab, 2, 1, 2)
  pull(tab, end, 4)
  expect List.filled_by(3, layer => column_text(tab, layer + 1, 4))
    == ["1 2 | |", "3 | 4 |", "5 6 | |"]
}

test "the preview follows a drag, as the sheet does" {
  tab = open_shot(12, ["9 . 1 2"])
  select(tab, 1, 3, 4)
  expect tab.texts(css(".cel b")).first() == "2"
  pull(tab, end, 8)
  expect column_text(tab, 1, 8) == "9 | 1 | | 2 | |"
  expect tab.texts(css(".cel b")).first() == "1"
}

test "the start of a range can be pulled too" {
  tab = open_shot(12, ["9 . . . 1 2 3* 4"])
  select(tab, 1, 5, 8)
  pull(tab, "Start of the range", 2)
  tab.pointer_up()
  expect column_text(tab, 1, 8) == "9 | 1 | 2 | 3* 4"
}

test "a drag past a pin says why it won't work, and is refused when it's let go" {
  tab = open_shot(12, ["1 2 . . . 3*"])
  select(tab, 1, 1, 2)
  pull(tab, end, 7)
  reason = "That would move the pose that Mouth has pinned on frame 6."
  expect selected(tab) == reason and tab.is_visible(css(".selection.refused"))
  tab.pointer_up()
  expect last_toast(tab) == reason and tab.is_disabled("Undo")
  expect selected(tab) == "Mouth · frames 1–2 · 0.08 s"
}

test "a drag that's interrupted changes nothing" {
  set_time_limit(120s)
  key = each("escape", "ctrl+a")
  tab = open_shot(12, ["1 2 3"])
  select(tab, 1, 1, 2)
  pull(tab, end, 6)
  tab.press(key)
  tab.pointer_up()
  expect column_text(tab, 1, 4) == "1 2 3 |" and tab.is_disabled("Undo")
}

test "Escape drops a drag even after the sheet has been scrolled" {
  tab = open_shot(100, ["1 2"])
  select(tab, 1, 1, 2)
  pull(tab, end, 10)
  tab.scroll_by(cell(1, 10), 0.0, 240.0)
  tab.press("escape")
  tab.pointer_up()
  expect selected(tab) == "Mouth · frames 1–2 · 0.08 s" and tab.is_disabled("Undo")
}

test "the keys still move the cursor after a drag" {
  tab = open_shot(12, ["1 2 3"])
  select(tab, 1, 1, 2)
  pull(tab, end, 4)
  tab.pointer_up()
  tab.press("down")
  expect selected(tab) == "Mouth · frame 2"
}

test "a handle follows the pointer when the sheet is scrolled under it" {
  tab = open_shot(100, ["1 2"])
  select(tab, 1, 1, 2)
  pull(tab, end, 10)
  tab.scroll_by(cell(1, 10), 0.0, 240.0)
  tab.point_at(cell(1, 30), 20.0, 23.0)
  expect selected(tab) == "Retiming frames 1–2 to frames 1–30 · 1.25 s"
}

// Moves the pointer a third of a row at a time, as a hand does, from a height in the window.
fn slide(tab: BrowserTab, from: F64, rows: Int) {
  for step in 1..=3 * rows.abs() {
    tab.point_at(css("html"), 300.0, from + F64(step * if rows < 0 { -8 } else { 8 }))
  }
}

fn middle_of(tab: BrowserTab, target: Str) -> F64 {
  box = tab.bounding_box(target)
  box.y + box.height / 2.0
}

test "a handle at the foot of the sheet can be pulled back by just three frames" {
  tab = open_shot(40, ["1 2 3 4"])
  press_keys(tab, "ctrl+a r 8 0 enter")
  tab.scroll_by(cell(1, 5), 0.0, 9000.0)
  tab.hover(end)
  tab.pointer_down()
  slide(tab, middle_of(tab, end), -3)
  tab.pointer_up()
  expect selected(tab) == "Mouth, Body, Background · frames 1–77 · 3.21 s"
}

test "a handle goes a frame for each row that the pointer does, as the sheet grows and shrinks" {
  set_time_limit(120s)
  (is_carrying_on, wheel) = (each(true, false), each(0.0, 96.0))
  tab = open_shot(20, ["1 2 3 4"])
  press_keys(tab, if is_carrying_on { "ctrl+a r 2 2 enter" } else { "ctrl+a" })
  tab.hover(end)
  tab.pointer_down()
  var height = middle_of(tab, end)
  for rows in [5, -2, 1, -4] {
    before = tab.attribute(end, "aria-valuenow")?.to_int() else panic("a handle has a frame")
    slide(tab, height, rows)
    height += F64(rows * 24)
    expect tab.attribute(end, "aria-valuenow") == "{before + rows}"
    if rows == 5 {
      tab.scroll_by(end, 0.0, wheel)
      wait(1s)
    }
  }

  held_at = tab.attribute(end, "aria-valuenow")
  tab.pointer_up()
  expect tab.attribute(end, "aria-valuenow") == held_at
}

test "the keys stretch and squeeze a frame at a time" {
  tab = open_shot(8, ["1 2 3"])
  press_keys(tab, "shift+down alt+down alt+down")
  expect column_text(tab, 1, 6) == "1 | 2 | 3 |"
  tab.press_in(end, "up")
  press_keys(tab, "up alt+up")
  expect column_text(tab, 1, 4) == "1 2 3 |"
  expect last_toast(tab)
    == "Mouth needs 2 frames to keep its drawings, and would have only frame 1."
}

test "pulling a handle back restores the drawings that it had pushed together" {
  tab = open_shot(12, ["1 2 3 . . 4 . . 5*"])
  select(tab, 1, 1, 2)
  pull(tab, end, 6)
  tab.pointer_up()
  expect column_text(tab, 1, 9) == "1 | | 2 | | 3 4 5*"
  pull(tab, end, 2)
  expect column_text(tab, 1, 9) == "1 2 3 | | 4 | | 5*"
  tab.pointer_up()
  expect column_text(tab, 1, 9) == "1 2 3 | | 4 | | 5*"
}

test "a drag or a key says when the layers may be out of step, until there's room again" {
  tab = open_shot(12, ["1 . 2 . 3 . 4", ". 5 . 6 . 7 . 8"])
  tab.drag(cell(1, 1), cell(2, 8))
  if each(true, false) {
    tab.press("alt+up")
  } else {
    pull(tab, end, 7)
    tab.pointer_up()
  }

  expect last_toast(tab).ends_with("They may be out of step.")
  tab.click("Dismiss")
  tab.press_in("Exposure sheet", "alt+down")
  expect last_toast(tab) == "" and column_text(tab, 2, 8) == ". 5 | 6 | 7 | 8"
}

test "an edit between two retimes is kept" {
  tab = open_shot(12, ["1 2"])
  press_keys(tab, "shift+down alt+down right 7 enter")
  select(tab, 1, 1, 3)
  tab.press("alt+down")
  expect column_text(tab, 2, 2) == "7 |"
}

test "a retime of one layer doesn't carry on from a retime of another" {
  tab = open_shot(8, ["1 2", "3 . 4 5"])
  press_keys(tab, "shift+down alt+down alt+down")
  select(tab, 2, 1, 4)
  tab.press("alt+up")
  expect column_text(tab, 1, 4) == "1 | 2 |" and column_text(tab, 2, 4) == "3 4 5 |"
}

test "a retime after Undo starts from what's on screen" {
  tab = open_shot(8, ["1 2 3 4"])
  press_keys(tab, "shift+down alt+down ctrl+z")
  select(tab, 1, 1, 3)
  press_keys(tab, "alt+down alt+down alt+down")
  expect column_text(tab, 1, 8) == "1 | 2 | 3 | 4 |"
}
