import test_tabs
import ./page_helpers { cell, column_text, open_shot, press_keys, selected }

with test_tabs

test "Undo and Redo go a step at a time, and skip what changed nothing" {
  tab = open_shot(6, [])
  press_keys(tab, "1 enter 2 enter delete ctrl+z")
  expect column_text(tab, 1, 4) == "1 | | |"
  tab.click("Undo")
  expect column_text(tab, 1, 4) == ". . . ." and tab.is_disabled("Undo")
  press_keys(tab, "ctrl+shift+z ctrl+y ctrl+y")
  expect column_text(tab, 1, 4) == "1 | 2 |" and tab.is_disabled("Redo")
}

test "Undo takes the cursor to the entry, and Redo takes it back to where it was" {
  tab = open_shot(8, [])
  press_keys(tab, "1 enter")
  tab.click(cell(3, 6))
  tab.press("ctrl+z")
  expect column_text(tab, 1, 2) == ". ." and selected(tab) == "Mouth · frame 1"
  tab.click(cell(2, 4))
  tab.press("ctrl+y")
  expect column_text(tab, 1, 2) == "1 |" and selected(tab) == "Background · frame 6"
  tab.press("ctrl+z")
  expect selected(tab) == "Mouth · frame 1"
}

test "Undo and Redo leave the cursor alone for a change that wasn't an entry" {
  tab = open_shot(8, [])
  press_keys(tab, "1 enter 2 enter ctrl+z ctrl+up delete down")
  for (keys, frame) in [
    ("ctrl+z", 2), ("down ctrl+z", 1), ("ctrl+y", 3), ("down ctrl+y", 4), ("ctrl+z", 4),
  ] {
    press_keys(tab, keys)
    expect selected(tab) == "Mouth · frame {frame}"
  }
}
