// Typing on past the shot's last frame.
import test_tabs
import ./reading { cell, column_text, last_toast, open_shot, press_keys, saved_shot }

with test_tabs

test "drawings that are typed past the last frame lengthen the shot, and Undo takes both back" {
  tab = open_shot(6, [])
  press_keys(tab, "1 enter 2 enter 3 enter")
  expect saved_shot(tab).length == 6 and last_toast(tab) == ""
  press_keys(tab, "4 enter 5 enter")
  expect column_text(tab, 1, 6) == "1 | 2 | 3 |"
  expect column_text(tab, 1, 10) == "1 | 2 | 3 | 4 | 5 |" and saved_shot(tab).length == 10
  expect last_toast(tab) == "The shot has grown to 10 frames."
  tab.press("ctrl+z")
  expect column_text(tab, 1, 8) == "1 | 2 | 3 | 4 |" and saved_shot(tab).length == 8
}

test "a syllable that's typed past the last frame gets a frame of its own" {
  tab = open_shot(6, [])
  tab.click(cell(0, 6))
  press_keys(tab, "h i enter y o enter")
  expect column_text(tab, 0, 6) == ". . . . . hi"
  expect column_text(tab, 0, 7) == ". . . . . hi yo" and saved_shot(tab).length == 7
}
