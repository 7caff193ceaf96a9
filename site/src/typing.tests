import test_tabs
import ./page_helpers { cell, column_text, last_toast, open_shot, press_keys, selected }

with test_tabs

test "drawings are typed on twos, and hold over the blank cells" {
  tab = open_shot(8, [])
  press_keys(tab, "1 enter 1 2 enter 3 down 4 tab")
  expect column_text(tab, 1, 8) == "1 | 12 | 3 4 | |"
  expect selected(tab) == "Body · frame 6"
}

test "a syllable is typed in the dialogue" {
  tab = open_shot(4, [])
  press_keys(tab, "left p a enter down x enter")
  expect column_text(tab, 0, 4) == "pa . x ."
}

test "Escape drops what was typed, and a click elsewhere keeps it" {
  tab = open_shot(4, ["1"])
  press_keys(tab, "7 escape down 8")
  tab.click(cell(2, 4))
  expect column_text(tab, 1, 4) == "1 8 | |" and column_text(tab, 2, 4) == ". . . ."
  expect selected(tab) == "Body · frame 4"
}

test "Up on frame 1 and Shift+Tab in Dialogue stay on the entry, so the next replaces it" {
  tab = open_shot(4, [])
  press_keys(tab, "1 up 2 up")
  expect column_text(tab, 1, 4) == "2 | | |" and selected(tab) == "Mouth · frame 1"
  press_keys(tab, "left h i shift+tab y o shift+tab")
  expect column_text(tab, 0, 4) == "yo . . ." and selected(tab) == "Dialogue · frame 1"
}

test "Right moves within an entry, and doesn't end it" {
  tab = open_shot(4, [])
  press_keys(tab, "1 right 2 right 3 enter")
  expect column_text(tab, 1, 4) == "123 | | |"
}

test "a cell can be opened, to change it or to rub it out" {
  tab = open_shot(4, ["1 . 2"])
  press_keys(tab, "enter 0 enter")
  tab.double_click(cell(1, 3))
  expect tab.value("Drawing number") == "2"
  press_keys(tab, "backspace enter")
  expect column_text(tab, 1, 4) == "10 | | |"
}

test "what isn't a drawing number is refused" {
  tab = open_shot(4, ["1"])
  for typed in ["0", "1 0 0 0", "2 b"] {
    press_keys(tab, "{typed} enter")
    expect last_toast(tab).starts_with("“{typed.replace(" ", "")}” isn't a drawing number.")
  }

  expect column_text(tab, 1, 4) == "1 | | |" and selected(tab) == "Mouth · frame 1"
}

test "a pinned pose can be looked at, but not typed over" {
  tab = open_shot(4, ["1*"])
  press_keys(tab, "enter enter")
  expect last_toast(tab) == ""
  press_keys(tab, "ctrl+up 2 enter")
  expect last_toast(tab) == "Mouth has a pose pinned on frame 1. Unpin it first."
  expect column_text(tab, 1, 4) == "1* | | |"
}

test "a second tap opens a cell" {
  tab = open_shot(4, [])
  tab.tap(cell(2, 2))
  tab.tap(cell(2, 2))
  press_keys(tab, "5 enter")
  expect column_text(tab, 2, 4) == ". 5 | |"
}
