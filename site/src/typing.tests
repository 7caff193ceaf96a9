import json
import test_tabs { css, open_blank_tab, open_tab }
import ./page_helpers { cell, column_text, last_toast, open_saved, open_shot, press_keys, selected }
import ./rules/notation { shot_of }

with test_tabs

test "drawings are typed on twos, and hold over the blank cells" {
  tab = open_shot(8, [])
  press_keys(tab, "1 enter 1 2 enter 3 down 4 tab")
  expect column_text(tab, 1, 8) == "1 | 12 | 3 4 | |"
  expect selected(tab) == "Body · frame 6"
}

test "a syllable is typed in the dialogue" {
  tab = open_shot(4, [])
  press_keys(tab, "left p a enter down x enter")
  expect column_text(tab, 0, 4) == "pa . x ."
}

test "Escape drops what was typed, and a click elsewhere keeps it" {
  tab = open_shot(4, ["1"])
  press_keys(tab, "7 escape down 8")
  tab.click(cell(2, 4))
  expect column_text(tab, 1, 4) == "1 8 | |" and column_text(tab, 2, 4) == ". . . ."
  expect selected(tab) == "Body · frame 4"
}

test "Up on frame 1 and Shift+Tab in Dialogue stay on the entry, so the next replaces it" {
  tab = open_shot(4, [])
  press_keys(tab, "1 up 2 up")
  expect column_text(tab, 1, 4) == "2 | | |" and selected(tab) == "Mouth · frame 1"
  press_keys(tab, "left h i shift+tab y o shift+tab")
  expect column_text(tab, 0, 4) == "yo . . ." and selected(tab) == "Dialogue · frame 1"
}

test "Right moves within an entry, and doesn't end it" {
  tab = open_shot(4, [])
  press_keys(tab, "1 right 2 right 3 enter")
  expect column_text(tab, 1, 4) == "123 | | |"
}

test "a cell can be opened, to change it or to rub it out" {
  tab = open_shot(4, ["1 . 2"])
  press_keys(tab, "enter 0 enter")
  tab.double_click(cell(1, 3))
  expect tab.value("Drawing number") == "2"
  press_keys(tab, "backspace enter")
  expect column_text(tab, 1, 4) == "10 | | |"
}

test "what isn't a drawing number is refused" {
  tab = open_shot(4, ["1"])
  for typed in ["0", "1 0 0 0", "2 b"] {
    press_keys(tab, "{typed} enter")
    expect last_toast(tab).starts_with("“{typed.replace(" ", "")}” isn't a drawing number.")
  }

  expect column_text(tab, 1, 4) == "1 | | |" and selected(tab) == "Mouth · frame 1"
}

test "a pinned pose can be looked at, but not typed over" {
  tab = open_shot(4, ["1*"])
  press_keys(tab, "enter enter")
  expect last_toast(tab) == ""
  press_keys(tab, "ctrl+up 2 enter")
  expect last_toast(tab) == "Mouth has a pose pinned on frame 1. Unpin it first."
  expect column_text(tab, 1, 4) == "1* | | |"
}

test "a second tap opens a cell" {
  tab = open_shot(4, [])
  tab.tap(cell(2, 2))
  tab.tap(cell(2, 2))
  press_keys(tab, "5 enter")
  expect column_text(tab, 2, 4) == ". 5 | |"
}

test "the shot outlasts a reload, and two tabs keep each other's work" {
  set_time_limit(120s)
  first = open_shot(4, [])
  second = open_tab("/")
  press_keys(first, "1 enter 9")
  press_keys(second, "right 2 enter")
  expect not first.is_visible("Drawing number")
  first.reload()
  expect column_text(first, 1, 4) == "1 | | |" and column_text(first, 2, 4) == "2 | | |"
}

test "the page says so when another tab's change drops what's being typed, and not otherwise" {
  (keys, notice) =
    each(("left s", "Another tab has changed the shot. Have a look, and try again."), ("left", ""))
  tab = open_shot(4, [])
  press_keys(tab, keys)
  tab.store(:unsent, "shot", json.encode(shot_of(4, [". 5"])))
  expect not tab.is_visible("Syllable") and last_toast(tab) == notice
}

test "a shot that an earlier version saved is moved, unless there's a newer one" {
  tab = open_blank_tab()
  tab.store(:local, "shot", json.encode(shot_of(4, ["7"])))
  tab.visit("/")
  expect column_text(tab, 1, 4) == "7 | | |" and tab.stored(:local, "shot") is none
  tab.store(:local, "shot", json.encode(shot_of(4, ["8"])))
  tab.reload()
  expect column_text(tab, 1, 4) == "7 | | |"
}

test "a shot that an earlier version saved isn't lost when there's no room to move it" {
  tab = open_blank_tab()
  older = json.encode(shot_of(4, ["7"]))
  tab.store(:local, "shot", older)
  tab.set_storage_full(true)
  tab.visit("/")
  expect column_text(tab, 1, 4) == "7 | | |" and tab.has_text(css(".alert"), "couldn't save")
  expect tab.stored(:local, "shot") == older
}

test "the page says when it can't save, and keeps the work on screen" {
  tab = open_shot(4, [])
  tab.set_storage_full(true)
  press_keys(tab, "1 enter 2 enter")
  expect tab.has_text(css(".alert"), "couldn't save")
  expect column_text(tab, 1, 4) == "1 | 2 |"
}

test "the page says when what was saved can't be read" {
  tab = open_saved("\{")
  expect tab.has_text(css(".alert"), "couldn't be read")
}

test "a tab that has missed another's change doesn't write over it" {
  tab = open_shot(4, ["1"])
  tab.store(:unsent, "shot", json.encode(shot_of(4, [". 5"])), is_heard: false)
  press_keys(tab, "down 2 enter")
  expect last_toast(tab).starts_with("Another tab has changed the shot.")
  expect column_text(tab, 1, 4) == ". 5 | |"
}

test "a tab that couldn't save doesn't write over what another has saved since" {
  tab = open_shot(6, [])
  tab.set_storage_full(true)
  press_keys(tab, "1 enter")
  tab.set_storage_full(false)
  theirs = json.encode(shot_of(6, ["", "5"]))
  tab.store(:unsent, "shot", theirs)
  press_keys(tab, "2 enter")
  expect tab.stored(:unsent, "shot") == theirs
  expect column_text(tab, 1, 4) == "1 | 2 |" and tab.has_text(css(".alert"), "couldn't save")
}
