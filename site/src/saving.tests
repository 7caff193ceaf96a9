// The shot is kept in the browser's storage.
import json
import test_tabs { css, open_blank_tab }
import ./page_helpers { column_text, open_saved, open_shot, press_keys }
import ./rules/notation { shot_of }

with test_tabs

test "a shot that an earlier version saved is moved, unless there's a newer one" {
  tab = open_blank_tab()
  tab.store(:local, "shot", json.encode(shot_of(4, ["7"])))
  tab.visit("/")
  expect column_text(tab, 1, 4) == "7 | | |" and tab.stored(:local, "shot") is none
  tab.store(:local, "shot", json.encode(shot_of(4, ["8"])))
  tab.reload()
  expect column_text(tab, 1, 4) == "7 | | |"
}

test "a shot that an earlier version saved isn't lost when there's no room to move it" {
  tab = open_blank_tab()
  older = json.encode(shot_of(4, ["7"]))
  tab.store(:local, "shot", older)
  tab.set_storage_full(true)
  tab.visit("/")
  expect column_text(tab, 1, 4) == "7 | | |" and tab.has_text(css(".alert"), "couldn't save")
  expect tab.stored(:local, "shot") == older
}

test "the page says when it can't save, and keeps the work on screen" {
  tab = open_shot(4, [])
  tab.set_storage_full(true)
  press_keys(tab, "1 enter 2 enter")
  expect tab.has_text(css(".alert"), "couldn't save")
  expect column_text(tab, 1, 4) == "1 | 2 |"
}

test "the page says when what was saved can't be read" {
  tab = open_saved("\{")
  expect tab.has_text(css(".alert"), "couldn't be read")
}
