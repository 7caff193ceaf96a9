// Two tabs share one saved shot. Most of these tests play the other tab by writing to storage.
import json
import test_tabs { BrowserTab, css, open_tab }
import ./page_helpers { cell, column_text, last_toast, open_shot, press_keys, saved_shot }
import ./rules/entry
import ./rules/notation { shot_of }

with test_tabs

// This tab types down the first layer, and the other down the second.
type Turn = ours | ours_unsaved | ours_undone | theirs | theirs_missed

fn take_turn(tab: BrowserTab, turn: Turn, frame: Size) {
  if turn is :theirs | :theirs_missed {
    var shot = saved_shot(tab)
    entry.enter(edit shot, 2, frame, ["2"]) catch _ { panic("it has no pins") }
    tab.store(:unsent, "shot", json.encode(shot), is_heard: turn == :theirs)
    return
  }

  tab.click(cell(1, frame + 1))
  tab.set_storage_full(turn == :ours_unsaved)
  press_keys(tab, if turn == :ours_undone { "ctrl+z ctrl+y" } else { "1 enter" })
  tab.set_storage_full(false)
}

test "however two tabs take turns, each one's work is saved, or else is on screen with a warning" {
  set_time_limit(120s)
  turns = [
    each(Turn.ours, Turn.ours_unsaved),
    each(Turn.theirs, Turn.theirs_missed),
    each(Turn.ours, Turn.ours_unsaved, Turn.ours_undone),
    Turn.theirs,
    Turn.ours,
  ]

  tab = open_shot(8, [])
  var ours = List<Size>(), theirs = List<Size>()
  for frame, turn in turns {
    take_turn(tab, turn, frame)
    if turn is :theirs | :theirs_missed { theirs.push(frame) }
    if tab.texts(cell(1, frame + 1)) == ["1"] { ours.push(frame) }
    saved = saved_shot(tab)
    is_warned = tab.is_visible(css(".alert.danger"))
    for typed in theirs { expect entry.texts_of(saved, 2)[typed] == "2" }
    for typed in ours {
      expect tab.texts(cell(1, typed + 1)) == ["1"]
      expect is_warned or entry.texts_of(saved, 1)[typed] == "1"
    }
  }
}

test "a yes to a question about one shot does nothing to the shot that has taken its place" {
  set_time_limit(120s)
  (opener, asker, yes) =
    each(("Layers", "Delete Mouth", "Delete"), ("Shot", "Start a blank shot", "Replace"))

  tab = open_shot(4, ["1"])
  tab.click(opener)
  tab.click(asker)
  theirs = shot_of(4, ["5 6*"])
  tab.store(:unsent, "shot", json.encode(theirs), is_heard: each(true, false))
  tab.click(yes)
  expect saved_shot(tab) == theirs
  expect last_toast(tab).starts_with("Another tab has changed the shot.")
}

test "a form that was filled in before another tab's change doesn't write over that" {
  tab = open_shot(4, ["1 2*"])
  press_keys(tab, "right ctrl+k {each("c y c l e", "s l i d e", "t i t l e")} enter")
  theirs = shot_of(4, [". 5"])
  tab.store(:unsent, "shot", json.encode(theirs), is_heard: false)
  tab.click(css("dialog .primary"))
  expect saved_shot(tab) == theirs
  expect last_toast(tab).starts_with("Another tab has changed the shot.")
}

test "the shot outlasts a reload, and two tabs keep each other's work" {
  set_time_limit(120s)
  first = open_shot(4, [])
  second = open_tab("/")
  press_keys(first, "1 enter 9")
  press_keys(second, "right 2 enter")
  expect not first.is_visible("Drawing number")
  first.reload()
  expect column_text(first, 1, 4) == "1 | | |" and column_text(first, 2, 4) == "2 | | |"
}

test "the page says so when another tab's change drops what's being typed, and not otherwise" {
  (keys, notice) =
    each(("left s", "Another tab has changed the shot. Have a look, and try again."), ("left", ""))
  tab = open_shot(4, [])
  press_keys(tab, keys)
  tab.store(:unsent, "shot", json.encode(shot_of(4, [". 5"])))
  expect not tab.is_visible("Syllable") and last_toast(tab) == notice
}

test "a tab that has missed another's change doesn't write over it" {
  tab = open_shot(4, ["1"])
  tab.store(:unsent, "shot", json.encode(shot_of(4, [". 5"])), is_heard: false)
  press_keys(tab, "down 2 enter")
  expect last_toast(tab).starts_with("Another tab has changed the shot.")
  expect column_text(tab, 1, 4) == ". 5 | |"
}

test "a tab that couldn't save doesn't write over what another has saved since" {
  tab = open_shot(6, [])
  tab.set_storage_full(true)
  press_keys(tab, "1 enter")
  tab.set_storage_full(false)
  theirs = json.encode(shot_of(6, ["", "5"]))
  tab.store(:unsent, "shot", theirs)
  press_keys(tab, "2 enter")
  expect tab.stored(:unsent, "shot") == theirs
  expect column_text(tab, 1, 4) == "1 | 2 |" and tab.has_text(css(".alert"), "couldn't save")
}

test "Undo can't erase what another tab has done" {
  set_time_limit(120s)
  first = open_shot(4, [])
  press_keys(first, "1 enter")
  expect first.is_enabled("Undo")
  press_keys(open_tab("/"), "right 2 enter")
  expect first.is_disabled("Undo")
}

test "Undo and Redo can't erase a change that this tab has missed" {
  keys = each("ctrl+z", "ctrl+y")
  tab = open_shot(4, [])
  press_keys(tab, "1 enter 2 enter ctrl+z")
  theirs = json.encode(shot_of(4, [". 5"]))
  tab.store(:unsent, "shot", theirs, is_heard: false)
  tab.press(keys)
  expect last_toast(tab).starts_with("Another tab has changed the shot.")
  tab.press(keys)
  expect column_text(tab, 1, 4) == ". 5 | |" and tab.stored(:unsent, "shot") == theirs
}
