import json
import test_tabs { css, open_tab }
import ./page_helpers {
  ask_to_add, ask_to_cut, cell, choose, column_text, forecast, last_toast, load, open_greeting,
  press_keys, problem, saved_shot, select, selected, waveform,
}
import ./rules/notation { shot_of }
import ./rules/sounds { beeps }

with test_tabs

test "the selected frames are cut from every column, as one step to undo" {
  (column, name) = each((0, "Dialogue"), (2, "Body"))
  tab = open_greeting()
  before = saved_shot(tab)
  select(tab, column, 2, 3)
  choose(tab, "Cut frames…")
  expect tab.value("From frame") == "2" and tab.value("To frame") == "3"
  expect forecast(tab) == "The shot will have 10 frames."
  tab.click("Apply")
  expect column_text(tab, 0, 10) == ". . . . hi . . . . ."
  expect column_text(tab, 1, 10) == "1 | 2 | 3* | 4 | | |"
  expect column_text(tab, 2, 10) == "5 6 7 | x . . . . ."
  expect saved_shot(tab).length == 10 and selected(tab) == "{name} · frame 2"
  tab.press("ctrl+z")
  expect saved_shot(tab) == before and tab.is_disabled("Undo")
}

test "the list of commands cuts the shot's end, and the cursor goes to the last frame" {
  tab = open_greeting()
  select(tab, 1, 9, 12)
  press_keys(tab, "ctrl+k c u t enter enter")
  expect column_text(tab, 1, 8) == "1 | | | 2 | 3* |" and saved_shot(tab).length == 8
  expect selected(tab) == "Mouth · frame 8"
  tab.press("ctrl+z")
  expect selected(tab) == "Mouth · frame 8"
}

test "cutting the frames that were added gives the shot back" {
  tab = open_greeting()
  before = tab.stored(:unsent, "shot")
  ask_to_add(tab, "3", "3")
  tab.click("Apply")
  ask_to_cut(tab, "4", "6")
  tab.click("Apply")
  expect tab.stored(:unsent, "shot") == before
  tab.press("ctrl+z")
  expect saved_shot(tab).length == 15
}

test "the form says why frames can't be cut, before Apply" {
  set_time_limit(120s)
  outside = "Give the first and last frames to cut, from 1 to 12."
  tab = open_greeting()
  before = saved_shot(tab)
  for (first, last, reason) in [
    ("11", "13", outside),
    ("0", "2", outside),
    ("2", "", outside),
    ("3", "2", "The last frame to cut can't come before the first."),
    ("1", "12", "That would cut the whole shot, which has to keep at least one frame."),
    ("6", "7", "Mouth has a pose pinned on frame 7. Unpin it first."),
  ] {
    ask_to_cut(tab, first, last)
    expect problem(tab) == reason and tab.is_disabled("Apply")
    press_keys(tab, "enter escape")
    expect saved_shot(tab) == before and tab.is_disabled("Undo")
  }
}

test "a drawing that's cut from the example leaves the work list" {
  tab = open_tab("/")
  expect tab.is_visible("15 to make") and tab.count(css(".tile [aria-label^='Body 9']")) > 0
  ask_to_cut(tab, "65", "66")
  tab.click("Apply")
  after = saved_shot(tab)
  expect after.length == 70 and after.layers[1].track.exposures.last()?.frame == 64
  expect [cell(2, 65), cell(3, 65), cell(3, 67)].flat_map(it => tab.texts(it)) == ["1", "3", "2"]
  expect tab.is_visible("14 to make") and tab.is_visible("5 made")
  expect tab.count(css(".tile [aria-label^='Body 9']")) == 0
}

test "the waveform closes up with the whole line, and a recorded line can't be cut into" {
  set_time_limit(120s)
  tab = open_tab("/")
  load(tab, "beeps.wav", beeps())
  ask_to_cut(tab, "20", "22")
  expect problem(tab).starts_with("The recording can't be split") and tab.is_disabled("Apply")
  tab.type("From frame", "2")
  tab.type("To frame", "4")
  expect forecast(tab).ends_with("to start on frame -2.")
  tab.click("Apply")
  expect tab.texts(cell(0, 10)) == ["lo,"] and waveform(tab).starts_with("10–15 100%")
}

test "neither form changes a shot that another tab has saved since it opened" {
  tab = open_greeting()
  if each(true, false) { ask_to_add(tab, "2", "9") } else { ask_to_cut(tab, "9", "10") }
  theirs = json.encode(shot_of(4, [". 5"]))
  tab.store(:unsent, "shot", theirs, is_heard: false)
  tab.click("Apply")
  expect last_toast(tab).starts_with("Another tab has changed the shot.")
  expect tab.stored(:unsent, "shot") == theirs and selected(tab) == "Mouth · frame 1"
}
