import test_tabs { open_tab }
import ./example/example
import ./page_helpers {
  ask_to_add, cell, choose, column_text, forecast, load, open_greeting, press_keys, problem,
  saved_shot, select, selected, waveform,
}
import ./rules/sounds { beeps }

with test_tabs

test "frames are added to every column, after the selection, and the cursor goes to the first" {
  (column, name) = each((0, "Dialogue"), (2, "Body"))
  tab = open_greeting()
  select(tab, column, 3, 2)
  choose(tab, "Add frames…")
  expect tab.value("Frames to add") == "1" and tab.value("After frame") == "3"
  expect forecast(tab) == "The shot will have 13 frames."
  tab.press("3")
  expect forecast(tab) == "The shot will have 15 frames."
  tab.press("enter")
  expect column_text(tab, 0, 15) == ". . . . . . . . . hi . . . . ."
  expect column_text(tab, 1, 15) == "1 | | | | | | 2 | 3* | 4 | | |"
  expect column_text(tab, 2, 15) == "5 | 6 | | | | 7 | x . . . . ."
  expect saved_shot(tab).length == 15 and selected(tab) == "{name} · frame 4"
}

test "the list of commands adds frames, even after the last" {
  tab = open_greeting()
  before = saved_shot(tab)
  press_keys(tab, "ctrl+down ctrl+k a d d enter 2 enter")
  expect saved_shot(tab).length == 14 and saved_shot(tab).layers == before.layers
  expect selected(tab) == "Mouth · frame 13"
}

test "the form says why frames can't be added, before Apply" {
  set_time_limit(120s)
  too_long = "That would go past frame 1440, where the longest shot ends."
  no_count = "Give a number of frames to add, of 1 or more."
  no_frame = "Give the frame to add them after, from 1 to 12."
  tab = open_greeting()
  before = saved_shot(tab)
  for (count, after, reason) in [
    ("1429", "3", too_long),
    ("9000000000000000", "3", too_long),
    ("0", "3", no_count),
    ("-1", "3", no_count),
    ("1.5", "3", no_count),
    ("", "3", no_count),
    ("1", "13", no_frame),
    ("1", "0", no_frame),
    ("1", "", no_frame),
  ] {
    ask_to_add(tab, count, after)
    expect problem(tab) == reason and tab.is_disabled("Apply")
    press_keys(tab, "enter escape")
    expect saved_shot(tab) == before and tab.is_disabled("Undo")
  }

  ask_to_add(tab, "1428", "3")
  expect forecast(tab) == "The shot will have 1,440 frames."
  tab.click("Apply")
  expect saved_shot(tab).length == 1440
}

test "the example gets a longer opening, and one Undo takes it all back" {
  tab = open_tab("/")
  ask_to_add(tab, "6", "4")
  tab.click("Apply")
  after = saved_shot(tab)
  expect after.dialogue.keys().map(frame => frame + 1) == [13, 19, 37, 43, 49, 57]
  expect after.length == 78 and column_text(tab, 3, 11) == "1 | | | | | | | | | 2"
  tab.press("ctrl+z")
  expect saved_shot(tab) == example.hello_frog() and tab.is_disabled("Undo")
}

test "the waveform moves down with the whole line, and a recorded line can't be split" {
  set_time_limit(120s)
  tab = open_tab("/")
  load(tab, "beeps.wav", beeps())
  ask_to_add(tab, "6", "20")
  expect problem(tab)
    .starts_with("The recording can't be split between the syllables on frames 13 and 31")
  tab.type("After frame", "51")
  expect forecast(tab) == "The shot will have 78 frames."
  tab.type("After frame", "4")
  expect forecast(tab).ends_with("The recording will move with its syllables, to start on frame 7.")
  tab.click("Apply")
  expect tab.texts(cell(0, 19)) == ["lo,"] and waveform(tab).starts_with("19–24 100%")
  tab.press("ctrl+z")
  expect tab.texts(cell(0, 13)) == ["lo,"] and waveform(tab).starts_with("13–18 100%")
}
