// The recording's file is kept in the browser, apart from the shot.
import json
import test_tabs { BrowserTab, becomes_true, css, open_tab, wait }
import ./page_helpers {
  cell, column_text, load, open_beeps, open_shot, press_keys, saved_shot, shows_sound, start_on,
}
import ./rules/notation { shot_of }
import ./rules/sounds { beeps, silence }

with test_tabs

const from_frame_1 = "13–18 100%, 37–38 50%"
const from_frame_5 = "17–22 100%, 41–42 50%"

fn file_key(tab: BrowserTab) -> Text {
  "recording/{saved_shot(tab).recording?.id else panic("the shot has a recording")}"
}

fn warning(tab: BrowserTab) -> Text { tab.texts(css("main > .alert")).join("") }

fn remove(tab: BrowserTab) {
  for button in ["Recording", "Remove it", "Done"] { tab.click(button) }
}

test "the recording outlasts a reload, and Undo brings it back after a replacement or a removal" {
  set_time_limit(120s)
  tab = open_beeps()
  start_on(tab, 5)
  tab.reload()
  expect shows_sound(tab, from_frame_5)
  load(tab, "quiet.wav", silence(16_000))
  expect shows_sound(tab, "")
  tab.press("ctrl+z")
  expect shows_sound(tab, from_frame_5)
  remove(tab)
  expect not tab.is_visible(css(".wave"))
  tab.press("ctrl+z")
  expect shows_sound(tab, from_frame_5) and warning(tab) == ""
}

test "a file that's no longer needed is tidied away, and Undo puts it back for good" {
  set_time_limit(120s)
  tab = open_beeps()
  first = file_key(tab)
  tab.reload()
  expect shows_sound(tab, from_frame_1)
  load(tab, "quiet.wav", silence(16_000))
  wait(31s)
  expect tab.stored_file(first) is none and tab.stored_file(file_key(tab)) is not none
  tab.press("ctrl+z")
  expect becomes_true(10s, () => tab.stored_file(first)?.body == beeps())
  tab.reload()
  expect shows_sound(tab, from_frame_1)
}

test "each tab shows what the other loads, and neither tidies away the file that's in use" {
  set_time_limit(120s)
  first = open_shot(12, [])
  second = open_tab("/")
  load(first, "beeps.wav", beeps())
  expect shows_sound(second, from_frame_1)
  remove(second)
  wait(31s)
  expect not first.is_visible(css(".wave"))
  second.press("ctrl+z")
  start_on(first, 5)
  wait(31s)
  expect shows_sound(first, from_frame_5) and shows_sound(second, from_frame_5)
  expect shows_sound(open_tab("/"), from_frame_5)
}

test "a tab that has missed another's change doesn't tidy away its file" {
  tab = open_shot(12, [])
  var theirs = shot_of(12, [])
  theirs.load_recording("theirs", "beeps.wav", 48)
  tab.store_file("recording/theirs", beeps())
  tab.store(:unsent, "shot", each(json.encode(theirs), "a later version's shot"), is_heard: false)
  wait(31s)
  expect tab.stored_file("recording/theirs") is not none
}

test "a tab puts back its file if another takes it away" {
  tab = open_beeps()
  tab.store_file(file_key(tab), none)
  expect becomes_true(10s, () => tab.stored_file(file_key(tab)) is not none)
}

test "if the browser can't keep the recording, the page says so, and still shows it" {
  set_time_limit(120s)
  tab = open_shot(12, [])
  tab.set_storage_full(true)
  load(tab, "beeps.wav", beeps())
  expect warning(tab).contains("This browser couldn't keep the recording.")
  expect shows_sound(tab, from_frame_1)
  tab.set_storage_full(false)
  press_keys(tab, "7 enter")
  expect becomes_true(10s, () => warning(tab) == "")
  tab.reload()
  expect shows_sound(tab, from_frame_1)
}

test "if the browser has lost the recording, the page says so, and the sheet still works" {
  set_time_limit(120s)
  (contents, reason) = each(
    (none, "This browser has lost the recording “beeps.wav”."),
    (some("damaged".bytes.list()), "“beeps.wav” isn't a sound file that this browser can read."),
  )

  var shot = shot_of(48, [])
  shot.load_recording("gone", "beeps.wav", 48)
  shot.line_up(4)
  tab = open_tab("/")
  if contents is some(bytes) { tab.store_file("recording/gone", bytes) }
  tab.store(:unsent, "shot", json.encode(shot))
  expect becomes_true(10s, () => warning(tab).starts_with(reason))
  tab.click(cell(1, 1))
  press_keys(tab, "7 enter space")
  wait(1s)
  expect column_text(tab, 1, 2) == "7 |" and tab.value("Frame").to_int() is some(20..=30)
  load(tab, "beeps.wav", beeps())
  expect shows_sound(tab, from_frame_5) and warning(tab) == ""
}
