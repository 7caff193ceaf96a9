// What Add frames and Cut frames say about the sound and the syllables, before Apply.
import test_tabs { BrowserTab, css, open_tab }
import ./page_helpers { ask_to_add, ask_to_cut, cell, forecast, open_beeps, press_keys }

with test_tabs

// Reads the form's warnings, and closes it.
fn warnings(tab: BrowserTab) -> List<Text> {
  expect tab.is_enabled("Apply")
  said = tab.texts(css("dialog .alert"))
  tab.press("escape")
  said
}

test "with a recording that stays, the forms name the frames below the change, if there are any" {
  set_time_limit(120s)
  tab = open_beeps()
  ask_to_cut(tab, "2", "5")
  expect warnings(tab)
    == ["What's now on frames 6–48 will be beside another part of the recording."]
  ask_to_add(tab, "3", "1")
  expect warnings(tab)
    == ["What's now on frames 2–48 will be beside another part of the recording."]
  ask_to_add(tab, "3", "47")
  expect warnings(tab) == ["What's now on frame 48 will be beside another part of the recording."]
  ask_to_add(tab, "3", "48")
  expect warnings(tab).is_empty()
  ask_to_cut(tab, "45", "48")
  expect warnings(tab).is_empty()
}

test "a cut names the word that goes, and the frames above it if the recording moves" {
  set_time_limit(120s)
  tab = open_beeps()
  tab.click(cell(0, 13))
  press_keys(tab, "h i enter")
  tab.click(cell(0, 37))
  press_keys(tab, "t h e r e enter")
  ask_to_cut(tab, "12", "19")
  expect forecast(tab).ends_with("to start on frame -7.")
  expect warnings(tab) == [
    "The syllable “hi” will go, but its sound isn't cut.",
    "What's now on frames 1–11 will be beside another part of the recording.",
  ]

  ask_to_cut(tab, "36", "39")
  expect warnings(tab) == [
    "The syllable “there” will go, but its sound isn't cut.",
    "What's now on frames 40–48 will be beside another part of the recording.",
  ]

  ask_to_cut(tab, "1", "4")
  expect forecast(tab)
    == "The shot will have 44 frames. The recording will move with its syllables, to start on frame -3."
  expect warnings(tab).is_empty()
  ask_to_add(tab, "2", "4")
  expect warnings(tab) == ["What's now on frames 1–4 will be beside another part of the recording."]
}

test "with no recording, a cut names the syllables that go, and nothing is said of sound" {
  tab = open_tab("/")
  ask_to_cut(tab, "36", "44")
  expect forecast(tab) == "The shot will have 63 frames."
  expect warnings(tab) == ["The syllables “der-” and “ful” will go."]
  ask_to_add(tab, "3", "1")
  expect warnings(tab).is_empty()
}
