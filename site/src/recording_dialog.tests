import test_tabs { css, open_tab }
import ./page_helpers { choose, last_toast, load, open_shot, problem, saved_shot, start_on }
import ./rules/sounds { beeps, silence, silent_mp3 }

with test_tabs

test "loading, lining up and removing a recording are each one step to undo" {
  tab = open_shot(12, ["1"])
  var shots = [saved_shot(tab)].list()
  load(tab, "beeps.wav", beeps())
  expect saved_shot(tab).length == 48 and last_toast(tab) == "The shot has grown to 48 frames."
  shots.push(saved_shot(tab))
  start_on(tab, -11)
  expect saved_shot(tab).recording?.start == -12 and saved_shot(tab).length == 48
  shots.push(saved_shot(tab))
  tab.click("Recording")
  expect tab.texts(css("#recording-name")) == ["beeps.wav"]
    and tab.value("Starts on frame") == "-11"
  tab.click("Remove it")
  expect saved_shot(tab).recording is none and tab.is_visible("Load a recording")
  tab.click("Done")
  for shot in reverse shots {
    tab.press("ctrl+z")
    expect saved_shot(tab) == shot
  }
}

test "a start that isn't a whole number is refused, and the field goes back" {
  tab = open_shot(12, [])
  load(tab, "beeps.wav", beeps())
  start_on(tab, 12)
  tab.click("Recording")
  tab.type("Starts on frame", each("2.5", ""))
  tab.press("enter")
  expect last_toast(tab) == "The recording's start has to be a whole number."
  expect tab.value("Starts on frame") == "12" and saved_shot(tab).recording?.start == 11
  tab.click("Done")
  tab.press("ctrl+z")
  expect saved_shot(tab).recording?.start == 0
}

test "whatever is typed as the start is used or refused, and the field shows where it really is" {
  set_time_limit(120s)
  (not_whole, too_far) =
    ("The recording's start has to be a whole number.", "That's too far from the shot.")
  tab = open_shot(12, [])
  load(tab, "beeps.wav", beeps())
  tab.click(css(".toast button"))
  tab.click("Recording")
  for (typed, start, reason) in [
    ("-3", -3, ""),
    ("-0.5", -3, not_whole),
    ("007", 7, ""),
    ("-", 7, not_whole),
    ("1e", 7, not_whole),
    ("1e-1", 7, not_whole),
    ("2147483647", 2147483647, ""),
    ("2147483648", 2147483647, too_far),
    ("99999999999999999999", 2147483647, too_far),
    ("12.0", 12, ""),
  ] {
    tab.type("Starts on frame", typed)
    tab.press("tab")
    expect last_toast(tab) == reason and saved_shot(tab).recording?.start == start - 1
    expect tab.value("Starts on frame") == "{start}"
    if reason != "" { tab.click(css(".toast button")) }
  }
}

test "a replacement starts where the old one did, and its last sample gets a frame" {
  tab = open_shot(12, [])
  load(tab, "beeps.wav", beeps())
  start_on(tab, 5)
  load(tab, "quiet.wav", silence(16_001))
  expect saved_shot(tab).recording?.name == "quiet.wav" and saved_shot(tab).length == 53
}

test "a file that can't be the recording is refused with the reason, and changes nothing" {
  set_time_limit(120s)
  tab = open_shot(12, [])
  load(tab, "beeps.wav", beeps())
  before = saved_shot(tab)
  (contents, reason) = match each(0..5) {
    0 => ("Hello, world".bytes.list(), "isn't a sound file that this browser can read.")
    1 => (List<u8>(), "isn't a sound file that this browser can read.")
    2 => (
      silence(120 * 8000 + 1),
      "is over two minutes, which is the longest that a recording can be.",
    )
    3 => (silence(601 * 8000), "is over two minutes, which is the longest that a recording can be.")
    else => (
      List.filled(20 * 1024 * 1024 + 1, u8(0)),
      "is over 20 MB, which is the most that a recording can be.",
    )
  }

  load(tab, "line.wav", contents)
  expect last_toast(tab) == "“line.wav” {reason}" and saved_shot(tab) == before
}

test "two minutes are allowed, and the shot grows as far as it can" {
  set_time_limit(120s)
  tab = open_shot(12, [])
  load(tab, "speech.wav", silence(120 * 8000))
  expect saved_shot(tab).recording?.name == "speech.wav" and saved_shot(tab).length == 1440
}

test "the settings refuse another frame rate once there's a recording and a syllable" {
  tab = open_tab("/")
  load(tab, "beeps.wav", beeps())
  expect saved_shot(tab).length == 72
  choose(tab, "Title, length and rate…")
  tab.type("Frames a second", "25")
  expect problem(tab).starts_with("The frame rate can't change") and tab.is_disabled("Apply")
  tab.type("Frames a second", "24")
  tab.type("Title", "Frog")
  tab.click("Apply")
  expect saved_shot(tab).title == "Frog" and saved_shot(tab).recording is not none
}

test "the dialog doesn't open with the focus on Remove" {
  tab = open_shot(12, [])
  load(tab, "beeps.wav", beeps())
  tab.click("Recording")
  expect tab.is_focused("Replace it")
}

test "an MP3 is loaded, unless it's too long" {
  set_time_limit(120s)
  tab = open_shot(12, [])
  load(tab, "line.mp3", silent_mp3(77))
  expect saved_shot(tab).length == 49
  load(tab, "interview.mp3", silent_mp3(each(4700, 140_000)))
  expect last_toast(tab).contains("is over two minutes")
    and saved_shot(tab).recording?.name == "line.mp3"
}
