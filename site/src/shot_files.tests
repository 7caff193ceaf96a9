import json
import test_tabs { BrowserTab, becomes_true, css, open_tab }
import ./page_helpers {
  choose, column_text, last_toast, load, open_shot, problem, saved_shot, shows_sound, start_on,
}
import ./rules/notation { shot_of }
import ./rules/shot { Shot }
import ./rules/sounds { beeps, silence }

with test_tabs

fn open_file(tab: BrowserTab, contents: [u8]) {
  tab.add_file("shot.json", "application/json", contents)
  tab.type(css("input[type=file]"), "shot.json")
}

test "a shot that's saved as a file comes back whole" {
  tab = open_tab("/")
  before = tab.screen()
  choose(tab, "Save as a file")
  [saved] = tab.downloads() else panic("one file was saved")
  expect saved.name == "Hello, frog.json"
  choose(tab, "Start a blank shot")
  tab.click("Replace")
  expect tab.is_visible("0 to make") and column_text(tab, 1, 2) == ". ."
  open_file(tab, saved.body)
  tab.click("Replace")
  expect tab.screen() == before.replace("[Undo, disabled]", "[Undo]")
}

fn save_file(tab: BrowserTab) -> List<u8> {
  choose(tab, "Save as a file")
  expect becomes_true(30s, () => not tab.downloads().is_empty())
  tab.downloads()[0].body
}

test "the recording travels inside the file, to a browser that has never had it" {
  set_time_limit(120s)
  tab = open_shot(12, [])
  load(tab, "beeps.wav", beeps())
  start_on(tab, 5)
  tab.reload()
  other = open_tab("/", browser: "another")
  open_file(other, save_file(tab))
  other.click("Replace")
  expect shows_sound(other, "17–22 100%, 41–42 50%") and saved_shot(other) == saved_shot(tab)
  other.reload()
  expect shows_sound(other, "17–22 100%, 41–42 50%")
}

test "a file from before there were recordings opens with none, and Undo brings the last back" {
  set_time_limit(120s)
  tab = open_shot(12, [])
  load(tab, "beeps.wav", beeps())
  open_file(
    tab,
    `{"title":"Old","frame_rate":24,"length":4,"dialogue":[[1,"la"]],"layers":[{"id":0,"name":"Mouth","track":{"exposures":[{"frame":1,"drawing":2,"is_pinned":true}]},"made":[2],"sketches":[[2,[[[5,6]]]]]}]}`,
  )

  tab.click("Replace")
  expect column_text(tab, 1, 4) == ". 2* | |" and not tab.is_visible(css(".wave, main > .alert"))
  tab.press("ctrl+z")
  expect shows_sound(tab, "13–18 100%, 37–38 50%")
}

test "a shot whose recording is lost is saved without it, and an earlier file brings it back" {
  set_time_limit(120s)
  tab = open_shot(12, [])
  load(tab, "beeps.wav", beeps())
  other = open_tab("/", browser: "another")
  other.store(:unsent, "shot", tab.stored(:unsent, "shot"))
  expect json.try_decode<Shot>(save_file(other).utf8_lossy()) == saved_shot(tab)
  expect last_toast(other) == "The recording couldn't be found, so the file has no sound."
  open_file(other, save_file(tab))
  other.click("Replace")
  expect shows_sound(other, "13–18 100%, 37–38 50%") and not other.is_visible(css("main > .alert"))
}

test "replacing a shot can be turned down, or undone" {
  tab = open_shot(4, ["7"])
  choose(tab, "Load the example")
  tab.click("Cancel")
  expect tab.is_disabled("Undo")
  choose(tab, "Load the example")
  tab.click("Replace")
  expect tab.texts(css("h1")) == ["Hello, frog"]
  tab.press("ctrl+z")
  expect column_text(tab, 1, 4) == "7 | | |"
}

test "the question before replacing a shot warns that another tab can end its Undo" {
  tab = open_shot(4, ["7"])
  choose(tab, "Start a blank shot")
  question = tab.texts(css("dialog")).join("")
  tab.click("Replace")
  tab.store(:unsent, "shot", json.encode(shot_of(4, ["5"])))
  expect tab.is_disabled("Undo") and question.contains("another tab")
}

test "a replaced shot can be brought back for as many changes as the question says" {
  set_time_limit(5m)
  tab = open_shot(4, ["7"])
  choose(tab, "Start a blank shot")
  question = tab.texts(css("dialog")).join("")

  // A question that names no limit promises any number, so this then tries a few hundred.
  limit = question.words().list().filter_map(word => word.to_int()).first() else 250
  tab.click("Replace")
  for i in 1..limit { tab.paste("Exposure sheet", "{1 + i % 2}") }
  for _ in 0..limit { tab.press("ctrl+z") }
  expect tab.texts(css("h1")) == ["Test"]
}

test "a file that breaks the sheet's rules is refused" {
  tab = open_shot(4, ["1 . . 2"])
  saved = tab.stored(:unsent, "shot") else ""
  open_file(tab, saved.replace(`"length":4`, `"length":3`).bytes)
  expect last_toast(tab) == "That file isn't a shot that this page saved."
  expect tab.is_disabled("Undo")
}

test "the export has a row for each frame" {
  tab = open_shot(3, ["1 2* x", "", "4"])
  if each(false, true) { load(tab, "quiet.wav", silence(100)) }
  choose(tab, "Export for a spreadsheet")
  expect tab.downloads().map(file => file.body.utf8_lossy().replace("\r\n", "/"))
    == ["\u{feff}Frame,Dialogue,Mouth,Body,Background/1,,1,,4/2,la,2*,,/3,,x,,/"]
}

test "a file that's edited to start its recording 10^15 frames away can't be slid further" {
  set_time_limit(120s)
  tab = open_shot(12, ["1 2*"])
  load(tab, "beeps.wav", beeps())
  edited = save_file(tab).utf8_lossy().replace(`"start":0`, `"start":1000000000000000`)
  open_file(tab, edited.bytes)
  tab.click("Replace")
  expect becomes_true(30s, () => saved_shot(tab).recording?.start == 1_000_000_000_000_000)
  choose(tab, "Slide the dialogue…")
  expect problem(tab) == "The recording is too far from the shot to be moved. Line it up first."
  expect tab.is_disabled("Apply") and not tab.has_text(css("body"), "Something went wrong")
}
