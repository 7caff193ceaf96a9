// Helpers that the page tests share. Frames count from 1 here, as they do on the page.
import json
import test_tabs { BrowserTab, becomes_true, css, open_tab, wait }
import ./rules/frames { FrameCount }
import ./rules/notation { greeting, shot_of }
import ./rules/shot { Shot }
import ./rules/sounds { beeps }

// Column 0 is the dialogue, and the layers follow it.
pub fn cell(column: Int, frame: Int) -> Text {
  css("[data-frame='{frame}'] > :nth-child({column + 2})")
}

// Reads the top of a column back from the page, as in "1 | 2* | x .". A bar is a hold, a star is a
// pin, and a dot is a frame with nothing on it.
pub fn column_text(tab: BrowserTab, column: Int, frames: Int) -> Text {
  List.filled_by(frames, i => cell_text(tab, cell(column, i + 1))).join(" ")
}

fn cell_text(tab: BrowserTab, target: Str) -> Text {
  text = tab.texts(target).join("").replace(" pinned", "*").replace("×", "x")
  if not text.is_empty() { return text }
  if (tab.attribute(target, "class") else "").words().any(word => word == "held") {
    "|"
  } else {
    "."
  }
}

// Opens the page with this text saved as its shot. Only a page that's open can reach that area.
pub fn open_saved(text: Str) -> BrowserTab {
  tab = open_tab("/")
  tab.store(:unsent, "shot", text, is_heard: false)
  tab.reload()
  tab
}

// Opens a shot whose tracks are written as rules/notation.tests says.
pub fn open_shot(length: FrameCount, tracks: [Str]) -> BrowserTab {
  open_saved(json.encode(shot_of(length, tracks)))
}

pub fn open_greeting() -> BrowserTab { open_saved(json.encode(greeting())) }

pub fn press_keys(tab: BrowserTab, keys: Str) {
  for key in keys.words() { tab.press(key) }
}

pub fn choose(tab: BrowserTab, item: Str) {
  tab.click("Shot")
  tab.click(item)
}

pub fn ask_to_add(tab: BrowserTab, count: Str, after: Str) {
  choose(tab, "Add frames…")
  tab.type("Frames to add", count)
  tab.type("After frame", after)
}

pub fn ask_to_cut(tab: BrowserTab, first: Str, last: Str) {
  choose(tab, "Cut frames…")
  tab.type("From frame", first)
  tab.type("To frame", last)
}

// The newest toast is at the top, and each ends with its close button.
pub fn last_toast(tab: BrowserTab) -> Text {
  (tab.texts(css(".toast")).first() else "").replace(" ×", "")
}

pub fn selected(tab: BrowserTab) -> Text { tab.texts(css("#selected")).join("") }

pub fn frame_shown(tab: BrowserTab) -> Int {
  tab.value("Frame").to_int() else panic("a slider holds a number")
}

pub fn select(tab: BrowserTab, column: Int, first: Int, last: Int) {
  tab.drag(cell(column, first), cell(column, last))
}

// The headings cover the top of the sheet.
pub fn is_in_view(tab: BrowserTab, target: Str) -> Bool {
  (box, sheet) = (tab.bounding_box(target), tab.bounding_box(css("#sheet")))
  headings = tab.bounding_box(css(".headings"))
  headings.y + headings.height <= box.y and box.y + box.height <= sheet.y + sheet.height
}

// Each run of a strip, as in "Drawing 1, frames 1–2".
pub fn runs(tab: BrowserTab, strip: Str) -> List<Text> {
  items = "[aria-label='{strip}'] li"
  List.filled_by(
    tab.count(css(items)),
    i => tab.attribute(css("{items}:nth-child({i + 1})"), "title") else "",
  )
}

pub fn problem(tab: BrowserTab) -> Text { tab.texts(css("dialog .alert")).join("") }

pub fn forecast(tab: BrowserTab) -> Text { tab.texts(css("dialog [role=status]")).join("") }

pub fn saved_shot(tab: BrowserTab) -> Shot {
  json.try_decode<Shot>(tab.stored(:unsent, "shot") else "") else panic("a shot has been saved")
}

// Chooses a file as the recording, and waits until it's been loaded or refused.
pub fn load(tab: BrowserTab, name: Str, contents: [u8]) {
  tab.click("Recording")
  tab.add_file(name, "audio/wav", contents)
  tab.type(css("dialog input[type=file]"), name)

  // The file is read in real time. If that ended just as `becomes_true` skipped to the next timer,
  // the timer would be the one that takes away the notice about it. So time passes in short steps.
  for _ in 0..300 {
    if not tab.is_visible("Reading the file…") { break }
    wait(100ms)
  }

  expect not tab.is_visible("Reading the file…")
  tab.click("Done")
}

// Loading the beeps makes this empty shot 48 frames long.
pub fn open_beeps() -> BrowserTab {
  tab = open_shot(12, [])
  load(tab, "beeps.wav", beeps())
  tab
}

pub fn start_on(tab: BrowserTab, frame: Int) {
  tab.click("Recording")
  tab.type("Starts on frame", "{frame}")
  tab.click("Done")
}

pub fn level(tab: BrowserTab) -> Text { tab.texts(css("#level")).join("") }

// The widest bar that's drawn on a frame's row.
fn drawn_level(tab: BrowserTab, frame: Int) -> Int {
  outline = tab.attribute(css("[data-frame='{frame}'] .wave path"), "d") else ""
  outline.split('M').list().filter_map(bar => bar.cut(' ').0.to_int()).map(left => -left).max()
    else 0
}

// Reads back the sound that's drawn on the first 48 rows, as in "13–18 100%, 37 50%".
pub fn waveform(tab: BrowserTab) -> Text {
  levels =
    List.filled_by(min(tab.count(css("[data-frame] .wave")), 48), i => drawn_level(tab, i + 1))
  var runs = List<Text>(), first = 0
  for i, percent in levels {
    if levels.get(i + 1) == percent { continue }
    frames = if first == i { "{i + 1}" } else { "{first + 1}–{i + 1}" }
    if percent > 0 { runs.push("{frames} {percent}%") }
    first = i + 1
  }

  runs.join(", ")
}

// Waits for the recording to be fetched and decoded.
pub fn shows_sound(tab: BrowserTab, expected: Str) -> Bool {
  becomes_true(30s, () => level(tab) != "") and waveform(tab) == expected
}
