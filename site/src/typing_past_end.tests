// Typing on past the shot's last frame.
import random
import test_tabs { BrowserTab, css, wait }
import ./page_helpers {
  cell, choose, column_text, last_toast, open_shot, press_keys, saved_shot, selected,
}
import ./rules/entry
import ./rules/frames { max_frames }
import ./rules/notation { tracks }

with test_tabs

test "drawings that are typed past the last frame lengthen the shot, and Undo takes both back" {
  tab = open_shot(6, [])
  press_keys(tab, "1 enter 2 enter 3 enter")
  expect saved_shot(tab).length == 6 and last_toast(tab) == ""
  press_keys(tab, "4 enter 5 enter")
  expect column_text(tab, 1, 6) == "1 | 2 | 3 |"
  expect column_text(tab, 1, 10) == "1 | 2 | 3 | 4 | 5 |" and saved_shot(tab).length == 10
  expect last_toast(tab) == "The shot has grown to 10 frames."
  tab.press("ctrl+z")
  expect column_text(tab, 1, 8) == "1 | 2 | 3 | 4 |" and saved_shot(tab).length == 8
}

test "a notice that the shot has grown replaces the last, and no other" {
  tab = open_shot(6, [])
  press_keys(tab, "1 enter 2 enter 3 enter 4 enter 5 enter 6 enter")
  expect tab.texts(css(".toast")) == ["The shot has grown to 12 frames. ×"]
  press_keys(tab, "0 enter 7 enter")
  expect tab.count(css(".toast")) == 2 and tab.count(css(".toast[data-kind=error]")) == 1
  expect last_toast(tab) == "The shot has grown to 14 frames."
}

test "a syllable that's typed past the last frame gets a frame of its own" {
  tab = open_shot(6, [])
  tab.click(cell(0, 6))
  press_keys(tab, "h i enter y o enter")
  expect column_text(tab, 0, 6) == ". . . . . hi"
  expect column_text(tab, 0, 7) == ". . . . . hi yo" and saved_shot(tab).length == 7
}

test "an entry past frame 1440 is refused, and replaces nothing" {
  tab = open_shot(max_frames, [])
  press_keys(tab, "left ctrl+down h i enter")
  expect selected(tab) == "Dialogue · no entry can go past frame 1440" and tab.is_visible("No room")
  press_keys(tab, "y o enter")
  expect last_toast(tab) == "That would go past frame 1440, where the longest shot ends."
  expect tab.texts(cell(0, 1440)) == ["hi"] and saved_shot(tab).dialogue.size == 1
}

test "the page shows where the next entry goes, and nothing grows until one is made" {
  tab = open_shot(5, [])
  press_keys(tab, "1 enter 2 enter")
  expect selected(tab) == "Mouth · frame 5" and not tab.is_visible(css("#next-entry"))
  press_keys(tab, "3 enter")
  for keys in ["", "enter enter", "4 escape", "0 enter", "4 backspace space enter"] {
    press_keys(tab, keys)
    expect selected(tab) == "Mouth · the next entry goes on frame 7"
      and tab.is_visible("Next: frame 7")
    expect saved_shot(tab).length == 5
  }

  (last, place) = (tab.bounding_box(cell(1, 5)), tab.bounding_box("Next: frame 7"))
  tab.press("4")
  expect (place.x, place.y) == (last.x, last.y + last.height)
  expect tab.bounding_box("Drawing number") == place
  tab.press("tab")
  expect column_text(tab, 1, 8) == "1 | 2 | 3 | 4 |" and selected(tab) == "Body · frame 7"
}

type Move = key | click | double_click | tap

test "moving the cursor gives up the place past the end, so the last frame can be corrected" {
  set_time_limit(120s)
  tab = open_shot(3, [])
  press_keys(tab, "1 enter 2 enter")
  match each(Move.all) {
    :key => tab.press("down")
    :click => tab.click(cell(1, 3))
    :double_click => {
      tab.double_click(cell(1, 3))
      tab.press("backspace")
    }
    :tap => tab.tap(cell(1, 3))
  }

  expect selected(tab) == "Mouth · frame 3"
  press_keys(tab, "9 enter")
  expect column_text(tab, 1, 3) == "1 | 9" and saved_shot(tab).length == 3
}

test "a finger taps the place past the end to type there, and a tap elsewhere keeps that" {
  tab = open_shot(2, [])
  press_keys(tab, "1 enter")
  tab.tap("Next: frame 3")
  tab.press("2")
  tab.tap(cell(2, 1))
  expect column_text(tab, 1, 4) == "1 | 2 |" and selected(tab) == "Body · frame 1"
}

test "on a phone, the notice that the shot has grown doesn't cover the place past the end" {
  tab = open_shot(72, [])
  tab.resize(390, 800)
  tab.click(cell(1, 1))
  press_keys(tab, "ctrl+down 1 enter 2 enter")
  wait(1s)
  notice = tab.bounding_box(css(".toast"))
  expect notice.y + notice.height <= tab.bounding_box("Next: frame 76").y
}

test "on a phone, the words on the place past the end fit its column" {
  tab = open_shot(1400, [])
  tab.resize(390, 800)
  tab.click(cell(3, 1))
  press_keys(tab, "ctrl+down 1 enter")
  expect tab.is_visible("Next: frame 1402") and not tab.overflows_horizontally(css("#next-entry"))
}

test "an entry that's undone can be typed again in the same place" {
  tab = open_shot(3, [])
  press_keys(tab, "1 enter 2 enter 3 enter 4 enter ctrl+z ctrl+z")
  expect selected(tab) == "Mouth · the next entry goes on frame 5"
  press_keys(tab, "x 9 enter")
  expect column_text(tab, 1, 8) == "1 | 2 | x . 9 |" and saved_shot(tab).length == 8
}

test "Down after an entry on the last frame leads past it, and with nothing typed it stops" {
  tab = open_shot(4, [each("", "1 2 3 4")])
  press_keys(tab, "1 down 2 down 3 down 4 down 5 down 6 down")
  expect saved_shot(tab).length == 6 and column_text(tab, 1, 6) == "1 2 3 4 5 6"
  expect selected(tab) == "Mouth · the next entry goes on frame 7"
  for keys in ["down", "down", "enter down"] {
    press_keys(tab, keys)
    expect selected(tab) == "Mouth · frame 6"
  }
}

test "Tab after an entry in the last column acts as Enter, and with nothing typed it stays" {
  tab = open_shot(4, [])
  press_keys(tab, "1 tab 2 tab enter tab 3 tab 4 tab")
  expect tracks(saved_shot(tab)) == ["1", "2", "3 . 4"]
  expect selected(tab) == "Background · the next entry goes on frame 5"
}

test "Undo brings back an entry's place when the steps differed" {
  tab = open_shot(4, [])
  press_keys(tab, "1 enter 2 enter 3 enter")
  tab.type("Typing step", "On threes")
  press_keys(tab, "4 enter")
  expect tracks(saved_shot(tab))[0] == "1 . 2 . 3 . 4" and saved_shot(tab).length == 9
  press_keys(tab, "ctrl+z ctrl+z")
  expect selected(tab) == "Mouth · the next entry goes on frame 5"
  press_keys(tab, "3 enter")
  expect tracks(saved_shot(tab))[0] == "1 . 2 . 3" and saved_shot(tab).length == 7
}

test "a shot that's made longer takes in the place that was past its end" {
  tab = open_shot(3, [])
  press_keys(tab, "1 enter 2 enter")
  tab.click("Shot")
  tab.click("Title, length and rate…")
  tab.type("Length in frames", "12")
  press_keys(tab, "enter 3 enter")
  expect column_text(tab, 1, 6) == "1 | 2 | 3 |" and saved_shot(tab).length == 12
}

const step_names = ["On ones", "On twos", "On threes", "On fours"]

// `cells` is the column as it should be, and `next` is the frame that the last step led to. A run
// takes seconds, so there are a few long ones in place of many that are generated.
test "every entry in a run gets the frame that its step led to, and none replaces another" {
  set_time_limit(120s)
  (column, length) = (each(0, 2), each(1, 4, 7, max_frames - 5))
  var dice = random.new(u64(length + column))
  var cells = List.filled(length, Text("")), next = max(length - 3, 0)
  tab = open_shot(length, [])
  tab.click(cell(column, 1))
  tab.press("ctrl+down")
  for _ in next..length - 1 { tab.press("up") }
  for number in 1..=9 {
    choice = dice.below(step_names.size)
    tab.type("Typing step", step_names[choice])
    tab.focus("Exposure sheet")
    step = if column == 0 { 1 } else { choice + 1 }

    // An entry that's dropped or refused doesn't lose the place.
    if dice.below(3) == 0 {
      press_keys(tab, if column == 0 { "a escape" } else { "0 enter" })
    }

    is_cross = column > 0 and dice.below(3) == 0
    press_keys(tab, if is_cross { "x" } else { "{number} enter" })
    if next < max_frames {
      if next >= cells.size { cells.grow_to(min(next + step, max_frames), "") }
      cells[next] = if is_cross { "x" } else { "{number}" }
      next += step
    }

    expect entry.texts_of(saved_shot(tab), column) == cells
  }
}

// The cell that the status bar names, as its column and its frame.
fn named_cell(tab: BrowserTab) -> (Size, Size) {
  words = selected(tab).words().list()
  column = ["Dialogue", "Mouth", "Body", "Background"].find(words[0]) else panic("it's a column")
  (column, (words[words.size - 1].to_int() else panic("it ends with a frame")) - 1)
}

test "however entries are ended, each stays where the page said, and Undo and Redo retrace them" {
  set_time_limit(120s)
  var dice = random.new(each(1, 2, 3, 4))
  var places = List<(Size, Size)>()
  tab = open_shot(3, [])
  tab.click(cell(dice.below(4), 2))
  for number in 1..=9 {
    tab.type("Typing step", step_names[dice.below(step_names.size)])
    tab.focus("Exposure sheet")
    places.push(named_cell(tab))
    press_keys(tab, "{number} {["enter", "down", "tab"][dice.below(3)]}")
    shot = saved_shot(tab)
    for i, (column, frame) in places { expect entry.texts_of(shot, column).get(frame) == "{i + 1}" }
  }

  next = named_cell(tab)
  for place in reverse places {
    tab.press("ctrl+z")
    expect named_cell(tab) == place
  }

  for place in places[1..] + [next] {
    tab.press("ctrl+y")
    expect named_cell(tab) == place
  }
}

fn shorten(tab: BrowserTab, length: Int) {
  choose(tab, "Title, length and rate…")
  tab.type("Length in frames", "{length}")
  tab.click("Apply")
}

test "the place past the end comes back by whole steps when the shot is shortened" {
  tab = open_shot(12, [])
  tab.click(cell(1, 11))
  press_keys(tab, "1 enter")
  expect selected(tab) == "Mouth · the next entry goes on frame 13"
  shorten(tab, 5)
  expect selected(tab) == "Mouth · the next entry goes on frame 7"
  press_keys(tab, "2 enter")
  expect tracks(saved_shot(tab))[0] == ". . . . . . 2" and saved_shot(tab).length == 8
}

test "a place that Undo brought back comes back by its distance from the last frame" {
  (length, place) = each((12, 6), (11, 7))
  tab = open_shot(length, [])
  tab.click(cell(1, 11))
  press_keys(tab, "1 enter 2 enter ctrl+z")
  expect selected(tab) == "Mouth · the next entry goes on frame 13"
  shorten(tab, 5)
  expect selected(tab) == "Mouth · the next entry goes on frame {place}"
}
