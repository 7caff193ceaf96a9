// Typing on past the shot's last frame.
import random
import test_tabs
import ./reading { cell, column_text, last_toast, open_shot, press_keys, saved_shot }
import ./rules/entry
import ./rules/frames { max_frames }

with test_tabs

test "drawings that are typed past the last frame lengthen the shot, and Undo takes both back" {
  tab = open_shot(6, [])
  press_keys(tab, "1 enter 2 enter 3 enter")
  expect saved_shot(tab).length == 6 and last_toast(tab) == ""
  press_keys(tab, "4 enter 5 enter")
  expect column_text(tab, 1, 6) == "1 | 2 | 3 |"
  expect column_text(tab, 1, 10) == "1 | 2 | 3 | 4 | 5 |" and saved_shot(tab).length == 10
  expect last_toast(tab) == "The shot has grown to 10 frames."
  tab.press("ctrl+z")
  expect column_text(tab, 1, 8) == "1 | 2 | 3 | 4 |" and saved_shot(tab).length == 8
}

test "a syllable that's typed past the last frame gets a frame of its own" {
  tab = open_shot(6, [])
  tab.click(cell(0, 6))
  press_keys(tab, "h i enter y o enter")
  expect column_text(tab, 0, 6) == ". . . . . hi"
  expect column_text(tab, 0, 7) == ". . . . . hi yo" and saved_shot(tab).length == 7
}

const step_names = ["On ones", "On twos", "On threes", "On fours"]

// `cells` is the column as it should be, and `next` is the frame that the last step led to. A run
// takes seconds, so there are a few long ones in place of many that are generated.
test "every entry in a run gets the frame that its step led to, and none replaces another" {
  set_time_limit(120s)
  (column, length) = (each(0, 2), each(1, 4, 7, max_frames - 5))
  var dice = random.new(u64(length + column))
  var cells = List.filled(length, Text("")), next = max(length - 3, 0)
  tab = open_shot(length, [])
  tab.click(cell(column, 1))
  tab.press("ctrl+down")
  for _ in next..length - 1 { tab.press("up") }
  for number in 1..=9 {
    choice = dice.below(step_names.size)
    tab.type("Typing step", step_names[choice])
    tab.focus("Exposure sheet")
    step = if column == 0 { 1 } else { choice + 1 }

    // An entry that's dropped or refused doesn't lose the place.
    if dice.below(3) == 0 {
      press_keys(tab, if column == 0 { "a escape" } else { "0 enter" })
    }

    is_cross = column > 0 and dice.below(3) == 0
    press_keys(tab, if is_cross { "x" } else { "{number} enter" })
    if next < max_frames {
      if next >= cells.size { cells.grow_to(min(next + step, max_frames), "") }
      cells[next] = if is_cross { "x" } else { "{number}" }
      next += step
    }

    expect entry.texts_of(saved_shot(tab), column) == cells
  }
}
