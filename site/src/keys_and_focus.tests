// Typing after some other control has been used.
import test_tabs { BrowserTab, css, open_tab, role }
import ./page_helpers { cell, choose, load, open_shot, press_keys, saved_shot, selected }
import ./rules/sounds { beeps }

with test_tabs

fn type_word(tab: BrowserTab, word: Str) {
  for letter in word.chars { tab.press("{letter}") }
  tab.press("enter")
}

// The mouse takes the slider's thumb, which is about 16 pixels wide, to a frame of the example.
fn drag_slider(tab: BrowserTab, frame: Int) {
  slider = css("input[type=range]")
  box = tab.bounding_box(slider)
  tab.point_at(slider, 8.0, box.height / 2.0)
  tab.pointer_down()
  tab.point_at(slider, 8.0 + (box.width - 16.0) * F64(frame - 1) / 71.0, box.height / 2.0)
  tab.pointer_up()
  expect tab.value(slider) == "{frame}"
}

test "a syllable goes in whole after the slider is dragged, and none of its letters is a shortcut" {
  set_time_limit(120s)
  tab = open_tab("/")
  load(tab, "beeps.wav", beeps())
  for word in ["smile", "hello", "won-", "most"] {
    tab.click(cell(0, 2))
    drag_slider(tab, 29)
    type_word(tab, word)
    expect tab.texts(cell(0, 29)) == [word] and tab.count(css("dialog")) == 0
    expect tab.attribute("Sketch", "aria-pressed") == "false" and not tab.is_checked("Mute")
  }

  tab.click(cell(1, 2))
  drag_slider(tab, 29)
  type_word(tab, "12")
  expect tab.texts(cell(1, 29)) == ["12"]
}

test "a syllable goes in whole after a drawing is ticked, or the shot is saved" {
  tab = open_tab("/")
  tab.click(cell(0, 29))
  tab.click("Mouth 2 is made")
  type_word(tab, "so")
  expect tab.texts(cell(0, 29)) == ["so"] and saved_shot(tab).layers[0].made.has(2)
  choose(tab, "Save as a file")
  type_word(tab, "so")
  expect tab.texts(cell(0, 30)) == ["so"] and tab.downloads().size == 1
}

// A tile's button is left out, since it takes the cursor to a layer.
const controls = "button:not(.tile *), input:not([type=file]), select, [role=separator], h2, #stage"

// The cursor is on Dialogue's frame 2. In a narrow window, the preview may be hiding the sheet.
fn open_on_dialogue(width: Int, shows_preview: Bool) -> BrowserTab {
  tab = open_shot(6, ["1"])
  tab.resize(width, 800)
  tab.click(cell(0, 2))
  if shows_preview { tab.click(role(:tab, "Preview and work list")) }
  tab
}

// Each of these letters would be a shortcut in a layer.
fn expect_word_to_go_in(tab: BrowserTab) {
  type_word(tab, "scrl")
  frame = selected(tab).strip_prefix("Dialogue · frame ")?.to_int() else panic("{selected(tab)}")
  expect tab.texts(cell(0, frame - 1)) == ["scrl"]
}

// This finds the controls on the page, so it tries one that's added later too.
test "whichever control was clicked last, what's typed goes in the cell that the page names" {
  set_time_limit(3m)
  (width, shows_preview) = each((1280, false), (390, true))
  for box in open_on_dialogue(width, shows_preview).bounding_boxes(css(controls)) {
    tab = open_on_dialogue(width, shows_preview)
    tab.point_at(css("main"), box.x + box.width / 2.0, box.y + box.height / 2.0)
    tab.pointer_down()
    tab.pointer_up()
    if tab.count(css("dialog, [role=menu], select:focus")) > 0 { tab.press("escape") }
    expect_word_to_go_in(tab)
    tab.close()
  }
}

test "whichever control was reached by keyboard, what's typed goes in the cell that the page names" {
  set_time_limit(3m)
  tab = open_shot(24, ["1"])
  tab.click(cell(0, 1))
  for (key, stops) in [("tab", 9), ("shift+tab", 9)] {
    for presses in 1..=stops {
      for _ in 0..presses { tab.press(key) }
      expect not tab.is_focused("Exposure sheet")
      expect_word_to_go_in(tab)
    }
  }
}

test "a control that was clicked leaves Enter, Space and the arrows to the sheet" {
  set_time_limit(120s)
  tab = open_tab("/")
  for use in 0..7 {
    tab.click(cell(0, 20))
    match use {
      0 => {
        drag_slider(tab, 29)
        drag_slider(tab, 20)
      }
      1 => tab.click("Mouth 2 is made")
      2 => choose(tab, "Save as a file")
      3 => tab.click(css(".work-list .segmented button:last-child"))
      4 => tab.click(css("[role=separator]"))
      5 => {
        tab.click("Typing step")
        tab.press("escape")
      }
      else => {
        choose(tab, "Start a blank shot")
        tab.click("Cancel")
      }
    }

    press_keys(tab, "down right enter")
    expect selected(tab) == "Mouth · frame 21" and tab.is_focused("Drawing number")
    press_keys(tab, "escape space")
    expect tab.is_visible("Pause")
    press_keys(tab, "ctrl+up")
  }
}

test "a control that's reached by keyboard keeps its own keys" {
  tab = open_shot(8, ["1"])
  tab.focus("Play")
  press_keys(tab, "tab right right right left")
  expect selected(tab) == "Mouth · frame 3" and tab.is_focused(css("input[type=range]"))
  tab.press_in("0 made", "enter")
  expect tab.attribute("0 made", "aria-pressed") == "true" and tab.is_focused("0 made")
  tab.press_in("Typing step", "down")
  expect tab.value("Typing step") == "3"
  tab.press_in("Shot", "enter")
  press_keys(tab, "7 escape")
  expect tab.is_focused("Shot") and tab.is_disabled("Undo")
}

test "a button that's pressed by keyboard to find a drawing gives the focus to the sheet" {
  tab = open_shot(8, [". . 1"])
  tab.press_in("Find Mouth 1", "enter")
  tab.press("down")
  expect selected(tab) == "Mouth · frame 4"
}

test "a finger's drag on a handle or the paper takes the focus from the select" {
  target = css(each(".handle.at-end", "#stage"))
  tab = open_shot(8, ["1 2"])
  press_keys(tab, "shift+down s")
  tab.focus("Typing step")
  tab.finger_down(target, 8.0, 4.0)
  tab.finger_move(target, 8.0, 52.0)
  tab.finger_up()
  expect tab.is_focused("Exposure sheet") and tab.is_enabled("Undo")
}
