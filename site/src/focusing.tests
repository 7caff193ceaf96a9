// Typing after some other control has been used.
import test_tabs { BrowserTab, css, open_tab, role }
import ./reading { cell, choose, load, open_shot, press_keys, saved_shot, selected }
import ./rules/sounds { beeps }

with test_tabs

fn type_word(tab: BrowserTab, word: Str) {
  for letter in word.chars { tab.press("{letter}") }
  tab.press("enter")
}

// The mouse takes the slider's thumb, which is about 16 pixels wide, to a frame of the example.
fn drag_slider(tab: BrowserTab, frame: Int) {
  slider = css("input[type=range]")
  box = tab.bounding_box(slider)
  tab.point_at(slider, 8.0, box.height / 2.0)
  tab.pointer_down()
  tab.point_at(slider, 8.0 + (box.width - 16.0) * F64(frame - 1) / 71.0, box.height / 2.0)
  tab.pointer_up()
  expect tab.value(slider) == "{frame}"
}

test "a syllable goes in whole after the slider is dragged, and none of its letters is a shortcut" {
  set_time_limit(120s)
  tab = open_tab("/")
  load(tab, "beeps.wav", beeps())
  for word in ["smile", "hello", "won-", "most"] {
    tab.click(cell(0, 2))
    drag_slider(tab, 29)
    type_word(tab, word)
    expect tab.texts(cell(0, 29)) == [word] and tab.count(css("dialog")) == 0
    expect tab.attribute("Sketch", "aria-pressed") == "false" and not tab.is_checked("Mute")
  }

  tab.click(cell(1, 2))
  drag_slider(tab, 29)
  type_word(tab, "12")
  expect tab.texts(cell(1, 29)) == ["12"]
}

test "a syllable goes in whole after a drawing is ticked, or the shot is saved" {
  tab = open_tab("/")
  tab.click(cell(0, 29))
  tab.click("Mouth 2 is made")
  type_word(tab, "so")
  expect tab.texts(cell(0, 29)) == ["so"] and saved_shot(tab).layers[0].made.has(2)
  choose(tab, "Save as a file")
  type_word(tab, "so")
  expect tab.texts(cell(0, 30)) == ["so"] and tab.downloads().size == 1
}
