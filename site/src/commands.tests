import test_tabs { css }
import ./page_helpers { cell, column_text, last_toast, open_shot, press_keys, select, selected }
import ./state/commands { Action }

with test_tabs

test "a pose is pinned to a syllable, and unpinned" {
  tab = open_shot(4, ["1"])
  press_keys(tab, "down p")
  expect last_toast(tab) == "Poses are pinned to syllables, and frame 2 has none."
  press_keys(tab, "left b a tab p")
  expect column_text(tab, 1, 4) == "1 1* | |"
  press_keys(tab, "right p")
  expect last_toast(tab) == "Body has no drawing to pin on frame 2."
  tab.click(cell(1, 2))
  tab.click("Unpin")
  expect column_text(tab, 1, 4) == "1 1 | |"
}

test "a cross ends a hold, and rubbing out lets the drawing above hold on" {
  tab = open_shot(6, ["1 . . 2 . 3"])
  press_keys(tab, "down x")
  expect column_text(tab, 1, 6) == "1 x . 2 | 3"
  select(tab, 1, 2, 4)
  tab.press("backspace")
  expect column_text(tab, 1, 6) == "1 | | | | 3"
}

test "nothing is rubbed out if the selection has a pin, or a pin's syllable" {
  tab = open_shot(4, ["1 2", "3 4*"])
  select(tab, -1, 1, 4)
  tab.click("Rub out")
  expect last_toast(tab) == "Body has a pose pinned on frame 2. Unpin it first."
  select(tab, 0, 1, 4)
  tab.press("delete")
  expect column_text(tab, 0, 4) == ". la . ." and column_text(tab, 1, 4) == "1 2 | |"
  expect tab.is_disabled("Undo")
}

test "Backspace in the Shot menu doesn't rub out the selection" {
  tab = open_shot(4, ["1 2"])
  tab.click("Shot")
  press_keys(tab, "s backspace escape")
  expect column_text(tab, 1, 4) == "1 2 | |"
}

test "no shortcut or paste reaches the sheet while a menu or a dialog is open" {
  set_time_limit(120s)
  (opener, control) = each(("Shot", "Save as a file"), ("Help", "Close"))
  tab = open_shot(4, ["1 2"])
  press_keys(tab, "7 enter ctrl+up")
  saved = tab.stored(:unsent, "shot")
  tab.click(opener)
  for keys in Action.all.map(id => Text(id.keys))
      + commands.aliases().map(alias => Text(alias.keys)) {
    // Space presses the control that has the focus.
    if keys is "" | "space" { continue }
    tab.press(keys.replace("mod", "ctrl"))
    expect tab.stored(:unsent, "shot") == saved and selected(tab) == "Mouth · frame 1"
  }

  tab.paste(control, "9")
  expect tab.stored(:unsent, "shot") == saved
}

test "the typing step can be changed" {
  tab = open_shot(8, [])
  tab.type("Typing step", "On threes")
  press_keys(tab, "1 enter 2 enter 3 enter")
  expect column_text(tab, 1, 8) == "1 | | 2 | | 3 |"
}

test "the palette runs a command, and Help gives the keys back when it closes" {
  tab = open_shot(4, [])
  press_keys(tab, "ctrl+k e v e r y enter")
  expect selected(tab) == "Dialogue, Mouth, Body, Background · frames 1–4 · 0.17 s"
  tab.click("Help")
  expect tab.has_text(css("dialog"), "Each row is a frame.")
  press_keys(tab, "escape down")
  expect selected(tab) == "Dialogue · frame 2"
}

test "each form gives the keys back to the sheet when Escape closes it" {
  set_time_limit(120s)
  tab = open_shot(8, [])
  for (search, form) in [
    ("r e t i m e", "Retime a range"),
    ("c y c l e", "Fill Mouth with a cycle"),
    ("l a y e r s", "Layers"),
    ("r e c o r d", "The dialogue's recording"),
    ("s l i d e", "Slide the dialogue"),
    ("a d d", "Add frames"),
    ("c u t", "Cut frames"),
    ("t i t l e", "Shot settings"),
    ("h e l p", "How the sheet works"),
  ] {
    press_keys(tab, "ctrl+up ctrl+k {search} enter")
    expect tab.attribute(css("dialog"), "aria-label") == form
    press_keys(tab, "escape down")
    expect tab.count(css("dialog")) == 0 and selected(tab) == "Mouth · frame 2"
  }
}
