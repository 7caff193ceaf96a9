import test_tabs { BrowserTab, css, open_tab }
import ./example/example
import ./page_helpers {
  cell, column_text, is_in_view, last_toast, open_shot, press_keys, problem, runs, saved_shot,
  select, selected,
}
import ./rules/notation { tracks }

with test_tabs

test "a range is stretched around its pin, as the form said it would be" {
  tab = open_shot(12, ["1 2 3* 4 5 6"])
  select(tab, 1, 1, 5)
  tab.click("Retime")
  tab.type("New last frame", "8")
  expect runs(tab, "Mouth before").last() == "Drawing 6, frames 6–12"
  expect runs(tab, "Mouth after")[2..] == [
    "Drawing 3, frames 3–4",
    "Drawing 4, frames 5–6",
    "Drawing 5, frames 7–8",
    "Drawing 6, frames 9–14",
  ]
  tab.click("Apply")
  expect column_text(tab, 1, 12) == "1 2 3* | 4 | 5 | 6 | | |"
  expect column_text(tab, 0, 4) == ". . la ."
  expect selected(tab) == "Mouth · frames 1–8 · 0.33 s"
}

test "the form refuses to drop a drawing or to move a pin, on any selected layer" {
  tab = open_shot(12, ["1 . 2*", "1 2 3 4 5"])
  select(tab, -1, 1, 6)
  tab.press("r")
  tab.type("New last frame", "4")
  expect problem(tab) == "Body needs 5 frames to keep its drawings, and would have only frames 1–4."
  tab.type("New last frame", "2")
  expect problem(tab) == "That would move the pose that Mouth has pinned on frame 3."
  tab.press("enter")
  expect tab.is_disabled("Apply")
  tab.type("New last frame", "")
  expect problem(tab) == "Give the new first and last frames, from 1 to 1440."
  tab.press("escape")
  expect tab.is_disabled("Undo")
}

test "doubling the whole shot makes it longer, and Undo takes that back" {
  tab = open_shot(4, ["1 2 3 4", "5 . 6"])
  tab.press("ctrl+a")
  tab.press("r")
  tab.click("200%")
  tab.click("Apply")
  expect column_text(tab, 1, 8) == "1 | 2 | 3 | 4 |" and column_text(tab, 2, 8) == "5 | | | 6 | | |"
  expect last_toast(tab) == "The shot has grown to 8 frames."
  tab.click("Undo")
  expect tab.texts(css("hgroup p")) == ["4 frames at 24 a second"]
  expect selected(tab) == "Mouth, Body, Background · frames 1–4 · 0.17 s"
}

test "the closing pose keeps six frames when it's pushed off the end" {
  tab = open_shot(12, ["1 . 2 . . . 3"])
  select(tab, 1, 1, 6)
  press_keys(tab, "r 1 2")
  expect runs(tab, "Mouth after").last() == "Drawing 3, frames 13–18"
  tab.press("enter")
  expect column_text(tab, 1, 18) == "1 | | | 2 | | | | | | | 3 | | | | |"
  expect last_toast(tab) == "The shot has grown to 18 frames."
  press_keys(tab, "r 6 enter")
  expect column_text(tab, 1, 12) == "1 | 2 | | | 3 | | | | |"
  expect tab.texts(css("hgroup p")) == ["12 frames at 24 a second"]
}

test "layers that are retimed together stay in step, with no warning" {
  tab = open_shot(20, ["1 . . . 2* . . . 3", "4 . 5 . 6 . 7 . 8"])
  tab.drag(cell(1, 1), cell(2, 8))
  press_keys(tab, "r 1 2")
  expect problem(tab) == ""
  tab.click("Apply")
  expect column_text(tab, 1, 13) == "1 | | | 2* | | | | | | | 3"
  expect column_text(tab, 2, 13) == "4 | 5 | 6 | | | 7 | | | 8" and last_toast(tab) == ""
}

test "the form says when the layers may be out of step, and still applies the retime" {
  tab = open_shot(12, ["1 . 2 . 3 . 4", ". 5 . 6 . 7 . 8"])
  tab.drag(cell(1, 1), cell(2, 8))
  press_keys(tab, "r 4")
  expect problem(tab).ends_with("They may be out of step.")
  tab.type("New last frame", "9")
  expect problem(tab) == ""
  tab.type("New last frame", "4")
  tab.click("Apply")
  expect column_text(tab, 1, 5) == "1 2 3 4 |" and column_text(tab, 2, 5) == "5 6 7 8 |"
}

test "the dialogue can't be retimed" {
  tab = open_shot(4, [])
  expect tab.is_enabled("Retime")
  select(tab, 0, 1, 3)
  expect tab.is_disabled("Retime")
}

test "typing replaces the suggested frame, and Enter applies it" {
  tab = open_shot(8, ["1 2"])
  press_keys(tab, "shift+down r 6 enter")
  expect column_text(tab, 1, 6) == "1 | | 2 | |"
}

test "the form scrolls the end that moved into view, with its handle" {
  tab = open_tab("/")
  tab.resize(each(1280, 390), 800)
  tab.click(cell(2, 1))
  tab.press("r")
  for (field, frame) in [
    ("From frame", 63), ("To frame", 66), ("New first frame", 63), ("New last frame", 74),
  ] {
    tab.type(field, "{frame}")
  }

  tab.click("Apply")
  expect is_in_view(tab, cell(2, 74)) and is_in_view(tab, "End of the range")
}

test "the form scrolls to the start, if only that moved" {
  tab = open_shot(100, [])
  press_keys(tab, "ctrl+shift+down r")
  tab.type("New first frame", "5")
  tab.click("Apply")
  expect is_in_view(tab, cell(1, 5)) and is_in_view(tab, "Start of the range")
}

test "a key scrolls the end that it moved into view" {
  (target, key, frame) = each(
    ("Exposure sheet", "alt+down", 101),
    ("Exposure sheet", "alt+up", 99),
    ("End of the range", "down", 101),
  )

  tab = open_shot(100, [])
  tab.press("ctrl+a")
  tab.focus(target)
  tab.scroll_by(css("#sheet"), 0.0, -5000.0)
  tab.press(key)
  expect is_in_view(tab, cell(1, frame)) and is_in_view(tab, "End of the range")
}

test "a key's retime that's refused scrolls nowhere" {
  tab = open_shot(100, ["{". ".repeat(99)}1*"])
  press_keys(tab, "ctrl+a alt+up")
  expect last_toast(tab).starts_with("That would move the pose") and is_in_view(tab, cell(1, 2))
}

// README.md walks through this.
test "the example's Body can't be stretched over a pin, and can be stretched from one" {
  tab = open_tab("/")
  tab.click(css("[role=columnheader]", text: "Body"))
  tab.press("r")
  tab.type("To frame", "12")
  tab.type("New last frame", "14")
  expect problem(tab) == "That would move the pose that Body has pinned on frame 13."
  tab.type("From frame", "51")
  tab.type("To frame", "62")
  tab.type("New first frame", "51")
  tab.type("New last frame", "68")
  tab.click("Apply")
  (before, after) = (example.hello_frog(), saved_shot(tab))
  expect tracks(before)[1].ends_with(" 8* . . . . . . . . . . . 7 . 9 . 1")
  expect tracks(after)[1] == tracks(before)[1].replace("8*", "8* . . . . . .")
  expect after.layers[1].track.is_pinned_at(50) and after.dialogue.get(50) == "world!"
  expect (before.length, after.length) == (72, 78) and after.dialogue == before.dialogue
  expect after.layers[0] == before.layers[0] and after.layers[2] == before.layers[2]
}
