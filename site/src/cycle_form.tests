import test_tabs { css, open_tab }
import ./page_helpers { column_text, open_shot, press_keys, problem, runs, select }

with test_tabs

test "a round that's been typed is repeated over the selection" {
  tab = open_shot(12, ["5 . 6 . 7"])
  select(tab, 1, 1, 10)
  tab.click("Cycle")
  expect tab.value("Drawings") == "5 6 7"
  tab.press("enter")
  expect column_text(tab, 1, 12) == "5 | 6 | 7 | 5 | 6 | 7 |"
  tab.press("ctrl+z")
  expect column_text(tab, 1, 8) == "5 | 6 | 7 | | |"
}

test "a round that uses a drawing twice is suggested as it was typed, at its own spacing" {
  tab = open_shot(18, ["1 . . 2 . . 1 . . 3"])
  select(tab, 1, 1, 18)
  tab.click("Cycle")
  expect (tab.value("Drawings"), tab.value("Frames each")) == ("1 2 1 3", "3")
  tab.click("Fill")
  expect column_text(tab, 1, 18) == "1 | | 2 | | 1 | | 3 | | 1 | | 2 | |"
}

test "one round of the example's background is suggested" {
  tab = open_tab("/")
  tab.click(css("[role=columnheader]", text: "Background"))
  tab.click("Cycle")
  expect (tab.value("Drawings"), tab.value("Frames each")) == ("1 2 3 4 3 2", "4")
}

test "only the selected numbers count, and the typing step stands in for an uneven spacing" {
  (written, drawings, hold) = each(
    ("9 1 . 2 . 3 . . 4 8", "1 2 3 4", "4"),
    ("9 1 x . 2 . . 1* x 8", "1 2", "3"),
    ("9 5 5 5", "1-4", "1"),
    ("9 . . 5", "1-4", "4"),
    ("9", "1-4", "4"),
  )

  tab = open_shot(10, [written])
  tab.type("Typing step", "On fours")
  select(tab, 1, 2, 9)
  tab.click("Cycle")
  expect (tab.value("Drawings"), tab.value("Frames each")) == (drawings, hold)
}

test "a back-and-forth cycle is shown before it's made" {
  tab = open_shot(12, [])
  press_keys(tab, "right down c")
  tab.type("Drawings", "1-3")
  tab.click("Back and forth")
  tab.type("To frame", "8")
  expect runs(tab, "The cycle") == [
    "Drawing 1, frames 2–3",
    "Drawing 2, frames 4–5",
    "Drawing 3, frames 6–7",
    "Drawing 2, frame 8",
  ]
  tab.type("Frames each", "1")
  tab.click("Fill")
  expect column_text(tab, 2, 10) == ". 1 2 3 2 1 2 3 x ."
}

test "a cycle stops short of a pin, and is refused if it's made to cover one" {
  tab = open_shot(8, ["1 . . . 2*"])
  tab.press("c")
  expect tab.value("To frame") == "4" and tab.is_enabled("Fill")
  tab.type("To frame", "5")
  expect problem(tab) == "Mouth has a pose pinned on frame 5. Unpin it first."
  expect tab.is_disabled("Fill")
}

test "a half-filled form says what's missing, and Cancel changes nothing" {
  tab = open_shot(8, [])
  tab.press("c")
  tab.type("Drawings", "1-")
  expect problem(tab).starts_with("List drawings from 1 to 999")
  for last in ["", "0", "9"] {
    tab.type("To frame", last)
    expect problem(tab) == "Give a first and a last frame, from 1 to 8."
  }

  tab.press("enter")
  tab.click("Cancel")
  expect not tab.is_visible(css("dialog")) and tab.is_disabled("Undo")
}
