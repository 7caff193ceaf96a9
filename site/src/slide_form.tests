import test_tabs { BrowserTab, css, role }
import ./page_helpers { choose, column_text, last_toast, open_shot, problem, saved_shot }

with test_tabs

fn open_form() -> BrowserTab {
  tab = open_shot(12, ["1 . . . 2 . 3* . 4", "5 . 6 . 7"])
  choose(tab, "Slide the dialogue…")
  tab
}

test "a slide takes the pinned layer along, and is one step to undo" {
  tab = open_form()
  before = saved_shot(tab)
  expect tab.is_checked("Mouth, which has a pin") and tab.is_disabled("Mouth, which has a pin")
  tab.type("Frames to slide", "4")
  expect tab.is_visible("The shot will grow to 16 frames.")
  tab.click("Apply")
  expect column_text(tab, 0, 12) == ". . . . . . . . . . la ."
  expect column_text(tab, 1, 16) == "1 | | | | | | | 2 | 3* | 4 | | |"
  expect column_text(tab, 2, 9) == "5 | 6 | 7 | | | |"
  expect last_toast(tab) == "The shot has grown to 16 frames."
  tab.press("ctrl+z")
  expect saved_shot(tab) == before and tab.is_disabled("Undo")
}

test "a layer that's ticked goes too, and one that's unticked again doesn't" {
  tab = open_form()
  tab.type("Frames to slide", "4")
  tab.click(role(:checkbox, "Body"))
  is_ticked = each(true, false)
  if not is_ticked { tab.click(role(:checkbox, "Body")) }
  tab.click("Apply")
  expect column_text(tab, 2, 9) == if is_ticked { "5 | | | | | 6 | 7" } else { "5 | 6 | 7 | | | |" }
  expect saved_shot(tab).length == 16
}

test "the form names the obstacle before Apply" {
  tab = open_form()
  tab.type("Frames to slide", "1432")
  expect problem(tab) == "Mouth's 4 on frame 9 would go past frame 1440."
  tab.type("Frames to slide", "1431")
  expect problem(tab) == "" and tab.is_enabled("Apply")
  for typed in ["", "0", "-3"] {
    tab.type("Frames to slide", typed)
    expect problem(tab) == "Give a number of frames, and choose earlier or later."
  }

  tab.click("Earlier")
  tab.type("Frames to slide", "4")
  expect problem(tab) == "Mouth's 2 on frame 5 would land on its 1, which stays on frame 1."
  tab.press("enter")
  expect tab.is_disabled("Apply")
  tab.type("Frames to slide", "3")
  tab.press("enter")
  expect column_text(tab, 1, 7) == "1 2 | 3* | 4 |" and column_text(tab, 0, 5) == ". . . la ."
  expect tab.texts(css("hgroup p")) == ["12 frames at 24 a second"]
}
