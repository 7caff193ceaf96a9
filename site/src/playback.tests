import test_tabs { BrowserTab, css, open_tab, role, wait }
import ./page_helpers {
  cell, column_text, frame_shown, is_in_view, last_toast, open_shot, press_keys, select, selected,
}

with test_tabs

fn cards(tab: BrowserTab) -> List<Text> { tab.texts(css(".cel")) }

test "the cards show what each layer has on the cursor's frame, with the first in front" {
  tab = open_shot(8, ["1 . 2", "7 . . x", ". 9"])
  expect cards(tab) == ["Mouth 1", "Body 7", "Background –"]
  tab.click(cell(1, 2))
  expect tab.texts(css(".stand-in text:last-child")) == ["9", "7", "1"]
  tab.type(css("input[type=range]"), "5")
  expect cards(tab) == ["Mouth 2", "Body –", "Background 9"]
  expect selected(tab) == "Mouth · frame 5" and tab.texts(css("#counter")) == ["5 / 8"]
}

test "on every frame, the cards show the drawings that the sheet's columns call for" {
  tab = open_shot(7, [". 1 . x . 2* .", "3 . . 3* x . 4", "x . 5 6 . . x"])
  columns = List.filled_by(3, layer => column_text(tab, layer + 1, 7))
  expect columns == [". 1 | x . 2* |", "3 | | 3* x . 4", "x . 5 6 | | x"]
  for numbers in ["– 3 –", "1 3 –", "1 3 5", "– 3 6", "– – 6", "2 – 6", "2 4 –"] {
    expect tab.texts(css(".cel b")).join(" ") == numbers
    expect tab.texts(css(".stand-in text:last-child")).reversed().join("")
      == numbers.replace("–", "").replace(" ", "")
    tab.press("down")
  }
}

test "each syllable lights up on its own frame" {
  tab = open_tab("/")
  expect tab.texts(css(".subtitle")) == ["Hel-lo, won-der-ful world!"]
  tab.click(cell(1, 12))
  expect tab.texts(css(".spoken")) == ["Hel-"]
  tab.press("down")
  expect tab.texts(css(".spoken")) == ["Hel-", "lo,"]
  expect tab.texts(css(".cel.pinned")) == ["Mouth 3", "Body 5"]
}

// Playing starts on the screen's next frame, so the count can be a little behind.
test "the shot plays at its own rate, loops, and leaves the cursor where it's paused" {
  tab = open_shot(36, ["1"])
  tab.click("Play")
  wait(1s)
  expect 23 <= frame_shown(tab) <= 26
  wait(1s)
  tab.press("space")
  paused_at = frame_shown(tab)
  wait(1s)
  expect 11 <= paused_at <= 15 and selected(tab) == "Mouth · frame {paused_at}"
}

test "a selected range loops by itself, until the cursor is moved" {
  tab = open_shot(36, ["1"])
  select(tab, 1, 5, 9)
  tab.press("space")
  var seen = Set<Int>()
  for _ in 0..20 {
    wait(25ms)
    seen.add(frame_shown(tab))
  }

  expect seen == Set.of([5, 6, 7, 8, 9])
  tab.click(cell(1, 2))
  expect tab.is_visible("Play") and frame_shown(tab) == 2
}

test "Space plays from anywhere but a button, and holding it down doesn't stutter" {
  tab = open_shot(36, ["1"])
  tab.click(css("h2"))
  tab.key_down("space")
  tab.key_repeat("space")
  tab.key_up("space")
  expect tab.is_visible("Pause")
  tab.press_in(css("input[type=range]"), "space")
  expect tab.is_visible("Play")
}

test "the frame rate sets the speed, the seconds that are marked and a range's duration" {
  tab = open_shot(24, ["1"])
  tab.click("Shot")
  tab.click("Title, length and rate…")
  tab.type("Frames a second", "10")
  tab.click("Apply")
  expect tab.texts(css(".ends-second .frame-number")) == ["1s 10", "2s 20"]
  select(tab, 1, 1, 15)
  expect selected(tab) == "Mouth · frames 1–15 · 1.50 s"
  tab.press("space")
  wait(1s)
  expect 10 <= frame_shown(tab) <= 11
}

const unchanged = "Playback has stopped, and nothing was changed."

// Plays the example from a cell, until that has been scrolled out of sight.
fn play_from(column: Int, frame: Int) -> BrowserTab {
  tab = open_tab("/")
  tab.click(cell(column, frame))
  tab.press("space")
  wait(2100ms)
  expect tab.is_visible("Pause") and not is_in_view(tab, css("#cursor"))
  tab
}

test "P during playback only stops it and shows the cursor, and then P unpins" {
  tab = play_from(1, 7)
  tab.press("p")
  expect tab.texts(cell(1, 7)) == ["2 pinned"] and tab.is_disabled("Undo")
  expect tab.is_visible("Play") and last_toast(tab) == unchanged
  expect selected(tab) == "Mouth · frame 7" and is_in_view(tab, cell(1, 7))
  tab.press("p")
  expect tab.texts(cell(1, 7)) == ["2"]
}

test "Delete during playback rubs nothing out, even if it's held down" {
  tab = play_from(2, 1)
  tab.key_down("delete")
  tab.key_repeat("delete")
  tab.key_up("delete")
  expect tab.texts(cell(2, 1)) == ["1"] and tab.is_disabled("Undo") and tab.is_visible("Play")
}

test "X that's held down only stops playback, and empties the layer once it's pressed again" {
  tab = open_shot(8, ["1"])
  press_keys(tab, "down down space")
  tab.key_down("x")
  for _ in 0..3 { tab.key_repeat("x") }
  tab.key_up("x")
  expect tab.is_visible("Play") and last_toast(tab) == unchanged and tab.is_disabled("Undo")
  tab.key_down("x")
  expect column_text(tab, 1, 5) == "1 | x . ." and selected(tab) == "Mouth · frame 5"
  tab.key_repeat("x")
  expect column_text(tab, 1, 5) == "1 | x . x"
}

test "typing stops playback and shows the cursor, and the entry goes in whole" {
  tab = play_from(2, 1)
  tab.press("1")
  wait(1s)
  expect tab.is_visible("Play") and is_in_view(tab, cell(2, 1)) and last_toast(tab) == ""
  press_keys(tab, "2 enter")
  expect tab.texts(cell(2, 1)) == ["12"]
}

type Way = key | button | palette

test "each edit of a playing shot, however it's asked for, only stops it and shows the selection" {
  set_time_limit(120s)
  tab = open_tab("/")
  select(tab, 3, 9, 1)
  for way in Way.all {
    for (key, button, search) in [
      ("p", "Pin", "p i n"), ("x", "Empty", "e m p"), ("backspace", "Rub out", "r u b"),
    ] {
      tab.click("Play")
      match way {
        :key => tab.press(key)
        :button => tab.click(button)
        :palette => press_keys(tab, "ctrl+k {search} enter")
      }

      expect tab.is_visible("Play") and tab.is_disabled("Undo") and last_toast(tab) == unchanged
      expect selected(tab).starts_with("Background · frames 1–9")
      tab.click(css(".toast button"))
    }
  }

  tab.click("Play")
  tab.paste("Exposure sheet", "9")
  expect tab.is_visible("Play") and tab.is_disabled("Undo") and last_toast(tab) == unchanged
}

test "in a narrow window, a key that stops playback brings back the sheet" {
  tab = open_shot(48, ["1*"])
  tab.resize(390, 800)
  tab.click(role(:tab, "Preview and work list"))
  tab.click("Play")
  tab.press("p")
  expect tab.texts(cell(1, 1)) == ["1 pinned"] and last_toast(tab) == unchanged
}

test "retiming and Undo work while it plays" {
  tab = open_shot(12, ["1 . 2"])
  select(tab, 1, 4, 1)
  press_keys(tab, "space alt+down alt+down")
  expect column_text(tab, 1, 4) == "1 | | 2" and tab.is_visible("Pause")
  press_keys(tab, "ctrl+z ctrl+z")
  expect column_text(tab, 1, 4) == "1 | 2 |" and tab.is_visible("Pause")
}

test "undoing an entry doesn't stop the shot, or change the range that's looping" {
  tab = open_shot(12, [])
  press_keys(tab, "1 enter 2 enter space ctrl+z")
  expect tab.is_visible("Pause") and selected(tab) == "Mouth · frame 3"
  select(tab, 1, 5, 9)
  press_keys(tab, "space ctrl+z")
  expect tab.is_visible("Pause") and selected(tab).starts_with("Mouth · frames 5–9")
  expect column_text(tab, 1, 4) == ". . . ."
}
