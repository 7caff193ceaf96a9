import test_tabs
import ./page_helpers { cell, column_text, last_toast, open_shot, press_keys, select, selected }

with test_tabs

const sheet = "Exposure sheet"

test "a copy starts with the drawing that's held, and leaves its pins behind" {
  tab = open_shot(6, ["1 . 2* x"])
  select(tab, 1, 2, 5)
  tab.press("ctrl+c")
  tab.click(cell(2, 4))
  tab.paste(sheet, tab.copied() else "")
  expect column_text(tab, 2, 7) == ". . . 1 2 x ."
  expect selected(tab) == "Body · frames 4–7 · 0.17 s"
}

test "a copy that starts on an empty frame is still empty where it's pasted" {
  tab = open_shot(6, ["1 x . . 2", "7"])
  select(tab, 1, 3, 5)
  tab.press("ctrl+c")
  tab.click(cell(2, 3))
  tab.paste(sheet, tab.copied() else "")
  expect column_text(tab, 2, 6) == "7 | x . 2 |"
}

test "a block of several columns is pasted at the selection's top left, wherever the cursor is" {
  tab = open_shot(4, ["1 2", "3 4"])
  tab.drag(cell(1, 1), cell(2, 2))
  tab.press("ctrl+c")
  tab.drag(cell(2, 3), cell(3, 4))
  tab.paste(sheet, tab.copied() else "")
  expect List.filled_by(3, layer => column_text(tab, layer + 1, 4))
    == ["1 2 | |", "3 4 1 2", ". . 3 4"]
}

test "cells from a spreadsheet fill the dialogue and the layers" {
  tab = open_shot(4, ["9 9 9 9"])
  tab.click(cell(0, 1))
  tab.paste(sheet, "Hi\t1\t5\r\n\r\nthere\t2\r\n")
  expect column_text(tab, 0, 4) == "Hi . there ."
  expect column_text(tab, 1, 4) == "1 | 2 9" and column_text(tab, 2, 4) == "5 | | |"
}

test "lines that are pasted between speech marks go in one cell" {
  tab = open_shot(4, [])
  tab.press("left")
  tab.paste(sheet, "\"Hel-\nlo,\"\nshe\nsaid")
  expect column_text(tab, 0, 4) == "Hel- lo, she said ."
}

test "a pasted 2* is drawing 2, and the page says that its pin was left behind" {
  tab = open_shot(4, [])
  tab.click(cell(0, 1))
  tab.paste(sheet, "2*\t7")
  expect column_text(tab, 0, 1) == "2*" and last_toast(tab) == ""
  tab.click(cell(2, 1))
  tab.paste(sheet, "1\n\n2*")
  expect column_text(tab, 2, 4) == "1 | 2 |"
  expect last_toast(tab) == "The drawings were pasted, and the pins were left behind."
  press_keys(tab, "3 * enter")
  expect last_toast(tab).starts_with("“3*” isn't a drawing number.")
}

test "the cells of an exported sheet paste back, but for their pins" {
  tab = open_shot(4, ["1 . 2* x", ". 3*", "4"])
  tab.click("Shot")
  tab.click("Export for a spreadsheet")
  [exported] = tab.downloads() else panic("one file was exported")

  // A spreadsheet would copy what's below the headings and beside the frame numbers, with tabs.
  lines = exported.body.utf8_lossy().lines()[1..].map(line => Text(line.cut(',').1 else ""))
  tab.click(cell(0, 4))
  tab.paste(sheet, lines.join("\n").replace(",", "\t"))
  expect List.filled_by(4, column => column_text(tab, column, 7))
    == [". la la . la la .", "1 | 2* 1 | 2 x", ". 3* | | 3 | |", "4 | | 4 | | |"]
}

test "none of a paste goes in if any of it is refused" {
  tab = open_shot(4, ["", "", ". 1*"])
  tab.paste(sheet, "1\ttwo")
  expect last_toast(tab).starts_with("“two” isn't a drawing number.")
  tab.paste(sheet, "1\t2\t3\n4\t5\t6")
  expect last_toast(tab) == "Background has a pose pinned on frame 2. Unpin it first."
  tab.paste(sheet, "1\t2\t3\t4")
  expect last_toast(tab) == "Those cells would run off the edge of the sheet."
  expect column_text(tab, 1, 2) == ". ." and tab.is_disabled("Undo")
}

test "pasting nothing, as when the clipboard has a picture, rubs nothing out" {
  tab = open_shot(4, ["1"])
  tab.paste(sheet, "")
  expect column_text(tab, 1, 2) == "1 |"
}
