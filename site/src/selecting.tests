import test_tabs { css, open_tab }
import ./page_helpers { cell, select, selected }

with test_tabs

test "the keys move the cursor, select with Shift, and stop at the edges" {
  tab = open_tab("/")
  expect selected(tab) == "Mouth · frame 1"
  for key in ["up", "down", "right", "shift+down", "shift+down", "shift+right", "shift+right"] {
    tab.press(key)
  }

  expect selected(tab) == "Body, Background · frames 2–4 · 0.13 s"
  tab.press("ctrl+down")
  expect selected(tab) == "Background · frame 72"
  expect tab.bounding_box(cell(3, 72)).y == tab.bounding_box(css("#cursor")).y
  expect tab.bounding_box(cell(3, 72)).y < 776.0
}

test "a drag selects a range, and ends when the button is let go" {
  tab = open_tab("/")
  select(tab, 2, 14, 3)
  tab.hover(cell(1, 20))
  expect selected(tab) == "Body · frames 3–14 · 0.50 s"
  (box, top) = (tab.bounding_box(css(".selection")), tab.bounding_box(cell(2, 3)))
  expect (box.x, box.y, box.height) == (top.x, top.y, 12.0 * top.height)
}

test "frame numbers select every layer, and a heading every frame" {
  tab = open_tab("/")
  select(tab, -1, 1, 6)
  expect selected(tab) == "Mouth, Body, Background · frames 1–6 · 0.25 s"
  tab.click(css("[role=columnheader]", text: "Body"))
  expect selected(tab) == "Body · frames 1–72 · 3.00 s"
}

test "a finger selects by tapping" {
  tab = open_tab("/")
  tab.tap(cell(0, 7))
  expect selected(tab) == "Dialogue · frame 7"
}
