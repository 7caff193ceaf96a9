import test_tabs { css, open_tab, role }
import ./page_helpers { cell, column_text }

with test_tabs

test "the first visit shows an example, with its dialogue, holds, pins and a cycle" {
  tab = open_tab("/")
  expect tab.texts(css("[role=columnheader]"))
    == ["Frame", "Dialogue", "Mouth", "Body", "Background"]
  expect column_text(tab, 0, 14) == ". . . . . . Hel- . . . . . lo, ."
  expect column_text(tab, 1, 14) == "1 | | | | | 2* | | | 6 | 3* |"
  expect column_text(tab, 3, 18) == "1 | | | 2 | | | 3 | | | 4 | | | 3 |"
}

test "every drawing of the example has a sketch" {
  tab = open_tab("/")
  expect tab.count(css("#stage .current")) == 3
  expect tab.is_visible("15 to make") and tab.count(css(".tile .thumbnail")) == 15
}

test "on a phone, the sheet and the preview take turns, and both fit" {
  tab = open_tab("/")
  tab.resize(390, 800)
  tab.tap(cell(1, 13))
  expect not tab.overflows_horizontally(css("html, #sheet"))
  tab.click(role(:tab, "Preview and work list"))
  expect tab.texts(css(".cel")) == ["Mouth 3", "Body 5", "Background 4"]
  expect not tab.overflows_horizontally(css("html, .half"))
}

test "nothing that's done at random breaks the page" {
  set_time_limit(120s)
  open_tab("/").run_random_steps(80)
}
