import test_tabs { css, open_tab }
import ./reading { column_text }

with test_tabs

test "the first visit shows an example, with its dialogue, holds, pins and a cycle" {
  tab = open_tab("/")
  expect tab.texts(css("[role=columnheader]"))
    == ["Frame", "Dialogue", "Mouth", "Body", "Background"]
  expect column_text(tab, 0, 14) == ". . . . . . Hel- . . . . . lo, ."
  expect column_text(tab, 1, 14) == "1 | | | | | 2* | | | 6 | 3* |"
  expect column_text(tab, 3, 18) == "1 | | | 2 | | | 3 | | | 4 | | | 3 |"
}

test "every drawing of the example has a sketch" {
  tab = open_tab("/")
  expect tab.count(css("#stage .current")) == 3
  expect tab.is_visible("15 to make") and tab.count(css(".tile .thumbnail")) == 15
}
