import json
import test_tabs { BrowserTab, css }
import ./page_helpers {
  cell, choose, column_text, last_toast, open_shot, press_keys, problem, selected,
}
import ./rules/notation { shot_of }

with test_tabs

fn layers(tab: BrowserTab) -> List<Text> { tab.texts(css(".layer-heading")) }

test "a layer is added in front and named, up to eight" {
  tab = open_shot(4, ["1"])
  tab.click("Layers")
  tab.click("Add a layer")
  tab.type("Name of Layer 4", " Eyes ")
  tab.click("Done")
  expect layers(tab) == ["Eyes", "Mouth", "Body", "Background"]
  expect column_text(tab, 2, 2) == "1 |"
  tab.press("l")
  for _ in 0..4 { tab.click("Add a layer") }
  expect tab.is_disabled("Add a layer") and layers(tab).size == 8
}

test "a layer keeps its name if the field is left blank" {
  tab = open_shot(4, [])
  tab.press("l")
  tab.type("Name of Body", " ")
  tab.press("enter")
  expect last_toast(tab) == "A layer needs a name." and tab.value("Name of Body") == "Body"
}

test "a layer takes its drawings along when it's moved" {
  tab = open_shot(4, ["1*", "2", "3"])
  tab.press("l")
  tab.press_in(css("dialog li:first-child button:not(.ghost)"), "space")
  press_keys(tab, "down down space")
  tab.click("Done")
  expect layers(tab) == ["Body", "Background", "Mouth"] and column_text(tab, 3, 2) == "1* |"
}

test "deleting a layer that has work on it asks first, and the last layer stays" {
  tab = open_shot(4, ["", "", "3"])
  tab.click(cell(3, 1))
  tab.press("l")
  tab.click("Delete Background")
  tab.click("Cancel")
  expect layers(tab).size == 3
  tab.click("Delete Background")
  tab.click("Delete")
  tab.click("Delete Mouth")
  expect tab.is_disabled("Delete Body") and selected(tab) == "Body · frame 1"
}

test "a yes to deleting a layer doesn't delete one that another tab has put in its place" {
  tab = open_shot(4, ["1"])
  tab.press("l")
  tab.click("Delete Mouth")
  var theirs = shot_of(4, ["5 6*"])
  theirs.rename_layer(0, "Eyes")
  tab.store(:unsent, "shot", json.encode(theirs))
  tab.click("Delete")
  expect layers(tab) == ["Eyes", "Body", "Background"]
}

test "the title, length and rate can be changed, but a pin can't be cut off" {
  tab = open_shot(24, ["1 . . 2* . 3"])
  tab.click("Shot")
  tab.click("Title, length and rate…")
  tab.type("Length in frames", "3")
  expect problem(tab) == "Mouth has a pose pinned on frame 4. Unpin it first."
  tab.type("Length in frames", "5")
  expect problem(tab) == "Anything after frame 5 will be cut."
  tab.type("Title", " ")
  expect tab.is_disabled("Apply")
  tab.type("Title", "Scene 4")
  tab.type("Frames a second", "12")
  tab.click("Apply")
  expect tab.texts(css("hgroup > *")) == ["Scene 4", "5 frames at 12 a second"]
  expect tab.texts(css(".tile")) == ["1 3 frames", "2 2 frames"]
}

test "a frame rate that isn't a whole number is refused" {
  tab = open_shot(4, [])
  choose(tab, "Title, length and rate…")
  tab.type("Frames a second", "23.976")
  expect problem(tab) == "The rate has to be from 1 to 60." and tab.is_disabled("Apply")
}
