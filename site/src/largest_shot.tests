import json
import test_tabs { css, role, wait }
import ./page_helpers {
  cell, choose, is_in_view, last_toast, open_saved, press_keys, problem, saved_shot, select,
  selected,
}
import ./rules/cycle { Cycle }
import ./rules/frames { max_frames }
import ./rules/shot { Shot, max_layers }
import ./rules/track { Drawing }

with test_tabs

// Every layer has a hundred drawings, on twos.
fn largest_shot() -> Shot {
  var shot = Shot("Marathon", max_frames)
  while shot.layers.size < max_layers { shot.add_layer() }
  walk = Cycle { drawings: List.filled_by(100, i => Drawing(i + 1)), pattern: :repeat, hold: 2 }
  for layer in 0..max_layers {
    shot.fill(layer, shot.whole(), walk) catch _ { panic("it has no pins") }
  }

  shot
}

test "the largest shot can be typed in, retimed and played" {
  set_time_limit(120s)
  tab = open_saved(json.encode(largest_shot()))
  expect tab.is_visible("800 to make")
  press_keys(tab, "down 2 0 0 enter")
  expect tab.is_visible("801 to make")

  select(tab, -1, 1, 8)
  press_keys(tab, "alt+down alt+down ctrl+down")
  expect selected(tab) == "Layer 8 · frame 1440"
  expect tab.texts(cell(1, 1440)) == ["20"]
  tab.press("space")
  wait(1s)
  expect tab.is_visible("Pause") and tab.count(css("[data-frame]")) < 200
}

test "the largest shot can be pasted over, cycled and retimed as a whole" {
  set_time_limit(120s)
  tab = open_saved(json.encode(largest_shot()))

  // The layers take turns on the frames, so there's no room to squeeze them as one.
  tab.paste(
    "Exposure sheet",
    List
      .filled_by(max_frames, frame => {
        List
          .filled_by(max_layers, layer => if frame % 2 == layer % 2 {
            "{frame / 2 + 1}*"
          } else {
            ""
          })
          .join("\t")
      })
      .join("\n"),
  )

  expect last_toast(tab).ends_with("the pins were left behind.")
  tab.press("c")
  expect tab.value("Drawings").words().list().size == 720
  press_keys(tab, "escape r 7 2 0")
  expect problem(tab).ends_with("They may be out of step.")
  tab.press("enter")
  expect saved_shot(tab).layers.all(layer => layer.track.drawing_at(719) == 720)
}

test "the largest shot can be slid, with a syllable on every frame and every layer ticked" {
  set_time_limit(120s)
  var shot = largest_shot()
  for frame in 0..max_frames - 1 { shot.set_syllable(frame, "la") }
  tab = open_saved(json.encode(shot))
  choose(tab, "Slide the dialogue…")
  for layer in shot.layers { tab.click(role(:checkbox, layer.name)) }
  tab.type("Frames to slide", "2")
  expect problem(tab) == "The syllable “la” would go past frame 1440."
  tab.type("Frames to slide", "1")
  tab.click("Apply")
  slid = saved_shot(tab)
  expect slid.dialogue.size == 1439 and not slid.dialogue.has(0)
  expect slid.layers.all(
    layer => layer.track.exposures[1].frame == 3 and layer.track.exposures[719].frame == 1439
  )
}

test "frames are cut from the largest shot and added again, and the cursor is scrolled into view" {
  set_time_limit(120s)
  var shot = largest_shot()
  for frame in 0..max_frames { shot.set_syllable(frame, "la {frame + 1}") }
  tab = open_saved(json.encode(shot))
  choose(tab, "Cut frames…")
  tab.press("enter")
  expect tab.texts(cell(0, 1)) == ["la 2"] and tab.texts(cell(8, 1)) == ["1"]
  choose(tab, "Add frames…")
  tab.type("After frame", "1000")
  tab.click("Apply")
  expect selected(tab) == "Layer 8 · frame 1001" and is_in_view(tab, cell(1, 1001))
  after = saved_shot(tab)
  expect after.length == 1440 and after.dialogue.get(1439) == "la 1440"
  expect after.layers.all(
    layer => layer.track.exposures[1].frame == 1 and layer.track.exposures[719].frame == 1438
  )

  choose(tab, "Cut frames…")
  tab.type("From frame", "201")
  tab.type("To frame", "1440")
  expect problem(tab)
    == "The syllables “la 202”, “la 203”, “la 204”, “la 205”, “la 206” and 1,234 more will go."
  tab.click("Apply")
  expect selected(tab) == "Layer 8 · frame 200" and is_in_view(tab, cell(1, 200))
}
