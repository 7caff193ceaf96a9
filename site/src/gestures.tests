// No proof says which range and layers a gesture passes to the rules. So this makes gestures on the
// page, calls the rules itself on a shot of its own, and compares the two after each.
import json
import random
import test_tabs { BrowserTab, css }
import ./page_helpers { cell, open_saved, press_keys }
import ./rules/cycle { Cycle }
import ./rules/entry
import ./rules/frames { Frame, FrameCount, Span }
import ./rules/notation { shot_of }
import ./rules/retime { Retime }
import ./rules/shot { Shot }
import ./rules/streak { Streak }

with test_tabs

type Gesture = stretch | squeeze | rub_out | cross | pin | type_in | paste | fill | undo

// A wide block runs from its left column to the last layer.
data Step { gesture: Gesture, left: Size, is_wide: Bool, top: Frame, height: Size }

data Model { shot: Shot, earlier: List<Shot> = [], previous: Streak? = none }

fn Step.right(self) -> Size {
  if @is_wide { 3 } else { @left }
}

fn Step.span(self) -> Span { Span { start: @top, end: @top + @height } }

fn starting_shot() -> Shot {
  var shot = shot_of(8, ["1 . 2 . 3* 4", ". 5 6 x 7", "8 . . 9 . . 1 2"])
  shot.set_syllable(1, "ba") catch _ { panic("a syllable can always be written") }
  for layer in 0..3 {
    shot.set_made(layer, 2, true)
    shot.add_stroke(layer, 5, [(layer, 9)])
  }

  shot
}

// The drag ends on the block's first cell, which leaves the cursor there.
fn make(tab: BrowserTab, step: Step) {
  tab.drag(cell(step.right(), step.span().end), cell(step.left, step.top + 1))
  match step.gesture {
    :stretch => tab.press("alt+down")
    :squeeze => tab.press("alt+up")
    :rub_out => tab.press("delete")
    :cross => tab.press("x")
    :pin => tab.press("p")
    :type_in => press_keys(tab, "4 2 enter")
    :paste => tab.paste("Exposure sheet", "11\n\n12")
    :fill => {
      press_keys(tab, "c")
      tab.type("Drawings", "21 22")
      press_keys(tab, "enter escape")
    }
    :undo => tab.press("ctrl+z")
  }
}

// The form suggests the gap between the selected numbers if there's just one, or else twos.
fn frames_each(shot: Shot, layer: Size, span: Span) -> FrameCount {
  var gaps = List<Int>(), above: Int? = none
  for frame in span.start..span.end {
    if cells_of(shot, layer)[frame] is "" | "×" { continue }
    if above is some(earlier) { gaps.push_unique(frame - earlier) }
    above = frame
  }

  if gaps.size == 1 { gaps[0] } else { 2 }
}

fn Model.follow(edit self, step: Step) {
  (span, layer) = (step.span(), step.left - 1)
  var shot = copy @shot
  {
    match step.gesture {
      :stretch | :squeeze => {
        to = Span { ..span, end: span.end + if step.gesture == :stretch { 1 } else { -1 } }
        @previous =
          streak.carry_on(edit shot, layer, step.right() - 1, Retime { from: span, to }, @previous)
      }
      :rub_out => entry.clear(edit shot, step.left, step.right(), span)
      :cross => entry.enter(edit shot, step.left, step.top, ["x"])
      :pin => shot.set_pin(layer, step.top, not shot.layers[layer].track.is_pinned_at(step.top))
      :type_in => entry.enter(edit shot, step.left, step.top, ["42"])
      :paste => entry.paste(edit shot, step.left, step.top, [["11"], [""], ["12"]])
      :fill => shot.fill(layer, span, Cycle {
        drawings: [21, 22],
        pattern: :repeat,
        hold: frames_each(shot, layer, span),
      })
      :undo => {
        @shot = @earlier.pop() else shot
        return
      }
    }
  } catch _ {
    return
  }

  if shot != @shot { @earlier.push(replace(edit @shot, shot)) }
}

// What's written in each cell of a layer's column. This doesn't go through the page's own marks.
fn cells_of(shot: Shot, layer: Size) -> List<Text> {
  var cells = List.filled(shot.length, Text(""))
  for exposure in shot.layers[layer].track.exposures {
    number = exposure.drawing.map(it => "{it}") else "×"
    cells[exposure.frame] = if exposure.is_pinned { "{number} pinned" } else { number }
  }

  cells
}

fn compare(steps: [Step]) {
  var model = Model { shot: starting_shot() }
  tab = open_saved(json.encode(model.shot))
  for step in steps {
    make(tab, step)
    model.follow(step)
    expect json.try_decode<Shot>(tab.stored(:unsent, "shot") else "") == model.shot
    for layer in 0..3 {
      expect tab.texts(css("[data-frame] > :nth-child({layer + 3})")) == cells_of(model.shot, layer)
    }
  }
}

test "each gesture edits the block that's selected, and what it did is shown and saved" {
  set_time_limit(120s)
  gesture = each(Gesture.all)
  step = Step { gesture, left: 2, is_wide: true, top: 1, height: 3 }
  compare([Step { ..step, gesture: :stretch, height: 2 }, step])
}

// A run takes seconds, so there are a few long ones in place of many that are generated.
test "the page agrees with the rules after gestures at random" {
  set_time_limit(120s)
  var dice = random.new(each(1, 2, 3, 4))
  var steps = List<Step>()
  for _ in 0..15 {
    steps.push(Step {
      gesture: Gesture.all[dice.below(Gesture.all.size)],
      left: 1 + dice.below(3),
      is_wide: dice.below(2) == 0,
      top: dice.below(4),
      height: 2 + dice.below(3),
    })
  }

  compare(steps)
}
