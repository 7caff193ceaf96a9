// The shot that a first visit opens with: a frog waves, and says "Hello, wonderful world!".
import ../rules/cycle { Cycle }
import ../rules/frames { Frame, Span }
import ../rules/shot { Shot }
import ../rules/sketch { Stroke }
import ../rules/track { Drawing, Exposure }
import ../rules/work
import ./frog

const mouth = 0
const body = 1
const background = 2

const syllables: List<(Frame, Text)> = [
  (6, "Hel-"), (12, "lo,"), (30, "won-"), (36, "der-"), (42, "ful"), (50, "world!"),
]

const mouth_timing: List<(Frame, Drawing)> = [
  (0, 1), (6, 2), (10, 6), (12, 3), (18, 4), (21, 1), (28, 4), (30, 5), (34, 6), (36, 2),
  (40, 7), (42, 4), (45, 6), (48, 4), (50, 5), (56, 3), (59, 6), (62, 1),
]

const body_timing: List<(Frame, Drawing)> = [
  (0, 1), (4, 2), (8, 3), (10, 4), (12, 5), (14, 6), (16, 5), (18, 4), (20, 5), (22, 6), (24, 5),
  (26, 4), (28, 3), (30, 1), (42, 2), (48, 7), (50, 8), (62, 7), (64, 9), (66, 1),
]

const pins: List<(Size, Frame)> = [
  (mouth, 6),
  (mouth, 12),
  (body, 12),
  (mouth, 30),
  (mouth, 50),
  (body, 50),
]

pub fn hello_frog() -> Shot {
  var shot = Shot("Hello, frog", 72)
  plan(edit shot) catch _ { panic("the example breaks the sheet's rules") }
  add_sketches(edit shot, mouth, frog.mouth)
  add_sketches(edit shot, body, frog.body)
  add_sketches(edit shot, background, frog.pond)
  shot
}

fn plan(edit shot: Shot) {
  for (frame, syllable) in syllables { shot.set_syllable(frame, syllable) }
  shot.write(mouth, shot.whole(), exposures_of(mouth_timing))
  shot.write(body, shot.whole(), exposures_of(body_timing))
  ripples = Cycle { drawings: [1, 2, 3, 4], pattern: :back_and_forth, hold: 4 }
  shot.fill(background, shot.whole(), ripples)
  for (layer, frame) in pins { shot.set_pin(layer, frame, true) }
  for (layer, drawing) in [(mouth, 1), (mouth, 3), (body, 1), (body, 5), (background, 1)] {
    shot.set_made(layer, drawing, true)
  }
}

fn exposures_of(timing: [(Frame, Drawing)]) -> List<Exposure> {
  timing.map(((frame, drawing)) => Exposure { frame, drawing })
}

fn add_sketches(edit shot: Shot, layer: Size, draw: fn(Drawing) -> List<Stroke>) {
  for drawing in work.distinct_drawings(shot.layers[layer].track) {
    for stroke in draw(drawing) { shot.add_stroke(layer, drawing, stroke) }
  }
}
