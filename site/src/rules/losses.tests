import ./frames { Span }
import ./rows { Shift }
import ./shot { Shot }

type Row = Int where 0 <= it < 8

// Each syllable is its frame's number, and they're written in any order.
test "a cut names just the syllables that the shot loses, in order" (
  spoken: List<Row>,
  one: Row,
  other: Row,
) {
  var shot = Shot("Test", 9)
  for frame in spoken { shot.set_syllable(frame, "{frame}") }
  span = Span { start: min(one, other), end: max(one, other) + 1 }
  named = cut_syllables(shot, Shift.cutting(span))
  expect cut_syllables(shot, Shift.adding(one, 3)).is_empty()
  all = shot.dialogue.values().map(syllable => Text(syllable)).sorted()
  shot.cut_frames(span)
  expect named == all.filter(syllable => not shot.dialogue.values().has(syllable))
}
