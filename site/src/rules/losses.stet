// What adding or cutting frames costs, which the forms warn of.
import ./frames { Frame, Span }
import ./rows { Shift }
import ./shot { Shot, follows_rows }

// The frame is kept, and ends up beside another moment of the recording.
pub spec fn leaves_its_sound(before: Shot, after: Shot, shift: Shift, frame: Int) -> Bool {
  (some(was), some(now)) = (before.recording, after.recording) else return false
  is_kept = frame < shift.start or shift.end <= frame < before.length
  moved_to = if frame < shift.start { frame } else { frame + shift.distance }
  is_kept and moved_to - now.start != frame - was.start
}

// These frames are numbered as they were before the change.
pub fn frames_leaving_their_sound(before: Shot, after: Shot, shift: Shift) -> Span? {
  // The harm to avoid is a picture that leaves its sound unannounced, or a false alarm.
  claim if follows_rows(before, after, shift)
      and shift.distance != 0
      and shift.end <= before.length {
    every frame: Frame {
      (result is some(span) and span.has(frame)) == leaves_its_sound(before, after, shift, frame)
    }
  }

  (was, now) = (try before.recording, try after.recording)
  if now.start == was.start {
    Span.between(shift.end, before.length)
  } else {
    Span.between(0, shift.start)
  }
}

// The syllables that are on the rows which are cut, in the order that they're spoken.
pub fn cut_syllables(shot: Shot, shift: Shift) -> List<Text> {
  shot.dialogue.keys()
    .filter(frame => shift.start <= frame < shift.end)
    .sorted()
    .map(frame => Text(shot.dialogue[frame]))
}
