// Says why a change was refused or needs a warning, or would.
import ./frames { Span, max_frames }
import ./retime { CannotRetime }
import ./shot { Refusal }
import ./slide { CannotSlide }
import ./track { Exposure, max_drawing }

pub const out_of_step =
  "There's no room to move these layers as one, so each is retimed alone. They may be out of step."

const max_named_syllables = 5

pub fn explain(refusal: Refusal) -> Text {
  match refusal {
    :pinned(layer, frame) => "{layer} has a pose pinned on frame {frame + 1}. Unpin it first."
    :cannot_retime(layer, reason) => explain_retime(layer, reason)
    :no_syllable(frame) => "Poses are pinned to syllables, and frame {frame + 1} has none."
    :no_drawing(layer, frame) => "{layer} has no drawing to pin on frame {frame + 1}."
    :not_a_drawing(text) => "“{text.first_bytes(30)}” isn't a drawing number. Use 1 to {max_drawing}, or x for an empty frame."
    :does_not_fit => "Those cells would run off the edge of the sheet."
    :past_longest_shot => "That would go past frame {max_frames}, where the longest shot ends."
    :rate_is_locked => "The frame rate can't change while the shot has a recording and a syllable, since the syllables would leave their sound."
    :cannot_slide(layer, reason) => explain_slide(layer, reason)
    :syllable_off_sheet(syllable, frame) => "The syllable “{syllable}” would go {beyond(frame)}."
    :would_split_recording(staying, moving) => "The recording can't be split between the syllables on frames {staying + 1} and {moving + 1}, so one would leave its sound. Remove the recording first."
    :recording_too_far => "The recording is too far from the shot to be moved. Line it up first."
    :no_frames_left => "That would cut the whole shot, which has to keep at least one frame."
    :too_much_text => "That's too much text for one cell."
  }
}

pub fn warn_of_cut_syllables(syllables: [Text], has_recording: Bool) -> Text {
  require not syllables.is_empty()

  var names = syllables[..min(syllables.size, max_named_syllables)].map(text => "“{text}”")
  if syllables.size > names.size {
    names.push("{(syllables.size - names.size).with_commas()} more")
  }

  last = names[names.size - 1]
  (subject, whose) = if names.size == 1 {
    ("The syllable {last}", "its")
  } else {
    ("The syllables {names[..names.size - 1].join(", ")} and {last}", "their")
  }

  if has_recording {
    "{subject} will go, but {whose} sound isn't cut."
  } else {
    "{subject} will go."
  }
}

pub fn warn_of_frames_leaving_their_sound(frames: Span) -> Text {
  "What's now on {frames.label()} will be beside another part of the recording."
}

fn explain_slide(layer: Str, reason: CannotSlide) -> Text {
  match reason {
    :off_sheet(cell, frame) =>
      "{layer}'s {name_of(cell)} on frame {cell.frame + 1} would go {beyond(frame)}."
    :would_land_on(cell, opening) => "{layer}'s {name_of(cell)} on frame {cell.frame + 1} would land on its {name_of(opening)}, which stays on frame 1."
  }
}

fn name_of(cell: Exposure) -> Text { cell.drawing.map(number => "{number}") else "X" }

fn beyond(frame: Int) -> Text {
  if frame < 0 { "above frame 1" } else { "past frame {max_frames}" }
}

fn explain_retime(layer: Str, reason: CannotRetime) -> Text {
  match reason {
    :would_move_pin(frame) =>
      "That would move the pose that {layer} has pinned on frame {frame + 1}."
    :crowded(drawings, first, last) => {
      need = "{layer} needs {drawings.with_noun("frame", "frames")}"
      if Span.between(first, last + 1) is some(room) {
        return "{need} to keep its drawings, and would have only {room.label()}."
      }

      if first >= max_frames { return "{need} more than the longest shot has." }
      "{need} before frame {first + 1} to keep its drawings, and would have none."
    }
  }
}

expect explain_retime("Body", :crowded(4, 0, 2))
  == "Body needs 4 frames to keep its drawings, and would have only frames 1–3."

expect explain_retime("Body", :crowded(1, 6, 5))
  == "Body needs 1 frame before frame 7 to keep its drawings, and would have none."

expect explain_retime("Body", :crowded(2, 1440, 1439))
  == "Body needs 2 frames more than the longest shot has."

expect warn_of_cut_syllables(["a", "b", "c", "d", "e"], false)
  == "The syllables “a”, “b”, “c”, “d” and “e” will go."

expect warn_of_cut_syllables(["a", "b", "c", "d", "e", "f"], true)
  == "The syllables “a”, “b”, “c”, “d”, “e” and 1 more will go, but their sound isn't cut."
