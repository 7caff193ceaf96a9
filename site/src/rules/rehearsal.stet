// Tries a change on a copy of the shot, so that the page can show what would come of it. A form
// can then apply the very shot that it showed.
import ./shot { Refusal, Shot }
import ./wording

pub type Outcome = done(Shot) | refused(reason: Text)

pub fn rehearse(take shot: Shot, make_change: fn(edit Shot) fails Refusal) -> Outcome {
  make_change(edit shot) catch refusal { return :refused(wording.explain(refusal)) }
  :done(shot)
}
