// The shot that's being worked on, and the ways to change it. Each change is saved at once.
import extra/data_table/cells { Cell }
import widgets/toasts
import ../rules/shot { Refusal, Shot }
import ../rules/wording
import ./growth_notice
import ./history { Version }
import ./saving

pub live shot = saving.shot
pub live recording_id = @shot.recording?.id

// Makes the whole change, as one step to undo, or else makes none of it and says why. An entry
// gives its place, for Undo to bring back.
pub fn change(make_change: fn(edit Shot) fails Refusal, place: Cell? = none) -> ignorable Bool {
  if not saving.is_up_to_date() { return false }
  var changed = copy @shot
  make_change(edit changed) catch refusal {
    toasts.show(wording.explain(refusal), kind: :error)
    return false
  }

  if changed == @shot { return true }
  history.record(Version { shot: @shot, place })
  saving.save(changed)
  true
}

pub fn change_and_announce_growth(
  make_change: fn(edit Shot) fails Refusal,
  place: Cell? = none,
) -> Bool {
  length_before = @shot.length
  if not change(it => make_change(edit it), place: place) { return false }
  if @shot.length > length_before { growth_notice.show(@shot.length) }
  true
}

// If it's an entry that's undone, this returns its place, and Redo will return the present one.
pub fn undo(present_place: Cell) -> Cell? {
  if not saving.is_up_to_date() { return none }
  restore(try history.undo(@shot, present_place))
}

pub fn redo() -> Cell? {
  if not saving.is_up_to_date() { return none }
  restore(try history.redo(@shot))
}

fn restore(version: Version) -> Cell? {
  saving.save(version.shot)
  version.place
}
