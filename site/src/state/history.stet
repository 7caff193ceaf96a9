// The steps that Undo and Redo go through.
import extra/data_table/cells { Cell }
import extra/undo
import ../rules/shot { Shot }

pub const max_steps = 200

// A shot to go back or forward to. If the step that leads there is an entry, this also has the
// place, which is where the next entry was due in that shot.
pub data Version { shot: Shot, place: Cell? }

var versions = undo.History<Version>.new(max_steps: max_steps)

// The place of each step that's been undone, which the step gets back when it's redone.
var undone_places = List<Cell?>()

pub live can_undo = @versions.can_undo()
pub live can_redo = @versions.can_redo()

pub fn record(take before: Version) {
  @versions.record(before)
  @undone_places.clear()
}

pub fn undo(shot: Shot, place: Cell) -> Version? {
  var version = Version { shot, place }
  if not @versions.undo(edit version) { return none }
  @undone_places.push(version.place)
  version
}

pub fn redo(shot: Shot) -> Version? {
  place = try @undone_places.pop()
  var version = Version { shot, place }
  @versions.redo(edit version)

  // Undo kept its place before it could tell whether the step was an entry.
  if place is none { version.place = none }
  version
}

pub fn clear() {
  @versions.clear()
  @undone_places.clear()
}
