// The shot that's being worked on, which is saved in the browser after every change.
import json
import storage
import extra/data_table/cells { Cell }
import extra/undo
import widgets/dialog
import widgets/toasts
import ../example/example
import ../rules/shot { Refusal, Shot }
import ../rules/wording

pub const max_undo_steps = 200
const storage_key = "shot"

// In any other area, a browser that's killed can lose its last minute of saves.
live store = storage.slot(
  storage_key,
  example.hello_frog(),
  area: :unsent,
  shows_notice: false,
  on.outside_change: forget_history(),
)

// Where an entry was typed, and where the next was due when it was undone.
data Entry { cell: Cell, next: Cell }

// A shot, with the entry that made it if it was made by typing.
data Version { shot: Shot, entry: Entry? }

var history = undo.History<Version>.new(max_steps: max_undo_steps)
var latest_entry: Entry? = none

// This counts the changes that other tabs make, after which a half-made edit no longer applies.
pub var outside_changes = 0

// What the browser was left holding when a save last failed.
var left_in_storage: Text? = none

// This tab's shot, once saving it would erase another tab's work.
var held_back: Shot? = none

pub live shot = @held_back else @store.value
pub live recording_id = @shot.recording?.id
pub live can_undo = @history.can_undo()
pub live can_redo = @history.can_redo()
pub live has_save_failed = @store.has_failed
pub live is_unreadable = @store.is_unreadable

// Earlier versions of the page kept the shot in another area.
task move_older_shot {
  if Storage.get(:unsent, storage_key) is not none { return }
  text = Storage.get(:local, storage_key) else return
  older = json.try_decode<Shot>(text) else return

  // There may not be room for both copies, so the older makes way if the browser would take it
  // back.
  if Storage.set(:local, storage_key, text) { _ = Storage.set(:local, storage_key, none) }
  save(older)
  if @store.has_failed { _ = Storage.set(:local, storage_key, text) }
}

// Makes the whole change, as one step to undo, or else makes none of it and says why.
pub fn change(make_change: fn(edit Shot) fails Refusal, typed_in: Cell? = none) -> ignorable Bool {
  if not is_up_to_date() { return false }
  var changed = copy @shot
  make_change(edit changed) catch refusal {
    toasts.show(wording.explain(refusal), kind: :error)
    return false
  }

  if changed == @shot { return true }
  @history.record(Version { shot: @shot, entry: @latest_entry })
  @latest_entry = typed_in.map(cell => Entry { cell, next: cell })
  save(changed)
  true
}

pub fn change_and_announce_growth(
  make_change: fn(edit Shot) fails Refusal,
  typed_in: Cell? = none,
) -> Bool {
  length_before = @shot.length
  if not change(it => make_change(edit it), typed_in: typed_in) { return false }
  if @shot.length > length_before { announce_growth() }
  true
}

// The widget has no call that takes a toast back, so this presses the older notice's ×. The newest
// is at the top.
action announce_growth() {
  overlap if running

  opening = "The shot has grown to"
  toasts.show("{opening} {@shot.length} frames.")
  await next_draw()
  are_about_growth = Window.find(".toast", "").map(((text, _)) => text.starts_with(opening))
  oldest = are_about_growth.find_last(true) else return
  if are_about_growth.find(true) != oldest { Window.click_match(".toast button", oldest) }
}

// If it's an entry that's undone, this returns its cell, and keeps `next` for Redo to return.
pub fn undo(next: Cell) -> Cell? {
  if not is_up_to_date() { return none }
  undone = @latest_entry.map(entry => Entry { ..entry, next })
  var version = Version { shot: @shot, entry: undone }
  if not @history.undo(edit version) { return none }
  restore(version)
  undone?.cell
}

pub fn redo() -> Cell? {
  if not is_up_to_date() { return none }
  var version = Version { shot: @shot, entry: @latest_entry }
  if not @history.redo(edit version) { return none }
  restore(version)
  version.entry?.next
}

fn restore(version: Version) {
  @latest_entry = version.entry
  save(version.shot)
}

// This asks the browser, since another tab may have saved a shot that this one hasn't heard of.
pub fn may_have_recording(id: Str) -> Bool {
  if @recording_id == id { return true }
  text = Storage.get(:unsent, storage_key) else return false
  saved = json.try_decode<Shot>(text) else return true
  saved.recording?.id == id
}

// Asks a question about the shot. A yes doesn't count if another tab has changed that meanwhile.
pub fn confirm(question: Str, detail: Str, accept: Str, is_destructive: Bool = false) -> Bool {
  changes_when_asked = @outside_changes
  if not await dialog.confirm(
    question,
    detail: detail,
    accept: accept,
    is_destructive: is_destructive,
  ) {
    return false
  }

  if @outside_changes == changes_when_asked { return true }
  warn_of_other_tab()
  false
}

// After a failed save, the slot keeps this tab's shot and takes no notice of other tabs. If one of
// them has saved since, this one's work stays on screen, under the warning that it isn't saved.
fn save(next: Shot) {
  if @store.has_failed and Storage.get(:unsent, storage_key) != @left_in_storage {
    @held_back = next
    return
  }

  @held_back = none
  @store.set(next)
  if @store.has_failed { @left_in_storage = Storage.get(:unsent, storage_key) }
}

// A tab that has been asleep may not have heard of another's changes. What was asked for here was
// then meant for a sheet that's no longer there.
fn is_up_to_date() -> Bool {
  seen = copy @shot
  @store.read_again()
  if @shot == seen { return true }
  warn_of_other_tab()
  false
}

pub fn warn_of_other_tab() {
  toasts.show("Another tab has changed the shot. Have a look, and try again.", kind: :warning)
}

// Otherwise Undo would erase the other tab's work.
fn forget_history() {
  @history.clear()
  @latest_entry = none
  @outside_changes += 1
}
