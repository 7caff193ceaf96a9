// Keeps the shot in the browser's storage, which all the tabs share.
import json
import storage
import ../example/example
import ../rules/shot { Shot }
import ./history
import ./other_tabs

const storage_key = "shot"

// In any other area, a browser that's killed can lose its last minute of saves.
live store = storage.slot(
  storage_key,
  example.hello_frog(),
  area: :unsent,
  shows_notice: false,
  on.outside_change: hear_of_other_tab(),
)

// What the browser was left holding when a save last failed.
var left_in_storage: Text? = none

// This tab's shot, once saving it would erase another tab's work.
var held_back: Shot? = none

pub live shot = @held_back else @store.value
pub live has_failed = @store.has_failed
pub live is_unreadable = @store.is_unreadable

// Earlier versions of the page kept the shot in another area.
task move_older_shot {
  if Storage.get(:unsent, storage_key) is not none { return }
  text = Storage.get(:local, storage_key) else return
  older = json.try_decode<Shot>(text) else return

  // There may not be room for both copies, so the older makes way if the browser would take it
  // back.
  if Storage.set(:local, storage_key, text) { _ = Storage.set(:local, storage_key, none) }
  save(older)
  if @store.has_failed { _ = Storage.set(:local, storage_key, text) }
}

// After a failed save, the slot keeps this tab's shot and takes no notice of other tabs. If one of
// them has saved since, this one's work stays on screen, under the warning that it isn't saved.
pub fn save(next: Shot) {
  if @store.has_failed and Storage.get(:unsent, storage_key) != @left_in_storage {
    @held_back = next
    return
  }

  @held_back = none
  @store.set(next)
  if @store.has_failed { @left_in_storage = Storage.get(:unsent, storage_key) }
}

// A tab that has been asleep may not have heard of another's changes. What was asked for here was
// then meant for a sheet that's no longer there.
pub fn is_up_to_date() -> Bool {
  seen = copy @shot
  @store.read_again()
  if @shot == seen { return true }
  other_tabs.warn()
  false
}

// This asks the browser, since another tab may have saved a shot that this one hasn't heard of.
pub fn may_have_recording(id: Str) -> Bool {
  if @shot.recording?.id == id { return true }
  text = Storage.get(:unsent, storage_key) else return false
  saved = json.try_decode<Shot>(text) else return true
  saved.recording?.id == id
}

// The history goes, or Undo would erase the other tab's work.
fn hear_of_other_tab() {
  history.clear()
  other_tabs.count_change()
}
