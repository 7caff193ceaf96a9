// Where each key and each paste goes.
import extra/data_table/cells
import widgets/shortcuts
import ./clipboard
import ./commands { Action }
import ./focus
import ./playback
import ./selection
import ./typing

var listener = shortcuts.Listener()

// Whether the shot was playing when the shortcut that's being held first went down.
var is_held_since_playback = false

// A key goes to the first of these that has a use for it: an open cell, form or menu, the control
// that has the focus, the cursor, a new entry, and the shortcuts.
pub fn press(event: KeyEvent) {
  if is_for_what_is_open(event.handle) or is_for_a_control(event) { return }
  if not event.alt and cells.move_for(event.key, event.ctrl or event.meta, false) is some(step) {
    selection.move(step, extend: event.shift)
    focus.give_to_sheet()
  } else if event.key is "Enter" | "F2" {
    typing.begin(none)
  } else if starts_an_entry(event) {
    typing.begin(event.key)
  } else {
    return press_shortcut(event)
  }

  event.prevent_default()
}

// Each of these keys closes the cell, and the focus then falls to the sheet that's round it. The
// cell's field keeps all the others.
pub fn press_in_open_cell(event: KeyEvent) {
  match event.key {
    "Enter" => typing.finish_and_step()
    "ArrowDown" => typing.finish_and_move(:down)
    "ArrowUp" => typing.finish_and_move(:up)
    "Tab" => typing.finish_and_move(if event.shift { :back } else { :forward })
    "Escape" => typing.cancel()
    else => return
  }

  event.prevent_default()
  event.stop_propagation()
}

pub fn paste(event: EventHandle, text: Str) {
  if is_for_what_is_open(event) or playback.stop_instead_of_editing() { return }
  clipboard.paste(text)
}

fn is_for_what_is_open(event: EventHandle) -> Bool {
  focus.has_target(event, "#editor, [role=menu], [role=menu] *") or focus.is_form_or_menu_open()
}

// A control that was reached by keyboard keeps the keys that work it. Alt with an arrow opens a
// select.
fn is_for_a_control(event: KeyEvent) -> Bool {
  if focus.is_lent_to_select { return false }
  controls = match event.key {
    " " => "button, select, [type=checkbox]"
    "Enter" => "button, select"
    _ if cells.move_for(event.key, false, false) is none => return false
    _ if event.alt => "select"
    else => "button, input, select, [role=separator]"
  }

  focus.has_target(event.handle, controls)
}

// A layer takes only digits, which leaves the letters free for shortcuts.
fn starts_an_entry(event: KeyEvent) -> Bool {
  is_shortcut = event.meta or (event.ctrl and not event.alt)
  if is_shortcut or event.key.char_count() != 1 or event.key == " " { return false }
  selection.layers is none or event.key[0].is_digit()
}

fn press_shortcut(event: KeyEvent) {
  // The listener would take a select for a text field, and leave it the letters.
  key = KeyEvent { ..event, in_text_field: false }
  id = @listener.press(key, commands.available + commands.aliases()) else return
  if not event.repeat { @is_held_since_playback = playback.is_playing }
  if not event.repeat or repeats_when_held(id) { commands.run(id) }
}

// A switch would flicker, and a key that only stopped playback mustn't go on to make its edit.
fn repeats_when_held(id: Action) -> Bool {
  not id.is_switch() and not (id.edits_cells() and @is_held_since_playback)
}
