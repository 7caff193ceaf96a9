// Everything that a key, a button or the command palette can ask for.
import widgets/shortcuts { Command, Keys }
import ../rules/entry
import ./clipboard
import ./focus
import ./hearing
import ./history
import ./other_tabs
import ./playback
import ./project
import ./retiming
import ./selection
import ./sketching
import ./typing

pub table Action | label: Str                       | keys: Str {
  play           | "Play or pause"                  | "space"
  mute           | "Mute or unmute the recording"   | "m"
  retime         | "Retime the selection"           | "r"
  stretch        | "Stretch by a frame"             | "alt+down"
  squeeze        | "Squeeze by a frame"             | "alt+up"
  cycle          | "Fill with a cycle"              | "c"
  pin            | "Pin or unpin the pose"          | "p"
  cross          | "Empty the layer from here"      | "x"
  clear          | "Rub out the selection"          | "delete"
  copy_block     | "Copy the selection"             | "mod+c"
  sketch         | "Pick up or put down the pencil" | "s"
  layers         | "Layers"                         | "l"
  recording      | "The dialogue's recording"       | ""
  slide          | "Slide the dialogue"             | ""
  add_frames     | "Add frames"                     | ""
  cut_frames     | "Cut frames"                     | ""
  settings       | "Title, length and frame rate"   | ""
  select_all     | "Select everything"              | "mod+a"
  undo           | "Undo"                           | "mod+z"
  redo           | "Redo"                           | "mod+shift+z"
  palette        | "Find a command"                 | "mod+k"
  help           | "Help"                           | "?"
}

// These edit the cells under the cursor. The claims in app.stet fail if one is left out.
pub fn Action.edits_cells(self) -> Bool { self is :pin | :cross | :clear }

// Each of these goes back to how it was when it's run again.
pub fn Action.is_switch(self) -> Bool { self is :play | :mute | :pin | :sketch }

pub type Dialog =
  | retime
  | cycle
  | layers
  | recording
  | slide
  | add_frames
  | cut_frames
  | settings
  | palette
  | help

pub var dialog: Dialog? = none

// A form describes the shot as it was when it opened.
task close_stale_dialog {
  restart on other_tabs.changes

  @dialog = none
}

pub live all = Action.all.map(id => Command { id, label: id.label, keys: Keys(id.keys) })
pub live available = @all.filter(command => is_available(command.id))

// These keys work too, but aren't listed.
pub fn aliases() -> List<Command<Action>> {
  [
    Command { id: :clear, label: "", keys: Keys("backspace") },
    Command { id: :redo, label: "", keys: Keys("mod+y") },
  ]
}

pub live is_on_pin = selection.layer is some(index)
  and project.shot.layers[index].track.is_pinned_at(selection.cursor.line)

pub fn is_available(id: Action) -> Bool {
  match id {
    :retime | :stretch | :squeeze | :cycle => selection.layers is not none
    :pin | :cross => selection.layer is not none
    :mute => project.shot.recording is not none
    :undo => history.can_undo
    :redo => history.can_redo
    else => true
  }
}

pub fn run(id: Action) {
  if not (id.edits_cells() and playback.stop_instead_of_editing()) { carry_out(id) }
  if @dialog is none { focus.give_to_sheet() }
}

fn carry_out(id: Action) {
  match id {
    :play => playback.toggle()
    :mute => hearing.toggle_mute()
    :retime => @dialog = :retime
    :stretch => retiming.nudge_end(1)
    :squeeze => retiming.nudge_end(-1)
    :cycle => @dialog = :cycle
    :pin => toggle_pin()
    :cross => typing.cross()
    :clear => clear()
    :copy_block => clipboard.copy_block()
    :sketch => sketching.toggle_pencil()
    :select_all => selection.select(project.shot.whole(), 0, project.shot.layers.size)
    :undo => if project.undo(copy selection.place) is some(place) {
      playback.return_to_place(place)
    }
    :redo => if project.redo() is some(place) { playback.return_to_place(place) }
    :layers => @dialog = :layers
    :recording => @dialog = :recording
    :slide => @dialog = :slide
    :add_frames => @dialog = :add_frames
    :cut_frames => @dialog = :cut_frames
    :settings => @dialog = :settings
    :palette => @dialog = :palette
    :help => @dialog = :help
  }
}

pub fn close_dialog() {
  @dialog = none
  focus.give_to_sheet()
}

fn toggle_pin() {
  index = selection.layer else return
  (frame, is_pinned) = (selection.cursor.line, not @is_on_pin)
  project.change(shot => shot.set_pin(index, frame, is_pinned))
}

fn clear() {
  (block, span) = (selection.block, selection.span)
  project.change(shot => entry.clear(edit shot, block.left, block.right, span))
}
