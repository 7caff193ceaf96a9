// An exposure sheet, on which an animator times a shot's drawings against its dialogue.
import browser
import extra/data_table/cells
import widgets/dialog
import widgets/shortcuts
import widgets/toasts
import widgets/tooltips
import ./example/example
import ./rules/entry
import ./rules/shot { Shot }
import ./state/clipboard
import ./state/commands
import ./state/focus
import ./state/playback
import ./state/project
import ./state/selection
import ./state/sound_files
import ./state/soundtrack
import ./state/speaker { BrowserSpeaker, Speaker }
import ./state/typing
import ./views/cycle_form { CycleForm }
import ./views/help { Help }
import ./views/layers_dialog { LayersDialog }
import ./views/recording_dialog { RecordingDialog }
import ./views/retime_form { RetimeForm }
import ./views/rows_forms { AddFramesForm, CutFramesForm }
import ./views/settings_form { SettingsForm }
import ./views/sheet
import ./views/slide_form { SlideForm }
import ./views/toolbar { TopBar }
import ./views/workspace { Workspace }

// Only project.confirm makes sure that a yes is about the shot that's there now.
claim never uses dialog.confirm except [project.confirm]

// Playback can scroll the cursor out of sight, so nothing edits the cells under it until that
// stops.
claim before commands.toggle_pin() { not playback.is_playing }
claim before commands.clear() { not playback.is_playing }
claim before typing.cross() { not playback.is_playing }
claim before clipboard.paste(_) { not playback.is_playing }

// There's no other way to those edits.
claim never uses Shot.set_pin except [commands.toggle_pin, example.hello_frog]
claim never uses entry.clear except [commands.clear]
claim never uses entry.type_in except [typing.cross, typing.finish]
claim never uses entry.paste except [clipboard.paste]

with Speaker = BrowserSpeaker {}

view Page() {
  var listener = shortcuts.Listener()

  // A select has to keep the focus after a click, or its list would close.
  var is_select_clicked = false

  // Whether the shot was playing when the latest shortcut was first pressed.
  var was_playing = false

  fn press_key(event: KeyEvent) {
    if not is_for_the_sheet(event.handle) { return }
    if works_a_control(event) and not @is_select_clicked { return }
    if sheet.press_key(event) { return }

    // The listener would take a select for a text field, and leave it the letters.
    key = KeyEvent { ..event, in_text_field: false }
    id = @listener.press(key, commands.available + commands.aliases()) else return
    if event.repeat and id is :play | :pin | :sketch | :mute { return }

    // A key that only stopped playback doesn't go on to make its edit when it's held down.
    if not event.repeat { @was_playing = playback.is_playing }
    if event.repeat and @was_playing and id is :cross | :clear { return }
    commands.run(id)
  }

  <main
    class="desk"
    on.keydown={press_key(event)}
    on.pointerdown={@is_select_clicked = has_target(event.handle, "select")}
    on.focusout={if has_target(event.handle, "select") { @is_select_clicked = false }}
    on.paste={
      if not is_for_the_sheet(event.handle) or playback.stop_instead_of_editing() { return }
      clipboard.paste(event.text)
    }
  >
    <TopBar/>
    <StorageWarning/>
    <RecordingWarning/>
    <Workspace/>
    <OpenDialog/>
    <dialog.ConfirmDialog/>
    <toasts.ToastList/>
    <tooltips.Tooltips/>
  </main>
}

// Keys and pastes go to the sheet wherever the focus is, unless a cell, a form or a menu is open.
fn is_for_the_sheet(event: EventHandle) -> Bool {
  not has_target(event, "#editor, [role=menu], [role=menu] *") and not focus.is_form_or_menu_open()
}

// A control that has the focus keeps the keys that work it. Alt with an arrow opens a select.
fn works_a_control(event: KeyEvent) -> Bool {
  if event.key == " " {
    return has_target(event.handle, "button, select, [type=checkbox]")
  }

  if event.key == "Enter" { return has_target(event.handle, "button, select") }
  if cells.move_for(event.key, false, false) is none { return false }
  has_target(
    event.handle,
    if event.alt { "select" } else { "button, input, select, [role=separator]" },
  )
}

fn has_target(event: EventHandle, selector: Str) -> Bool {
  target = browser.event_of(event)?.target?.as<Element>() else return false
  target.matches(selector)
}

view OpenDialog() {
  open = commands.dialog else return

  match open {
    :palette => <shortcuts.Palette
      commands={commands.available}
      on.run={commands.run(value)}
      on.close={commands.close_dialog()}
    />
    :retime => if selection.layers is some((first, last)) {
      <RetimeForm first_layer={first} last_layer={last}/>
    }
    :cycle => if selection.layers is some((first, _)) { <CycleForm index={first}/> }
    :layers => <LayersDialog/>
    :recording => <RecordingDialog/>
    :slide => <SlideForm/>
    :add_frames => <AddFramesForm/>
    :cut_frames => <CutFramesForm/>
    :settings => <SettingsForm/>
    :help => <Help/>
  }
}

view StorageWarning() {
  if project.has_save_failed {
    <p class="alert danger" role="alert">
      "This browser couldn't save your latest changes. To keep them, save the shot as a file."
    </p>
  } else if project.is_unreadable {
    <p class="alert warning" role="alert">
      "The saved shot couldn't be read, so this is the example."
    </p>
  }
}

view RecordingWarning() {
  name = project.shot.recording?.name else return

  if soundtrack.trouble is some(why) {
    <p class="alert warning" role="alert">
      "{why.explain(name)} The sheet still works, and a replacement will start where it did."
    </p>
  } else if sound_files.has_failed {
    <p class="alert danger" role="alert">
      "This browser couldn't keep the recording. To keep it, save the shot as a file."
    </p>
  }
}
