// An exposure sheet, on which an animator times a shot's drawings against its dialogue.
import browser
import widgets/dialog
import widgets/shortcuts
import widgets/toasts
import widgets/tooltips
import ./state/clipboard
import ./state/commands
import ./state/project
import ./state/selection
import ./state/sound_files
import ./state/soundtrack
import ./state/speaker { BrowserSpeaker, Speaker }
import ./views/cycle_form { CycleForm }
import ./views/help { Help }
import ./views/layers_dialog { LayersDialog }
import ./views/recording_dialog { RecordingDialog }
import ./views/retime_form { RetimeForm }
import ./views/rows_forms { AddFramesForm, CutFramesForm }
import ./views/settings_form { SettingsForm }
import ./views/slide_form { SlideForm }
import ./views/toolbar { TopBar }
import ./views/workspace { Workspace }

// Only project.confirm makes sure that a yes is about the shot that's there now.
claim never uses dialog.confirm except [project.confirm]

with Speaker = BrowserSpeaker {}

view Page() {
  var listener = shortcuts.Listener()

  fn press_key(event: KeyEvent) {
    if event.in_text_field or is_in_menu(event.handle) or presses_a_control(event) { return }
    id = @listener.press(event, commands.available + commands.aliases) else return
    if event.repeat and id is :play | :pin | :sketch | :mute { return }
    commands.run(id)
  }

  <main
    class="desk"
    on.keydown={press_key(event)}
    on.paste={
      if event.in_text_field or is_in_menu(event.handle) or commands.dialog is not none { return }
      clipboard.paste(event.text)
    }
  >
    <TopBar/>
    <StorageWarning/>
    <RecordingWarning/>
    <Workspace/>
    <OpenDialog/>
    <dialog.ConfirmDialog/>
    <toasts.ToastList/>
    <tooltips.Tooltips/>
  </main>
}

// Space belongs to a button or a checkbox that has the focus.
fn presses_a_control(event: KeyEvent) -> Bool {
  event.key == " " and has_target(event.handle, "button, [type=checkbox]")
}

// Unlike a dialog, a menu passes on the keys that it has no use for.
fn is_in_menu(event: EventHandle) -> Bool { has_target(event, "[role=menu], [role=menu] *") }

fn has_target(event: EventHandle, selector: Str) -> Bool {
  target = browser.event_of(event)?.target?.as<Element>() else return false
  target.matches(selector)
}

view OpenDialog() {
  open = commands.dialog else return

  match open {
    :palette => <shortcuts.Palette
      commands={commands.available}
      on.run={commands.run(value)}
      on.close={commands.close_dialog()}
    />
    :retime => if selection.layers is some((first, last)) {
      <RetimeForm first_layer={first} last_layer={last}/>
    }
    :cycle => if selection.layers is some((first, _)) { <CycleForm index={first}/> }
    :layers => <LayersDialog/>
    :recording => <RecordingDialog/>
    :slide => <SlideForm/>
    :add_frames => <AddFramesForm/>
    :cut_frames => <CutFramesForm/>
    :settings => <SettingsForm/>
    :help => <Help/>
  }
}

view StorageWarning() {
  if project.has_save_failed {
    <p class="alert danger" role="alert">
      "This browser couldn't save your latest changes. To keep them, save the shot as a file."
    </p>
  } else if project.is_unreadable {
    <p class="alert warning" role="alert">
      "The saved shot couldn't be read, so this is the example."
    </p>
  }
}

view RecordingWarning() {
  name = project.shot.recording?.name else return

  if soundtrack.trouble is some(why) {
    <p class="alert warning" role="alert">
      "{why.explain(name)} The sheet still works, and a replacement will start where it did."
    </p>
  } else if sound_files.has_failed {
    <p class="alert danger" role="alert">
      "This browser couldn't keep the recording. To keep it, save the shot as a file."
    </p>
  }
}
