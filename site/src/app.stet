// An exposure sheet, on which an animator times a shot's drawings against its dialogue.
import widgets/dialog
import widgets/shortcuts
import widgets/toasts
import widgets/tooltips
import ./example/example
import ./rules/entry
import ./rules/shot { Shot }
import ./state/clipboard
import ./state/commands
import ./state/focus
import ./state/keys
import ./state/other_tabs
import ./state/playback
import ./state/project
import ./state/saving
import ./state/selection
import ./state/sound_files
import ./state/soundtrack
import ./state/speaker { BrowserSpeaker, Speaker }
import ./state/typing
import ./views/cycle_form { CycleForm }
import ./views/help { Help }
import ./views/layers_dialog { LayersDialog }
import ./views/recording_dialog { RecordingDialog }
import ./views/retime_form { RetimeForm }
import ./views/rows_forms { AddFramesForm, CutFramesForm }
import ./views/settings_form { SettingsForm }
import ./views/slide_form { SlideForm }
import ./views/toolbar { TopBar }
import ./views/workspace { Workspace }

// Only other_tabs.confirm makes sure that a yes is about the shot that's there now.
claim never uses dialog.confirm except [other_tabs.confirm]

// Any other way to save a shot would go round the history, and the check on other tabs.
claim never uses saving.save except [project.change, project.restore, saving.move_older_shot]

// Playback can scroll the cursor out of sight, so nothing edits the cells under it until that
// stops.
claim before commands.toggle_pin() { not playback.is_playing }
claim before commands.clear() { not playback.is_playing }
claim before typing.cross() { not playback.is_playing }
claim before clipboard.paste(_) { not playback.is_playing }

// There's no other way to those edits.
claim never uses Shot.set_pin except [commands.toggle_pin, example.hello_frog]
claim never uses entry.clear except [commands.clear]
claim never uses entry.type_in except [typing.cross, typing.finish]
claim never uses entry.paste except [clipboard.paste]

with Speaker = BrowserSpeaker {}

view Page() {
  <main
    class="desk"
    on.keydown={keys.press(event)}
    on.paste={keys.paste(event.handle, event.text)}
    on.pointerdown={focus.note_press(event.handle)}
    on.focusout={focus.note_leaving(event.handle)}
  >
    <TopBar/>
    <StorageWarning/>
    <RecordingWarning/>
    <Workspace/>
    <OpenDialog/>
    <dialog.ConfirmDialog/>
    <toasts.ToastList/>
    <tooltips.Tooltips/>
  </main>
}

view OpenDialog() {
  open = commands.dialog else return

  match open {
    :palette => <shortcuts.Palette
      commands={commands.available}
      on.run={commands.run(value)}
      on.close={commands.close_dialog()}
    />
    :retime => if selection.layers is some((first, last)) {
      <RetimeForm first_layer={first} last_layer={last}/>
    }
    :cycle => if selection.layers is some((first, _)) { <CycleForm index={first}/> }
    :layers => <LayersDialog/>
    :recording => <RecordingDialog/>
    :slide => <SlideForm/>
    :add_frames => <AddFramesForm/>
    :cut_frames => <CutFramesForm/>
    :settings => <SettingsForm/>
    :help => <Help/>
  }
}

view StorageWarning() {
  if saving.has_failed {
    <p class="alert danger" role="alert">
      "This browser couldn't save your latest changes. To keep them, save the shot as a file."
    </p>
  } else if saving.is_unreadable {
    <p class="alert warning" role="alert">
      "The saved shot couldn't be read, so this is the example."
    </p>
  }
}

view RecordingWarning() {
  name = project.shot.recording?.name else return

  if soundtrack.trouble is some(why) {
    <p class="alert warning" role="alert">
      "{why.explain(name)} The sheet still works, and a replacement will start where it did."
    </p>
  } else if sound_files.has_failed {
    <p class="alert danger" role="alert">
      "This browser couldn't keep the recording. To keep it, save the shot as a file."
    </p>
  }
}
