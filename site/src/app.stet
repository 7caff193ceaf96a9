// An exposure sheet, on which an animator times a shot's drawings against its dialogue.
import widgets/dialog
import widgets/shortcuts
import widgets/toasts
import widgets/tooltips
import ./state/clipboard
import ./state/commands
import ./views/cycle_form { CycleForm }
import ./views/help { Help }
import ./views/toolbar { TopBar }
import ./views/workspace { Workspace }
import ./state/project
import ./state/selection
import ./views/layers_dialog { LayersDialog }
import ./views/retime_form { RetimeForm }
import ./views/settings_form { SettingsForm }

view Page() {
  var listener = shortcuts.Listener()

  fn press_key(event: KeyEvent) {
    // Space belongs to whichever button or checkbox has the focus.
    if event.in_text_field or (event.key == " " and not event.target_is_self) { return }
    id = @listener.press(event, commands.available + commands.aliases) else return
    commands.run(id)
  }

  <main
    class="desk"
    on.keydown={press_key(event)}
    on.paste={
      if not event.in_text_field and commands.dialog is none { clipboard.paste(event.text) }
    }
  >
    <TopBar/>
    <StorageWarning/>
    <Workspace/>
    <OpenDialog/>
    <dialog.ConfirmDialog/>
    <toasts.ToastList/>
    <tooltips.Tooltips/>
  </main>
}

view OpenDialog() {
  open = commands.dialog else return

  match open {
    :palette => <shortcuts.Palette
      commands={commands.available}
      on.run={commands.run(value)}
      on.close={commands.close_dialog()}
    />
    :retime => if selection.layers is some((first, last)) {
      <RetimeForm first_layer={first} last_layer={last}/>
    }
    :cycle => if selection.layers is some((first, _)) { <CycleForm index={first}/> }
    :layers => <LayersDialog/>
    :settings => <SettingsForm/>
    :help => <Help/>
  }
}

view StorageWarning() {
  if project.has_save_failed {
    <p class="alert danger" role="alert">
      "This browser couldn't save your latest changes. To keep them, save the shot as a file."
    </p>
  } else if project.is_unreadable {
    <p class="alert warning" role="alert">
      "The saved shot couldn't be read, so this is the example."
    </p>
  }
}
