// An exposure sheet, on which an animator times a shot's drawings against its dialogue.
import widgets/toasts
import ./state/project
import ./views/sheet { Sheet }
import ./views/status_bar { StatusBar }

view Page() {
  <main class="desk">
    <StorageWarning/>
    <Sheet/>
    <StatusBar/>
    <toasts.ToastList/>
  </main>
}

view StorageWarning() {
  if project.has_save_failed {
    <p class="alert danger" role="alert">"This browser couldn't save your latest changes."</p>
  } else if project.is_unreadable {
    <p class="alert warning" role="alert">
      "The saved shot couldn't be read, so this is the example."
    </p>
  }
}
