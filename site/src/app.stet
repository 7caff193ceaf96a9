// An exposure sheet, on which an animator times a shot's drawings against its dialogue.
import ./views/sheet { Sheet }
import ./views/status_bar { StatusBar }

view Page() {
  <main class="desk"><Sheet/><StatusBar/></main>
}
