// An exposure sheet, on which an animator times a shot's drawings against its dialogue.
import ./views/sheet { Sheet }

view Page() {
  <main class="desk"><Sheet/></main>
}
