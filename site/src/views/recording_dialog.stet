// Loading, lining up and removing the recording. Each change is made at once.
import icons { Icon }
import uploads
import widgets/dialog
import widgets/toasts
import ../rules/recording { Recording }
import ../state/commands
import ../state/project
import ../state/soundtrack

pub view RecordingDialog() {
  has_recording = project.shot.recording is not none

  <dialog.Dialog
    class="stack recording"
    aria-label="The dialogue's recording"
    on.close={commands.close_dialog()}
  >
    <h2>"The dialogue's recording"</h2>
    if project.shot.recording is some(loaded) {
      <Loaded loaded={loaded}/>
    } else {
      <p class="muted">
        "Load a sound file, such as a WAV or an MP3, of up to 20 MB and two minutes."
      </p>
    }
    if soundtrack.load.running { <p class="muted" role="status">"Reading the file…"</p> }
    <footer class="row">
      <uploads.FileButton
        accept="audio/*"
        multiple={false}
        autofocus
        on.files={for file in value { soundtrack.load(file) }}
      >
        <Icon name={icons.folder_open}/>
        if has_recording { "Replace it" } else { "Load a recording" }
      </uploads.FileButton>
      <button class="primary end" on.click={commands.close_dialog()}>"Done"</button>
    </footer>
  </dialog.Dialog>
}

view Loaded(loaded: Recording) {
  <div class="loaded">
    <b id="recording-name">{loaded.name}</b>
    <button class="ghost" disabled={soundtrack.load.running} on.click={soundtrack.remove()}>
      <Icon name={icons.trash}/>"Remove it"
    </button>
  </div>
  <label>
    "Starts on frame"
    <input
      type="number"
      aria-label="Starts on frame"
      value="{loaded.start + 1}"
      on.change={start_on(value)}
    />
    <small>
      "Zero or less skips its beginning. To move the syllables too, slide the dialogue."
    </small>
  </label>
}

// The field's value is text, since a handler isn't run for a number that can't be read.
fn start_on(typed: Str) {
  whole = whole_number_in(typed)
    else return toasts.show("The recording's start has to be a whole number.", kind: :error)
  number =
    frame_number_of(whole) else return toasts.show("That's too far from the shot.", kind: :error)
  soundtrack.start_on(number)
}

fn whole_number_in(typed: Str) -> F64? {
  number = try typed.to_float()
  if number == number.floor() { number } else { none }
}

fn frame_number_of(whole: F64) -> i32? { i32.of(try whole.to_int()) }
