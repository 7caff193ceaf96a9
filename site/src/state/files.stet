// Starting another shot, and keeping shots as files.
import browser
import csv
import format
import json
import widgets/toasts
import ../rules/entry
import ../rules/shot { Shot }
import ../rules/shot_file { ShotFile }
import ./focus
import ./history
import ./other_tabs
import ./project
import ./selection
import ./sound_files

pub action save() {
  queue if running

  shot = copy project.shot
  sound = if shot.recording is some(recording) {
    await sound_files.bytes_of(recording.id)
  } else {
    none
  }

  if shot.recording is not none and sound is none {
    toasts.show("The recording couldn't be found, so the file has no sound.", kind: :warning)
  }

  Files.download(
    File([json.encode(ShotFile { shot: format.Flat(shot), sound })], "{shot.title}.json")
  )
}

// Without the byte-order mark, Excel garbles any accents in the dialogue.
pub fn export_csv() {
  Files.download(File(["\u{feff}{csv_of(project.shot)}"], "{project.shot.title}.csv"))
}

pub action open(file: File) {
  skip if running

  text = (await Files.read_text(file)) else ""
  saved = json.try_decode<ShotFile>(text)
    else return toasts.show("That file isn't a shot that this page saved.", kind: :error)

  await replace_shot(
    saved.shot.value,
    saved.sound.map(bytes => Files.from_bytes("recording", "", bytes)),
  )
}

pub action start(shot: Shot) {
  skip if running

  await replace_shot(shot, none)
}

fn replace_shot(next: Shot, sound: File?) {
  detail = "This browser keeps one shot at a time, so save this one as a file if you may need it. Undo can't bring it back once you've made {history.max_steps} more changes, reloaded or closed the page, or changed the shot in another tab."
  if not await other_tabs.confirm("Replace “{project.shot.title}”?", detail, "Replace") { return }
  if next.recording is some(recording) and sound is some(file) {
    changes_when_confirmed = other_tabs.changes
    await sound_files.keep(recording.id, file)
    if other_tabs.changes != changes_when_confirmed { return other_tabs.warn() }
  }

  project.change(shot => shot = next)
  selection.go_to_top()
  focus.give_to_sheet()
}

// A hold is a blank cell, as it is on paper, and a star marks a pin.
fn csv_of(shot: Shot) -> Text {
  columns = List.filled_by(shot.layers.size + 1, column => entry.texts_of(shot, column))
  var out = csv.Writer.for_people(',')
  out.write_row(["Frame", "Dialogue"] + shot.layers.map(layer => Text(layer.name)))
  for frame in 0..shot.length {
    var row: List<Text> = ["{frame + 1}", columns[0][frame]]
    for i, layer in shot.layers {
      row.push(columns[i + 1][frame] + if layer.track.is_pinned_at(frame) { "*" } else { "" })
    }

    out.write_row(row)
  }

  out.take_text()
}
