// The shot's recording, and its sound.
import browser
import page
import widgets/toasts
import ./decoding
import ./project

pub action load(chosen: File) {
  queue if running

  (id, name, changes_when_chosen) = (page.uuid(), Files.name(chosen), project.outside_changes)
  samples = {
    file = await decoding.copy_of(chosen)
    await decoding.refuse_if_plainly_too_long(file)
    await decoding.decode(file)
  } catch unusable {
    return toasts.show(unusable.explain(name), kind: :error)
  }

  if project.outside_changes != changes_when_chosen { return project.warn_of_other_tab() }
  frames = decoding.frames_in(samples, project.shot.frame_rate)
  _ = project.change_and_announce_growth(shot => shot.load_recording(id, name, frames))
}

pub fn remove() { project.change(shot => shot.remove_recording()) }

// The frame's number counts from 1, as it does on the sheet.
pub fn start_on(number: i32) { project.change(shot => shot.line_up(Int(number) - 1)) }
