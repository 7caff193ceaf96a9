// The shot's recording, and its sound.
import browser
import page
import widgets/toasts
import ../rules/frames { Frame }
import ../rules/waveform { Percent, Waveform }
import ./decoding { Unusable }
import ./other_tabs
import ./project
import ./sound_files

// A recording's sound, ready to draw or play.
pub data Clip { id: Text, samples: AudioBuffer }

var decoded: Clip? = none
var waveform = Waveform.silent()

// The last recording whose sound couldn't be had, and why.
var failure: (Text, Unusable)? = none

// This is none while the sound is on its way.
pub live clip: Clip? = if @decoded?.id == project.recording_id { @decoded } else { none }

pub live trouble: Unusable? = if @clip is none
    and @failure is some((id, why))
    and project.recording_id == id {
  why
} else {
  none
}

task fetch_sound {
  restart on project.recording_id, sound_files.changes

  if @clip is not none { return }
  @decoded = none
  id = copy project.recording_id else return
  samples = (await decoding.decode(await sound_files.fetch(id))) catch why {
    @failure = (id, why)
    return
  }

  (@decoded, @failure) = (Clip { id, samples }, none)
}

// Lining up and sliding move the sound by whole frames, so they don't call for this.
task measure {
  restart on @clip?.id, project.shot.frame_rate

  @waveform = Waveform.silent()
  samples = @clip?.samples else return
  for channel in 0..samples.number_of_channels {
    @waveform.add_channel(
      samples.get_channel_data(channel).list(),
      decoding.sample_rate_of(samples),
      project.shot.frame_rate,
    )
  }
}

pub fn shape_at(frame: Frame) -> List<Percent> {
  @waveform.shape_at(project.shot.recording?.position_of(frame) else return [])
}

pub fn level_at(frame: Frame) -> Percent? {
  if @clip is none { return none }
  @waveform.level_at((try project.shot.recording).position_of(frame))
}

pub action load(chosen: File) {
  queue if running

  (id, name, changes_when_chosen) = (page.uuid(), Files.name(chosen), other_tabs.changes)
  samples = {
    file = await decoding.copy_of(chosen)
    await decoding.refuse_if_plainly_too_long(file)
    usable = await decoding.decode(file)
    await sound_files.keep(id, file)
    usable
  } catch unusable {
    return toasts.show(unusable.explain(name), kind: :error)
  }

  if other_tabs.changes != changes_when_chosen { return other_tabs.warn() }
  frames = decoding.frames_in(samples, project.shot.frame_rate)
  if project.change_and_announce_growth(shot => shot.load_recording(id, name, frames)) {
    @decoded = Clip { id, samples }
  }
}

pub fn remove() { project.change(shot => shot.remove_recording()) }

// The frame's number counts from 1, as it does on the sheet.
pub fn start_on(number: i32) { project.change(shot => shot.line_up(Int(number) - 1)) }
