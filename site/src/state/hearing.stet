// What's heard of the recording.
import ../rules/cue
import ../rules/frames { Frame, Span }
import ./project
import ./soundtrack
import ./speaker { Speaker }

pub var is_muted = false

pub live is_audible = soundtrack.clip is not none and not @is_muted

task hush_when_inaudible {
  run while not @is_audible

  hush()
}

pub fn toggle_mute() { @is_muted = not @is_muted }

// Plays one frame's sound.
pub action scrub(frame: Frame) {
  restart if running

  if not @is_audible { return }
  Speaker.hush()
  if await Speaker.wake() is not :ready { return }
  recording = project.shot.recording else return
  Speaker.play(cue.cue_for(recording, Span.single(frame), project.shot.frame_rate, Speaker.soonest()))
}

fn hush() {
  scrub.stop()
  Speaker.hush()
}
