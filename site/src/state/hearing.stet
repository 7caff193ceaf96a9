// What's heard of the recording.
import ../rules/cue
import ../rules/frames { Frame, Span }
import ./project
import ./soundtrack
import ./speaker { Speaker }

// Sound is cued this far ahead, so that it doesn't skip while the page is busy or hidden.
const seconds_ahead = 2.0

pub var is_muted = false

pub live is_audible = soundtrack.clip is not none and not @is_muted

task hush_when_inaudible {
  run while not @is_audible

  hush()
}

pub fn toggle_mute() { @is_muted = not @is_muted }

// Plays one frame's sound.
pub action scrub(frame: Frame) {
  restart if running

  if not @is_audible { return }
  Speaker.hush()
  if await Speaker.wake() is not :ready { return }
  recording = project.shot.recording else return
  Speaker.play(
    cue.cue_for(recording, Span.single(frame), project.shot.frame_rate, Speaker.soonest())
  )
}

// Loops a range's sound until it's stopped, and has `show` keep the picture with it. It returns
// only if the browser won't play any.
pub fn play_loop(range: Span, first: Frame, show: fn(Frame)) {
  hush()
  on_exit(() => Speaker.hush())
  if await Speaker.wake() is not :ready { return }
  recording = copy project.shot.recording else return
  (rate, began) = (project.shot.frame_rate, Speaker.soonest())

  // Every time is counted from the beginning, so no error builds up.
  var frames_cued: u32 = 0
  loop {
    while began + F64(frames_cued) / F64(rate) < Speaker.soonest() + seconds_ahead {
      pass = cue.pass_after(range, first, frames_cued)
      Speaker.play(cue.cue_for(recording, pass, rate, began + F64(frames_cued) / F64(rate)))
      frames_cued += u32(pass.length())
    }

    frames_heard = ((Speaker.heard() - began) * F64(rate)).floor().to_int_clamped(0, frames_cued)
    show(cue.frame_after(range, first, u32(frames_heard)))

    // A hidden tab has no frames.
    await race(() => _ = await Window.next_frame(), () => await sleep(250ms))
  }
}

fn hush() {
  scrub.stop()
  Speaker.hush()
}
