// Plays parts of the shot's recording. It's a port because a test's clock can't drive real sound.
import browser
import ../rules/cue { Cue }
import ./soundtrack

// A speaker has a clock of its own, in seconds, which drifts from the page's.
pub port Speaker {
  wake() within 1s -> ready | refused

  // The soonest time that a cue can be sure of.
  soonest() -> F64

  // The time of the sound that will be reaching the ear when what's drawn now reaches the eye.
  heard() -> F64
  play(cue: Cue)

  // Stops what's playing, and forgets what's been cued.
  hush()
}

const seconds_to_cue = 0.02
const seconds_to_draw = 1.0 / 60.0

// A browser allows sound only after a click or a key press, so this is made when it's first needed.
var context: AudioContext? = none

// Each has the time at which it ends.
var sources = List<(AudioBufferSourceNode, F64)>()

pub data BrowserSpeaker {}

pub BrowserSpeaker is Speaker {
  fn wake(self) -> Speaker.wake {
    await open_context().resume() catch _ { return :refused }
    :ready
  }

  fn soonest(self) -> F64 { open_context().current_time + seconds_to_cue }

  // Sound takes a while to come out, and wireless headphones add several frames to that.
  fn heard(self) -> F64 {
    output = open_context()
    stamp = output.get_output_timestamp()
    (some(time), some(stamped_at)) = (stamp.context_time, stamp.performance_time) else return 0.0
    if stamped_at == 0.0 { return 0.0 }
    min(
      time + (window.performance.now() - stamped_at) / 1000.0 + seconds_to_draw,
      output.current_time,
    )
  }

  fn play(self, cue: Cue) { start_source(cue) }

  fn hush(self) { stop_sources() }
}

fn open_context() -> AudioContext {
  opened = @context else AudioContext()
  @context = opened
  opened
}

fn start_source(cue: Cue) {
  samples = soundtrack.clip?.samples else return
  output = open_context()
  now = output.current_time
  part = cue.playable(now, samples.duration) else return
  source = AudioBufferSourceNode(output, buffer: samples)
  source.connect(output.destination)
  source.start(part.at, part.from, part.to - part.from)
  @sources.retain(((_, end)) => end + 1.0 > now)
  @sources.push((source, part.at + part.to - part.from))
}

fn stop_sources() {
  for (source, _) in @sources { source.stop() }
  @sources = []
}
