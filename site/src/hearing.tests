// These use a fake speaker. site/test/real_sound.mjs listens to the browser's.
import test_tabs { BrowserTab, css, role, wait }
import ./reading { cell, load, open_shot, press_keys, select, selected, start_on }
import ./rules/cue { Cue }
import ./rules/sounds { beeps }
import ./state/speaker { Speaker }

with test_tabs, Speaker = FakeSpeaker {}

type FakeSpeaker {}

// This clock runs fast, so that a picture which went by the page's would fall behind.
fn speaker_time() -> F64 { F64(Clock.now().ms() % 1_000_000_000) / 1000.0 * 1.02 }

FakeSpeaker is Speaker {
  fn wake(self) -> Speaker.wake { :ready }
  fn soonest(self) -> F64 { speaker_time() }
  fn play(self, _cue: Cue) {}
  fn hush(self) {}
}

fn open_beeps() -> BrowserTab {
  tab = open_shot(12, [])
  load(tab, "beeps.wav", beeps())
  tab
}

// The parts of the recording that these steps cue, in seconds.
fn cued_by(steps: fn()) -> List<(F64, F64)> {
  earlier = Speaker.play.calls.size
  steps()
  Speaker.play.calls[earlier..].map(call => (call.args.cue.from, call.args.cue.to))
}

test "moving to another frame plays just that frame's sound, and cuts off the last" {
  set_time_limit(120s)
  tab = open_beeps()
  expect Speaker.play.calls.is_empty()
  tab.click(cell(1, 36))
  hushes = Speaker.hush.calls.size
  expect cued_by(() => tab.press("down")) == [(36.0 / 24.0, 37.0 / 24.0)]
  expect cued_by(() => {
    tab.press("right")
    wait(1s)
  }).is_empty()

  expect Speaker.hush.calls.size == hushes + 1
  start_on(tab, 5)
  expect cued_by(() => tab.type(css("input[type=range]"), "17")) == [(0.5, 13.0 / 24.0)]
}

test "Mute cuts off a frame's sound, and silences the next" {
  set_time_limit(120s)
  tab = open_beeps()
  tab.click(cell(1, 13))
  hushes = Speaker.hush.calls.size
  tab.click(role(:switch, "Mute"))
  expect Speaker.hush.calls.size > hushes
  expect cued_by(() => tab.press("down")).is_empty() and selected(tab) == "Mouth · frame 14"
  expect cued_by(() => press_keys(tab, "m down")) == [(14.0 / 24.0, 15.0 / 24.0)]
  expect not tab.is_checked(role(:switch, "Mute"))
}

test "on a phone, the Mute switch fits beside the slider" {
  tab = open_beeps()
  tab.resize(390, 800)
  tab.click(role(:tab, "Preview and work list"))
  expect tab.is_visible(role(:switch, "Mute"))
  expect not tab.overflows_horizontally(css("html, .half, .transport"))
}
