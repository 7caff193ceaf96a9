// These use a fake speaker. site/test/real_sound.mjs listens to the browser's.
import test_tabs { BrowserTab, css, role, wait }
import ./page_helpers { cell, frame_shown, open_beeps, press_keys, select, selected, start_on }
import ./rules/cue { Cue }
import ./rules/sounds { beeps }
import ./state/speaker { Speaker }

with test_tabs, Speaker = FakeSpeaker {}

type FakeSpeaker {}

// Wireless headphones can be this late.
const latency = 0.2

// This clock runs fast, so that a picture which went by the page's would fall behind.
fn speaker_time() -> F64 { F64(Clock.now().ms() % 1_000_000_000) / 1000.0 * 1.02 }

FakeSpeaker is Speaker {
  fn wake(self) -> Speaker.wake { :ready }
  fn soonest(self) -> F64 { speaker_time() }
  fn heard(self) -> F64 { speaker_time() - latency }
  fn play(self, _cue: Cue) {}
  fn hush(self) {}
}

// The parts of the recording that these steps cue, in seconds.
fn cued_by(steps: fn()) -> List<(F64, F64)> {
  earlier = Speaker.play.calls.size
  steps()
  Speaker.play.calls[earlier..].map(call => (call.args.cue.from, call.args.cue.to))
}

test "moving to another frame plays just that frame's sound, and cuts off the last" {
  set_time_limit(120s)
  tab = open_beeps()
  expect Speaker.play.calls.is_empty()
  tab.click(cell(1, 36))
  hushes = Speaker.hush.calls.size
  expect cued_by(() => tab.press("down")) == [(36.0 / 24.0, 37.0 / 24.0)]
  expect cued_by(() => {
    tab.press("right")
    wait(1s)
  }).is_empty()

  expect Speaker.hush.calls.size == hushes + 1
  start_on(tab, 5)
  expect cued_by(() => tab.type(css("input[type=range]"), "17")) == [(0.5, 13.0 / 24.0)]
}

// The fake's clock may stand still until the end of a wait, so time has to pass in steps.
fn play_for(time: Duration) {
  for _ in 0..time.ms() / 250 { wait(250ms) }
}

// The picture is on just the frame whose sound is being heard. The recording starts on frame
// `start`.
fn is_in_sync(tab: BrowserTab, start: Int) -> Bool {
  earliest = speaker_time() - latency
  wait(40ms)
  time = Speaker.heard.calls.last()?.result else return false
  if time < earliest { return false }
  cue = Speaker.play.calls.map(call => call.args.cue).last_where(it => it.at <= time)
    else return false
  moment = cue.from + time - cue.at
  moment < cue.to and (moment * 24.0).floor() == F64(frame_shown(tab) - start)
}

test "a range's sound loops with its picture, which is still with it after 40 loops" {
  set_time_limit(120s)
  tab = open_beeps()
  tab.set_frame_rate(30)
  select(tab, 1, 13, 18)
  parts = cued_by(() => {
    tab.click("Play")
    play_for(10s)
  })

  expect parts.size > 40 and parts.all(part => part == (0.5, 0.75))
  times = Speaker.play.calls.map(call => call.args.cue.at)
  for i in times.size - 40..times.size { expect (times[i] - times[i - 1] - 0.25).abs() < 0.00001 }
  for _ in 0..12 { expect is_in_sync(tab, 1) }
}

test "the whole shot plays from the cursor, and none of the sound that's outside it" {
  set_time_limit(120s)
  tab = open_beeps()
  start_on(tab, 7)
  tab.click(cell(1, 25))
  expect cued_by(() => {
    tab.press("space")
    play_for(1s)
  })[..2] == [(0.75, 1.75), (-0.25, 1.75)]

  for _ in 0..8 {
    wait(310ms)
    expect is_in_sync(tab, 7)
  }
}

test "stopping stops the sound, and the cursor's move to that frame makes none" {
  set_time_limit(120s)
  tab = open_beeps()
  tab.click("Play")
  play_for(1s)
  hushes = Speaker.hush.calls.size
  key = each("space", "down")
  expect cued_by(() => {
    tab.press(key)
    wait(3s)
  }).is_empty()

  expect Speaker.hush.calls.size > hushes and tab.is_visible("Play") and frame_shown(tab) > 1
  expect cued_by(() => tab.press("up")).size == 1
}

test "the sound follows a change that's made while it plays" {
  set_time_limit(120s)
  tab = open_beeps()
  select(tab, 1, 18, 13)
  tab.press("space")
  play_for(1s)
  hushes = Speaker.hush.calls.size
  expect cued_by(() => tab.press("alt+down")).last() == (0.5, 19.0 / 24.0)
  expect Speaker.hush.calls.size > hushes
  start_on(tab, 5)
  play_for(1s)
  expect is_in_sync(tab, 5)
}

test "the sound goes on in a hidden tab, and the picture is with it again when that's shown" {
  set_time_limit(120s)
  tab = open_beeps()
  tab.press("space")
  tab.hide()
  play_for(7s)
  tab.show()
  wait(50ms)
  expect is_in_sync(tab, 1)
}

test "the picture plays in silence if it's muted, or the browser won't play sound" {
  set_time_limit(120s)
  tab = open_beeps()
  if each(true, false) { tab.press("m") } else { Speaker.wake.answer_next(:refused) }
  expect cued_by(() => {
    tab.press("space")
    play_for(1s)
  }).is_empty()

  expect 23 <= frame_shown(tab) <= 26
}

test "Mute can be switched while it plays, and the picture carries on" {
  set_time_limit(120s)
  tab = open_beeps()
  tab.press("space")
  play_for(750ms)
  (hushes, muted_on) = (Speaker.hush.calls.size, frame_shown(tab))
  expect cued_by(() => {
    tab.press("m")
    play_for(500ms)
  }).is_empty()

  expect Speaker.hush.calls.size > hushes and 11 <= frame_shown(tab) - muted_on <= 13
  tab.press("m")
  play_for(500ms)
  expect is_in_sync(tab, 1) and frame_shown(tab) > muted_on + 13
}

test "Mute cuts off a frame's sound, and silences the next" {
  set_time_limit(120s)
  tab = open_beeps()
  tab.click(cell(1, 13))
  hushes = Speaker.hush.calls.size
  tab.click(role(:switch, "Mute"))
  expect Speaker.hush.calls.size > hushes
  expect cued_by(() => tab.press("down")).is_empty() and selected(tab) == "Mouth · frame 14"
  expect cued_by(() => press_keys(tab, "m down")) == [(14.0 / 24.0, 15.0 / 24.0)]
  expect not tab.is_checked(role(:switch, "Mute"))
}

test "on a phone, the Mute switch fits, and leaves the slider long enough to use" {
  tab = open_beeps()
  tab.resize(390, 800)
  tab.click(role(:tab, "Preview and work list"))
  expect tab.is_visible(role(:switch, "Mute"))
    and tab.bounding_box(css("input[type=range]")).width > 140.0
  expect not tab.overflows_horizontally(css("html, .half, .transport"))
}
