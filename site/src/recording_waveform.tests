import test_tabs { css, open_tab }
import ./page_helpers {
  cell, choose, level, load, open_beeps, open_shot, press_keys, saved_shot, start_on, waveform,
}
import ./rules/sounds { beep_samples, beeps, silence, wav_of }

with test_tabs

test "the waveform has the beeps on their frames, wherever they start and at any rate" {
  set_time_limit(120s)
  tab = open_beeps()
  expect waveform(tab) == "13–18 100%, 37–38 50%"
  start_on(tab, 5)
  expect waveform(tab) == "17–22 100%, 41–42 50%" and saved_shot(tab).length == 48
  start_on(tab, -11)
  expect waveform(tab) == "1–6 100%, 25–26 50%"
  start_on(tab, 1)
  choose(tab, "Title, length and rate…")
  tab.type("Frames a second", "12")
  tab.click("Apply")
  expect waveform(tab) == "7–9 100%, 19 50%"
}

test "the status bar gives the cursor's level, if there's a recording" {
  set_time_limit(120s)
  tab = open_shot(12, [])
  expect level(tab) == ""
  load(tab, "beeps.wav", beeps())
  for frame in 1..=48 {
    percent = if 13 <= frame <= 18 { 100 } else if 37 <= frame <= 38 { 50 } else { 0 }
    expect level(tab) == "Level {percent}%"
    tab.press("down")
  }
}

test "a sound on either channel counts, at any sample rate, and silence has no level" {
  set_time_limit(120s)
  rate = each(u32(44_100), 48_000)
  tab = open_shot(12, [])
  load(tab, "right.wav", wav_of([List.filled(2 * rate, i16(0)), beep_samples(rate)], rate))
  expect waveform(tab) == "13–18 100%, 37–38 50%" and saved_shot(tab).length == 48
  load(tab, "quiet.wav", silence(16_000))
  expect waveform(tab) == "" and level(tab) == "Level 0%"
}

test "a click on a frame's first sample isn't smeared into the frame before" {
  var samples = List.filled(8000, i16(0))
  samples[1000] = 30_000
  tab = open_shot(12, [])
  load(tab, "click.wav", wav_of([samples], 8000))
  expect waveform(tab) == "4 100%"
}

test "the example's beeps slide with its syllables and pins, and one Undo takes it all back" {
  set_time_limit(120s)
  tab = open_tab("/")
  load(tab, "beeps.wav", beeps())
  before = saved_shot(tab)
  expect tab.texts(cell(0, 13)) == ["lo,"] and waveform(tab).starts_with("13–18 100%")
  choose(tab, "Slide the dialogue…")
  press_keys(tab, "8 enter")
  after = saved_shot(tab)
  expect after.dialogue.keys().map(frame => frame + 1).sorted() == [15, 21, 39, 45, 51, 59]
  expect after.layers.map(layer => layer.track.pins().map(pin => "{pin.frame + 1}").join(" "))
    == ["15 21 39 59", "21 59", ""]
  expect waveform(tab).starts_with("21–26 100%") and after.layers[2] == before.layers[2]
  expect tab.is_visible("15 to make") and tab.is_visible("5 made") and after.length == 80
  tab.press("ctrl+z")
  expect saved_shot(tab) == before and waveform(tab).starts_with("13–18 100%")
}

test "on a phone, the waveform fits beside the syllables, and takes none of their room" {
  tab = open_tab("/")
  tab.resize(390, 800)
  load(tab, "beeps.wav", beeps())
  (wave, word) = (css("[data-frame='13'] .wave"), css("[data-frame='13'] .syllable span"))
  expect not tab.bounding_box(wave).overlaps(tab.bounding_box(word))
  expect tab.bounding_box(wave).width >= 30.0 and tab.bounding_box(word).width >= 71.0
  expect not tab.overflows_horizontally(css("html, #sheet, .syllable span, .status-bar"))
  tab.tap(cell(0, 13))
  expect level(tab) == "Level 100%"
}
