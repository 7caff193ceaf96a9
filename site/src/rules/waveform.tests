fn levels(waveform: Waveform, from: Int, to: Int) -> List<Percent> {
  List.filled_by(to - from, i => waveform.level_at(from + i))
}

test "a sample on the boundary between two frames belongs to the later" {
  (sample_rate, at, expected) = each(
    (48_000, 1999, [100, 0]),
    (48_000, 2000, [0, 100]),
    (44_100, 1837, [100, 0]),
    (44_100, 1838, [0, 100]),
  )

  var samples = List.filled(4000, F32(0.0)), waveform = Waveform.silent()
  samples[at] = -0.25
  waveform.add_channel(samples, sample_rate, 24)
  expect levels(waveform, 0, 2) == expected
}

test "a sample that isn't a number is silent" {
  var waveform = Waveform.silent()
  waveform.add_channel([F32.nan(), 0.5, F32.nan()], 8000, 24)
  expect levels(waveform, -1, 2) == [0, 100, 0]
}

type Click { channel: Bool, at: Int where 0 <= it < 2000, height: i8 }

// The model looks through every sample for each frame, and takes those whose time falls in it.
test "each frame's level is its loudest sample on any channel" (
  clicks: List<Click>,
  rate: FrameRate,
) {
  var channels = List.filled(2, List.filled(2000, F32(0.0))), waveform = Waveform.silent()
  for click in clicks {
    channels[if click.channel { 1 } else { 0 }][click.at] = F32(click.height) / 128.0
  }

  for channel in channels { waveform.add_channel(channel, 8000, rate) }
  loudest = channels.flatten().map(sample => F64(sample.abs())).max() else 0.0
  for position in -1..17 {
    var peak = 0.0
    for channel in channels {
      for i, sample in channel {
        if position * 8000 <= i * rate < (position + 1) * 8000 {
          peak = max(peak, F64(sample.abs()))
        }
      }
    }

    exact = if loudest == 0.0 { 0.0 } else { 100.0 * peak / loudest }
    expect (F64(waveform.level_at(position)) - exact).abs() <= 0.501
  }
}
