import ./sounds { wav_of }

test "the rate is found after any other chunks" {
  file = wav_of([[0, 0]], 22_050)
  expect sample_rate_of(file) == 22_050
  expect sample_rate_of(concat([file[..12], "JUNK\u{3}\0\0\0abc\0", file[12..]])) == 22_050
}

test "a file that's cut short, of another kind or at an odd rate has none" {
  expect sample_rate_of(wav_of([[0]], 8000)[..each(0..28)]) is none
  expect sample_rate_of("ID3 and then an MP3's frames") is none
  expect sample_rate_of(wav_of([[0]], 192_000)) is none
}
