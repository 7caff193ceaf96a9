import format
import json
import ./shot { Shot }

test "any shot opens again, from the browser's storage or from its file" (
  shot: Shot,
  sound: List<u8>?,
) {
  expect json.try_decode<Shot>(json.encode(shot)) == shot
  opened = json.try_decode<ShotFile>(json.encode(ShotFile { shot: format.Flat(shot), sound }))
  expect opened?.shot.value == shot and opened?.sound == sound
}
