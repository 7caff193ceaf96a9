// The words that show under the preview.
import ./frames { Frame }
import ./shot { Name }

const syllables_in_a_line = 8

pub data Syllable { key frame: Frame, text: Text }

// A long speech is shown a line at a time, changing as each line's first syllable is spoken.
pub fn line_at(dialogue: Map<Frame, Name>, frame: Frame) -> List<Syllable> {
  all = dialogue.map((at, text) => Syllable { frame: at, text }).sorted_by(it => it.frame)
  latest = all.find_last_where(it => it.frame <= frame) else 0
  all.chunk_up_to(latest / syllables_in_a_line, syllables_in_a_line).list()
}

test "the line changes when its first syllable is spoken" {
  dialogue = Map.of([9, 8, 7, 6, 5, 4, 3, 2, 1, 10], n => (Frame(n * 10), Name("{n}")))
  expect line_at(dialogue, 0).map(it => it.text).join("") == "12345678"
  expect line_at(dialogue, 89).size == 8
  expect line_at(dialogue, 90).map(it => it.text) == ["9", "10"]
  expect line_at(Map(), 5).is_empty()
}
