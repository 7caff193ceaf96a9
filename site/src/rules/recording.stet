// The dialogue's recording, as a shot knows it. Its sound is too large to copy with every change,
// so that's kept apart, under its id.
import json { Json }
import ./frames { Frame }

// No form comes near this bound. It keeps a file that was edited by hand from overflowing a sum.
pub type Start = Int where -1_000_000_000_000_000 <= it <= 1_000_000_000_000_000

// `start` is the frame on which it begins, which may be above the sheet or below it.
pub data Recording is Json { id: Text, name: Text, start: Start }

// How many frames into the recording a frame of the sheet is. All that's seen or heard goes by
// this.
pub fn Recording.position_of(self, frame: Frame) -> Int { frame - @start }
