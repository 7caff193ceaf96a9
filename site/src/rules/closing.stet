// A layer's closing pose is the drawing in its last written cell. When a retime or a slide moves
// that later, the shot grows so that the pose isn't cut to a flash.
import ./frames { FrameCount, max_frames }
import ./track { Track }

// A pose needs about this many frames to be read.
const frames_to_read = 6

// A shot of `length` frames holds all of the track's cells. Its closing pose has six frames, or all
// that it had if that was fewer, unless the shot can't be any longer.
pub spec fn has_room(before: Track, after: Track, old_length: Int, length: Int) -> Bool {
  (some(was), some(now)) = (before.exposures.last(), after.exposures.last()) else return true
  now.frame < length
    and (was.drawing is none
      or length >= max_frames
      or length - now.frame >= min(6, old_length - was.frame))
}

// How long the shot has to be for a track that has moved. A closing pose that hasn't gone later has
// its frames already, so it never asks for more.
pub fn length_for(before: Track, after: Track, old_length: FrameCount) -> Int {
  (some(was), some(now)) = (before.exposures.last(), after.exposures.last()) else return 0
  if was.drawing is none { return now.frame + 1 }
  min(now.frame + min(frames_to_read, old_length - was.frame), max_frames)
}
