// Playing the shot. When it's stopped, the preview shows the cursor's frame.
import extra/data_table/cells { Cell }
import widgets/toasts
import ../rules/cue
import ../rules/frames { Frame, Span }
import ./focus
import ./hearing
import ./project
import ./retiming
import ./selection

pub var is_playing = false
var playhead: Frame = 0

// The cell that the cursor was last seen on.
var seen_cursor: Cell = selection.cursor

pub live frame: Frame =
  min(if @is_playing { @playhead } else { selection.cursor.line }, retiming.shown_shot.length - 1)

// A selected range plays by itself, even while it's being stretched.
live is_looping_range = selection.span.length() > 1

live range = if @is_looping_range {
  retiming.dragged?.to else selection.span
} else {
  project.shot.whole()
}

// A drag that's refused can run past the end of the shot, where no sound is played.
live range_in_shot = Span { ..@range, end: min(@range.end, retiming.shown_shot.length) }

pub fn toggle() {
  if not @is_playing {
    @playhead = if @is_looping_range { @range.start } else { @frame }
    @is_playing = true
    return
  }

  if not @is_looping_range { selection.go_to_frame(@frame) }
  stop()
}

// A move that stops the shot makes no sound of its own.
task follow_the_cursor {
  restart on selection.cursor

  if selection.cursor == @seen_cursor { return }
  if not @is_playing and selection.cursor.line != @seen_cursor.line {
    hearing.scrub(selection.cursor.line)
  }

  stop()
}

// Undo and Redo take the cursor back without stopping the shot, and leave a range that's looping.
pub fn return_to_place(place: Cell) {
  if @is_playing and @is_looping_range { return }
  selection.set_place(place)
  if @is_playing { @seen_cursor = selection.cursor } else { selection.reveal_cursor() }
}

// An edit under the cursor calls this first, since the cursor may be out of sight. If this returns
// true, the edit isn't made.
pub fn stop_instead_of_editing() -> Bool {
  if not @is_playing { return false }
  stop()
  focus.show_cursor()
  toasts.show("Playback has stopped, and nothing was changed.")
  true
}

pub fn stop() { (@is_playing, @seen_cursor) = (false, selection.cursor) }

task play_aloud {
  run while @is_playing and hearing.is_audible
  restart on @range_in_shot, project.shot.recording, project.shot.frame_rate

  await hearing.play_loop(@range_in_shot, @frame, heard => show(heard))
  await play_in_silence()
}

task play {
  run while @is_playing and not hearing.is_audible

  await play_in_silence()
}

// It goes by the time that has passed, so a slow screen skips frames and doesn't slow the shot.
fn play_in_silence() {
  var last_time = await Window.next_frame(), frames_due = 0.0
  loop {
    now = await Window.next_frame()
    frames_due += min(now - last_time, 250.0) / 1000.0 * F64(project.shot.frame_rate)
    last_time = now
    whole_frames = frames_due.floor().to_int_clamped(0, 60)
    frames_due -= F64(whole_frames)
    if whole_frames > 0 { show(cue.frame_after(@range, @playhead, u32(whole_frames))) }
  }
}

fn show(next: Frame) {
  if @playhead == next { return }
  @playhead = next
  if retiming.dragged is none { Window.scroll_into_view("playhead") }
}
