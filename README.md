# Exposure Sheet

This page is an animator's exposure sheet. Each row is a frame of film, and each column is a layer,
such as a mouth or a background. You time numbered drawings against the dialogue, pin the poses that
must stay on a syllable, and retime the rest around them. The page plays the shot, and lists the
drawings that are still to be made.

It runs in the browser with no server. It's written in Stet, whose pages are experimental, and it
has only been tried in Chromium.

    stet run --watch    # serves it at http://127.0.0.1:8080, and needs Node 22.15 or later
    stet release        # writes the site to site/dist

## Try a retime

The page opens on a frog that says hello, in a shot of 72 frames.

1. Click the heading **Body**, and press R to open the Retime form.
2. Set "To frame" to 12 and "New last frame" to 14. This asks for frames 1–12 to play over 1–14, and
   the form refuses: "That would move the pose that Body has pinned on frame 13."
3. Set "From frame" to 51, "To frame" to 62, "New first frame" to 51 and "New last frame" to 68.
   Click Apply.

Body's drawing 8 stays pinned on frame 51, beside "world!". Its 7, 9 and 1 go from frames 63, 65 and
67 to 69, 71 and 73, and the shot grows to 78 frames. Mouth, Background and the dialogue are as they
were.

## Time your own shot

Choose "Start a blank shot" in the Shot menu, and press ? whenever you need the list of keys.

1. Type each syllable in the Dialogue column, on the frame where it's heard. To see and hear the
   line, load a sound file with **Recording**.
2. Type a drawing's number in a layer, and press Enter. It holds over the blank cells below, until
   another number, or an X that empties the layer. C fills a range with a cycle of drawings.
3. Press P to pin a pose to the syllable beside it.
4. Select a range, and retime it by pulling a handle on either end, or with R. Drag down the frame
   numbers to select every layer.
5. Press Space to loop the selection, or the whole shot. Each drawing is a numbered card until you
   press S and sketch it, with a mouse, a pen or a finger. The layer on the left is in front.
6. Tick off each drawing in the work list as you make it.

## The rules

A rule that's listed as **proved** holds for every input to the functions in site/src/rules. What
the page passes to those functions, and what it draws and says from their answers, is only tested.

### The shot

A shot has 1 to 1,440 frames and up to 8 layers, and its drawings are numbered from 1 to 999.

These rules are proved:

- No edit loses a pin, a tick or a sketch, except unpinning, unticking, wiping a sketch or deleting
  a layer, which each touch only what they're given. Undo and opening another shot replace the whole
  shot.
- Shortening the shot in its settings drops just what's past the new end, and is refused just when
  that has a pin.
- A retime, a cycle, a slide, an addition or a cut that's refused changes nothing.
- Retiming, typing, pasting, rubbing out, cycles, pinning, sliding, and adding or cutting frames
  can't crash, given a range and layers that are on the sheet. The page checks that condition as it
  runs.

It's only tested that none of a refused entry, paste or rubbing out goes in, that moving a layer
keeps the others in order, and that the page asks before it deletes a layer with work on it.

### Typing and pasting

These rules are proved:

- Typing, pasting and rubbing out leave their cells with just what was entered, and change no other
  cell. A paste lengthens the shot to fit, and an entry past the last frame lengthens it to the end
  of the typing step, up to frame 1,440.
- They're refused just when a cell has a pin, a pin would lose its syllable, a text can't be read, a
  paste doesn't fit or an entry is past frame 1,440. Each of 1 to 999 is read as itself, and reading
  any other text is only tested.
- A paste never adds a pin.

These are only tested:

- Enter and X move down by the typing step, which is one frame in the dialogue. If that leads past
  the last frame, the next entry goes there, and the page shows that place under the sheet.
  Meanwhile the cursor waits on the last frame, where pinning, rubbing out and pasting act.
- Moving the cursor gives that place up, but Enter with nothing typed keeps it. If the shot is
  shortened, the place comes back with its end.
- After an entry, Down leads past the last frame too, and Tab in the last column acts as Enter. With
  nothing typed, they stop at the edge. So an entry that follows Enter, Down, Tab or X never
  replaces the one before it. Up on frame 1 and Shift+Tab in Dialogue have nowhere to lead, and stay
  on the entry.
- Cells can be copied to and from a spreadsheet. A copied block starts with the drawing that each
  layer shows on its first frame, or with an X, so it shows the same pictures wherever it's pasted.
- An export marks a pin with a star. Pasting 2* in a layer gives drawing 2, and the page says that
  the pins were left behind. Typing 2* is refused, and a star in the dialogue is text.

### Keys

These rules are only tested:

- What's typed goes in whole, in the cell that the page names, or the page says why not. That holds
  whichever control was used last, unless a form or a menu is open.
- Letters are shortcuts whenever the selection takes in a layer.
- A control that's reached by keyboard keeps Space, Enter and the keys that move, but never letters
  or digits. One that's clicked hands them all back to the sheet, if that's showing.
- In a narrow window, starting to type opens the Sheet tab, and so does an edit that stops playback.

### Pins

These rules are proved:

- Every pin has a syllable on its frame. Pinning is refused just when the frame has no syllable or
  no drawing, and unpinning never is.
- Pinning and unpinning change one cell, and no frame's picture.

Pinning a held drawing writes its number again on that frame. It's only tested that unpinning leaves
that number, which then counts like any other.

### Retiming

A layer's *closing pose* is the drawing in its last written cell. So that it isn't cut to a flash,
its *room* is six frames, or all that it had if that was fewer. A closing X needs only one frame.

These rules are proved:

- A retime never moves a pinned pose, or a drawing that has a pin of its own layer between it and
  the range.
- It never reorders, adds or drops a drawing, or leaves one with less than a frame. Each X and each
  written number counts, even one that repeats the number above. What was above, inside or below the
  old range ends up above, inside or below the new one.
- It's refused only if there's no way to meet those conditions.
- It changes nothing else but the shot's length. That grows just enough for the new range, all
  that's written and the room of each closing pose below the range. It stops at 1,440, and no retime
  is refused for want of that room.
- Layers that are retimed together stay in step whenever there's any way to. Cells that shared a
  frame still do, and the others keep their order across the layers. A cell then doesn't move if any
  of those layers has a pin on its frame, or between it and the range. If there's no way, each layer
  is retimed alone. A pin holds nothing on a layer that isn't selected.
- Retiming the same cells again, with no other change between, starts from the shot as it was before
  the first of those retimes. So it can give back frames that they added, though a retime never
  otherwise shortens the shot. Pulling the range back to where it began restores the shot.

These are only tested:

- Drawings are spaced in proportion between the pins, and rounding doesn't build up. Later ones
  slide along as far as the next pin, and earlier ones move only when they have to.
- Layers in step are spaced as if all their cells were in one column. If each has to be retimed
  alone, the page says that they may be out of step.
- A retime by the form or a key scrolls the end that moved into view, or the last frame if both
  moved.

### Cycles

These rules are proved:

- A cycle shows its pattern on every frame of its range, and every other frame shows what it did.
  Outside the range, it can only write in the blank cell just below. It's refused just when the
  range has a pin.
- The round that's found in a list of numbers is the shortest that repeats to give them, where the
  last round may be cut short. A spacing is found just when it's even.

It's only tested that the form reads its list of drawings, and suggests the round and the spacing of
the selected numbers. With a round of fewer than two it suggests 1-4, and with no spacing, the
typing step.

### Adding and cutting frames

These two commands in the Shot menu put blank rows in after a frame, or take a range of rows out.

These rules are proved:

- Every frame that's kept has the drawings, the pins and the syllable that it had, and those frames
  stay in order. A new frame holds the picture above it.
- A cut writes a cell only on the frame that closes the gap, and just when that layer would
  otherwise show something else there.
- Frames that have just been added can always be cut again, and that gives the shot back.
- The recording moves just when a syllable does, and by as much. It's never cut or lengthened.
- A request is refused just when the shot wouldn't have 1 to 1,440 frames, a pin would be cut, or
  the recording couldn't follow. It can't if one syllable would move and another stay, so a pause
  inside a recorded line can only be changed once the recording is removed.
- The frames that are found to leave their sound are just the kept ones that end up beside another
  moment of the recording, counting the silence before and after it.

These are only tested:

- Before Apply, each form gives the new length or the obstacle, and says if the recording will move.
  It names the frames that will leave their sound, by their present numbers. It refuses frames that
  aren't in the shot, or fewer than one to add.
- Cut frames names the first five syllables that go, and how many more. With a recording, it says
  that their sound isn't cut.
- The cursor keeps its column, and goes to the first new frame, the one that closed the gap, or the
  last.

### The recording

A shot can have one recording. If it starts on frame S, at R frames a second, frame F has the sound
from (F−S)/R seconds up to, but not including, (F−S+1)/R. So a start of zero or less skips its
beginning.

These rules are proved:

- No edit changes the moment of the recording that a syllable or a pinned pose sits on, except
  loading, removing or lining it up. So a new frame rate is refused just when there's both a
  recording and a syllable.
- Those three change nothing else, except that loading grows the shot just enough to hold the
  recording, up to 1,440 frames. A recording starts on frame 1, or where the one that it replaces
  did.
- The sum that finds a sample's frame agrees with the formula above.
- A slide, or adding or cutting frames, is refused if it would take the start over 10^15 frames
  away. Only a file that's edited by hand comes near that.

These are only tested:

- Any sound file that the browser can read is loaded, up to two minutes and 20 × 1,024 × 1,024
  bytes. Anything else is refused with the reason. Working out how many frames a file lasts isn't
  proved.
- Sound outside the shot is kept, but not played. Only loading grows the shot to hold it.
- The start and a slide's distance are whole numbers of up to about two billion, either way. Any
  other start is refused, and its field goes back.
- The waveform and playback go by the formula. A frame's level is its loudest sample on any channel,
  as a percentage of the recording's loudest. A WAV of 8 to 96 kHz is measured at its own rate, and
  any other file at 48 kHz, which can change a sharp peak a little.

### Sliding the dialogue

This command in the Shot menu follows a line that the editor has shifted. These rules are proved:

- A slide moves the recording, every syllable, each layer that has a pin and any others that you
  tick, all by the same distance. An unpinned cell on frame 1 stays, and a pinned one leaves that
  frame blank.
- It changes nothing else but the shot's length. That grows just enough for the syllables, the cells
  and each closing pose's room, up to 1,440.
- Unless the recording is too far away, it's refused just when a syllable or a cell would leave
  frames 1–1,440, or a cell would land on one that stays.

### Playback

These rules are proved, and the first is proved of the whole page:

- Pin, Empty, Rub out and pasting never act while the shot is playing, by any key, button or
  command.
- However long a range loops, the sound and the picture count through the same frames, inside the
  range.

These are only tested:

- Those four edits stop playback, bring the cursor into view and say that nothing was changed, even
  if the key is held down. Starting to type stops it and shows the cursor too. Retiming and Undo
  work while it plays.
- Each loop goes back to the range's first frame, and the picture stays within a frame of the sound.
  The sound goes on in a hidden tab. If the browser won't play any, the picture plays alone.
- While it's stopped, moving to another frame plays just that frame's sound, and cuts off the last.
  A move that stops playback is silent. Mute silences all sound, until the page is reloaded.

### What's shown

These rules are proved:

- The sheet's numbers and holds agree with the preview on every frame, and so do the strips in the
  forms.
- A layer's work list has each of its drawings exactly once, with the right screen time and number
  of uses. It marks as made just those that were ticked, so a sketch doesn't count. Each layer
  numbers its own drawings, so Mouth 1 and Body 1 are two pieces of work.

These are only tested:

- The work list gives the right totals, and the frame where each drawing is first used.
- A sketch shows wherever its drawing is used.
- A strip leaves out a number that hasn't room to be read. It's still colored wherever the layer
  shows a drawing, as a plain band if the blocks are too narrow, and every pin has a solid mark.
- A new notice that the shot has grown replaces the last.

### Undo and saving

Each shot that's opened is checked. It's refused if it has two drawings on one frame of a layer, a
pin without a syllable or a drawing, or anything past its end. These rules are only tested:

- Each change is one step to undo, along with any frames that it added, and the last 200 are kept.
- Undoing an entry takes the cursor to its place, so that it can be typed again, and Redo takes it
  back to where it was. Neither stops playback for that, or changes a range that's looping.
- The browser keeps one shot, so a replaced one lasts only as long as Undo can reach it. The Shot
  menu saves a shot as a file, and every shot that the page saves opens again.
- The browser has room for a few hundred detailed sketches, and the page says when it can't save. If
  another tab has saved since then, this one stops saving until it's reloaded. It keeps its work on
  screen, with a warning to save that as a file.
- The recording takes none of that room. It outlasts a reload, reaches other tabs and travels in the
  saved file, but isn't in the spreadsheet. The browser drops a replaced or removed one half a
  minute later, or on a later visit, and Undo can still bring it back.
- If the browser can't keep the recording, or has lost it, the page says so and the sheet still
  works. The shot keeps the recording's name and start, so the frame rate stays locked until that's
  removed. Saving a shot whose sound is lost gives a file with no sound, and says so.

## Limits

- An MP3 of varying bit rate with no length header can be refused as too long when it isn't.
- The frame rate must be a whole number.
- A number that's rubbed out and used afresh keeps its tick.
- Pasted text is read as a spreadsheet's, so lines between speech marks go in one cell.
- Right moves within an entry, and doesn't end it.
- A stretch squeezes what follows against the next pin, with no warning.
- The Retime form doesn't say when a second retime gives frames back, and "Before" then stops at the
  new length.

## The code

    stet prove --thorough
    stet test --thorough --scripts

Those commands run all the checks. In site/src, rules/ has plain types and functions, state/ has the
vars and what changes them, views/ has the markup and styles, and example/ has the frog. To follow a
key, start at state/keys.stet.

The page's tests are beside app.stet, with a file for each subject, and they share
page_helpers.tests. The scripts in site/test drive a real Chromium. They kill it to see that saved
work outlasts that, listen to its sound output, read the strips' pixels and time the largest
recording.

Three of Stet's parts that might have fitted were left.

- extra/data_table's grid edits the fields of a record, and here the columns are layers that come
  and go, with holds that run across rows. The sheet has its own markup, on that package's proved
  cursor rules and its clipboard format.
- The work list is tiles with thumbnails, and has no columns to sort, so it isn't a data table.
- The `sound` module makes sound a sample at a time. The recording only has to be played, so
  state/speaker.stet cues parts of it with the browser's own Web Audio.
