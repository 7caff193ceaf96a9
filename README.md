# Exposure Sheet

An animator's exposure sheet, which runs in the browser with no server. Each row is a frame and each
column a layer. You time drawings against the dialogue and its recording, watch the shot as numbered
cards or rough sketches, and tick off the drawings as you make them. It opens on a frog saying hello.

It's written in Stet, whose pages are experimental. It has only been tried in Chromium.

    stet run --watch    # serves it at http://127.0.0.1:8080, and needs Node 22.15 or later
    stet release        # writes the site to site/dist

## What the owner has settled

- **Typing goes on past the last frame.** When the step after a number, an X or a syllable leads past
  it, the next entry goes on the frame that the step leads to, which is shown under the sheet. Only
  then does the shot grow, to the end of that entry's step, up to 1,440 frames. Moving the cursor gives
  that place up, and one Undo takes back the entry with its frames. An entry past frame 1,440 is
  refused. After an entry, Down leads past the last frame too, and Tab in the last column acts as Enter.
  So an entry that follows Enter, Down, Tab or X never replaces the one before it.
- **Undo brings back an undone entry's place,** whatever the steps were, so that it can be typed again.
- **A retime doesn't cut the closing pose to a flash.** If a retimed layer's last written cell is a
  drawing below the range, and it slides later, it keeps six frames, or all that it had if that was
  fewer. The shot grows just enough for that. It stops at 1,440, and no retime is refused for want of
  these frames. A closing X needs only one.
- **Layers that are retimed together stay in step.** They're spaced as if all their cells were in one
  column, where cells on one frame move as one, and a pin on any of them holds its frame. Where there's
  no room for that, each is retimed alone, and the page says that they may be out of step. A pin holds
  nothing on a layer that isn't selected.
- **Cycle suggests the round that was typed:** the shortest that, repeated, gives the numbers written
  in the selection, where the last round may be cut short. If that has fewer than two numbers, it
  suggests 1-4. "Frames each" starts as the numbers' spacing if that's even, or else as the typing step.
- **An exported sheet's cells paste back.** In a layer, a pasted 2* is drawing 2, unpinned, and the
  page says that the pins were left behind. Typing 2* is refused, and a star in the dialogue is text.
- **Unpinning leaves the number** that pinning wrote on a hold. It counts as a use of that drawing, and
  needs a frame of its own in a retime.
- **Only Undo keeps a replaced shot,** so it's soon gone unless it was saved as a file.
- **A shot can have one recording:** any sound file that the browser can read, of up to 20 MB and two
  minutes. Anything else is refused with the reason. Loading grows the shot to hold it, up to 1,440
  frames. Sound outside the shot is kept, but not played.
- **It starts on frame 1,** or where the one that it replaces did. Setting that frame, S, moves nothing
  else, and zero or less skips its beginning. At R frames a second, frame F has the sound from (F−S)/R
  seconds up to, but not including, (F−S+1)/R. The waveform, scrubbing and playback all go by that.
- **No edit changes the moment of the recording that a syllable or a pinned pose sits on,** except
  loading, removing or lining it up. So the frame rate can't change while there's both a recording and
  a syllable.
- **A frame's level** is its loudest sample on any channel, as a percentage of the recording's loudest.
- **Play loops the sound with the picture,** and they stay within a frame of each other. When it's
  stopped, moving to another frame plays just that frame's sound, and cuts off the last. Mute silences
  both.
- **Sliding the dialogue** moves the recording, every syllable, each layer that has a pin and any others
  that are ticked. An unpinned cell on frame 1 stays. The shot never shrinks, and grows just enough for
  the syllables, the cells and each closing pose, as in a retime. A slide is refused just when a
  syllable or a cell would leave frames 1–1,440, a cell would land on one that stays, or the recording
  is too far away to be moved, which takes a file that's edited by hand.
- **A start that isn't a whole number is refused,** and its field goes back.
- **Every shot that the page saves opens again.**
- **Loading, removing, lining up and sliding are each one step to undo.** The recording outlasts a
  reload, reaches other tabs and travels inside the saved file, but isn't in the spreadsheet. If the
  browser can't keep it, or has lost it, the page says so and the sheet still works.
- **A new "has grown" notice replaces the last,** and a retime by the form or a key scrolls the end that
  moved into view.
- **Adding and cutting frames act on whole rows.** Blank frames go in after a frame, or a range is taken
  out, and everything below moves, dialogue and pins included. If a layer would show something else on
  the frame that closes the gap, the number that it was showing is written there, or an X for nothing.
  The frames that are named must be in the shot, which still has 1 to 1,440. A pin or a recording can
  stand in the way: see "Where the brief is silent".
- **Every frame that's kept shows the same drawings, beside the same syllable.** Adding frames and then
  cutting just those gives the shot back, and a refused request changes nothing.
- **Both forms give the new length, or the obstacle, before Apply,** and each is one step to undo. The
  cursor keeps its column, and goes to the first new frame, the one that closed the gap, or else the last.
- **They warn before the picture leaves its sound.** With a recording, they name the kept frames that will
  be beside another part of it, by their present numbers: those below the change if it stays, and those
  above if it moves. Cut frames also names the first five syllables that go, and how many more, and with a
  recording says that their sound isn't cut.
- **A strip leaves out a number that hasn't room to be read alone.** It's still colored wherever the
  layer shows a drawing, as a plain band where blocks are too narrow to tell apart, and every pin has a
  solid mark.
- **What's typed goes in whole, in the cell that the page names, or the page says why not.** Unless a
  form or a menu is open, typing acts as if the cursor's cell had been clicked, whichever control was
  used last. A control that's reached by keyboard keeps its own keys, such as the slider's arrows.
- **Pin, Empty, Rub out and pasting never change a playing shot.** They stop it, bring the cursor into
  view where it was, and say that nothing was changed. Starting to type stops it and shows the cursor
  too, and the entry goes in whole. Retiming and Undo work while it plays.

## Using it

- **Type** a drawing's number in a layer, and it holds over the blank cells below. X empties the
  layer from there. The layer on the left is in front.
- **Pin** (P) a pose beside a syllable that you've typed in the Dialogue column.
- **Retime** a selected range by pulling a handle on either end, or with the form (R). Its drawings
  spread out between the pins. Later ones slide along as far as the next pin, or make the shot
  longer if they pass its end. Drag down the frame numbers to retime every layer together.
- **Cycle** (C) fills a range with drawings that repeat, or go back and forth.
- **Add frames** and **Cut frames,** in the Shot menu, lengthen a pause or trim the shot, in every column.
- **Play** (Space) loops the selection, or the whole shot. **Sketch** (S) draws on the paper, and the
  sketch then shows wherever that drawing is used.
- **Recording,** in the top bar, loads a sound file, lines it up or removes it. Its waveform runs down
  beside the dialogue, and the status bar gives the cursor's level. **Mute** (M) is beside the slider.
- **Slide the dialogue,** in the Shot menu, follows a line that the editor has shifted.
- Cells can be copied to and from a spreadsheet, and the last 200 changes undone. The browser keeps
  one shot, and the Shot menu saves it as a file. Press ? for all the keys.

A shot has up to 1,440 frames and 8 layers, and drawings are numbered from 1 to 999. Sketching
needs a mouse, a pen or a finger. The browser has room for a few hundred detailed sketches, and the
page says when it can't save more. The recording is kept apart, and takes none of that room.

## The rules, and how they're checked

### Proved

These hold for every input to the functions in site/src/rules. Apart from the rule about playback, that's
where the proofs stop: what the page passes to those functions, and what it draws from their answers, is
tested.

Retiming

- **A retime never moves a pinned pose,** and its layer still shows it on that frame. A drawing doesn't
  move if its own layer has a pin between it and the range.
- **A retime never reorders, adds or drops a drawing, or leaves one with less than a frame.** What
  was above, inside or below the old range ends up above, inside or below the new one.
- **It changes nothing else but the shot's length.** The dialogue, the recording, the other layers,
  the names, the ticks and the sketches all stay.
- **The shot grows just enough,** up to 1,440 frames, for the new range and all that's written. If a
  layer's last cell is a drawing below the range, the shot also makes room for that closing pose to keep
  six frames, or all that it had if that was fewer. A single retime never makes the shot shorter.
- **A retime is refused only if there's no way to meet those conditions,** and then nothing changes.
  Each X and each written number needs a frame, even a number that repeats the one above it.
- **Layers that are retimed together stay in step whenever there's any way to.** Cells that shared a
  frame still share one, and the others keep their order across the layers. A cell then doesn't move if
  any of those layers has a pin on its frame, or between it and the range. If there's no way, each layer
  is retimed alone, and only its own pins hold it. Showing the warning about that is only tested.
- **Retiming the same cells again, with no other change in between, keeps these rules too.** But the
  shot's length, and which cells are in step, go by the shot as it was before the first of those retimes.
  So a later one can give back frames that an earlier one added, and pulling the range back to where it
  began restores the shot.

Editing

- **Typing, pasting and rubbing out** leave each cell of their block with just what was entered, and
  change no other cell, though the blank ones below then hold whatever is now above them. A paste may
  lengthen the shot to fit, and an entry past the last frame lengthens it to the end of its step, up
  to 1,440. They're refused just when a cell has a pin, a pin would lose its syllable, a text can't be
  read, a paste doesn't fit or an entry is past frame 1,440. Reading a text as a number is only tested,
  apart from each of 1 to 999 being read as itself. A paste never adds a pin. Reading a pasted 2* as 2,
  and the notice about it, are only tested.
- **A cycle** shows its pattern on every frame of its range, and every other frame shows what it did.
  It changes nothing else but the cell just below the range, if that was blank. It's refused just
  when the range has a pin.
- **The round that's found in a list of numbers** is the shortest that repeats to give them, and a
  spacing is found just when it's even. Which cells the Cycle form takes them from, and what it
  suggests when there's none, is only tested.
- **Pinning and unpinning** change one cell, and no frame's picture. Pinning is refused just when the
  frame has no syllable or no drawing, and unpinning never is. Every pin has a syllable on its frame.
- **Pin, Empty, Rub out and pasting never act while the shot is playing,** by any key, button or command.
  That they stop it, show the cursor and say so is only tested, and so is that typing stops it.
- **Shortening the shot** in its settings drops just what's past the new end, and is refused just when
  that has a pin.
- **No edit loses a pin, a tick or a sketch,** except one that's meant to: unpinning, unticking,
  wiping a sketch or deleting a layer. Each of those touches only what it's given. Sliding, and adding or
  cutting frames, take the pins along. A method that's added to `Shot` later has to keep this too. Undo
  and opening another shot replace the whole shot.
- Retiming, typing, pasting, rubbing out, cycles, pinning, sliding, and adding or cutting frames can't
  crash, given a range and layers that are on the sheet.

Adding and cutting frames

- **Every frame that's kept has the drawings, the pins and the syllable that it had,** and those frames
  stay in order. A new frame is blank, and holds the picture above it. The shot's length changes by just
  the frames that were added or cut. The names, the ticks and the sketches stay.
- **A cut writes a cell only on the frame that closes the gap,** and just when that layer would otherwise
  show something else there.
- **Frames that have just been added can always be cut again, and that gives the shot back,** with its
  recording where it was.
- **The recording moves just when a syllable does,** and by as much. It's never cut or lengthened, so a
  frame with no syllable may end up with another part of the sound.
- **The frames that are found to leave their sound are just the kept ones that end up beside another
  moment of the recording,** counting the silence before and after it. That the forms show them, and which
  syllables they name, is only tested.
- **A request is refused just when** the shot wouldn't have 1 to 1,440 frames, a pin would be cut, or a
  recording couldn't follow its syllables, and then nothing changes. A recording can't follow if one
  syllable would move and another stay, or if its start would be over 10^15 frames away, which takes a
  file that's edited by hand. That the forms refuse frames outside the shot, or fewer than one to add, is
  only tested.

The recording, and sliding

- **No edit changes the moment of the recording that a syllable or a pinned pose sits on,** except
  loading, removing or lining it up. Typing or rubbing out a syllable changes only its own cell. A
  change of frame rate is refused just when there's both a recording and a syllable.
- **Loading, removing and lining up change nothing but the recording,** except that loading grows the
  shot just enough to hold it, up to 1,440 frames. A replacement starts where the old one did. Working
  out how many frames a file lasts is only tested.
- **A slide moves the recording, every syllable and each cell of the pinned and ticked layers by just
  that far,** except an unpinned cell on frame 1. It reorders, adds and drops nothing, pins stay
  pinned, and the other layers, the names, the ticks and the sketches stay as they were.
- **After a slide, the shot is just long enough** for what it was, the syllables, the cells, and each
  closing pose to keep six frames, or all that it had if that was fewer, up to 1,440.
- **A slide is refused just when** a syllable or a cell would leave frames 1–1,440, a cell would land
  on one that stays, or the recording's start would be over 10^15 frames away, and then nothing changes.
  Which obstacle the form names is only tested.
- **Each sample belongs to the frame that its time falls in.** Only the sum that finds that frame is
  proved. Building the waveform and the levels from it is only tested.
- **However long a range loops, the sound and the picture count through the same frames,** and stay
  inside the range. That each loop goes back to the range's first frame, and that the speaker plays each
  frame's sound on time, are only tested.

What's shown

- **The sheet's marks agree with the preview.** A cell shows what's written in it, and following a
  hold's line up to its number gives the drawing that the preview has on that frame. The strips in
  the forms agree with it too.
- **A layer's work list has each drawing that's on the sheet exactly once,** has no others, and marks
  as made just those that were ticked. Each drawing's screen time is right, and so is its number of
  uses, which is how often its number is written.

### Checked as the page runs

- A shot that's read from a file or from the browser is refused if it has two drawings on one frame
  of a layer, a pin without a syllable or a drawing, or anything past its end.
- That the range and layers which the page passes to a rule are on the sheet.

### Only tested

- That a retime spaces the drawings in proportion, slides later ones along and moves earlier ones only
  when it has to. That's compared with exact arithmetic. Also that rounding doesn't build up, and
  that layers in step get the spacing that one column would.
- Which frame the step after an entry leads to, and so that no entry replaces the one before it. Also
  where Undo and Redo put the cursor.
- That none of a refused entry, paste or rubbing out goes in. The rules may stop partway, and the page
  throws that copy away.
- Reading a cycle's list of drawings, the clipboard's format, and that a copied block shows the same
  pictures where it's pasted.
- That moving a layer leaves the others in their order.
- The work list's totals, and the frame where each drawing is first used.
- Which files are refused as a recording, and each frame's level, which is compared with a slow model.
- That the waveform, scrubbing and playback agree on each frame's sound, and that the picture stays
  within a frame of it. real_sound.mjs listens to Chromium's output for 40 loops, though with no real
  loudspeaker. A speaker that's late or runs fast is tried with a fake.
- That every shot which is saved opens again, which is tried on generated shots.
- That the recording outlasts a reload, reaches other tabs and travels in the file, and the warnings
  when it can't be kept or is lost.
- That typing goes in whole after any control. keys_and_focus.tests finds the page's controls, and tries each.
- Where the cursor goes after frames are added or cut.
- That a strip leaves out the numbers that have no room, which is measured in Chromium, and that it's
  painted where it should be, which is read from pictures of the page.
- All of the page itself: which range and layers a gesture passes to the rules, how the marks and
  the preview are drawn, the pin and the wording that a refusal gives, playback, sketching, Undo,
  other tabs, saving (even when the browser is killed) and files. gestures.tests compares the page
  with the rules after each of many gestures.

Run the checks with `stet prove --thorough` and `stet test --thorough --scripts`.

## Where the brief is silent

- Each layer numbers its own drawings, so Mouth 1 and Body 1 are two pieces of work. Sketching a
  drawing doesn't tick it off.
- A pin locks its pose against every edit of cells, and not just against retiming. Pinning a held
  drawing writes its number again on that frame. Deleting a layer deletes its pins, after asking.
- While the next entry is due past the last frame, the cursor waits on that frame, and pinning,
  rubbing out and pasting act there. Enter with nothing typed keeps the place.
- Undo brings back the place of any entry, even inside the shot or after the cursor has been moved, and
  Redo goes back to where the cursor was before that Undo. Neither stops playback for that, and both
  leave the selection alone while it's looping.
- With nothing typed, Down stops at the last frame and Tab at the last column. Up on frame 1 and Shift+Tab
  in Dialogue have nowhere to lead, so they stay on the entry. An entry past the last frame grows the shot
  by the typing step, whichever key ends it.
- A control's own keys are Space, Enter and the ones that move, and never letters or digits. One that's
  clicked hands even those back to the sheet, if that's showing. In a narrow window, starting to type
  opens the Sheet tab, and so does an edit that stops playback. Letters are shortcuts whenever the
  selection takes in a layer.
- An X needs a frame of its own in a retime, as a drawing does.
- A retime that carries on from the last one starts again from the same timing. So rounding doesn't
  build up, and pulling a handle back restores what was there.
- After a cycle, whatever was showing below its range comes back.
- If a tab couldn't save and another has saved since, the first stops saving until it's reloaded. It
  keeps its work on screen, with a warning to save that as a file.
- A copied block starts with the drawing that each layer shows on its first frame, or with an X if
  there's none. So it shows the same pictures wherever it's pasted.
- 20 MB is taken as 20 × 1,024 × 1,024 bytes. A WAV of 8 to 96 kHz is measured at its own rate. Any other
  file is resampled to 48 kHz first, which can change a sharp peak a little.
- The start frame and a slide's distance are whole numbers of up to about two billion, either way.
  Lining up, sliding and a change of rate don't grow the shot to hold the recording.
- A pinned pose on frame 1 slides with its syllable, and leaves that frame blank.
- Any move of the cursor to another frame plays that frame, such as the step after an entry. A move
  that stops playback is silent. Mute lasts until the page is reloaded.
- The sound goes on looping in a hidden tab. If the browser won't play any, the picture plays alone.
- A shot whose sound is lost keeps the recording's name and start, so its rate stays locked until that's
  removed. Saving it gives a file with no sound, and says so.
- The browser drops a replaced or removed recording half a minute later, or on a later visit. Undo
  still brings it back, from the tab's memory.
- If a retime moves both ends of a range, it's the last frame that's scrolled into view.
- Adding or cutting frames never takes a syllable off its sound. If every syllable that's kept moves, the
  recording moves with them, and the form says so. If none moves, or there are none, it stays. If some
  would move and some stay, the request is refused, since a recording can't be split. So a pause inside a
  recorded line can only be changed once the recording is removed.
- A cut is refused if one of its frames has a pin. A syllable with no pin is cut with its frame.

## Limits

- An MP3 of varying bit rate with no length header can be refused as too long when it isn't.
- The frame rate must be a whole number.
- A number that's rubbed out and used afresh keeps its tick.
- Pasted text is read as a spreadsheet's, so lines between speech marks go in one cell.
- Right moves within an entry, and doesn't end it.
- A stretch squeezes what follows against the next pin, with no warning.
- The Retime form doesn't say when a second retime gives frames back, and "Before" then stops at the
  new length.

## The code

In site/src, rules/ has plain types and functions, state/ has the vars and what changes them, views/
has the markup and styles, and example/ has the frog. The page tests are beside app.stet.
site/test has scripts that drive a real Chromium: one kills it, to see that saved work outlasts that,
one listens to its sound, one reads the strips' pixels, and one times the largest recording.

Three of Stet's parts that might have fitted were left.

- extra/data_table's grid edits the fields of a record, and here the columns are layers that come and
  go, with holds that run across rows. The sheet has its own markup, on that package's proved cursor
  rules and its clipboard format.
- The work list is tiles with thumbnails, and has no columns to sort, so it isn't a data table.
- The `sound` module makes sound a sample at a time. The recording only has to be played, so
  state/speaker.stet cues parts of it with the browser's own Web Audio.
