# Reviews

## 2027-01-09, at d78f8fb

Two small bugs turned up. Neither loses work, and no proved rule was broken.

### What I tried

I drove the built page in Chromium with real keys, mouse, touch and clipboard, at desktop and phone widths.

- About 2,700 random additions, cuts, retimes, cycles, slides and pastes, on shots with pins, Xs and
  recordings. Each agreed with a separate model, as did the refusals, the work list's total and Undo. For
  a retime, I compared the refusal, the pins and the order, but not the spacing or the new length.
- Odd numbers in the forms, syllables with quotes or a leading -, ' or =, very fast typing, double
  clicks, dragging a handle out and back, and sketching in three shapes of window.
- Saved files that are empty, cut short or break the rules. WAVs that are empty, cut short, 8-bit, float,
  six-channel, 192 kHz, two minutes long and 20 MB.
- Two tabs, full storage, a killed browser, and undoing a replaced shot after its recording was tidied away.
- 1,440 frames of 8 layers, with 999 drawings each. No step took much over two seconds.

I didn't listen to the sound, or try another browser.

### Bugs

**1. On a long range, the Retime form's strips lose their blocks.**

- Input: in a window 390 px wide, start a blank shot and make it 240 frames. Fill Mouth with the cycle 1-4,
  one frame each. Type a syllable on frame 1 and pin Mouth there. Select all, open Retime and choose 125%.
- Right: Mouth's strips show that it has drawings all the way, and where its pin is. The README says that
  when a number is left out, "The drawing still has its block", and the form says "Pinned poses are solid."
- Seen: "Before" is blank paper, with none of its 240 blocks and no solid one for the pin. "After" has a
  few hairlines. At 1,280 px, with 960 frames on twos, "Before" is blank too, and "After" has drawings in
  only its first sixth, as though the retime had bunched them there.

**2. After the typing step is changed, Undo doesn't bring back the place past the end.**

- Input: in an empty shot of 4 frames, on twos, type 1, 2 and 3 in Mouth, each with Enter. The 3 goes on
  frame 5. Choose "On threes", and type 4 and Enter. Undo twice, which takes back the 4 and the 3. Type 3
  and Enter again.
- Right: the 3 goes on frame 5, as it does if the step is left alone. The README says "Undo brings it back
  with the shot's end, so the entry that was undone can be typed again."
- Seen: the page says that the next entry goes on frame 7, and puts it there. Mouth is `1 . 2 . . . 3`.

### For the owner to decide

I saw each of these. They look deliberate or are left open, but could hurt.

1. **Should a cut take a word's sound out too?** With "hi" spoken on frames 7–8 and "there" on 15–16, neither
   pinned, cut 6–11. The syllable "hi" goes, but its sound now plays on frames 1–2, which were silent.
   Cutting 14–17 instead leaves "there" audible on 15–16. Neither form says that the word will still be heard.
2. **Should the form warn when drawings leave the recording?** With a recording but no syllables typed, add
   3 frames after frame 1. Mouths that were timed to the waveform are all 3 frames late, and the form says
   only how long the shot will be.
3. **Should a pause inside a recorded line be adjustable?** Adding or cutting frames between two syllables is
   refused, with "Remove the recording first." Doing that forgets where it started, so a recording that
   began on frame 4 comes back on frame 1 when it's loaded again.
4. **Should Cut frames name the syllables that it removes?** Cutting 36–44 of the example drops "der-" and
   "ful", and says only "The shot will have 63 frames." A pinned frame, though, can't be cut at all.
5. **Should Down and Tab be as safe as Enter at the sheet's edge?** In 4 frames, typing 1 to 6 with Down after
   each gives `1 2 3 6`, so the 4 and the 5 are replaced without a word. Tab in the last column does the
   same. Right doesn't end an entry at all, so 1, Right, 2, Right, 3 writes drawing 123.
6. **Should a stretch warn when it squeezes what follows against a pin?** In
   `1 . 2 . 3 . . . 4 . . . 5 . . . 6*`, retiming 1–4 to 1–13 cuts 3, 4 and 5 from four frames each to one.
7. **Should a file whose recording starts 10^15 frames away be refused?** It opens, and "Slide the dialogue"
   then panics. The shot isn't harmed, and only a file that's edited by hand can do this.

## 2027-01-09, at 28c7f4a

A second look at the same code, where the review above didn't go. Two more bugs turned up, and the first
can put a wrong syllable on the sheet with no warning. No proved rule was broken.

### What I tried

I drove the built page in Chromium.

- About 400 retimes by dragging either handle, on one layer or two. The shot's new length agreed with a
  separate model every time, and so did the spacing in the 293 where no cells competed for a frame.
- About 18,000 random keys, clicks, drags and resizes, some during playback, a drag or an open form. Nothing
  panicked, and outside a drag the sheet, the cards and the count to make agreed with the saved shot.
- Typing after using other controls, with an input method, and while the window changes its layout. Keys on
  the handles, the wheel during a drag, keys and pastes behind a dialog, and renaming and reordering layers.
- Copying blocks that end in blanks, and odd text (NUL, half an emoji, Hebrew, line breaks) through a
  reload, a saved file and an export.
- WAVs with wrong sizes in the header or 100 KB of other data first, WebM, and MP3s of varying bit rate.
- 4 MB and 18 MB of sketches, where no edit took much over a second. Undo 200 deep, a damaged shot in
  storage, going Back to the page after another tab's change, and a phone on its side.

I didn't listen to the sound, or try another browser. The MP3s were made by hand, of silent frames.

### Bugs

**1. After the slider is used, a typed syllable is lost, or goes in without its first letters.**

- Input: in the example, click a cell in Dialogue. Drag the preview's slider to frame 29, as you would to
  find a sound. The status bar says "Dialogue · frame 29" and "Type a syllable where it's heard". Type
  "smile" and Enter.
- Right: frame 29 has "smile", as the status bar invites. It should never get some other word.
- Seen: frame 29 has "mile", and the pencil is picked up. With a recording, "most" goes in as "ost" and
  mutes the sound. "hello" writes nothing and opens Layers, and "won-" does nothing at all. In Mouth, 12 and
  Enter are ignored too, though X is written. After ticking a drawing or "Save as a file", "so" likewise
  goes in as "o". None of these gives a warning.

**2. A 90-second MP3 can be refused as "over two minutes".**

- Input: load a 2.8 MB MP3 of varying bit rate that has no Xing (length) header, and is at a low rate for
  its first two seconds, as it would be over an opening silence. Mine was 48 kHz mono: 83 frames at 32 kbit/s,
  then 3,667 at 256. This writes it:

      python3 -c "f=lambda i,n: bytes([255,251,i*16+4,192]).ljust(n,b'\0'); open('line.mp3','wb').write(f(1,96)*83+f(13,768)*3667)"

- Right: it loads. The README allows "any sound file that the browser can read, of up to 20 MB and two
  minutes", and Chromium decodes this one to exactly 90 seconds.
- Seen: it's refused with "… is over two minutes, which is the longest that a recording can be." So is one of
  80 seconds. The 90-second file loads if it's given the header, which most MP3s have, or if its low rate
  lasts only one second.

### For the owner to decide

I saw each of these. They look deliberate or are left open, but could hurt.

1. **Should keys edit the sheet while it's playing?** They act on the cursor, which playback may have scrolled
   out of sight. In the example, click Mouth on frame 7, play, and press P as "world!" goes by. That unpins
   frame 7 without a word, so a later retime can move it. Delete rubs out the cursor's cell in the same way.
2. **Should a number that's used afresh still count as made?** Rub out all of the example's Background, and
   type 1 for a new one. It goes straight under "made", and never shows among the drawings to make.
3. **Should pasted lines of dialogue keep their speech marks apart?** Pasting the four lines `"Hel-`, `lo,"`,
   `she` and `said` as plain text puts the first two in one cell, as a spreadsheet would. So "she" and
   "said" are each a frame early.
4. **Should 23.976 frames a second be allowed?** It's refused with "The rate has to be from 1 to 60", which
   doesn't say that the rate must be whole.
5. **Should the Retime form say when the shot will get shorter?** Retime all of a 24-frame shot of 12
   drawings to 200%, then open the form again and choose 50%. It doesn't say that the shot goes back to 24
   frames, and "Before" shows only the first six drawings, against all 12 in "After".
