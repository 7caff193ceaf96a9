# Reviews

## 2027-01-09, at d78f8fb

Two small bugs turned up. Neither loses work, and no proved rule was broken.

### What I tried

I drove the built page in Chromium with real keys, mouse, touch and clipboard, at desktop and phone widths.

- About 2,700 random additions, cuts, retimes, cycles, slides and pastes, on shots with pins, Xs and
  recordings. Each agreed with a separate model, as did the refusals, the work list's total and Undo. For
  a retime, I compared the refusal, the pins and the order, but not the spacing or the new length.
- Odd numbers in the forms, syllables with quotes or a leading -, ' or =, very fast typing, double
  clicks, dragging a handle out and back, and sketching in three shapes of window.
- Saved files that are empty, cut short or break the rules. WAVs that are empty, cut short, 8-bit, float,
  six-channel, 192 kHz, two minutes long and 20 MB.
- Two tabs, full storage, a killed browser, and undoing a replaced shot after its recording was tidied away.
- 1,440 frames of 8 layers, with 999 drawings each. No step took much over two seconds.

I didn't listen to the sound, or try another browser.

### Bugs

**1. On a long range, the Retime form's strips lose their blocks.**

- Input: in a window 390 px wide, start a blank shot and make it 240 frames. Fill Mouth with the cycle 1-4,
  one frame each. Type a syllable on frame 1 and pin Mouth there. Select all, open Retime and choose 125%.
- Right: Mouth's strips show that it has drawings all the way, and where its pin is. The README says that
  when a number is left out, "The drawing still has its block", and the form says "Pinned poses are solid."
- Seen: "Before" is blank paper, with none of its 240 blocks and no solid one for the pin. "After" has a
  few hairlines. At 1,280 px, with 960 frames on twos, "Before" is blank too, and "After" has drawings in
  only its first sixth, as though the retime had bunched them there.

**2. After the typing step is changed, Undo doesn't bring back the place past the end.**

- Input: in an empty shot of 4 frames, on twos, type 1, 2 and 3 in Mouth, each with Enter. The 3 goes on
  frame 5. Choose "On threes", and type 4 and Enter. Undo twice, which takes back the 4 and the 3. Type 3
  and Enter again.
- Right: the 3 goes on frame 5, as it does if the step is left alone. The README says "Undo brings it back
  with the shot's end, so the entry that was undone can be typed again."
- Seen: the page says that the next entry goes on frame 7, and puts it there. Mouth is `1 . 2 . . . 3`.

### For the owner to decide

I saw each of these. They look deliberate or are left open, but could hurt.

1. **Should a cut take a word's sound out too?** With "hi" spoken on frames 7–8 and "there" on 15–16, neither
   pinned, cut 6–11. The syllable "hi" goes, but its sound now plays on frames 1–2, which were silent.
   Cutting 14–17 instead leaves "there" audible on 15–16. Neither form says that the word will still be heard.
2. **Should the form warn when drawings leave the recording?** With a recording but no syllables typed, add
   3 frames after frame 1. Mouths that were timed to the waveform are all 3 frames late, and the form says
   only how long the shot will be.
3. **Should a pause inside a recorded line be adjustable?** Adding or cutting frames between two syllables is
   refused, with "Remove the recording first." Doing that forgets where it started, so a recording that
   began on frame 4 comes back on frame 1 when it's loaded again.
4. **Should Cut frames name the syllables that it removes?** Cutting 36–44 of the example drops "der-" and
   "ful", and says only "The shot will have 63 frames." A pinned frame, though, can't be cut at all.
5. **Should Down and Tab be as safe as Enter at the sheet's edge?** In 4 frames, typing 1 to 6 with Down after
   each gives `1 2 3 6`, so the 4 and the 5 are replaced without a word. Tab in the last column does the
   same. Right doesn't end an entry at all, so 1, Right, 2, Right, 3 writes drawing 123.
6. **Should a stretch warn when it squeezes what follows against a pin?** In
   `1 . 2 . 3 . . . 4 . . . 5 . . . 6*`, retiming 1–4 to 1–13 cuts 3, 4 and 5 from four frames each to one.
7. **Should a file whose recording starts 10^15 frames away be refused?** It opens, and "Slide the dialogue"
   then panics. The shot isn't harmed, and only a file that's edited by hand can do this.
