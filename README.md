# Exposure Sheet

An animator's exposure sheet, which runs in the browser with no server. Each row is a frame and each
column a layer. You time drawings against the dialogue, watch the shot as numbered cards or rough
sketches, and tick off the drawings as you make them. It opens on a frog saying hello.

It's written in Stet, whose pages are experimental. It has only been tried in Chromium.

    stet run --watch    # serves it at http://127.0.0.1:8080, and needs Node 22.15 or later
    stet release        # writes the site to site/dist

## Using it

- **Type** a drawing's number in a layer, and it holds over the blank cells below. X empties the
  layer from there. The layer on the left is in front.
- **Pin** (P) a pose beside a syllable that you've typed in the Dialogue column.
- **Retime** a selected range by pulling a handle on either end, or with the form (R). Its drawings
  spread out between the pins. Later ones slide along as far as the next pin, or make the shot
  longer if they pass its end. Drag down the frame numbers to retime every layer together.
- **Cycle** (C) fills a range with drawings that repeat, or go back and forth.
- **Play** (Space) loops the selection, or the whole shot. **Sketch** (S) draws on the paper, and the
  sketch then shows wherever that drawing is used.
- Cells can be copied to and from a spreadsheet, and the last 200 changes undone. The browser keeps
  one shot, and the Shot menu saves it as a file. Press ? for all the keys.

A shot has up to 1,440 frames and 8 layers, and drawings are numbered from 1 to 999. There's no
sound: the dialogue is the syllables that you type.

## The rules, and how they're checked

These are proved for every input, in site/src/rules.

- **A retime never moves a pinned pose,** and the drawing that's on screen on a pinned frame is the
  same afterward. It changes neither the dialogue nor the other layers.
- **A retime never reorders, adds or drops a drawing, or leaves one with less than a frame.** What
  was above, inside or below the old range ends up above, inside or below the new one.
- **A retime is refused only if there's no way to meet those conditions,** and then no layer changes.
- **Writing in a layer, filling it with a cycle and shortening the shot leave every pin as it was.**
  Every pin has a syllable on its frame.
- **A layer's work list has each drawing that's on the sheet exactly once,** has no others, and marks
  as made just those that were ticked.

These are only tested.

- That a retime spaces the drawings in proportion, and moves nothing beyond the nearest pins.
- A cycle's pattern, and that it changes no frame outside its range. Those are compared with a plain
  model.
- The work list's totals and each drawing's screen time.
- All of the page itself: which range and layers a gesture passes to the rules, what the sheet and
  the preview draw, the wording of a refusal, playback, sketching, Undo, saving and files.

Run the checks with `stet prove --thorough` and `stet test --thorough --scripts`.

## Where the brief is silent

- Each layer numbers its own drawings, so Mouth 1 and Body 1 are two pieces of work. Sketching a
  drawing doesn't tick it off.
- A pin locks its pose against every edit of cells, and not just against retiming. Pinning a held
  drawing writes its number again on that frame. Deleting a layer deletes its pins, after asking.
- An X needs a frame of its own in a retime, as a drawing does.
- A retime that carries on from the last one starts again from the same timing. So rounding doesn't
  build up, and pulling a handle back restores what was there.
- After a cycle, whatever was showing below its range comes back.

## The code

In site/src, rules/ has plain types and functions, state/ has the vars and what changes them, views/
has the markup and styles, and example/ has the frog. The page tests are beside app.stet.

Two of Stet's parts that might have fitted were left.

- extra/data_table's grid edits the fields of a record, and here the columns are layers that come and
  go, with holds that run across rows. The sheet has its own markup, on that package's proved cursor
  rules and its clipboard format.
- The work list is tiles with thumbnails, and has no columns to sort, so it isn't a data table.
