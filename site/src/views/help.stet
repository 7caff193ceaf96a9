// The dialog that explains the sheet, and lists its shortcuts.
import widgets/dialog
import widgets/shortcuts
import ../state/commands

pub view Help() {
  <dialog.Dialog class="help" aria-label="How the sheet works" on.close={commands.close_dialog()}>
    <header>
      <h2>"How the sheet works"</h2>
      <button on.click={commands.close_dialog()}>"Close"</button>
    </header>
    <div class="columns">
      <div class="stack">
        <p>
          <b>"Each row is a frame. "</b>
          "Type a drawing's number in a layer, and it holds over the blank cells below. The layer on the left is in front."
        </p>
        <p>
          <b>"Pin the poses that matter. "</b>
          "Write each syllable on the frame where it's heard, and pin a pose beside it. It stays there until you unpin it."
        </p>
        <p>
          <b>"Load the recording. "</b>
          "Its waveform runs down beside the dialogue, and you hear each frame as you move to it. If the line is shifted, “Slide the dialogue” in the Shot menu moves the sound, the syllables and the pinned layers together."
        </p>
        <p>
          <b>"Retime by dragging. "</b>
          "Select a range, and pull the handle on either end. Its drawings spread out between the pins, and later ones slide along as far as the next pin. Layers that are selected together stay in step. If a pin would move or a drawing would be lost, nothing changes."
        </p>
        <p>
          <b>"Lengthen a pause, or trim it. "</b>
          "“Add frames” and “Cut frames” in the Shot menu move everything below, in every column. Neither splits a recorded line, and a pinned frame can't be cut."
        </p>
        <p>
          <b>"Watch it. "</b>
          "Play loops the selection, or the whole shot. Each drawing is a numbered card until you sketch it."
        </p>
        <p>
          <b>"Loop a few drawings. "</b>
          "Cycle fills a range with them, over and over or back and forth."
        </p>
        <p>
          <b>"Tick them off. "</b>
          "The work list has each of a layer's drawings once, however often it's used."
        </p>
      </div>
      <shortcuts.Sheet commands={commands.all}/>
    </div>
  </dialog.Dialog>
}
