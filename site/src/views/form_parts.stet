// The pieces that the forms share.
import browser
import widgets/dialog
import ../rules/frames { Span }
import ../rules/marks
import ../rules/shot { Shot }
import ../state/commands

pub view FormDialog(title: Str, accept: Str, can_accept: Bool, children: view(), on.accept) {
  <dialog.Dialog class="form-dialog" aria-label={title} on.close={commands.close_dialog()}>
    <form on.submit={if can_accept { on.accept() }}>
      <h2>{title}</h2>
      children()
      <footer>
        <button type="button" on.click={commands.close_dialog()}>"Cancel"</button>
        <button class="primary" disabled={not can_accept}>{accept}</button>
      </footer>
    </form>
  </dialog.Dialog>
}

pub view NumberField(label: Str, edit number: Int?, ...input) {
  <label class="number-field">
    {label} <input
      type="number"
      min="1"
      value={edit @number}
      on.focus={select_text(event.handle)}
      ...
    />
  </label>
}

// The number that's there is only a suggestion, so typing replaces it.
fn select_text(handle: EventHandle) {
  if browser.event_of(handle)?.target?.as<HTMLInputElement>() is some(field) { field.select() }
}

pub view Problem(reason: Str) {
  <p class="alert danger" role="alert">{reason}</p>
}

// One layer's timing, laid out from left to right.
pub view Strip(shot: Shot, index: Size, window: Span, ...ol) {
  layer = shot.layers.get(index) else return
  percent = 100.0 / F64(window.length())

  <ol class="strip ink-{layer.id}" ...>
    for run in marks.runs_of(layer.track, shot.length, window) key run.span.start {
      <li
        class.pinned={run.is_pinned}
        title="Drawing {run.drawing}, {run.span.label()}"
        style.--left="{F64(run.span.start - window.start) * percent}%"
        style.width="{F64(run.span.length()) * percent}%"
      >
        <span class.two-digits={10 <= run.drawing < 100} class.three-digits={run.drawing >= 100}>
          "{run.drawing}"
        </span>
      </li>
    }
  </ol>
}
