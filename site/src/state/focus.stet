// Bringing the sheet into sight, and giving it the keys.
import ./selection

// In a narrow window, the sheet takes turns with the preview. The sheet is half 0.
pub var open_half = 0

pub fn open(half: Int) { @open_half = half }

pub fn show_cursor() {
  @open_half = 0
  selection.reveal_cursor()
}

pub fn is_form_or_menu_open() -> Bool { is_on_page("dialog, [role=menu]") }

fn is_on_page(selector: Str) -> Bool { not Window.find(selector, "id").is_empty() }

// A control that's worked with the pointer doesn't keep the focus, unless it has opened something
// that needs it. This listens to the window, which also hears a control that its click removes.
task return_to_sheet {
  loop {
    await Window.wait_for(["pointerup"])

    // A finger's drag ends with no click.
    await race(() => await Window.wait_for(["click"]), () => await sleep(100ms))
    await next_draw()
    if not is_form_or_menu_open() and not is_on_page("#editor, select:focus") {
      Window.focus("sheet")
    }
  }
}
