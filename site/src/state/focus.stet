// Bringing the sheet into sight, and giving it the focus.
import browser
import ./selection

// In a narrow window, these take turns.
pub type Half = sheet | preview

pub var open_half = Half.sheet

// A select that's clicked has to keep the focus, or its list would close. It's only lent that, so
// the keys are still the sheet's.
pub var is_lent_to_select = false

pub fn open(half: Half) { @open_half = half }

pub fn show_cursor() {
  @open_half = :sheet
  selection.reveal_cursor()
}

// No click needs to call this, since `return_after_pointer` does. It's for what that task misses:
// - a command, a form or a button that's worked by keyboard
// - a choice in the select, which has kept the focus for its list
// - a finger's drag, which leaves the focus in an open cell or the select
pub fn give_to_sheet() { Window.focus("sheet") }

// A control that's worked with the pointer doesn't keep the focus, unless it has opened something
// that needs it. This listens to the window, which also hears a control that its click removes.
task return_after_pointer {
  loop {
    await Window.wait_for(["pointerup"])

    // A finger's drag ends with no click.
    await race(() => await Window.wait_for(["click"]), () => await sleep(100ms))
    await next_draw()
    if not is_form_or_menu_open() and not is_on_page("#editor, select:focus") { give_to_sheet() }
  }
}

pub fn note_press(event: EventHandle) { @is_lent_to_select = has_target(event, "select") }

pub fn note_leaving(event: EventHandle) {
  if has_target(event, "select") { @is_lent_to_select = false }
}

pub fn has_target(event: EventHandle, selector: Str) -> Bool {
  target = browser.event_of(event)?.target?.as<Element>() else return false
  target.matches(selector)
}

pub fn is_form_or_menu_open() -> Bool { is_on_page("dialog, [role=menu]") }

fn is_on_page(selector: Str) -> Bool { not Window.find(selector, "id").is_empty() }
