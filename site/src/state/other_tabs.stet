// What this tab does about the changes that other tabs make to the shot.
import widgets/dialog
import widgets/toasts

// After each of these, a half-made edit no longer applies.
pub var changes = 0

pub fn count_change() { @changes += 1 }

pub fn warn() {
  toasts.show("Another tab has changed the shot. Have a look, and try again.", kind: :warning)
}

// Asks a question about the shot. A yes doesn't count if another tab has changed that meanwhile.
pub fn confirm(question: Str, detail: Str, accept: Str, is_destructive: Bool = false) -> Bool {
  changes_when_asked = @changes
  if not await dialog.confirm(
    question,
    detail: detail,
    accept: accept,
    is_destructive: is_destructive,
  ) {
    return false
  }

  if @changes == changes_when_asked { return true }
  warn()
  false
}
