// The notice that the shot has grown, which replaces the last one.
import widgets/toasts

// The widget has no call that takes a toast back, so this presses the older notice's ×. The newest
// is at the top.
pub action show(length: Int) {
  overlap if running

  opening = "The shot has grown to"
  toasts.show("{opening} {length} frames.")
  await next_draw()
  are_about_growth = Window.find(".toast", "").map(((text, _)) => text.starts_with(opening))
  oldest = are_about_growth.find_last(true) else return
  if are_about_growth.find(true) != oldest { Window.click_match(".toast button", oldest) }
}
