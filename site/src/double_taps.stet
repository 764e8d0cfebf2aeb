// Keeps a double tap from answering the question that its first tap opens. Stet does that by itself
// only if both taps had the browser's own click.
import browser

// A tap is the rest of a double tap if it lands this soon after the first, and this near to it.
const double_tap_time = 500ms
const double_tap_pixels = 48.0

// A tap on a button, with the dialogs that were open before the button acted.
data Tap { x: F64, y: F64, dialogs: List<HTMLDialogElement> }

var recent_tap: Tap? = none

// This has to be called before the button acts.
pub action remember(x: F64, y: F64) {
  restart if running

  @recent_tap = Tap { x, y, dialogs: document.query_selector_all("dialog") }
  await sleep(double_tap_time)
  @recent_tap = none
}

// Whether this is a second tap, on a dialog that the first one opened.
pub fn should_drop(pointer: browser.PointerEvent) -> Bool {
  first = @recent_tap else return false
  target = pointer.target_element else return false
  target.closest("dialog") is some(dialog)
    and not first.dialogs.has(dialog)
    and target.closest("[data-allow-double-press]") is none
    and (pointer.client_x - first.x).hypot(pointer.client_y - first.y) < double_tap_pixels
}
