// Lets a finger press a button while another is on the screen, when a browser sends no click. It
// also keeps a double tap from answering the question that it opens.
import browser

// A tap is the rest of a double tap if it lands this soon after the first, and this near to it.
const double_tap_time = 500ms
const double_tap_pixels = 48.0

// A tap on a button, with the dialogs that were open before the button acted.
data Tap { x: F64, y: F64, dialogs: List<HTMLDialogElement> }

// Whether the browser's own click is unwanted for the latest touch.
var is_click_unwanted = false

// The button that each finger landed on. One that appears under a finger later isn't pressed.
var landings = Map<Int, HTMLButtonElement>()

var recent_tap: Tap? = none

pub fn listen(page: HTMLElement) {
  // A dialog doesn't let a pointerdown bubble out of it.
  page.on_pointerdown(event => land(event), capture: true)
  page.on_pointerup(event => if event.pointer_type == "touch" { lift(event) })
  page.on_touchend(event => if @is_click_unwanted and event.cancelable { event.prevent_default() })
}

// A mouse, a pen and a touch's first finger are all primary, and get the browser's own click. If a
// browser did send one for another finger as well, the button would act twice.
fn land(pointer: browser.PointerEvent) {
  is_dropped = lands_on_what_it_opened(pointer)
  @is_click_unwanted = is_dropped or not pointer.is_primary
  if pointer.is_primary { @landings.clear() }
  if not is_dropped and pointer.target_element?.closest("button:enabled") is some(button) {
    @landings[pointer.pointer_id] = button
  }
}

// Stet drops such a tap by itself only if both taps of the two had the browser's own click.
fn lands_on_what_it_opened(pointer: browser.PointerEvent) -> Bool {
  first = @recent_tap else return false
  target = pointer.target_element else return false
  target.closest("dialog") is some(dialog)
    and not first.dialogs.has(dialog)
    and target.closest("[data-allow-double-press]") is none
    and (pointer.client_x - first.x).hypot(pointer.client_y - first.y) < double_tap_pixels
}

action lift(finger: browser.PointerEvent) {
  overlap if running

  button = @landings.swap_remove(finger.pointer_id) else return
  (x, y) = (finger.client_x, finger.client_y)
  if not button.contains(document.element_from_point(x, y)) { return }
  remember(Tap { x, y, dialogs: document.query_selector_all("dialog") })
  if @is_click_unwanted { await button.click() }
}

action remember(tap: Tap) {
  restart if running

  @recent_tap = tap
  await sleep(double_tap_time)
  @recent_tap = none
}
