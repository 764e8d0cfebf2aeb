// Lets a finger press a button while another is on the screen, when a browser sends no click.
import browser
import ./double_taps

// Whether the latest touch joined another, so that the page has to click the button itself.
var has_second_finger = false

// Whether the latest touch is the rest of a double tap, and mustn't click at all.
var is_dropped = false

// The button that each finger went down on. One that appears under a finger later isn't pressed.
var touched_buttons = Map<Int, HTMLButtonElement>()

pub fn listen(page: HTMLElement) {
  // A dialog doesn't let a pointerdown bubble out of it.
  page.on_pointerdown(event => touch(event), capture: true)
  page.on_pointerup(event => if event.pointer_type == "touch" { lift(event) })

  // This stops the browser's own click. If one came as well as the page's, a button would act
  // twice.
  page.on_touchend(event => {
    if (@has_second_finger or @is_dropped) and event.cancelable { event.prevent_default() }
  })
}

// A mouse, a pen and a touch's first finger are all primary, and get the browser's own click.
fn touch(pointer: browser.PointerEvent) {
  @has_second_finger = not pointer.is_primary
  @is_dropped = double_taps.should_drop(pointer)
  if pointer.is_primary { @touched_buttons.clear() }
  if not @is_dropped and pointer.target_element?.closest("button:enabled") is some(button) {
    @touched_buttons[pointer.pointer_id] = button
  }
}

action lift(finger: browser.PointerEvent) {
  overlap if running

  button = @touched_buttons.swap_remove(finger.pointer_id) else return
  (x, y) = (finger.client_x, finger.client_y)
  if not button.contains(document.element_from_point(x, y)) { return }
  double_taps.remember(x, y)
  if @has_second_finger { await button.click() }
}
