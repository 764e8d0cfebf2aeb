// Lets a finger press a button while another is on the screen, when a browser sends no click.
import browser

// Whether the latest touch has had more than one finger in it.
var is_shared = false

// The button that each finger landed on. One that appears under a finger later isn't pressed.
var landings = Map<Int, HTMLButtonElement>()

pub fn listen(page: HTMLElement) {
  // A dialog doesn't let a pointerdown bubble out of it.
  page.on_pointerdown(event => land(event), capture: true)
  page.on_pointerup(event => if event.pointer_type == "touch" and @is_shared { lift(event) })

  // If a browser did send a click as well, the button would act twice.
  page.on_touchend(event => if @is_shared and event.cancelable { event.prevent_default() })
}

// A mouse, a pen and a touch's first finger are all primary, and get the browser's own click.
fn land(pointer: browser.PointerEvent) {
  @is_shared = not pointer.is_primary
  if pointer.is_primary { @landings.clear() }
  if pointer.target_element?.closest("button:enabled") is some(button) {
    @landings[pointer.pointer_id] = button
  }
}

action lift(finger: browser.PointerEvent) {
  overlap if running

  button = @landings.swap_remove(finger.pointer_id) else return
  if button.contains(document.element_from_point(finger.client_x, finger.client_y)) {
    await button.click()
  }
}
