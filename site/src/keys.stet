// What the keys do, in play and in a menu.
import ./game
import ./holds

pub fn press(event: KeyEvent) {
  // A Space that's still held when the month ends would scroll the chart away.
  if event.repeat and event.key == " " { event.prevent_default() }
  if game.phase != :playing or event.ctrl or event.meta or event.alt { return }
  match event.key {
    " " | "ArrowUp" => holds.press(:key(event.key), is_repeat: event.repeat)
    "p" | "P" | "Escape" => if not event.repeat { game.pause() }
    else => return
  }

  event.prevent_default()
}

pub fn release(event: KeyEvent) { holds.release(:key(event.key)) }

// A key that was held as a menu opened goes on repeating, and would close it.
pub fn ignore_if_held(event: KeyEvent) {
  if event.repeat and event.key is " " | "Enter" | "Escape" { event.prevent_default() }
}
