// The fingers and keys that are holding the bell. It rings until every one has been let go.

pub type Hold = pointer(id: Int) | key(name: Text)

var holds = Set<Hold>()

// Whether a press has begun since the last tick, even one that's already been let go.
pub var has_new_press = false

pub live is_held = not @holds.is_empty()

pub fn press(what: Hold, is_repeat: Bool = false) {
  @holds.add(what)
  if not is_repeat { @has_new_press = true }
}

pub fn release(what: Hold) { @holds.swap_remove(what) }

// A new press counts for one tick.
pub fn take_press() -> Bool { replace(edit @has_new_press, false) }

pub fn clear() {
  @holds = Set<Hold>()
  @has_new_press = false
}
