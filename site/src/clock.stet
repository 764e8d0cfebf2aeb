// Turns the browser's frames into ticks, at the pace that the player has chosen.

pub table Pace | label: Str | ticks_per_second: F64 {
  gentle       | "Gentle"   | 12.0
  steady       | "Steady"   | 20.0
  swift        | "Swift"    | 36.0
}

// A stalled tab gets no frames, and the swarm shouldn't pay for the gap.
const longest_frame_ms = 250.0

pub var pace = Pace.steady

// How much of the next tick has passed.
pub var progress = 0.0

pub fn choose_pace(chosen: Pace) { @pace = chosen }

pub fn reset() { @progress = 0.0 }

// Tells `pass` how many ticks fall in each frame, until the task that runs it stops.
pub fn run(pass: fn(Int)) {
  var last_frame = await Window.next_frame()
  loop {
    now = await Window.next_frame()
    pass(take_ticks(min(now - last_frame, longest_frame_ms) / 1000.0))
    last_frame = now
  }
}

fn take_ticks(seconds: F64) -> Int {
  @progress += seconds * @pace.ticks_per_second
  var ticks = 0
  while @progress >= 1.0 {
    @progress -= 1.0
    ticks += 1
  }

  ticks
}
