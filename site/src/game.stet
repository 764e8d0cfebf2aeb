// The game that's being played, and its clock.
import ./month { Month }
import ./signal { Call }

const ticks_per_second = 20.0

// A stalled or hidden tab gets no frames, and the swarm shouldn't pay for the gap.
const longest_frame_ms = 250.0

pub var current = Month(1)

// How much of the next tick has passed.
pub var progress = 0.0

// The call lasts until every finger and key has been let go.
pub type Hold = pointer(id: Int) | key(name: Text)

var holds = Set<Hold>()
pub live call: Call = if @holds.is_empty() { :sink } else { :rise }

pub fn hold(what: Hold) { @holds.add(what) }

pub fn release(what: Hold) { @holds.swap_remove(what) }

task keep_time {
  var last_frame = await Window.next_frame()
  loop {
    now = await Window.next_frame()
    pass_time(min(now - last_frame, longest_frame_ms) / 1000.0)
    last_frame = now
  }
}

fn pass_time(seconds: F64) {
  @progress += seconds * ticks_per_second
  while @progress >= 1.0 {
    @progress -= 1.0
    @current.advance(@call)
  }
}
