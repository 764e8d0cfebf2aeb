// The canvas that the game is played on, and the strip of the month below it.
import browser
import ./calendar { night_count, night_of, ticks_per_hour }
import ./clock
import ./game
import ./holds
import ./paint/brush
import ./paint/overview
import ./paint/scene

pub view Stage() {
  // With a handler for moves, the canvas hears a release even outside its edges.
  <canvas
    id="sea"
    role="img"
    tabindex="-1"
    aria-label="The sea, by depth and time. {if game.call == :rise { "The bell is ringing." } else { "The bell is silent." }}"
    on.pointerdown={
      if game.phase == :playing and event.button == 0 { holds.press(:pointer(event.id)) }
    }
    on.pointermove={}
    on.pointerup={holds.release(:pointer(event.id))}
    on.pointercancel={holds.release(:pointer(event.id))}
    on.contextmenu.prevent={}
    on.mount={await animate(element)}
  ></canvas>
}

fn animate(canvas: HTMLCanvasElement) {
  var painted_size = (0.0, 0.0), painted_try = 0
  loop {
    _ = await Window.next_frame()
    (width, height) = (F64(canvas.client_width), F64(canvas.client_height))
    is_stale = painted_size != (width, height) or game.try_changes != painted_try
    if game.phase == :paused and not is_stale { continue }
    pen = brush.fitted_pen(canvas) else continue
    (painted_size, painted_try) = ((width, height), game.try_changes)
    scene.paint(pen, width, height, game.tries, game.call, clock.progress)
  }
}

pub view MonthStrip() {
  <canvas
    id="strip"
    role="img"
    aria-label="The month's moons, and the swarm's journeys so far"
    on.mount={await animate_strip(element)}
  ></canvas>
}

// The whole month is too slow to paint in every frame, so this paints only the nights that change.
fn animate_strip(canvas: HTMLCanvasElement) {
  var painted_tick = 0, painted_size = (0, 0), painted_try = 0
  loop {
    _ = await Window.next_frame()

    // A short window hides the strip, and the month may start over before it's seen again.
    if canvas.client_height == 0 { painted_size = (0, 0) }
    pen = brush.fitted_pen(canvas) else continue
    tick = game.current.tick()
    size = (canvas.width, canvas.height)
    is_stale = size != painted_size or tick < painted_tick or game.try_changes != painted_try
    if not is_stale and tick < painted_tick + ticks_per_hour { continue }

    (first, last) = if is_stale {
      (1, night_count)
    } else {
      (night_of(painted_tick), night_of(tick))
    }

    (width, height) = (F64(canvas.client_width), F64(canvas.client_height))
    for night in first..=last {
      overview.paint_strip_night(pen, width, height, game.current, night)
    }

    (painted_tick, painted_size, painted_try) = (tick, size, game.try_changes)
  }
}
