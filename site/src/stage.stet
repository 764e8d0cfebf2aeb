// The canvas that the game is played on.
import browser
import ./game
import ./paint/brush
import ./paint/scene

pub view Stage() {
  // With a handler for moves, the canvas hears a release even outside its edges.
  <canvas
    id="sea"
    role="img"
    tabindex="-1"
    aria-label="The sea, by depth and time. {if game.call == :rise { "The bell is ringing." } else { "The bell is silent." }}"
    on.pointerdown={if event.button == 0 { game.hold(:pointer(event.id)) }}
    on.pointermove={}
    on.pointerup={game.release(:pointer(event.id))}
    on.pointercancel={game.release(:pointer(event.id))}
    on.contextmenu.prevent={}
    on.mount={await animate(element)}
  ></canvas>
}

fn animate(canvas: HTMLCanvasElement) {
  var painted_size = (0.0, 0.0)
  loop {
    _ = await Window.next_frame()
    (width, height) = (F64(canvas.client_width), F64(canvas.client_height))
    if game.phase == :paused and painted_size == (width, height) { continue }
    pen = brush.fitted_pen(canvas) else continue
    painted_size = (width, height)
    scene.paint(pen, width, height, game.current, game.call, game.progress)
  }
}
