import browser
import ./game
import ./paint/brush
import ./paint/scene

view Page() {
  <main class="game dark">
    <div class="stage">
      <canvas
        id="sea"
        role="img"
        aria-label="The sea, by depth and time"
        on.mount={await animate(element)}
      ></canvas>
    </div>
  </main>
}

fn animate(canvas: HTMLCanvasElement) {
  loop {
    _ = await Window.next_frame()
    pen = brush.fitted_pen(canvas) else continue
    scene.paint(
      pen,
      F64(canvas.client_width),
      F64(canvas.client_height),
      game.current,
      game.progress,
    )
  }
}
