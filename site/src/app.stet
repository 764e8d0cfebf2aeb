import ./game
import ./gauges { Counsel, Gauges }
import ./stage { Stage }

view Page() {
  <main class="game dark" on.keydown={press(event)} on.keyup={game.release(:key(event.key))}>
    <header><Gauges/></header>
    <div class="stage"><Stage/></div>
    <Counsel/>
  </main>
}

fn press(event: KeyEvent) {
  if event.key is " " | "ArrowUp" {
    event.prevent_default()
    game.hold(:key(event.key))
  }
}
