// The title card and the pause menu.
import widgets/dialog
import ./address
import ./clock { Pace }
import ./game
import ./keys
import ./retry { RetryButton, ReturnButton }
import ./saves

pub view Title() {
  <section class="title">
    <h1>"A Billion Come to Supper"</h1>
    <p class="lead">
      "Each night the shrimp rise to feed, and sink before the hunters can see them. You ring the supper bell. Bring them through 28 nights."
    </p>
    <Instructions/>
    <div class="row">
      if saves.found is some(saved) {
        <button class="primary" autofocus on.click={game.carry_on()}>
          if saved.is_over { "See your last chart" } else { "Carry on from night {saved.night()}" }
        </button>
        <button on.click={game.start(address.first_seed())}>"Begin a new month"</button>
      } else {
        <button class="primary" autofocus on.click={game.start(address.first_seed())}>
          "Begin the month"
        </button>
      }
      <PaceChoice/>
    </div>
  </section>
}

pub view PauseMenu() {
  <dialog.Dialog
    class.has-return={game.tries.earlier is not none}
    aria-label="Paused"
    on.close={game.resume()}
    on.keydown={keys.ignore_if_held(event)}
  >
    <div class="stack">
      <h2>"Paused"</h2>
      <Instructions/>
      <PaceChoice/>
      <div class="row">
        <button class="primary" autofocus on.click={game.resume()}>"Carry on"</button>
        <RetryButton/>
        <button on.click={ask_to_start_over()}>"Start over"</button>
      </div>
      <ReturnButton/>
    </div>
  </dialog.Dialog>
}

action ask_to_start_over() {
  skip if running

  if await dialog.confirm(
    "Go back to night 1?",
    detail: "This begins a new month. Only the try that got furthest is kept, to play against.",
    accept: "Go back",
    is_destructive: true,
  ) {
    game.start_over()
  }
}

view Instructions() {
  <ul class="instructions">
    <li class="called">
      <b>"Hold"</b>" the sea, or Space, to call them up. The dots show where they’re heading."
    </li>
    <li class="resting">
      <b>"Let go"</b>" to send them down. Word passes slowly from depth to depth, so act early."
    </li>
    <li class="food"><b>"Green"</b>" is food. What’s eaten is slow to regrow."</li>
    <li class="lit"><b>"Light"</b>" brings hunters. Mind the moon, and use the clouds."</li>
  </ul>
}

view PaceChoice() {
  <div class="segmented" role="group" aria-label="Pace">
    for pace in Pace.all {
      <button aria-pressed={pace == clock.pace} on.click={clock.choose_pace(pace)}>
        {pace.label}
      </button>
    }
  </div>
}
