// Trying a night again, and returning to the earlier try, from the pause menu or the chart.
import icons { Icon }
import widgets/dialog
import ./calendar { Night }
import ./game
import ./keys
import ./logbook

pub view RetryButton(is_too_soon: Bool = false) {
  var is_choosing = false

  <button disabled={is_too_soon or not game.tries.can_go_back()} on.click={@is_choosing = true}>
    "Try a night again"
  </button>
  if @is_choosing {
    <NightChoice
      on.answer={
        @is_choosing = false
        if value is some(night) { game.go_back(night) }
      }
    />
  }
}

view NightChoice(on.answer: Night?) {
  var night: Int = logbook.suggested_night(game.current)
  live offers = logbook.offers(game.current)
  live chosen = @offers[@night - 1]

  <dialog.Dialog
    class="night-choice"
    aria-label="Choose a night"
    on.close={on.answer(none)}
    on.keydown={keys.ignore_if_held(event)}
  >
    <div class="stack">
      <h2>"Which night?"</h2>
      // A phone's list hides the figures, and a second finger can't open it, so there are buttons
      // too.
      <div class="nights">
        <button
          class="icon"
          aria-label="Previous night"
          data-allow-double-press=""
          disabled={@night == 1}
          on.click={@night -= 1}
        >
          <Icon name={icons.chevron_left}/>
        </button>
        <select aria-label="Night" autofocus value={edit @night}>
          for offer in @offers { <option value="{offer.night}">"Night {offer.night}"</option> }
        </select>
        <button
          class="icon"
          aria-label="Next night"
          data-allow-double-press=""
          disabled={@night == @offers.size}
          on.click={@night += 1}
        >
          <Icon name={icons.chevron_right}/>
        </button>
      </div>
      <dl id="offer" aria-live="polite">
        <div><dt>"Moon"</dt><dd>{@chosen.moon}</dd></div>
        <div><dt>"Shrimp at noon"</dt><dd>{@chosen.alive.with_commas()}</dd></div>
        <div><dt>"Bellies at noon"</dt><dd>"{@chosen.bellies}%"</dd></div>
        <div><dt>"Lost that night"</dt><dd>{@chosen.lost.with_commas()}</dd></div>
      </dl>
      <p class="muted">
        "This counts as a retry. Only the try that got furthest is kept, to play against."
      </p>
      <div class="row">
        <button class="primary" on.click={on.answer(@chosen.night)}>
          "Go back to night {@night}"
        </button>
        <button on.click={on.answer(none)}>"Cancel"</button>
      </div>
    </div>
  </dialog.Dialog>
}

pub view ReturnButton(is_too_soon: Bool = false) {
  earlier = game.tries.earlier else return

  <div class="return">
    <button aria-describedby="earlier" disabled={is_too_soon} on.click={game.return_to_earlier()}>
      "Return to the earlier try"
    </button>
    <span id="earlier" class="muted">{logbook.stopping_place(earlier)}</span>
  </div>
}
