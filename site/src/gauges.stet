// The figures above the sea, and the line of advice below it.
import ./advice
import ./calendar { night_count }
import ./game
import ./hunger
import ./sky

pub view Gauges() {
  live night = calendar.night_of(game.current.tick())
  live hour = calendar.hour_of(game.current.tick())
  live fullness = hunger.percent_full(game.current.sea.belly)

  <dl class="gauges">
    <div class="alive">
      <dt>"Shrimp"</dt>
      <dd id="alive">{game.current.alive().with_commas()}</dd>
    </div>
    <div class="night">
      <dt id="night">"Night {@night} of {night_count}"</dt>
      <dd id="time">"{@hour.zero_pad(2)}:00 · {sky.moon_name(@night)}"</dd>
    </div>
    <div class="bellies" class.starving={game.current.sea.belly < hunger.starving_below}>
      <dt>"Bellies"</dt>
      <dd id="bellies">
        <span class="bar"><span style.width="{@fullness}%"></span></span>"{@fullness}%"
      </dd>
    </div>
    <div class="loss">
      <dt>"Hunted"</dt>
      <dd id="hunted" class="hunted">{game.current.sea.hunted.with_commas()}</dd>
    </div>
    <div class="loss">
      <dt>"Starved"</dt>
      <dd id="starved" class="starved">{game.current.sea.starved.with_commas()}</dd>
    </div>
  </dl>
}

// This lies over the sky, so that the sea doesn't change size as it comes and goes.
pub view Lead() {
  lead = game.tries.lead() else return

  <dl class="lead-gauge">
    <dt>"Vs. earlier try"</dt>
    <dd id="lead" class.ahead={lead > 0} class.behind={lead < 0}>
      if lead == 0 {
        "Level"
      } else {
        "{lead.abs().with_commas()} {if lead > 0 { "ahead" } else { "behind" }}"
      }
    </dd>
  </dl>
}

pub view Counsel() {
  live latest = advice.advise(game.current, game.call)

  <p id="advice" role="status" class.urgent={@latest.is_urgent}>{@latest.words}</p>
}
