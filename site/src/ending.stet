// What's shown when the month is over.
import browser
import icons { Icon }
import ./best
import ./game
import ./logbook
import ./night_table { NightTable }
import ./paint/poster { Layout }
import ./retry { RetryButton, ReturnButton }

// The chart has this many pixels for each of its layout's, so that a saved copy is sharp.
const chart_density = 2.5
const narrowest_wide_window = 760

pub view Ending() {
  <article class="ending">
    <header>
      // The heading takes the focus, so that a last tap of Space doesn't press a button.
      <h1 tabindex="-1" autofocus>{logbook.headline(game.current, game.tries.history.retries)}</h1>
      <p class="verdict">{logbook.verdict(game.current)}</p>
    </header>
    <div class="summary">
      <dl>
        <div><dt>"Hunted"</dt><dd class="hunted">{game.current.sea.hunted.with_commas()}</dd></div>
        <div>
          <dt>"Starved"</dt><dd class="starved">{game.current.sea.starved.with_commas()}</dd>
        </div>
        if best.without_retries > 0 {
          <div>
            <dt>"Most you’ve brought home"</dt>
            <dd id="best">{best.without_retries.with_commas()}</dd>
          </div>
        }
        if best.with_retries > 0 {
          <div>
            <dt>"Most with retries"</dt>
            <dd id="best-with-retries">{best.with_retries.with_commas()}</dd>
          </div>
        }
      </dl>
      // The notice of a failed save doesn't come back once it's been dismissed.
      if best.is_unsaved {
        <p class="unsaved" role="alert">"Your record couldn’t be saved on this device."</p>
      }
      <Actions/>
    </div>
    <figure>
      <canvas
        id="chart"
        role="img"
        aria-label="A depth chart of the swarm's nightly journeys and its survivors"
        on.mount={await keep_painted(element)}
      ></canvas>
      <Legend/>
    </figure>
    <details>
      <summary>"Night by night"</summary>
      <NightTable entries={logbook.entries(game.current)}/>
    </details>
  </article>
}

view Actions() {
  // The player may still be tapping the sea when these appear under their finger.
  var is_too_soon = true

  task settle {
    await sleep(1s)
    @is_too_soon = false
  }

  <div class="row">
    <button class="primary" disabled={@is_too_soon} on.click={game.start(game.random_seed())}>
      "Try a new sea"
    </button>
    <button disabled={@is_too_soon} on.click={game.start_over()}>"Play this sea again"</button>
    <RetryButton is_too_soon={@is_too_soon}/>
    <button disabled={@is_too_soon} on.click={await save_chart()}>
      <Icon name={icons.download}/>"Save the chart"
    </button>
  </div>
  <ReturnButton is_too_soon={@is_too_soon}/>
}

view Legend() {
  <figcaption>
    <span class="key called">"Called up"</span>
    <span class="key resting">"Sent down"</span>
    <span class="key lit">"Sunlight and moonlight"</span>
    <span class="key food">"Food"</span>
    <span class="key alive">"Alive"</span>
    <span class="key eaten">"Hunted"</span>
    <span class="key unfed">"Starved"</span>
  </figcaption>
}

fn keep_painted(canvas: HTMLCanvasElement) {
  pen = canvas.get_context("2d") else return
  var painted: Layout? = none
  loop {
    layout: Layout = if Window.size().0 >= narrowest_wide_window { :wide } else { :narrow }
    if painted != layout {
      canvas.width = layout.width * chart_density
      canvas.height = layout.height() * chart_density
      pen.scale(chart_density, chart_density)
      poster.paint(pen, layout, game.current, game.tries.history.retries)
      painted = layout
    }

    await Window.wait_for(["resize"])
  }
}

fn save_chart() {
  canvas = document.element("canvas#chart")
  picture = await canvas.blob("image/png") else panic("the browser couldn't make the picture")
  Files.download(File([picture], "supper-sea-{game.current.seed}.png", type: "image/png"))
}
