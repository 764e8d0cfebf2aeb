import browser
import icons { Icon }
import widgets/dialog
import ./bell { SoundButton }
import ./best
import ./ending { Ending }
import ./fingers
import ./game
import ./gauges { Counsel, Gauges, Lead }
import ./given_up { GivenUp }
import ./keys
import ./menus { PauseMenu, Title }
import ./recording { Recording }
import ./saves
import ./stage { MonthStrip, Stage }
import ./tries { Tries }

// The save is part of the month, or the player has agreed to lose it. If there was then no room to
// replace that save, it isn't asked about again.
spec fn has_checked_the_save() -> Bool {
  Recording.is_part_of returned true
    or GivenUp.has returned true
    or dialog.confirm(title: "Replace the saved month?") returned true
}

// Play saves as it goes, so it begins only from the save itself, or after that check.
claim before game.enter(next) {
  next != :playing or Recording.replay_tries called or has_checked_the_save()
}

// Going back, returning and starting over save at once.
claim before Tries.go_back(_, _) { has_checked_the_save() }
claim before Tries.swap(_) { has_checked_the_save() }
claim before Tries.start_over(_) { has_checked_the_save() }

// A save is given up only if that very save is part of the month, or the player has agreed to lose
// it. So one that they declined to replace is never remembered.
claim before GivenUp.remember(_, save) {
  Recording.is_part_of(save, _) returned true
    or (saves.ask_to_replace(save) returned true
      and dialog.confirm(title: "Replace the saved month?") returned true)
}

// No new month drops the unfinished try that the player left for a chart, unless they give it up.
claim before Tries.start_over(_) {
  Tries.try_at_risk(hands_on: true) returned none
    or dialog.confirm(title: "Give up your unfinished try?") returned true
}

claim before game.take_up(_, _) {
  Recording.replay_tries called
    or Tries.try_at_risk(hands_on: false) returned none
    or dialog.confirm(title: "Give up your unfinished try?") returned true
}

// A try that has been in a month with a retry never sets "Most you've brought home".
claim before best.raise_without_retries(alive) {
  Tries.score returned some(:without_retries(alive))
}

view Page() {
  <main
    class="dark"
    on.mount={fingers.listen(element)}
    on.keydown={keys.press(event)}
    on.keyup={keys.release(event)}
  >
    if game.phase == :finished { <Ending key={game.try_changes}/> } else { <Game/> }
    <dialog.ConfirmDialog/>
  </main>
}

view Game() {
  live has_begun = game.phase != :title

  <div class="game">
    if @has_begun {
      <header>
        <Gauges/>
        <div class="tools">
          <SoundButton/>
          <button class="ghost icon" aria-label="Pause" on.click={game.pause()}>
            <Icon name={icons.pause}/>
          </button>
        </div>
      </header>
    }
    <div class="stage">
      <Stage/>
      <Lead/>
      if not @has_begun { <Title/> }
    </div>
    if @has_begun {
      <Counsel/>
      <MonthStrip/>
    }
    if game.phase == :paused { <PauseMenu/> }
  </div>
}
