import json
import test_tabs { BrowserTab, TestColor, css, open_blank_tab, wait }
import ./month { Month, Seed }
import ./recording { Recording }
import ./signal { Call }
import ./tries { Tries }

// Plays on up to a tick. `rings` is given the tick that each call is made from.
pub fn play(edit month: Month, until: Int, rings: fn(Int) -> Bool) {
  for tick in month.tick()..until { month.advance(call_if(rings(tick))) }
}

pub fn play_try(edit tries: Tries, until: Int, rings: fn(Int) -> Bool) {
  for tick in tries.current.tick()..until { tries.advance(call_if(rings(tick))) }
}

fn call_if(is_rung: Bool) -> Call {
  if is_rung { :rise } else { :sink }
}

pub fn played(ticks: Int, rings: fn(Int) -> Bool, seed: Seed = 1) -> Month {
  var month = Month(seed)
  play(edit month, ticks, rings)
  month
}

pub fn played_with(calls: [Call], seed: Seed = 1) -> Month {
  played(calls.size, tick => calls[tick] == :rise, seed: seed)
}

// The spells are calls and silences by turns, beginning with a call.
pub fn calls_of(spells: [u8]) -> List<Call> {
  var calls = List<Call>()
  for spell, ticks in spells { calls.grow_by(ticks, call_if(spell % 2 == 0)) }
  calls
}

// From 16:00 to 02:00.
pub fn by_the_clock(tick: Int) -> Bool { 40 <= tick % 240 < 140 }

pub fn skipping_night_14(tick: Int) -> Bool { by_the_clock(tick) and not (3120 <= tick < 3360) }

pub fn month_by_the_clock(ticks: Int = 6720, seed: Seed = 1) -> Month {
  played(ticks, by_the_clock, seed: seed)
}

pub fn silent_on_night_14() -> Month { played(6720, skipping_night_14) }

// The bell rings by the clock, but goes on until 06:00 on night 3.
pub fn slip_on_night_3(ticks: Int) -> Month {
  played(ticks, tick => by_the_clock(tick) or 620 <= tick < 660)
}

// Each retry goes back to night 1, after a tick at least, and the last try then plays as `last`
// did.
pub fn retried(last: Month, first: Month = Month(1), retries: Int = 1) -> Tries {
  var tries = Tries(first)
  for _ in 0..retries {
    play_try(edit tries, 1, _ => false)
    tries.go_back(1)
  }

  play_try(edit tries, last.tick(), tick => last.at(tick + 1).call == :rise)
  tries
}

// The swarm scattered at tick 1709, and the player has returned to that chart from a later try.
pub fn back_from(ticks: Int) -> Tries {
  var tries = Tries(played(6720, _ => true))
  tries.start_over()
  play_try(edit tries, ticks, by_the_clock)
  tries.swap()
  tries
}

pub fn save_of(tries: Tries) -> Text { json.encode(recording.record_tries(tries)) }

// A small window is quicker to paint, and a phone has a touch screen.
pub table Screen | width: Int | height: Int {
  desktop        | 1280       | 800
  small          | 390        | 700
  phone          | 390        | 844
}

// An hour of the game is half a second. At four frames a second, each frame is five ticks.
pub fn open_title(
  saved: Str = "",
  address: Str = "/?sea=1",
  screen: Screen = :desktop,
) -> BrowserTab {
  tab = open_blank_tab()
  if screen == :phone { tab.add_touch_screen() }
  tab.resize(screen.width, screen.height)
  tab.set_frame_rate(4)
  if not saved.is_empty() { tab.store(:local, "month", saved) }
  tab.visit(address)
  tab
}

pub fn open_game() -> BrowserTab {
  tab = open_title()
  tab.click("Begin the month")
  tab
}

// Leaves the tab paused, or on its chart with the buttons ready. The page's clock stands still
// until the test waits.
pub fn carry_on_from(tries: Tries, screen: Screen = :small) -> BrowserTab {
  tab = open_title(saved: save_of(tries), screen: screen)
  press(tab, css("button.primary"), screen)
  if tries.current.is_over() { wait(1s) } else { press(tab, "Pause", screen) }
  tab
}

fn press(tab: BrowserTab, button: Str, screen: Screen) {
  if screen == :phone { tab.tap(button) } else { tab.click(button) }
}

// Another tab carries on from whatever is saved, and pauses.
pub fn open_paused_beside() -> BrowserTab {
  tab = open_title(screen: :small)
  tab.click(css("button.primary"))
  tab.click("Pause")
  tab
}

pub fn decline(tab: BrowserTab) {
  expect tab.is_visible("Replace the saved month?")
  tab.click("Cancel")
}

pub fn go_back(tab: BrowserTab, night: Int) {
  tab.click("Try a night again")
  tab.type("Night", "Night {night}")
  tab.click("Go back to night {night}")
}

pub fn start_over(tab: BrowserTab) {
  for button in ["Start over", "Go back"] { tab.click(button) }
}

// Plays from one tick to another, in frames of five ticks.
pub fn ring(tab: BrowserTab, from: Int, to: Int, rings: fn(Int) -> Bool) {
  var is_down = false
  for tick in from..to by 5 {
    if rings(tick) and not is_down { tab.key_down("space") }
    if is_down and not rings(tick) { tab.key_up("space") }
    is_down = rings(tick)
    wait(250ms)
  }

  if is_down { tab.key_up("space") }
}

// Plays on in the page's own save, which is quicker than the page, and carries on from there.
pub fn skip_to(tab: BrowserTab, until: Int, rings: fn(Int) -> Bool) {
  tab.click("Pause")
  var tries = saved_month(tab).replay_tries()
  play_try(edit tries, until, rings)
  tab.store(:local, "month", save_of(tries))
  tab.reload()
  tab.click(css("button.primary"))
}

// The page plays the last five ticks, and the chart's buttons then need a second.
pub fn come_home(tab: BrowserTab, rings: fn(Int) -> Bool) {
  skip_to(tab, 6715, rings)
  wait(1250ms)
}

pub fn tap_with(tab: BrowserTab, button: Str, finger: Int) {
  tab.finger_down(button, 10.0, 10.0, finger: finger)
  tab.finger_up(finger: finger)
}

pub fn saved_month(tab: BrowserTab) -> Recording {
  json.decode<Recording>(tab.stored(:local, "month") else panic("no month is saved"))
}

pub fn is_ringing(tab: BrowserTab) -> Bool { tab.name_of(css("#sea")).contains("ringing") }

// The sea's color at a depth, some hours from now. At 1280 pixels wide, an hour is 32 of them.
pub fn sea_color(tab: BrowserTab, hours: F64, meters: F64) -> TestColor {
  height = tab.bounding_box(css("#sea")).height
  tab.color_at(css("#sea"), 480.0 + 32.0 * hours, height * (0.16 + 0.84 * meters / 300.0))
}

// Whether the earlier try's line passes within a few meters of a point. The gold of the dots has
// more green than blue, and the blue has more green than red.
pub fn has_line_at(tab: BrowserTab, hours: F64, meters: F64) -> Bool {
  colors = List.filled_by(7, i => sea_color(tab, hours, meters + 0.5 * F64(i - 3)))
  colors.any(color => color.r > color.g + 15 and color.b > color.g + 15)
}

pub fn text_of(tab: BrowserTab, selector: Str) -> Text { tab.texts(css(selector)).join("|") }

pub fn figure(tab: BrowserTab, selector: Str) -> Int {
  text_of(tab, selector).replace(",", "").to_int() else panic("it isn't a number")
}

pub fn records(tab: BrowserTab) -> (Text, Text) {
  (text_of(tab, "#best"), text_of(tab, "#best-with-retries"))
}
