// The question "Replace the saved month?", and when the page asks it.
import json
import random
import test_tabs { BrowserTab, css, wait }
import ./helpers {
  by_the_clock, carry_on_from, come_home, decline, go_back, month_by_the_clock, open_game,
  open_paused_beside, open_title, played, save_of, saved_month, skip_to, slip_on_night_3,
  start_over, text_of,
}
import ./advice
import ./month { Month }
import ./recording { Recording }
import ./tries { Tries }

with test_tabs

type Place = title | pause | chart

// Every button that asks, as where it is and the clicks that lead to the question.
const askers: List<(Place, List<Text>)> = [
  (:title, ["Begin a new month"]),
  (:pause, ["Carry on"]),
  (:pause, ["Start over", "Go back"]),
  (:pause, ["Try a night again", "Go back to night 1"]),
  (:pause, ["Return to the earlier try"]),
  (:chart, ["Try a new sea"]),
  (:chart, ["Play this sea again"]),
]

const unplayed = `{"seed":1,"spells":[0],"is_over":false}`
const unfinished = `{"seed":1,"spells":[5],"is_over":false}`
const with_earlier_try = `{"seed":1,"spells":[5],"is_over":false,"retries":{"count":1,"earlier_spells":[9],"landings":[0]}}`
const starved = `{"seed":1,"spells":[6720],"is_over":true}`
const eaten = `{"seed":1,"spells":[0,1709],"is_over":true}`
const newer = `{"seed":7,"spells":[30,20],"is_over":false}`

fn open_at(place: Place, saved: Str) -> BrowserTab {
  tab = open_title(saved: saved, screen: :small)
  tab.set_frame_rate(1)
  match place {
    :title => {}
    :pause => for button in ["Carry on from night 1", "Pause"] { tab.click(button) }
    :chart => tab.click("See your last chart")
  }

  wait(1s)
  tab
}

fn asks_about(tab: BrowserTab, night: Int, sea: Int = 1) -> Bool {
  tab.is_visible("Replace the saved month?")
    and tab.is_visible("It has reached night {night} in sea {sea}, and will be lost.")
}

test "opening a friend's sea asks before it wipes the saved month" {
  set_time_limit(120s)
  earlier = `{"seed":7,"spells":[400,100],"is_over":false}`
  tab = open_title(saved: earlier)
  tab.visit("/?sea=42")
  tab.click("Begin a new month")
  expect tab.stored(:local, "month") == earlier
  expect tab.is_visible("It has reached night 3 in sea 7, and will be lost.")
  tab.click("Cancel")
  expect tab.stored(:local, "month") == earlier
  tab.click("Begin a new month")
  tab.click("Replace it")
  expect tab.stored(:local, "month") == `{"seed":42,"spells":[0],"is_over":false}`
}

test "the title asks even if the save is just what the month behind it has played" {
  set_time_limit(120s)

  // The first is 20 silent ticks, and the last is all that the title shows as it opens.
  var shown = Month(1)
  for _ in 0..each(20, 1, 100, 330) { shown.advance(advice.obedient_call(shown)) }
  earlier = save_of(Tries(shown))
  tab = open_title(saved: earlier)
  tab.click("Begin a new month")
  expect tab.is_visible("Replace the saved month?") and tab.stored(:local, "month") == earlier
}

test "the title asks before it wipes a finished chart" {
  tab = open_title(saved: starved)
  tab.click("Begin a new month")
  expect tab.is_visible("Your last chart will be lost.") and tab.is_focused("Cancel")
  tab.click("Cancel")
  tab.click("See your last chart")
  expect text_of(tab, "h1") == "The swarm scattered on night 18"
}

test "the title asks about an earlier try at tick 0, whether it was gone back from or handed on" {
  set_time_limit(180s)
  tab = carry_on_from(Tries(played(6720, _ => false)))
  if each(false, true) { go_back(tab, 1) } else { tab.click("Play this sea again") }
  tab.reload()
  before = tab.stored(:local, "month")
  tab.click("Begin a new month")
  expect tab.is_visible(
    "It has reached night 1 in sea 1, and will be lost. So will the earlier try."
  )
  decline(tab)
  expect tab.stored(:local, "month") == before
  for button in ["Carry on from night 1", "Pause"] { tab.click(button) }
  expect text_of(tab, "#earlier") == "It scattered on night 18, with 9,996,268 shrimp."
}

test "the title's main button doesn't wipe a save that the tab hasn't heard of" {
  set_time_limit(120s)
  (own, button) = each(
    ("", "Begin the month"),
    (unfinished, "Carry on from night 1"),
    (starved, "See your last chart"),
  )
  tab = open_at(:title, own)
  tab.store(:local, "month", newer, is_heard: false)
  tab.click(button)
  tab.hide()
  expect tab.stored(:local, "month") == newer
}

test "no button that asks wipes a save first, even one that the tab hasn't heard of" {
  set_time_limit(120s)
  (place, clicks) = askers[each(0..askers.size)]
  own = match place {
    :chart => starved
    :pause if clicks[0] == "Return to the earlier try" => with_earlier_try
    else => unfinished
  }

  // A tab that's frozen in the background isn't told of another's save.
  tab = open_at(place, own)
  tab.store(:local, "month", newer, is_heard: false)
  for button in clicks { tab.click(button) }
  expect asks_about(tab, 1, sea: 7)
  tab.hide()
  expect tab.stored(:local, "month") == newer
}

test "a tab that was left paused asks before it undoes another tab's play" {
  forgotten = open_game()
  wait(1s)
  forgotten.click("Pause")
  other = open_title()
  other.click("Carry on from night 1")
  wait(1s)
  other.click("Pause")

  forgotten.click("Carry on")
  forgotten.hide()
  forgotten.show()
  expect other.stored(:local, "month") == `{"seed":1,"spells":[40],"is_over":false}`
  forgotten.click("Replace it")
  wait(500ms)
  forgotten.click("Pause")
  expect other.stored(:local, "month") == `{"seed":1,"spells":[30],"is_over":false}`
}

test "another tab's retry is asked about, and declining leaves both tabs as they were" {
  set_time_limit(120s)
  first = carry_on_from(Tries(slip_on_night_3(730)))
  second = open_paused_beside()
  go_back(first, 3)
  first.click("Pause")
  firsts = first.stored(:local, "month")

  second.click("Carry on")
  decline(second)
  go_back(second, 2)
  decline(second)
  expect second.stored(:local, "month") == firsts and second.is_visible("Paused")
  expect text_of(second, "#alive") == "999,103,771" and text_of(second, "#lead") == ""

  // The first tab has every call of this retry, but not the retry itself.
  go_back(second, 2)
  second.click("Replace it")
  second.click("Pause")
  first.click("Carry on")
  decline(first)
  expect saved_month(first).replay().tick() == 240
}

test "another tab's starting over is asked about, even at tick 0, and even with the same earlier try" {
  set_time_limit(180s)
  var tries = Tries(slip_on_night_3(730))
  if each(false, true) {
    tries.start_over()
    tries.advance(:sink)
  }

  first = carry_on_from(tries)
  second = open_paused_beside()
  start_over(first)
  first.click("Pause")
  tries.start_over()

  // Declining isn't remembered as giving the save up.
  for _ in 0..2 {
    second.click("Carry on")
    decline(second)
    expect second.stored(:local, "month") == save_of(tries) and second.is_visible("Paused")
  }
}

test "no way on wipes another tab's retry, return or play unasked, even if it went unheard" {
  set_time_limit(180s)
  var here = Tries(slip_on_night_3(250))
  here.go_back(2)
  var there = copy here
  match each(0..4) {
    0 => there.go_back(1)
    1 => there.swap()
    2 => for _ in 0..2 { there.swap() }
    else => there.advance(:sink)
  }

  tab = carry_on_from(here)
  tab.store(:local, "month", save_of(there), is_heard: false)
  for (place, clicks) in askers {
    if place != :pause { continue }
    for button in clicks { tab.click(button) }
    decline(tab)
    expect tab.stored(:local, "month") == save_of(there) and text_of(tab, "#lead") == "Level"
  }
}

test "going back and returning don't ask about this tab's own play, even with no room to save" {
  set_time_limit(120s)
  is_full = each(false, true)
  tab = carry_on_from(Tries(slip_on_night_3(250)))
  go_back(tab, 2)
  tab.set_storage_full(is_full)
  for button in [
    "Pause", "Return to the earlier try", "Carry on", "Pause", "Try a night again",
    "Go back to night 1", "Pause", "Return to the earlier try", "Carry on",
  ] {
    tab.click(button)
    expect (button, tab.is_visible("Replace the saved month?")) == (button, false)
  }

  expect saved_month(tab).earlier?.retries == if is_full { 1 } else { 2 }
  tab.click("Pause")
  tab.store(:local, "month", `{"seed":7,"spells":[5],"is_over":false}`)
  tab.click("Return to the earlier try")
  decline(tab)
}

test "starting over doesn't ask about this tab's own play, even with no room to save" {
  set_time_limit(120s)
  tab = carry_on_from(Tries(slip_on_night_3(250)))
  tab.set_storage_full(each(false, true))
  for button in [
    "Start over", "Go back", "Pause", "Start over", "Go back", "Pause",
    "Return to the earlier try", "Carry on",
  ] {
    tab.click(button)
    expect (button, tab.is_visible("Replace the saved month?")) == (button, false)
  }

  expect text_of(tab, "#night") == "Night 2 of 28"
}

test "a save that was once given up is asked about if another tab saves it again" {
  set_time_limit(120s)

  // The player agrees to lose it, or it's the month on the screen. Neither way hands it on.
  (earlier, opener, starter) = each(
    (unfinished, "Begin a new month", "Replace it"),
    (`{"seed":1,"spells":[4123],"is_over":true}`, "See your last chart", "Try a new sea"),
  )
  tab = open_title(saved: earlier)
  tab.click(opener)
  wait(1s)
  for button in [starter, "Pause"] { tab.click(button) }

  tab.store(:local, "month", earlier)
  tab.click("Carry on")
  decline(tab)
}

fn on_night_4() -> Tries { Tries(month_by_the_clock(ticks: 730)) }

test "agreeing to lose night 4 doesn't lose the night 7 that another tab has saved since" {
  set_time_limit(180s)
  first = open_title(saved: save_of(on_night_4()), address: "/?sea=42")
  first.click("Begin a new month")
  expect asks_about(first, 4)

  second = open_title()
  second.click("Carry on from night 4")
  skip_to(second, 1445, by_the_clock)
  wait(250ms)
  second.click("Pause")
  second.close()

  first.click("Replace it")
  expect saved_month(first).replay().tick() == 1450
  expect asks_about(first, 7) and first.is_focused("Cancel")
  if each(false, true) {
    first.click("Replace it")
    expect first.stored(:local, "month") == `{"seed":42,"spells":[0],"is_over":false}`
  } else {
    first.click("Cancel")
    expect saved_month(first).replay().tick() == 1450 and first.is_visible("Carry on from night 7")
  }

  expect first.count(css("dialog")) == 0
}

test "agreeing to lose night 4 doesn't lose the chart that another tab has reached since" {
  set_time_limit(180s)
  first = carry_on_from(on_night_4())
  second = open_paused_beside()
  second.click("Carry on")
  wait(250ms)
  second.click("Pause")
  first.click("Carry on")
  expect asks_about(first, 4)

  second.click("Carry on")
  come_home(second, by_the_clock)
  first.click("Replace it")
  expect first.is_visible("Your last chart will be lost.")
  decline(first)
  expect first.is_visible("Paused")
  first.reload()
  expect first.is_visible("See your last chart")
}

// Each is in a sea and on a night of its own, so a question shows which it's about.
fn other_save(number: Int) -> Text {
  json.encode(Recording { seed: 10 + number, spells: [240 * number + 5], is_over: false })
}

test "whichever button asks, the save goes only if it's the one that was agreed to, or nothing is lost" {
  set_time_limit(180s)
  way = each(0..askers.size)
  (place, clicks) = askers[way]
  own = match place {
    :title => unplayed
    :pause => with_earlier_try
    :chart => eaten
  }

  tab = open_at(place, own)

  // Before each answer the save changes, often back to one that an earlier answer agreed to lose.
  var dice = random.new(way), stored = 0, is_asking = false
  tab.store(:local, "month", other_save(stored))
  for round in 0..=8 {
    if not is_asking {
      for button in clicks { tab.click(button) }
    }

    expect (round, asks_about(tab, stored + 1, sea: stored + 10)) == (round, true)
    if round == 8 { break }

    stored = (stored + 1 + dice.below(2)) % 3
    tab.store(:local, "month", other_save(stored), is_heard: dice.below(2) == 0)
    is_asking = dice.below(3) > 0
    tab.click(if is_asking { "Replace it" } else { "Cancel" })
    expect (round, tab.stored(:local, "month")) == (round, some(other_save(stored)))
  }

  // Agreeing is enough once the save has stayed as it was, or has become part of the month.
  if way % 2 == 0 { tab.store(:local, "month", own) }
  tab.click("Replace it")
  expect not tab.is_visible("Replace the saved month?")
  tab.hide()
  expect saved_month(tab).seed != stored + 10
}

test "a double click on \"Replace it\" doesn't agree to the second question too" {
  tab = open_title(saved: other_save(0))
  tab.click("Begin a new month")
  tab.store(:local, "month", other_save(1))
  tab.double_click("Replace it")
  expect asks_about(tab, 2, sea: 11) and tab.stored(:local, "month") == other_save(1)
}
