// Sums up a month, night by night and as a whole.
import fields
import ./calendar { Night, night_of, noon_before, ticks_per_hour }
import ./hunger
import ./month { Month }
import ./sky

pub data Entry { night: Int, moon: Text, hunted: Int, starved: Int, alive: Int, bellies: Int }
pub Entry is fields.Fields

pub fn entries(month: Month) -> List<Entry> {
  claim result.size == max(month.tick().ceil_div(240), 1)

  // Each night's losses lead from one night's survivors to the next's, beginning with the billion
  // and ending with those that are alive now.
  claim every i, row in result {
    before = if i == 0 { 1_000_000_000 } else { result[i - 1].alive }
    row.night == i + 1 and row.alive == before - row.hunted - row.starved
  }

  claim result[result.size - 1].alive == month.sea.swarm.counts.sum()

  // A night's losses are those from its noon to the next, each under its own cause.
  claim every i, row in result {
    (first, last) = (month.soundings[240 * i], month.soundings[min(240 * i + 240, month.tick())])
    row.hunted == last.hunted - first.hunted and row.starved == last.starved - first.starved
  }

  List.filled_by(nights_played(month), i => entry(month, i + 1))
}

// Noon's sounding closes the night before it.
fn nights_played(month: Month) -> Night { night_of(month.tick() - 1) }

fn entry(month: Month, night: Night) -> Entry {
  first = month.at(noon_before(night))
  last = month.at(min(noon_before(night + 1), month.tick()))
  Entry {
    night,
    moon: sky.moon_name(night),
    hunted: last.hunted - first.hunted,
    starved: last.starved - first.starved,
    alive: last.alive,
    bellies: hunger.percent_full(last.belly),
  }
}

// A night that can be tried again. The shrimp and the bellies are those of its opening noon.
pub data Offer { key night: Night, moon: Text, alive: Int, bellies: Int, lost: Int }

pub fn offers(month: Month) -> List<Offer> {
  // There's one for each night that has had a tick.
  claim result.size == month.tick().ceil_div(240)
  claim every i, offered in result {
    (first, last) = (month.soundings[240 * i], month.soundings[min(240 * i + 240, month.tick())])
    offered.night == i + 1
      and offered.alive == first.alive
      and offered.bellies == first.belly * 100 / hunger.full_belly
      and offered.lost == first.alive - last.alive
  }

  if month.tick() == 0 { return [] }
  List.filled_by(nights_played(month), i => offer(month, i + 1))
}

fn offer(month: Month, night: Night) -> Offer {
  (opening, row) = (month.at(noon_before(night)), entry(month, night))
  bellies = hunger.percent_full(opening.belly)
  Offer { night, moon: row.moon, alive: opening.alive, bellies, lost: row.hunted + row.starved }
}

spec fn lost_on(month: Month, night: Int) -> Int {
  month.at(240 * night - 240).alive - month.at(min(240 * night, month.tick())).alive
}

pub fn suggested_night(month: Month) -> Night {
  require month.tick() > 0

  // It's one that's offered.
  claim 240 * (result - 1) < month.tick()

  // In a pause it's the night of six hours ago, and on the chart the first of those that lost most.
  claim if not month.is_over() { result == max(month.tick() - 60, 0) / 240 + 1 }
  claim if month.is_over() {
    every night in 1..=month.tick().ceil_div(240) {
      lost_on(month, night) < lost_on(month, result)
        or (lost_on(month, night) == lost_on(month, result) and night >= result)
    }
  }

  if not month.is_over() { return night_of(month.tick() - 6 * ticks_per_hour) }
  worst = offers(month).min_by(it => (-it.lost, it.night)) else panic("a night has had a tick")
  worst.night
}

pub fn headline(month: Month, retries: Int) -> Text {
  outcome = if month.has_scattered() {
    "The swarm scattered on night {nights_played(month)}"
  } else {
    "{month.alive().with_commas()} came home"
  }

  if retries == 0 { outcome } else { "{outcome} with {retries.with_noun("retry", "retries")}" }
}

pub fn stopping_place(month: Month) -> Text {
  place = if month.has_scattered() {
    "It scattered on night {nights_played(month)}"
  } else if month.is_over() {
    "It came home after night {nights_played(month)}"
  } else {
    "It stopped on night {night_of(month.tick())} at {calendar.hour_of(month.tick()).zero_pad(2)}:00"
  }

  "{place}, with {month.alive().with_commas()} shrimp."
}

pub fn verdict(month: Month) -> Text {
  lesson = if month.sea.hunted + month.sea.starved == 0 {
    "Not one was lost."
  } else if month.sea.hunted >= month.sea.starved {
    "Hunters took the most. Let go sooner, and hover below the moonlight."
  } else {
    "Hunger took the most. Ring in pulses to linger in the deep patches."
  }

  "{praise(month.alive() / 1_000_000)} {lesson}"
}

table praise(millions: Int) -> Str {
  900..=1000 => "A feast, and hardly an empty chair."
  700..=899  => "A fine month of suppers."
  400..=699  => "There’s still a crowd at the table."
  10..=399   => "A hard month, but the swarm lives on."
  else       => "Too few were left to keep together."
}

// A count to the nearest million, for a label.
pub fn in_millions(count: Int) -> Text { "{((count + 500_000) / 1_000_000).with_commas()} M" }
