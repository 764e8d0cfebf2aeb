// Sums up a month, night by night and as a whole.
import fields
import ./calendar { Night, night_of, noon_before }
import ./hunger
import ./month { Month }
import ./sky

pub data Entry { night: Int, moon: Text, hunted: Int, starved: Int, alive: Int, bellies: Int }
pub Entry is fields.Fields

pub fn entries(month: Month) -> List<Entry> {
  claim result.size == max(month.tick().ceil_div(240), 1)

  // Each night's losses lead from one night's survivors to the next's, beginning with the billion
  // and ending with those that are alive now.
  claim every i, row in result {
    before = if i == 0 { 1_000_000_000 } else { result[i - 1].alive }
    row.night == i + 1 and row.alive == before - row.hunted - row.starved
  }

  claim result[result.size - 1].alive == month.sea.swarm.counts.sum()

  // A night's losses are those from its noon to the next, each under its own cause.
  claim every i, row in result {
    (first, last) = (month.soundings[240 * i], month.soundings[min(240 * i + 240, month.tick())])
    row.hunted == last.hunted - first.hunted and row.starved == last.starved - first.starved
  }

  List.filled_by(nights_played(month), i => entry(month, i + 1))
}

// Noon's sounding closes the night before it.
fn nights_played(month: Month) -> Night { night_of(month.tick() - 1) }

fn entry(month: Month, night: Night) -> Entry {
  first = month.at(noon_before(night))
  last = month.at(min(noon_before(night + 1), month.tick()))
  Entry {
    night,
    moon: sky.moon_name(night),
    hunted: last.hunted - first.hunted,
    starved: last.starved - first.starved,
    alive: last.alive,
    bellies: hunger.percent_full(last.belly),
  }
}

pub fn headline(month: Month, retries: Int) -> Text {
  outcome = if month.has_scattered() {
    "The swarm scattered on night {nights_played(month)}"
  } else {
    "{month.alive().with_commas()} came home"
  }

  if retries == 0 { outcome } else { "{outcome} with {retries.with_noun("retry", "retries")}" }
}

pub fn verdict(month: Month) -> Text {
  lesson = if month.sea.hunted + month.sea.starved == 0 {
    "Not one was lost."
  } else if month.sea.hunted >= month.sea.starved {
    "Hunters took the most. Let go sooner, and hover below the moonlight."
  } else {
    "Hunger took the most. Ring in pulses to linger in the deep patches."
  }

  "{praise(month.alive() / 1_000_000)} {lesson}"
}

table praise(millions: Int) -> Str {
  900..=1000 => "A feast, and hardly an empty chair."
  700..=899  => "A fine month of suppers."
  400..=699  => "There’s still a crowd at the table."
  10..=399   => "A hard month, but the swarm lives on."
  else       => "Too few were left to keep together."
}

// A count to the nearest million, for a label.
pub fn in_millions(count: Int) -> Text { "{((count + 500_000) / 1_000_000).with_commas()} M" }
