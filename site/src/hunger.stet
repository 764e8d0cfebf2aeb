// The swarm shares what it eats, so one number says how well fed every shrimp is.
import ./calendar { ticks_per_day }
import ./swarm { Count }

// Reserves are in thousandths of a mouthful for each shrimp.
const burn_per_tick = 150
pub const full_belly = 3 * ticks_per_day * burn_per_tick

// Below this shrimp begin to die, and they die faster as the belly empties.
pub const starving_below = full_belly / 5
const worst_deaths_per_million = 1200

pub type Belly = Int where 0 <= it <= full_belly

pub fn digest(belly: Belly, mouthfuls: Count, population: Count) -> Belly {
  // A belly empties without food, never faster than it burns, and fills when everyone eats.
  claim if mouthfuls == 0 { result == max(belly - burn_per_tick, 0) }
  claim result >= belly - burn_per_tick
  claim if mouthfuls >= population > 0 { result > belly or result == full_belly }

  share = if population == 0 { 0 } else { mouthfuls * 1000 / population }
  (belly + share - burn_per_tick).clamp(0, full_belly)
}

// How many of `count` shrimp starve in a tick.
pub fn starved_of(count: Count, belly: Belly) -> Int {
  claim 0 <= result <= count
  claim (result > 0) == (count > 0 and 5 * belly < full_belly)

  // Hunger is slow: even on an empty belly, it takes 12 in 10,000 at most, rounded up.
  claim 10_000 * (result - 1) < 12 * count

  if belly >= starving_below { return 0 }

  // Just under the line, the rate would round down to nothing.
  per_million = max(worst_deaths_per_million * (starving_below - belly) / starving_below, 1)
  (count * per_million).ceil_div(1_000_000)
}

pub fn percent_full(belly: Belly) -> Int { belly * 100 / full_belly }

expect digest(1000, 50, 100) == 1350
expect digest(100, 0, 100) == 0 and digest(100, 0, 0) == 0
expect digest(full_belly, 100, 100) == full_belly
expect starved_of(1_000_000, 0) == 1200 and starved_of(1_000_000, starving_below / 2) == 600
expect starved_of(1, 21_583) == 1 and starved_of(1, 21_599) == 1 and starved_of(1, 21_600) == 0
