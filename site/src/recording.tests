import ./helpers { calls_of, play_try, played, played_with }

test "a replay is the month that was recorded" (seed: Seed, calls: List<Call>) {
  month = played_with(calls, seed: seed)
  expect record(month).replay() == month
}

test "a month that begins with a call has an empty first silence" {
  month = played_with([:rise, :rise, :sink], seed: 7)
  expect record(month) == Recording { seed: 7, spells: [0, 2, 1], is_over: false }
}

test "a long month reads back from its JSON, even if it has ended early" (
  seed: Seed,
  spells: [u8; 40],
) {
  month = played_with(calls_of(spells), seed: seed)
  expect json.decode<Recording>(json.encode(record(month))).replay() == month
}

test "a replay stops where the swarm scatters, however much more was saved" {
  month = Recording { seed: 1, spells: [6720, 6720, 0, 5], is_over: false }.replay()
  expect month.has_scattered() and month.sea.hunted == 0
  expect record(month) == Recording { seed: 1, spells: [month.tick()], is_over: true }
}

expect Recording { seed: 7, spells: [], is_over: false }.replay() == Month(7)

test "a save names the night that it carries on from" {
  (ticks, night) = each((39, 1), (40, 2), (6520, 28))
  expect Recording { seed: 1, spells: [200, ticks], is_over: false }.night() == night
}

test "a save leads to every month that goes on from it, and to no other" (
  earlier: List<Call>,
  later: List<Call>,
) {
  saved = record(played_with(earlier, seed: 7))
  expect saved.leads_to(played_with(earlier + later, seed: 7))
  expect saved.leads_to(played_with(earlier + later, seed: 8)) == earlier.is_empty()
  expect saved.leads_to(played_with(later, seed: 7))
    == (earlier.size <= later.size and later[..earlier.size] == earlier)
}

type Step = play(call: Call, ticks: u8) | go_back(choice: u8) | swap | start_over

// Returns whether it was a retry, a return or a handing on. One that the page wouldn't offer is
// skipped.
fn take_step(edit tries: Tries, step: Step) -> Bool {
  nights = tries.current.tick().ceil_div(240)
  match step {
    :play(call, ticks) => {
      play_try(edit tries, tries.current.tick() + ticks, _ => call == :rise)
      return false
    }
    :go_back(choice) if tries.can_go_back() => tries.go_back(Int(choice) % nights + 1)
    :swap if tries.earlier is not none => tries.swap()
    :start_over => tries.start_over()
    else => return false
  }

  tries.earlier is not none
}

test "both tries and the count read back from their JSON" (seed: Seed, steps: [Step; 12]) {
  var tries = Tries(Month(seed))
  for step in steps { _ = take_step(edit tries, step) }
  expect json.decode<Recording>(json.encode(record_tries(tries))).replay_tries() == tries
}

test "a month has its own save as it plays on, but lacks any landing made elsewhere" (
  shared: [Step; 8],
  elsewhere: [Step; 3],
  later: List<Call>,
) {
  var here = Tries(Month(7))
  for step in shared { _ = take_step(edit here, step) }
  var there = copy here, has_landed = false
  own = record_tries(here)
  for step in elsewhere {
    if take_step(edit there, step) { has_landed = true }
  }

  expect record_tries(there).is_part_of(here) == (there == here)
  for call in later { here.advance(call) }
  expect own.is_part_of(here)
  expect not (has_landed and record_tries(there).is_part_of(here))
}

test "a retry elsewhere isn't mistaken for this month's own, though it kept the same try" {
  // The other went back to another night, or to the same night in another sea.
  (seed, night) = each((7, 1), (8, 2))
  var here = Tries(played(300, _ => false, seed: 7))
  var there = Tries(played(300, _ => false, seed: seed))
  here.go_back(2)
  there.go_back(night)
  expect not record_tries(there).is_part_of(here)
}

test "a save from before retries has none, and is part of a month that has kept it as a try" {
  old_save = json.decode<Recording>(`{"seed":7,"spells":[200,100],"is_over":false}`)
  var tries = old_save.replay_tries()
  expect tries == Tries(old_save.replay())
  tries.go_back(1)
  expect old_save.is_part_of(tries)
}

test "starting over elsewhere isn't mistaken for this month's opening, though it kept the same try" {
  var here = Tries(played(300, _ => false, seed: 7))
  here.start_over()
  here.advance(:sink)
  var there = copy here
  there.start_over()
  expect there.earlier == here.earlier and not record_tries(there).is_part_of(here)
}

test "a save from before handing on opens with its retry, and is saved again just as it was" {
  text = `{"seed":7,"spells":[240,5],"is_over":false,"retries":{"count":1,"earlier_spells":[200,100],"landings":[240]}}`
  tries = json.decode<Recording>(text).replay_tries()
  expect (tries.current.tick(), tries.earlier?.tick(), tries.history.retries) == (245, some(300), 1)
  expect json.encode(record_tries(tries)) == text
}

test "a try is at risk only on a chart that was reached by returning from it, even after a reload" (
  steps: [(Step, Bool); 6],
) {
  // A swarm that's always called up scatters within eight nights.
  var tries = Tries(Month(1)), has_left_a_try = false
  for (step, plays_to_the_end) in steps {
    (was_over, tick) = (tries.current.is_over(), tries.current.tick())
    if take_step(edit tries, step) {
      has_left_a_try = step is :swap and tries.current.is_over() and not was_over and tick > 0
    }

    if plays_to_the_end { play_try(edit tries, 6720, _ => true) }
    expect (tries.try_at_risk(false) is not none) == has_left_a_try
  }

  reloaded = json.decode<Recording>(json.encode(record_tries(tries))).replay_tries()
  expect (reloaded.try_at_risk(false) is not none) == has_left_a_try
}

test "any save that opens can be played on, and is then saved as one that opens" (
  saved: Recording,
  steps: [Step; 4],
) {
  var tries = json.decode<Recording>(json.encode(saved)).replay_tries()
  for step in steps { _ = take_step(edit tries, step) }
  expect json.decode<Recording>(json.encode(record_tries(tries))).replay_tries() == tries
}
