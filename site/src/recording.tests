fn after(seed: Seed, calls: [Call]) -> Month {
  var played = Month(seed)
  for call in calls { played.advance(call) }
  played
}

test "a save leads to every month that goes on from it, and to no other" (
  earlier: List<Call>,
  later: List<Call>,
) {
  saved = record(after(7, earlier))
  expect saved.leads_to(after(7, earlier + later))
  expect saved.leads_to(after(8, earlier + later)) == earlier.is_empty()
  expect saved.leads_to(after(7, later))
    == (earlier.size <= later.size and later[..earlier.size] == earlier)
}

type Step = play(call: Call, ticks: u8) | go_back(choice: u8) | swap | start_over

// Returns whether it was a retry, a return or a handing on. One that the page wouldn't offer is
// skipped.
fn take_step(edit played: Tries, step: Step) -> Bool {
  nights = played.current.tick().ceil_div(240)
  match step {
    :play(call, ticks) => {
      for _ in 0..ticks { played.advance(call) }
      return false
    }
    :go_back(choice) if played.can_go_back() => played.go_back(Int(choice) % nights + 1)
    :swap if played.earlier is not none => played.swap()
    :start_over => played.start_over()
    else => return false
  }

  played.earlier is not none
}

test "both tries and the count read back from their JSON" (seed: Seed, steps: [Step; 12]) {
  var played = Tries(Month(seed))
  for step in steps { _ = take_step(edit played, step) }
  expect json.decode<Recording>(json.encode(record_tries(played))).replay_tries() == played
}

test "a month has its own save as it plays on, but lacks any landing made elsewhere" (
  shared: [Step; 8],
  elsewhere: [Step; 3],
  later: List<Call>,
) {
  var here = Tries(Month(7))
  for step in shared { _ = take_step(edit here, step) }
  var there = copy here, has_landed = false
  own = record_tries(here)
  for step in elsewhere {
    if take_step(edit there, step) { has_landed = true }
  }

  expect record_tries(there).is_part_of(here) == (there == here)
  for call in later { here.advance(call) }
  expect own.is_part_of(here)
  expect not (has_landed and record_tries(there).is_part_of(here))
}

test "a retry elsewhere isn't mistaken for this month's own, though it kept the same try" {
  // The other went back to another night, or to the same night in another sea.
  (seed, night) = each((7, 1), (8, 2))
  var here = Tries(after(7, List.filled(300, Call.sink)))
  var there = Tries(after(seed, List.filled(300, Call.sink)))
  here.go_back(2)
  there.go_back(night)
  expect not record_tries(there).is_part_of(here)
}

test "a save from before retries has none, and is part of a month that has kept it as a try" {
  old_save = json.decode<Recording>(`{"seed":7,"spells":[200,100],"is_over":false}`)
  var played = old_save.replay_tries()
  expect played == Tries(old_save.replay())
  played.go_back(1)
  expect old_save.is_part_of(played)
}

test "starting over elsewhere isn't mistaken for this month's opening, though it kept the same try" {
  var here = Tries(after(7, List.filled(300, Call.sink)))
  here.start_over()
  here.advance(:sink)
  var there = copy here
  there.start_over()
  expect there.earlier == here.earlier and not record_tries(there).is_part_of(here)
}

test "a save from before handing on opens with its retry, and is saved again just as it was" {
  text = `{"seed":7,"spells":[240,5],"is_over":false,"retries":{"count":1,"earlier_spells":[200,100],"landings":[240]}}`
  played = json.decode<Recording>(text).replay_tries()
  expect (played.current.tick(), played.earlier?.tick(), played.retries) == (245, some(300), 1)
  expect json.encode(record_tries(played)) == text
}

test "a try is at risk only on a chart that was reached by returning from it, even after a reload" (
  steps: [(Step, Bool); 6],
) {
  // A swarm that's always called up scatters within eight nights.
  var played = Tries(Month(1)), has_left_a_try = false
  for (step, plays_to_the_end) in steps {
    (was_over, tick) = (played.current.is_over(), played.current.tick())
    if take_step(edit played, step) {
      has_left_a_try = step is :swap and played.current.is_over() and not was_over and tick > 0
    }

    while plays_to_the_end and not played.current.is_over() { played.advance(:rise) }
    expect (played.try_at_risk(false) is not none) == has_left_a_try
  }

  reloaded = json.decode<Recording>(json.encode(record_tries(played))).replay_tries()
  expect (reloaded.try_at_risk(false) is not none) == has_left_a_try
}

test "any save that opens can be played on, and is then saved as one that opens" (
  saved: Recording,
  steps: [Step; 4],
) {
  var played = json.decode<Recording>(json.encode(saved)).replay_tries()
  for step in steps { _ = take_step(edit played, step) }
  expect json.decode<Recording>(json.encode(record_tries(played))).replay_tries() == played
}
