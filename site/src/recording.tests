fn after(seed: Seed, calls: [Call]) -> Month {
  var played = Month(seed)
  for call in calls { played.advance(call) }
  played
}

test "a save leads to every month that goes on from it, and to no other" (
  earlier: List<Call>,
  later: List<Call>,
) {
  saved = record(after(7, earlier))
  expect saved.leads_to(after(7, earlier + later))
  expect saved.leads_to(after(8, earlier + later)) == earlier.is_empty()
  expect saved.leads_to(after(7, later))
    == (earlier.size <= later.size and later[..earlier.size] == earlier)
}
