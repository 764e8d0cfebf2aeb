fn after(calls: [Call]) -> Swarm {
  var swarm = Swarm(), signal = Signal()
  for call in calls {
    signal.relay(call)
    swarm.swim(signal)
  }

  swarm
}

test "the swarm doesn't stir until the call has come down to it" {
  expect after(List.filled(20, Call.rise)).middle() >= 27
  expect after(List.filled(40, Call.rise)).middle() < 24
}

test "a long call brings everyone to the top, and silence takes them down again" {
  rising = List.filled(200, Call.rise)
  expect after(rising).counts[..5].sum() > 990_000_000
  expect after(rising).counts[15..].sum() == 0
  expect after(rising + List.filled(200, Call.sink)).counts[..15].sum() == 0
}

test "no way of calling loses or makes a shrimp" (calls: List<Call>) {
  expect after(calls).counts.sum() == 1_000_000_000
}

test "a shrimp swims one layer in a tick at most" {
  var swarm = Swarm { counts: List.filled_by(30, layer => if layer == 10 { 100 } else { 0 }) }
  swarm.swim(Signal())
  expect swarm.counts[9..12] == [7, 37, 56]
}

test "a call changes nothing until the very tick that it reaches the shrimp" {
  depth = each(1..30)
  start = Swarm { counts: List.filled_by(30, layer => if layer == depth { 1000 } else { 0 }) }
  var uncalled = copy start, signal = Signal()
  uncalled.swim(signal)
  for reached in 0..=depth {
    signal.relay(:rise)
    var called = copy start
    called.swim(signal)
    expect (called == uncalled) == (reached < depth)
  }
}

test "stragglers hurry without straying, leaders dawdle, and all slow down near the surface" {
  expect swimmers(100, 20, :rise, 10) == (90, 0) and swimmers(100, 10, :sink, 20) == (0, 90)
  expect swimmers(100, 14, :rise, 10) == (80, 0) and swimmers(100, 13, :rise, 10) == (74, 7)
  expect swimmers(100, 10, :rise, 20) == (15, 7) and swimmers(100, 20, :sink, 10) == (7, 15)
  expect [0, 1, 2, 3].map(layer => swimmers(100, layer, :rise, layer).0) == [0, 4, 16, 36]
}
