// A sea in which every layer has heard the call, and the swarm has eaten the top bare.
fn at_the_surface() -> Sea {
  var sea = Sea()
  for _ in 0..120 { _ = sea.advance(:rise, 0, List.filled(30, Bloom(0))) }
  sea
}

test "the first tick, worked out by hand" {
  var sea = Sea()
  events = sea.advance(:rise, 1000, List.filled(30, Bloom(200_000_000)))

  // Of 100, 250, 350 and 300 million, 36%, 16%, 4% and none sink, and 7% of each stray upward.
  expect sea.swarm.counts[25..] == [7_000_000, 74_500_000, 253_000_000, 372_500_000, 293_000_000]
  expect events.eaten[25..] == [7_000_000, 74_500_000, 200_000_000, 200_000_000, 200_000_000]
  expect sea.food.amounts[24..] == [200_000_000, 193_000_000, 125_500_000, 0, 0, 0]
  expect sea.belly == 54_000 + 681 - 150
  expect sea.hunted == 0 and sea.starved == 0
}

test "hunters stop at the edge of the light, even in the middle of the swarm" {
  (surface_light, lit_layers) = each((199, 0), (200, 1), (279, 2), (280, 3))
  var sea = at_the_surface()
  events = sea.advance(:rise, surface_light, List.filled(30, Bloom(0)))
  expect sea.swarm.counts[lit_layers] > 0
  for layer in 0..30 { expect (events.caught[layer] > 0) == (layer < lit_layers) }
}
