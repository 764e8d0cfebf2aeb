// A billion shrimp are drawn as a few that stand for the rest. These work out where each one goes.
import ./swarm { billion }
import ./water { layer_meters }

pub const thread_count = 50
pub const shrimp_per_thread = billion / thread_count

// Cuts the swarm into equal shares from the top down, and gives the middle of each in meters.
pub fn depths(counts: [Int], shares: Int) -> List<F64> {
  share_size = F64(counts.sum()) / F64(shares)
  var found = List<F64>(), above = 0.0
  for layer, count in counts {
    while found.size < shares and count > 0 {
      into_layer = ((F64(found.size) + 0.5) * share_size - above) / F64(count)
      if into_layer >= 1.0 { break }
      found.push((F64(layer) + into_layer) * F64(layer_meters))
    }

    above += F64(count)
  }

  found
}

// Threads go out one by one as shrimp die. Stepping by 31 spreads the gaps evenly through the
// swarm.
pub fn is_alight(thread: Int, alive: Int) -> Bool {
  alive >= (thread * 31 % thread_count) * shrimp_per_thread + shrimp_per_thread / 2
}

expect depths([0, 100, 0, 100], 4) == [12.5, 17.5, 32.5, 37.5]
expect depths([0, 0], 4) == []

test "there's a thread for every 20 million shrimp, to the nearest" (alive: swarm.Count) {
  alight = List.filled_by(thread_count, thread => is_alight(thread, alive))
  expect alight.count(it => it) == (alive + 10_000_000) / 20_000_000
}
