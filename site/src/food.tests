const no_bloom = List.filled(30, Bloom(0))

test "shrimp eat only in their own layers, and no more than is there" {
  var food = Food { amounts: List.filled(30, 260_000_000) }
  eaten = food.graze(Swarm())
  expect eaten[25..] == [0, 100_000_000, 250_000_000, 260_000_000, 260_000_000]
  expect food.amounts[25..] == [260_000_000, 160_000_000, 10_000_000, 0, 0]
}

test "a bare pasture is half back in a day and whole in two, and the deep stays bare" {
  var food = Food { amounts: List.filled(30, 0) }
  for _ in 0..240 { food.regrow(no_bloom) }
  expect food.amounts[1] == 3_000_000_000
  for _ in 0..240 { food.regrow(no_bloom) }
  expect food == Food() and food.amounts[6..].sum() == 0
}

test "what a patch leaves withers away" {
  var food = Food()
  food.regrow(List.filled(30, Bloom(1000)))
  expect food.amounts[10] == 1000
  food.regrow(no_bloom)
  expect food.amounts[10] == 980
  for _ in 0..240 { food.regrow(no_bloom) }
  expect food == Food()
}

test "only the top sixty meters have a pasture" {
  expect Food().amounts[..6] == [4, 6, 6, 4, 2, 1].map(billions => billions * 1_000_000_000)
  expect Food().amounts[6..].all(amount => amount == 0)
}

test "a pasture that's within a mouthful of full settles at exactly full" {
  var amounts = Food().amounts
  amounts[1] += each(-1, 0, 1)
  var food = Food { amounts }
  food.regrow(no_bloom)
  expect food == Food()
}
