test "a size is added in its place, once" {
  var sizes = Sizes()
  sizes.add(8000)
  expect sizes.all == [5000, 8000, 10_000, 16_000, 24_000] and sizes.step_up() == 10_000
  expect sizes.add(8000) fails Refusal.already_there
  sizes.add(30_000)
  expect sizes.step_up() == 60_000
  expect sizes.add(1) fails Refusal.too_many
}

test "removing the chosen size chooses its neighbor, and the last one stays" {
  var sizes = Sizes()
  sizes.remove(10_000)
  expect sizes.chosen == 16_000
  for capacity in [16_000, 24_000, 5000] { sizes.remove(capacity) }
  expect sizes.all == [5000] and sizes.chosen == 5000
}
