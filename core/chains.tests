test "each thread is placed behind the end of its chain" {
  chains = find([2, none, 1, 2, none])
  expect chains.cycles.is_empty()
  expect chains.places.map(place => place.end)
    == [:thread(1), :thread(1), :thread(1), :thread(1), :thread(4)]
  expect chains.places.map(place => place.distance) == [2, 0, 1, 2, 0]
}

test "a cycle leaves out the threads that only lead into it" {
  chains = find([1, 2, 3, 2, 4, 0])
  expect chains.cycles == [[2, 3], [4]]
  expect chains.places.map(place => place.end)
    == [:cycle(0), :cycle(0), :cycle(0), :cycle(0), :cycle(1), :cycle(0)]
  expect chains.places.map(place => place.distance) == [2, 1, 0, 0, 0, 3]
}

test "a very long cycle is found" {
  size = 200_000
  chains = find(List<Size?>.filled_by(size, at => (at + 1) % size))
  expect chains.cycles.map(cycle => cycle.size) == [size]
}
