fn climb(from: Site, to: Site, steps: Steps) -> Climb { Climb { from, to, steps } }

test "three short flights beat one long one" {
  short = [climb(1, 2, 3), climb(2, 3, 3), climb(3, 4, 3)]
  expect fewest_steps([climb(1, 4, 10)] + short, [1], [4]) == Route { start: 1, climbs: short }
}

test "the nearest pair of doors is used" {
  stairs = [climb(1, 3, 9), climb(1, 4, 8), climb(2, 3, 7), climb(2, 4, 6)]
  expect fewest_steps(stairs, [1, 2], [3, 4]) == Route { start: 2, climbs: [climb(2, 4, 6)] }
}

test "a tie between doors goes to the one that's listed first" {
  stairs = [climb(1, 3, 7), climb(2, 3, 7)]
  expect fewest_steps(stairs, [1, 2], [3])?.start == 1
  expect fewest_steps(stairs, [2, 1], [3])?.start == 2
}

test "two doors on one landing need no steps" {
  expect fewest_steps([climb(1, 2, 5)], [1, 2], [2]) == Route { start: 2, climbs: [] }
}

test "there's no route across a gap" {
  expect fewest_steps([climb(1, 2, 5), climb(2, 1, 5), climb(3, 4, 5)], [1], [4]) is none
}
