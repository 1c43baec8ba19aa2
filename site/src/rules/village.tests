test "a flight needs a landing at each end" {
  expect Village().adding(:flight(6, 15)) is none
  expect from_pieces([:landing(15), :flight(6, 15)]).has(:flight(6, 15))
}

test "a bench or a door needs a landing" {
  expect Village().adding(:bench(42)) is none
  expect Village().adding(:door(:market, 42)) is none
  expect from_pieces([:landing(42), :door(:market, 42)]).doors(:market) == [31, 42]
}

test "nothing is built twice, or where the hill has no room" {
  village = from_pieces([:bench(33), :bench(33), :flight(22, 33), :landing(77), :flight(22, 44)])
  expect village.built == [:bench(33)]
  expect village.adding(:door(:mill, 33)) is none
}

test "a landing takes down what stands on it, and nothing else" {
  village =
    from_pieces([:landing(15), :flight(6, 15), :bench(15), :door(:post_office, 15), :bench(6)])
  expect village.cost() == 1 + 2 + 2 + 3 + 2
  expect village.removing(:landing(15)).built == [:bench(6)]
  expect village.removing(:bench(15)).built.size == 4
}

test "the old stairs can't be taken down" {
  village = from_pieces([:bench(33)])
  expect village.removing(:flight(22, 33)).has(:flight(22, 33))
  expect village.removing(:landing(33)) == village
}

test "a flight can be taken both ways" {
  stairs = from_pieces([:flight(22, 31)]).stairs()
  expect stairs.size == 2 * 13
  expect stairs.has(Climb { from: 22, to: 31, steps: 7 })
  expect stairs.has(Climb { from: 31, to: 22, steps: 7 })
}
