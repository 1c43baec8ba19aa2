import ./village { from_pieces }

const baker_and_widow = Pair { first: :baker, second: :widow }

test "at first the baker and the widow pass on a flight, and never meet" {
  var game = Game()
  expect game.forecast(baker_and_widow) is none
  game.run_until(30)
  expect game.beat(:baker).place == :flight(33, 44) and game.beat(:widow).place == :flight(33, 44)
  game.run_until(2000)
  expect game.times_met(baker_and_widow) == 0
}

// She sits down on tick 1 + 3 + 5 * 3 = 19, and he arrives on tick 1 + 3 + 9 * 2 = 22.
test "a bench keeps the widow until the baker comes" {
  var game = Game()
  expect game.rebuild(from_pieces([:bench(33)]))
  expect game.forecast(baker_and_widow) == 22
  game.run_until(21)
  expect game.times_met(baker_and_widow) == 0
  game.run_until(22)
  expect game.times_met(baker_and_widow) == 1
  game.run_until(10_000)
  expect game.times_met(baker_and_widow) > 1 and game.last_introduction == 22
}

test "rebuilding in the middle of a chat doesn't count it twice" {
  var game = Game()
  expect game.rebuild(from_pieces([:bench(33)]))
  game.run_until(23)
  expect game.rebuild(from_pieces([:bench(33), :bench(73)]))
  game.run_until(35)
  expect game.times_met(baker_and_widow) == 1
}

test "the last stone can be spent, but no more" {
  var game = Game()
  expect game.rebuild(from_pieces([:bench(33), :bench(44)]))
  expect game.stones_left() == 0
  expect not game.rebuild(from_pieces([:bench(33), :bench(44), :landing(15)]))
  expect game.village.built.size == 2
}

test "a newcomer only moves in once everyone has met, and brings stones" {
  var game = Game()
  game.welcome()
  expect game.residents() == [:baker, :widow]
  expect game.rebuild(from_pieces([:bench(33)]))
  game.run_until(22)
  game.welcome()
  game.welcome()
  expect game.residents() == [:baker, :widow, :fisherman]
  expect game.stones_left() == 8 and game.strangers().size == 2
}
