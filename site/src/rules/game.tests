import ./hinted { Whim, indulge }
import ./village { from_pieces }

const baker_and_widow = Pair { first: :baker, second: :widow }

test "at first the baker and the widow pass on a flight, and never meet" {
  var game = Game()
  expect game.forecast(baker_and_widow) is none
  game.run_until(30)
  expect game.beat(:baker).place == :flight(33, 44) and game.beat(:widow).place == :flight(33, 44)
  game.run_until(2000)
  expect game.times_met(baker_and_widow) == 0
}

// She sits down on tick 1 + 3 + 5 * 3 = 19, and he arrives on tick 1 + 3 + 9 * 2 = 22.
test "a bench keeps the widow until the baker comes" {
  var game = Game()
  expect game.rebuild(from_pieces([:bench(33)]))
  expect game.forecast(baker_and_widow) == 22
  game.run_until(21)
  expect game.times_met(baker_and_widow) == 0
  game.run_until(22)
  expect game.times_met(baker_and_widow) == 1
  game.run_until(10_000)
  expect game.times_met(baker_and_widow) > 1 and game.last_introduction == 22
}

// Until something is built, every day goes like the first.
test "that bench gives them a date whenever it's built" {
  tick = each(0..=ticks_per_day)
  var game = Game()
  game.run_until(tick)
  expect game.rebuild(from_pieces([:bench(33)]))
  date = game.forecast(baker_and_widow) else panic("they have no date")
  expect (date == 22) == (tick < 22)
}

test "rebuilding in the middle of a chat doesn't count it twice" {
  var game = Game()
  expect game.rebuild(from_pieces([:bench(33)]))
  game.run_until(23)
  expect game.rebuild(from_pieces([:bench(33), :bench(73)]))
  game.run_until(35)
  expect game.times_met(baker_and_widow) == 1
}

// On tick 30 both are on the flight up to Halfway, and she hasn't yet chosen her way on from there.
test "rebuilding leaves people in mid-stride, and they take the new way from the next landing" {
  var game = Game()
  game.run_until(30)
  before = game.snapshot().beats
  expect game.rebuild(from_pieces([:flight(55, 64)]))
  expect game.snapshot().beats == before
  game.run_until(46)
  expect game.beat(:widow) == Beat { leg: 0, place: :flight(44, 55), elapsed: 0 }
}

test "the last stone can be spent, but no more" {
  var game = Game()
  expect game.rebuild(from_pieces([:bench(33), :bench(44)]))
  expect game.stones_left() == 0
  expect not game.rebuild(from_pieces([:bench(33), :bench(44), :landing(15)]))
  expect game.village.built.size == 2
}

test "a newcomer only whims in once everyone has met, and brings stones" {
  var game = Game()
  game.welcome()
  expect game.residents() == [:baker, :widow]
  expect game.rebuild(from_pieces([:bench(33)]))
  game.run_until(22)
  game.welcome()
  game.welcome()
  expect game.residents() == [:baker, :widow, :fisherman]
  expect game.stones_left() == 8 and game.strangers().size == 2
}

expect [2, 3, 4, 5, 6, 7].map(population => allowance(population)) == [4, 10, 14, 19, 23, 28]

// Everyone has moved in, and has stairs for their round. The whims then disturb them in mid-stride.
fn crowded_game(whims: [Whim]) -> Game {
  built: List<Piece> = [
    :landing(11), :landing(15), :flight(0, 11), :flight(11, 22), :flight(4, 15), :flight(6, 15),
    :flight(15, 24), :flight(35, 44), :flight(53, 62), :bench(44),
  ]
  beats = Resident.all.map(who => rounds.at_home(who))
  snapshot = Snapshot { built, beats, meeting_counts: List.filled(21, Size(0)) }
  var game = snapshot.restored() else panic("the crowded game can't be restored")
  indulge(edit game, whims)
  game
}

test "after any rebuilding, a forecast is the next tick that brings two people together" (
  whims: [Whim; 6],
) {
  var game = crowded_game(whims)
  forecasts = game.pairs().map(pair => game.forecast(pair))
  var arrivals = Map<Pair, Int>()
  for _ in 0..600 {
    before = game.residents().map(who => game.beat(who).place)
    game.run_until(game.tick + 1)
    for pair in game.pairs() {
      place = game.beat(pair.first).place
      if place is not :landing(_) or place != game.beat(pair.second).place { continue }
      if before[Int(pair.first)] == place and before[Int(pair.second)] == place { continue }
      if not arrivals.has(pair) { arrivals[pair] = game.tick }
    }
  }

  for at, pair in game.pairs() {
    is_due = forecasts[at] is some(tick) and tick <= game.tick
    expect arrivals.get(pair) == (if is_due { forecasts[at] } else { none })
  }
}

test "a restored game has the same future as the one that was saved" (whims: [Whim; 6]) {
  game = crowded_game(whims)
  restored = game.snapshot().restored() else panic("the game can't be restored")
  expect restored.snapshot() == game.snapshot()
  for who in game.residents() {
    for tick in game.tick..game.tick + 1000 {
      expect restored.timetable(who).beat_at(tick) == game.timetable(who).beat_at(tick)
    }
  }
}

test "a save that spends too many stones, or has lost its friendships, isn't restored" {
  snapshot = Game().snapshot()
  expect Snapshot { ..snapshot, built: [:bench(22), :bench(33), :bench(44)] }.restored() is none
  expect Snapshot { ..snapshot, meeting_counts: [] }.restored() is none
}

test "whatever piece and places a save names, its game runs to the forecast meeting" (
  piece: Piece,
  beats: [Beat; 2],
) {
  snapshot = Snapshot { ..Game().snapshot(), built: [piece], beats }
  var game = snapshot.restored() else panic("one piece is never too dear")
  forecast = game.forecast(baker_and_widow)
  game.run_until(forecast else 500)
  expect game.times_met(baker_and_widow) == (if forecast is none { 0 } else { 1 })
}
