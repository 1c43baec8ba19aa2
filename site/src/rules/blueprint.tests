import ./game { allowance }
import ./meetings { next_meeting }
import ./residents { pairs_among }
import ./rounds
import ./timetable { Timetable }
import ./village { all_pieces, from_pieces }

// Everyone settles into the same round after a rebuilding, wherever it found them. So all that can
// differ from game to game is how far one round lags behind the other.
test "in each blueprint, every pair meets however their rounds are staggered" {
  set_time_limit(120s)
  population = each(2..=7)
  standing = from_pieces(pieces(population))
  expect standing.built == pieces(population) and standing.cost() <= allowance(population)
  for pair in pairs_among(population) {
    one = rounds.timetable_for(standing, pair.first, 0, rounds.at_home(pair.first))
    other = rounds.timetable_for(standing, pair.second, 0, rounds.at_home(pair.second))
    for lag in 0..other.round.size {
      lagging = Timetable { ..other, since: lag }
      expect next_meeting(one, lagging, lagging.settled_at()) is not none
    }
  }
}

test "any village can be turned into any blueprint" (picks: [u8; 60]) {
  standing = from_pieces(picks.map(pick => all_pieces[Int(pick) % all_pieces.size]))
  for population in 2..=7 {
    rebuilt = plans.finished(standing, jobs_from(standing, population)).found()
      else panic("a job can't be done")
    expect all_pieces.all(piece => rebuilt.built.has(piece) == pieces(population).has(piece))
  }
}
