import ./hinted { Chapter, after_jobs_of, expect_meeting, hinted_jobs, opening_of, work }
import ./plans { Snag, finished }
import ./village { all_pieces }

const pair = Pair { first: :baker, second: :widow }
const fig_tree: List<Job> = [:build(:bench(33))]

// The first chapter, after the player has waited and then done some jobs by hand.
fn later(tick: Size, by_hand: [Job]) -> Game {
  var game = Game()
  game.run_until(tick)
  work(edit game, by_hand)
  game
}

test "a kept plan's meeting is worked out afresh, and happens just then" {
  (game, tick, site) = each(
    (later(21, []), 22, 33),
    (later(22, []), 790, 33),
    (later(0, [:build(:bench(22))]), 716, 44),
    (later(22, [:build(:bench(44))]), 48, 44),
  )

  :ready(plan) = review(game, pair, fig_tree).verdict else panic("it still works")
  expect (plan.jobs, plan.tick, plan.site) == (fig_tree, tick, site)
  var built = copy game
  work(edit built, fig_tree)
  expect_meeting(edit built, pair, plan)
  expect built.times_met(pair) == 1
}

fn snag_of(game: Game, jobs: [Job]) -> Snag? {
  said = review(game, pair, jobs)
  expect said.entries.map(entry => entry.job) == jobs
  if said.verdict is :snagged(snag) { snag } else { none }
}

test "he names the first job that can't be done, and doesn't leave it out" {
  jobs: List<Job> = [:build(:bench(33)), :build(:flight(6, 15)), :build(:bench(11))]
  expect snag_of(after_jobs_of(1), jobs) == :impossible(:build(:flight(6, 15)))
  expect snag_of(later(0, [:build(:landing(15))]), jobs) == :impossible(:build(:bench(11)))
}

fn done_in(game: Game, jobs: [Job]) -> List<Bool> {
  review(game, pair, jobs).entries.map(entry => entry.is_done)
}

test "a job is done if its piece stands, or is gone, when its turn comes" {
  salt = later(0, [:build(:landing(15)), :build(:bench(15))])
  expect done_in(salt, [:take_down(:bench(44)), :build(:bench(33)), :build(:bench(15))])
    == [true, false, true]

  // The bench goes with its landing, and then that's to build again.
  expect done_in(salt, [:take_down(:landing(15)), :take_down(:bench(15)), :build(:landing(15))])
    == [false, true, false]

  // One that can't be done isn't done, and doesn't hide those after it that are.
  expect done_in(salt, [:build(:bench(11)), :build(:bench(15))]) == [false, true]
}

test "a plan is all done even if it has left the pair at Never" {
  game = later(0, [:build(:landing(15))])
  expect review(game, pair, [:take_down(:bench(44)), :build(:landing(15))]).verdict == :all_done
}

test "he says how many stones are missing" {
  expect snag_of(later(0, [:build(:door(:bakery, 31))]), fig_tree) == :short_of(1)
  expect snag_of(later(0, [:build(:bench(44)), :build(:bench(55))]), fig_tree) == :short_of(2)
}

test "he says who would lose their round" {
  expect snag_of(opening_of(3), [:take_down(:flight(6, 15))]) == :cuts_round(:fisherman)
}

test "he says which strangers would lose their date, even if they're the pair themselves" {
  expect snag_of(after_jobs_of(3), [:take_down(:bench(44)), :build(:flight(15, 26))])
    == :parts(Pair { first: :widow, second: :painter })
  expect snag_of(later(22, [:build(:bench(24))]), fig_tree) == :parts(pair)
}

test "of several things in the way he names a job, then the stones, then a round, then a date" {
  game = after_jobs_of(3)
  cut: List<Job> = [:take_down(:flight(6, 15))]
  dear = cut + [:build(:door(:bakery, 33))]
  expect snag_of(game, dear + [:build(:bench(11))]) == :impossible(:build(:bench(11)))
  expect snag_of(game, dear) == :short_of(1)

  // Without his round, Falco would lose his date with Ines too.
  expect snag_of(game, cut) == :cuts_round(:fisherman)
}

test "of several people who would lose by it, he names whoever moved in first" {
  expect snag_of(after_jobs_of(5), [:take_down(:landing(15))]) == :cuts_round(:fisherman)
  expect snag_of(after_jobs_of(3), [:take_down(:flight(35, 44)), :take_down(:door(:studio, 55))])
    == :parts(Pair { first: :baker, second: :painter })
}

test "a sound plan isn't offered if it gives the pair no date" {
  expect snag_of(Game(), [:build(:landing(15))]) == :no_meeting

  // Friends too: one flight no longer gives Falco his round back.
  var game = opening_of(3)
  work(edit game, [:take_down(:flight(6, 15)), :take_down(:flight(15, 24))])
  expect review(game, Pair { first: :baker, second: :fisherman }, [:build(:flight(6, 15))]).verdict
    == :snagged(:no_meeting)
}

// Each pick chooses one of the jobs that could be done in its turn. Stones aren't counted.
fn picked(village: Village, picks: [u8]) -> List<Job> {
  var standing = copy village, jobs = List<Job>()
  for pick in picks {
    possible = standing.built.map(piece => Job.take_down(piece))
      + all_pieces.filter(piece => standing.has_room_for(piece)).map(piece => Job.build(piece))
    job = possible[Int(pick) % possible.size]
    standing = job.applied(standing) else panic("it was possible")
    jobs.push(job)
  }

  jobs
}

test "whatever has happened since, he has an answer, and the clock bears out any date in it" (
  chapter: Chapter,
  kept_picks: [u8; 2],
  later_pick: u8,
  ticks: u8,
  row: u8,
) {
  set_time_limit(5m)
  var game = opening_of(chapter)
  jobs = picked(game.village, kept_picks)
  _ = game.rebuild(
    finished(game.village, picked(game.village, [later_pick])).found() else panic("it can")
  )
  game.run_until(game.tick + ticks)
  chosen = game.pairs()[Int(row) % game.pairs().size]
  :ready(plan) = review(game, chosen, jobs).verdict else return
  game = carried_out(game, plan.jobs).found() else panic("the plan can't be built")
  expect_meeting(edit game, chosen, plan)
}

// Jobs that are picked at random seldom make a plan, so these come from the hints.
test "doing the first jobs of a plan by hand leaves him offering the rest" (
  chapter: Chapter,
  begun_pick: u8,
  row: u8,
) {
  set_time_limit(5m)
  var game = opening_of(chapter)
  jobs = hinted_jobs(chapter)
  chosen = game.pairs()[Int(row) % game.pairs().size]
  :ready(whole) = review(game, chosen, jobs).verdict else return
  begun = Int(begun_pick) % jobs.size
  work(edit game, jobs[..begun])
  :ready(rest) = review(game, chosen, jobs).verdict else panic("he refuses a plan for being begun")
  expect rest.jobs == jobs[begun..]

  // Work by hand can cut a round for a moment, and whoever is sent home then keeps other hours.
  if plans.sent_home(opening_of(chapter), game).is_empty() {
    expect (rest.tick, rest.site) == (whole.tick, whole.site)
  }

  expect carried_out(game, jobs[begun..]).found()?.forecast(chosen) == rest.tick
}
