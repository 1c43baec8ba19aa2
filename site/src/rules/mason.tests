import ./answers { Verdict }
import ./hill { Site }
import ./hinted { Chapter, Whim, after_jobs_of, expect_meeting, indulge, opening_of, work }
import ./residents { Resident }
import ./tools { Tool }
import ./village { Piece }

fn pair_of(first: Resident, second: Resident) -> Pair { Pair { first, second } }
fn plan_of(jobs: [Job], tick: Int, site: Site) -> Verdict { :ready(Plan { jobs, tick, site }) }

test "at first he gives a bench, and once that's built he says to wait" {
  pair = pair_of(:baker, :widow)
  expect advise(Game(), pair).verdict == plan_of([:build(:bench(33))], 22, 33)
  expect advise(after_jobs_of(1), pair).verdict == :wait(22)
}

test "he passes over a sooner plan that would cost other strangers their date" {
  var game = after_jobs_of(3)
  (pair, others) = (pair_of(:fisherman, :painter), pair_of(:widow, :painter))
  expect game.tick == 2072 and game.stones_left() == 0
  expect game.forecast(others) == 2107 and advise(game, others).verdict == :wait(2107)
  expect game.forecast(pair) == 5462
  expect advise(game, pair).verdict
    == plan_of([:take_down(:bench(44)), :build(:flight(55, 64))], 2457, 44)
  work(edit game, [:take_down(:bench(44)), :build(:flight(15, 26))])
  expect game.forecast(pair) == 2456 and game.forecast(others) is none
}

test "he passes over a sooner plan that would cost others their rounds" {
  var game = after_jobs_of(6)
  pair = pair_of(:baker, :captain)
  expect game.forecast(pair) == 7918
  expect advise(game, pair).verdict
    == plan_of([:take_down(:bench(44)), :build(:bench(22))], 7769, 33)
  work(edit game, [:take_down(:landing(15)), :build(:door(:bakery, 33))])
  expect game.forecast(pair) == 7740
}

test "each pair gets the plan that suits them" {
  game = opening_of(5)
  expect game.tick == 6483 and game.stones_left() == 4
  expect advise(game, pair_of(:baker, :postwoman)).verdict
    == plan_of([:build(:door(:post_office, 15))], 6531, 44)
  expect advise(game, pair_of(:painter, :postwoman)).verdict
    == plan_of([:build(:flight(4, 15)), :build(:flight(15, 26))], 6519, 26)
}

test "he brings a distant date forward" {
  (game, pair) = (opening_of(6), pair_of(:postwoman, :captain))
  expect game.tick == 7669 and game.forecast(pair) == 12_646
  expect advise(game, pair).verdict == plan_of([:build(:flight(15, 26))], 8017, 62)
}

test "friends at Never get a small plan or none" {
  var game = opening_of(3)
  work(edit game, [:take_down(:flight(6, 15))])
  expect advise(game, pair_of(:baker, :fisherman)).verdict is :ready(_)
  work(edit game, [:take_down(:landing(15))])
  expect advise(game, pair_of(:baker, :fisherman)).verdict == :no_small_plan
}

// A player follows the hints for a while, and then strays from them.
fn strayed(chapter: Chapter, is_hint_done: Bool, whims: [Whim]) -> Game {
  var game = if is_hint_done { after_jobs_of(chapter) } else { opening_of(chapter) }
  indulge(edit game, whims)
  game
}

// The slow model uses the player's tools, and none of the mason's code.
fn villages_after_a_job(village: Village) -> List<Village> {
  toolbox: List<Tool> = [
    :build(:flight), :build(:landing), :build(:door), :build(:bench), :take_down,
  ]
  toolbox.flat_map(tool => tool.targets(village).map(piece => tool.applied(village, piece)))
}

fn date_if_sound(game: Game, pair: Pair, rebuilt: Village) -> Int? {
  var after = copy game
  if not after.rebuild(rebuilt) { return none }
  for who in game.residents() {
    if game.timetable(who).round.size > 1 and after.timetable(who).round.size == 1 { return none }
  }

  for others in game.pairs() {
    if game.times_met(others) > 0 or game.forecast(others) is none { continue }
    if after.forecast(others) is none { return none }
  }

  after.forecast(pair)
}

// The date, the number of jobs and the stones in use, after the best plan of one or two jobs.
fn best_by_trying_all(game: Game, pair: Pair) -> (Int, Int, Int)? {
  var ranks = List<(Int, Int, Int)>()
  for once in villages_after_a_job(game.village) {
    if date_if_sound(game, pair, once) is some(date) { ranks.push((date, 1, once.cost())) }
    for twice in villages_after_a_job(once) {
      if date_if_sound(game, pair, twice) is some(date) { ranks.push((date, 2, twice.cost())) }
    }
  }

  present = game.forecast(pair) else Int.max_value()
  ranks.filter(rank => rank.0 < present).min()
}

test "his small plan is as good as the best that trying every job or two can find" (
  chapter: Chapter,
  is_hint_done: Bool,
  whims: [Whim; 3],
  row: u8,
) {
  set_time_limit(5m)
  game = strayed(chapter, is_hint_done, whims)
  pair = game.pairs()[Int(row) % game.pairs().size]
  best = best_by_trying_all(game, pair)
  if advise(game, pair).verdict is :ready(plan) and plan.jobs.size <= 2 {
    rebuilt = finished(game.village, plan.jobs).found() else panic("the plan can't be built")
    expect best == (plan.tick, Int(plan.jobs.size), rebuilt.cost())
    expect date_if_sound(game, pair, rebuilt) == plan.tick
  } else {
    expect best is none
  }
}

// Falco's stairs take seven stones, and two benches have left only six.
fn overspent() -> Game {
  var game = Game()
  work(edit game, [:build(:bench(33)), :build(:bench(44))])
  game.run_until(22)
  game.welcome()
  game
}

test "with too few stones for any small plan, he takes the player's work down" {
  expect overspent().stones_left() == 6
  :ready(plan) =
    advise(overspent(), pair_of(:baker, :fisherman)).verdict else panic("he has no plan")
  expect plan.jobs.size > 2 and plan.jobs.any(job => job is :take_down(:bench(_)))
}

fn date_after(game: Game, pair: Pair, jobs: [Job]) -> Int? {
  date_if_sound(game, pair, try finished(game.village, jobs).found())
}

// Builds his plan for strangers at Never, and holds him to all that he says of it.
fn follow_advice(edit game: Game, pair: Pair) {
  :ready(plan) = advise(game, pair).verdict else panic("he has no plan")
  expect date_after(game, pair, plan.jobs) == plan.tick
  for at in 0..plan.jobs.size {
    var rest = copy plan.jobs
    rest.remove(at)
    expect plan.jobs.size <= 2 or date_after(game, pair, rest) is none
  }

  game = carried_out(game, plan.jobs).found() else panic("the plan can't be built")
  expect_meeting(edit game, pair, plan)
  expect game.times_met(pair) == 1
}

test "however a player has strayed, his plans are sound, have no idle job and end the chapter" (
  chapter: Chapter,
  whims: [Whim; 12],
) {
  set_time_limit(5m)
  var game = strayed(chapter, false, whims)
  while game.strangers().last() is some(pair) {
    match game.forecast(pair) {
      some(date) => game.run_until(date)
      none => follow_advice(edit game, pair)
    }
  }

  expect game.newcomer() is not none or game.is_won()
}

test "he has a plan for the last newcomer even if every stone has gone on benches" {
  set_time_limit(120s)
  var game = opening_of(6)
  sites = hill.sites.filter(site => Village().has(:landing(site)))[..14]
  expect game.rebuild(village.from_pieces(sites.map(site => Piece.bench(site))))
  expect game.stones_left() == 0
  follow_advice(edit game, pair_of(Resident.all[each(0..6)], :captain))
}
