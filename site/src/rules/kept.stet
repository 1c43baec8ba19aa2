// A kept plan is only its jobs. The game moves on, so all else is worked out when it's shown.
import ./game { Game, allowance }
import ./mason { Plan }
import ./plans { Job, carried_out }
import ./residents { Pair, Resident }

// Why jobs that once made a plan don't make one now.
pub type Snag =
  | impossible(job: Job)
  | short_of(stones: Int)
  | cuts_round(who: Resident)
  | parts(strangers: Pair)
  | no_meeting

pub type Review = ready(Plan) | snagged(jobs: List<Job>, snag: Snag)

pub fn review(game: Game, pair: Pair, jobs: [Job]) -> Review {
  // He never swaps in other jobs.
  claim match result {
    :ready(plan) => plan.jobs == jobs
    :snagged(listed, _) => listed == jobs
  }

  // However long it has been kept, it's sound, and the meeting that he names will happen.
  claim if result is :ready(plan) { plan.holds_for(game, pair) }

  // Nobody is refused a plan that would still work.
  claim if carried_out(game, jobs) is some(after) and after.forecast(pair) is not none {
    result is :ready(_)
  }

  if mason.checked(game, pair, jobs) is some(plan) { return :ready(plan) }
  :snagged(jobs, snag_in(game, jobs))
}

fn snag_in(game: Game, jobs: [Job]) -> Snag {
  var rebuilt = copy game.village
  for job in jobs { rebuilt = job.applied(rebuilt) else return :impossible(job) }

  var after = copy game
  if not after.rebuild(rebuilt) {
    return :short_of(rebuilt.cost() - allowance(game.timetables.size))
  }

  for who in game.residents() {
    if plans.loses_round(game.village, rebuilt, who) { return :cuts_round(who) }
  }

  for strangers in game.strangers() {
    if plans.loses_date(game, after, strangers) { return :parts(strangers) }
  }

  :no_meeting
}
