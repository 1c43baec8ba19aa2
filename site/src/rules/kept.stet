// A kept plan is only its jobs. The game moves on, so all else is worked out when it's shown.
import ./game { Game, allowance }
import ./mason { Plan }
import ./plans { Job, carried_out, date_in, finished }
import ./residents { Pair, Resident }
import ./village { Village }
import ./walking { has_round }

// Why jobs that once made a plan don't make one now.
pub type Snag =
  | impossible(job: Job)
  | short_of(stones: Int)
  | cuts_round(who: Resident)
  | parts(strangers: Pair)
  | no_meeting

spec fn Snag.holds_for(self, game: Game, jobs: [Job]) -> Bool {
  rebuilt = finished(game.village, jobs) else return self is :impossible(job) and jobs.has(job)
  match self {
    :impossible(_) => false
    :short_of(stones) => 0 < stones and stones == rebuilt.cost() - allowance(game.timetables.size)
    :cuts_round(who) => has_round(game.village, who) and not has_round(rebuilt, who)
    :parts(strangers) => game.strangers().has(strangers)
      and game.forecast(strangers) is not none
      and date_in(rebuilt, game, strangers) is none
    :no_meeting => carried_out(game, jobs) is not none
  }
}

pub type Review = ready(Plan) | snagged(jobs: List<Job>, snag: Snag)

pub fn review(game: Game, pair: Pair, jobs: [Job]) -> Review {
  // He never swaps in other jobs.
  claim match result {
    :ready(plan) => plan.jobs == jobs
    :snagged(listed, _) => listed == jobs
  }

  // However long it has been kept, it's sound, and the meeting that he names will happen.
  claim if result is :ready(plan) { plan.holds_for(game, pair) }

  // Nobody is refused a plan that would still work.
  claim if carried_out(game, jobs) is some(after) and after.forecast(pair) is not none {
    result is :ready(_)
  }

  // What he blames is really so, and he only blames the want of a meeting if the plan is sound.
  claim if result is :snagged(_, snag) { snag.holds_for(game, jobs) }

  if mason.checked(game, pair, jobs) is some(plan) { return :ready(plan) }
  :snagged(jobs, snag_in(game, jobs))
}

fn snag_in(game: Game, jobs: [Job]) -> Snag {
  claim result.holds_for(game, jobs)

  if carried_out(game, jobs) is not none { return :no_meeting }
  rebuilt = finished(game.village, jobs) else return :impossible(first_stuck(game.village, jobs))
  var after = copy game
  if not after.rebuild(rebuilt) {
    return :short_of(rebuilt.cost() - allowance(game.timetables.size))
  }

  for who in game.residents() {
    if plans.loses_round(game.village, rebuilt, who) { return :cuts_round(who) }
  }

  for strangers in game.strangers() {
    if plans.loses_date(game, after, strangers) { return :parts(strangers) }
  }

  panic("a plan is refused for no other reason")
}

fn first_stuck(village: Village, jobs: [Job]) -> Job {
  var standing = copy village
  for job in jobs { standing = job.applied(standing) else return job }
  panic("one of them can't be done")
}
