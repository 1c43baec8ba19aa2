// A kept plan is only its jobs. The game moves on, so all else is worked out when it's shown.
import ./game { Game, allowance }
import ./mason { Plan }
import ./plans { Job, carried_out, date_in, finished }
import ./residents { Pair, Resident }
import ./village { Village }
import ./walking { has_round }

// Why jobs that once made a plan don't make one now.
pub type Snag =
  | impossible(job: Job)
  | short_of(stones: Int)
  | cuts_round(who: Resident)
  | parts(strangers: Pair)
  | no_meeting

spec fn Snag.holds_for(self, game: Game, jobs: [Job]) -> Bool {
  rebuilt = finished(game.village, jobs) else return self is :impossible(job) and jobs.has(job)
  match self {
    :impossible(_) => false
    :short_of(stones) => 0 < stones and stones == rebuilt.cost() - allowance(game.timetables.size)
    :cuts_round(who) => has_round(game.village, who) and not has_round(rebuilt, who)
    :parts(strangers) => game.strangers().has(strangers)
      and game.forecast(strangers) is not none
      and date_in(rebuilt, game, strangers) is none
    :no_meeting => carried_out(game, jobs) is not none
  }
}

// One of a plan's jobs, as he lists it.
pub data Entry { job: Job, is_done: Bool }

// What he makes of the jobs that aren't done.
pub type Verdict = ready(Plan) | snagged(Snag) | all_done

pub data Review { entries: List<Entry>, verdict: Verdict }

pub fn review(game: Game, pair: Pair, jobs: [Job]) -> Review {
  claim lists(result.entries, game.village, jobs)

  // He only builds those that aren't done. However long it has been kept, that's sound, and the
  // meeting that he names will happen.
  spec rest = result.entries.filter(entry => not entry.is_done).map(entry => entry.job)
  claim if result.verdict is :ready(plan) { plan.jobs == rest and plan.holds_for(game, pair) }
  claim (result.verdict is :all_done) == rest.is_empty()

  // Nobody is refused a plan that would still work.
  claim if carried_out(game, rest) is some(after) and after.forecast(pair) is not none {
    result.verdict is not :snagged(_)
  }

  // What he blames is really so, and he only blames the want of a meeting if the plan is sound.
  claim if result.verdict is :snagged(snag) { snag.holds_for(game, rest) }

  entries = ticked_off(game.village, jobs)
  left = entries.filter(entry => not entry.is_done).map(entry => entry.job)
  if left.is_empty() { return Review { entries, verdict: :all_done } }
  if mason.checked(game, pair, left) is some(plan) {
    return Review { entries, verdict: :ready(plan) }
  }

  Review { entries, verdict: :snagged(snag_in(game, left)) }
}

// He lists every job, and never swaps in others. One is done just if, when its turn comes, its
// piece already stands, or is already gone for a taking down.
spec fn lists(entries: [Entry], village: Village, jobs: [Job]) -> Bool {
  entries.size == jobs.size and every at, entry in entries {
    entry.job == jobs[at] and match entry.job {
      :build(piece) => entry.is_done == after_turns(village, jobs[..at]).has(piece)
      :take_down(piece) => entry.is_done != after_turns(village, jobs[..at]).has(piece)
    }
  }
}

// The village once these jobs have had their turns. One that's done or can't be changes nothing.
spec fn after_turns(village: Village, jobs: [Job]) -> Village {
  job = jobs.last() else return village
  before = after_turns(village, jobs[..jobs.size - 1])
  job.applied(before) else before
}

fn ticked_off(village: Village, jobs: [Job]) -> List<Entry> {
  claim lists(result, village, jobs)

  var standing = copy village, entries = List<Entry>()
  for at, job in jobs {
    invariant standing == after_turns(village, jobs[..at]) and lists(entries, village, jobs[..at])

    is_done = match job {
      :build(piece) => standing.has(piece)
      :take_down(piece) => not standing.has(piece)
    }

    entries.push(Entry { job, is_done })
    if job.applied(standing) is some(next) { standing = next }
  }

  entries
}

fn snag_in(game: Game, jobs: [Job]) -> Snag {
  claim result.holds_for(game, jobs)

  if carried_out(game, jobs) is not none { return :no_meeting }
  rebuilt = finished(game.village, jobs) else return :impossible(first_stuck(game.village, jobs))
  var after = copy game
  if not after.rebuild(rebuilt) {
    return :short_of(rebuilt.cost() - allowance(game.timetables.size))
  }

  for who in game.residents() {
    if plans.loses_round(game.village, rebuilt, who) { return :cuts_round(who) }
  }

  for strangers in game.strangers() {
    if plans.loses_date(game, after, strangers) { return :parts(strangers) }
  }

  panic("a plan is refused for no other reason")
}

fn first_stuck(village: Village, jobs: [Job]) -> Job {
  var standing = copy village
  for job in jobs { standing = job.applied(standing) else return job }
  panic("one of them can't be done")
}
