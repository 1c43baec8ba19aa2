// The old mason's advice on how to bring a pair together, in the village as it stands.
import ./answers { Answer, Entry, Plan }
import ./blueprint
import ./calendar
import ./game { Game, allowance }
import ./meetings
import ./plans { Job, Outcome, carried_out, finished }
import ./residents { Pair }
import ./rounds
import ./village { Village, all_pieces }

pub fn advise(game: Game, pair: Pair) -> Answer {
  claim if result.verdict is :ready(plan) { plan.holds_for(game, pair) }

  // His answer is a fresh one, and lists just the jobs that he'd build.
  claim not result.is_kept
  claim if result.verdict is :ready(plan) {
    result.entries == plan.jobs.map(job => Entry { job, is_done: false })
  }

  // Nobody is put to work for a meeting that's no sooner than the one they had.
  claim if result.verdict is :ready(plan) and game.forecast(pair) is some(date) { plan.tick < date }

  // If a sound plan on his list beats their date, he gives one that's at least as soon.
  claim every jobs in small_plans(game.village) {
    if checked(game, pair, jobs) returns :works(rival) and beats(rival.tick, game.forecast(pair)) {
      result.verdict is :ready(plan) and plan.tick <= rival.tick
    }
  }

  // Nobody is told to wait for a meeting that will never come.
  claim if result.verdict is not :ready(_) {
    result.verdict == if game.forecast(pair) is some(date) { :wait(date) } else { :no_small_plan }
  }

  // Strangers are never left at Never.
  claim if result.verdict is :no_small_plan { game.times_met(pair) > 0 }

  if best_small_plan(game, pair) is some(plan) { return offering(plan) }
  if game.forecast(pair) is some(date) { return Answer { verdict: :wait(date) } }
  if game.times_met(pair) > 0 { return Answer { verdict: :no_small_plan } }
  offering(long_plan(game, pair))
}

fn offering(plan: Plan) -> Answer {
  Answer { verdict: :ready(plan), entries: plan.jobs.map(job => Entry { job, is_done: false }) }
}

// The searches only propose jobs. This decides whether they're sound and give the pair a date.
pub fn checked(game: Game, pair: Pair, jobs: [Job]) -> Outcome<Plan> {
  claim if result is :works(plan) { plan.jobs == jobs and plan.holds_for(game, pair) }
  claim if carried_out(game, jobs) is :works(after) and after.forecast(pair) is not none {
    result is :works(_)
  }

  claim if result is :snagged(snag) {
    snag.blocks(game, jobs) or (snag is :no_meeting and carried_out(game, jobs) is :works(_))
  }

  match carried_out(game, jobs) {
    :works(after) if calendar.outlook(after, pair) is :meeting(tick, site) =>
      :works(Plan { jobs, tick, site })
    :works(_) => :snagged(:no_meeting)
    :snagged(snag) => :snagged(snag)
  }
}

// A plan's date, its number of jobs, and the stones in use after it. The lowest rank is the best.
type Rank = (Int, Int, Int)

// Soundness takes everyone's timetable, and a rank takes only two. So a plan is only checked if it
// would be the best so far.
fn best_small_plan(game: Game, pair: Pair) -> Plan? {
  claim if result is some(plan) {
    plan.holds_for(game, pair) and beats(plan.tick, game.forecast(pair))
  }

  present = game.forecast(pair)
  candidates = small_plans(game.village)
  var best: (Rank, Plan)? = none
  for at, jobs in candidates {
    invariant if best is some((rank, plan)) {
      plan.holds_for(game, pair) and beats(plan.tick, present) and rank.0 == plan.tick
    }

    invariant every earlier in candidates[..at] {
      if checked(game, pair, earlier) returns :works(rival) and beats(rival.tick, present) {
        best is some((_, plan)) and plan.tick <= rival.tick
      }
    }

    rank = rank_of(game, pair, jobs) else continue
    if not beats(rank.0, present) or (best is some((lowest, _)) and lowest <= rank) { continue }
    if checked(game, pair, jobs) is :works(plan) { best = (rank, plan) }
  }

  (try best).1
}

fn beats(tick: Int, date: Int?) -> Bool {
  if date is some(present) { tick < present } else { true }
}

fn rank_of(game: Game, pair: Pair, jobs: [Job]) -> Rank? {
  claim if checked(game, pair, jobs) returns :works(plan) {
    result is some(rank) and rank.0 == plan.tick
  }

  rebuilt = try finished(game.village, jobs).found()
  if rebuilt.cost() > allowance(game.timetables.size) { return none }
  one = rounds.timetable_for(rebuilt, pair.first, game.tick, game.beat(pair.first))
  other = rounds.timetable_for(rebuilt, pair.second, game.tick, game.beat(pair.second))
  (try meetings.next_meeting_for_search(one, other, game.tick), Int(jobs.size), rebuilt.cost())
}

// The plans of one or two jobs, in the fixed order that settles ties.
fn small_plans(village: Village) -> List<List<Job>> {
  firsts = jobs_in(village)
  var found = List<List<Job>>()
  for at, first in firsts {
    found.push([first])
    begun = first.applied(village) else panic("only jobs that can be done are listed")
    for second in jobs_in(begun) {
      // A plan that begins with `second` has already led to the same village.
      if not firsts[..at].has(second) { found.push([first, second]) }
    }
  }

  found
}

fn jobs_in(village: Village) -> List<Job> {
  all_pieces.filter(piece => village.built.has(piece)).map(piece => Job.take_down(piece))
    + all_pieces.filter(piece => village.has_room_for(piece)).map(piece => Job.build(piece))
}

// Starts with the whole blueprint, and leaves out one job after another until each is needed.
fn long_plan(game: Game, pair: Pair) -> Plan {
  claim result.holds_for(game, pair)
  claim every at in 0..result.jobs.size {
    checked(game, pair, without(result.jobs, at)) is :snagged(_)
  }

  var plan = checked(game, pair, blueprint.jobs_from(game.village, game.timetables.size)).found()
    else panic("the blueprint is sound, and every pair meets in it")
  while shortened(game, pair, plan.jobs) is some(shorter) { plan = shorter }
  plan
}

// New pieces are left out first, since the stones that they save may spare the player's work.
fn shortened(game: Game, pair: Pair, jobs: [Job]) -> Plan? {
  for at in reverse 0..jobs.size {
    if checked(game, pair, without(jobs, at)) is :works(plan) { return plan }
  }

  none
}

fn without(jobs: [Job], at: Size) -> List<Job> { jobs[..at] + jobs[at + 1..] }
