// A kept plan is only its jobs. The game moves on, so all else is worked out when it's shown.
import ./answers { Answer, Entry, Verdict }
import ./game { Game }
import ./mason
import ./plans { Job, carried_out }
import ./residents { Pair }
import ./village { Village }

pub fn review(game: Game, pair: Pair, jobs: [Job]) -> Answer {
  claim result.is_kept and result.verdict is :ready(_) | :snagged(_) | :all_done
  claim lists(result.entries, game.village, jobs)

  // He only builds those that aren't done. However long it has been kept, that's sound, and the
  // meeting that he names will happen.
  spec rest = result.entries.filter(entry => not entry.is_done).map(entry => entry.job)
  claim if result.verdict is :ready(plan) { plan.jobs == rest and plan.holds_for(game, pair) }
  claim (result.verdict is :all_done) == rest.is_empty()

  // Nobody is refused a plan that would still work.
  claim if carried_out(game, rest) is :works(after) and after.forecast(pair) is not none {
    result.verdict is not :snagged(_)
  }

  // What he blames is really so, and he only blames the want of a meeting if the plan is sound.
  claim if result.verdict is :snagged(snag) {
    snag.blocks(game, rest) or (snag is :no_meeting and carried_out(game, rest) is :works(_))
  }

  entries = ticked_off(game.village, jobs)
  left = entries.filter(entry => not entry.is_done).map(entry => entry.job)
  Answer { verdict: verdict_on(game, pair, left), entries, is_kept: true }
}

fn verdict_on(game: Game, pair: Pair, left: [Job]) -> Verdict {
  if left.is_empty() { return :all_done }
  match mason.checked(game, pair, left) {
    :works(plan) => :ready(plan)
    :snagged(snag) => :snagged(snag)
  }
}

// He lists every job, and never swaps in others. One is done just if, when its turn comes, its
// piece already stands, or is already gone for a taking down.
spec fn lists(entries: [Entry], village: Village, jobs: [Job]) -> Bool {
  entries.size == jobs.size and every at, entry in entries {
    entry.job == jobs[at] and match entry.job {
      :build(piece) => entry.is_done == after_turns(village, jobs[..at]).has(piece)
      :take_down(piece) => entry.is_done != after_turns(village, jobs[..at]).has(piece)
    }
  }
}

// The village once these jobs have had their turns. One that's done or can't be changes nothing.
spec fn after_turns(village: Village, jobs: [Job]) -> Village {
  job = jobs.last() else return village
  before = after_turns(village, jobs[..jobs.size - 1])
  job.applied(before) else before
}

fn ticked_off(village: Village, jobs: [Job]) -> List<Entry> {
  claim lists(result, village, jobs)

  var standing = copy village, entries = List<Entry>()
  for at, job in jobs {
    invariant standing == after_turns(village, jobs[..at]) and lists(entries, village, jobs[..at])

    is_done = match job {
      :build(piece) => standing.has(piece)
      :take_down(piece) => not standing.has(piece)
    }

    entries.push(Entry { job, is_done })
    if job.applied(standing) is some(next) { standing = next }
  }

  entries
}
