// What the mason says about a pair, whether he's asked afresh or shown the plan that was kept.
import ./game { Game }
import ./hill { Site }
import ./plans { Job, Snag, carried_out }
import ./residents { Pair }

// `tick` and `site` say when and where the pair would next meet.
pub data Plan { jobs: List<Job>, tick: Int, site: Site }

// Whether a plan can be built, is sound, and names the pair's next meeting after that.
pub spec fn Plan.holds_for(self, game: Game, pair: Pair) -> Bool {
  carried_out(game, @jobs) is :works(after)
    and after.forecast(pair) == @tick
    and after.timetable(pair.first).beat_at(@tick).place == :landing(@site)
    and after.timetable(pair.second).beat_at(@tick).place == :landing(@site)
}

// One of a plan's jobs, as he lists it.
pub data Entry { job: Job, is_done: Bool }

pub type Verdict =
  // The plan has just the jobs that aren't done.
  | ready(Plan)
  // Only a kept plan comes to one of these,
  | snagged(Snag)
  | all_done
  // and only a fresh asking to one of these, which have no jobs to list.
  | wait(date: Int)
  | no_small_plan

pub data Answer { verdict: Verdict, entries: List<Entry> = [], is_kept: Bool = false }

pub fn Answer.is_about_a_plan(self) -> Bool { @verdict is not :wait(_) | :no_small_plan }

// The plan that can be built.
pub fn Answer.offer(self) -> Plan? {
  if @verdict is :ready(plan) { plan } else { none }
}
