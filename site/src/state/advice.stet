// What the mason has just said, and what he has noted down.
import ../rules/game { Game }
import ../rules/kept { Review }
import ../rules/mason { Advice, Plan }
import ../rules/notebook { Notebook }
import ../rules/residents { Pair }
import ./saves

// The mason has either just been asked, or been shown the plan that was kept.
pub type Answer = fresh(Advice) | kept(Review)

// This is always about the pair whose row is open.
pub var answer: Answer? = none
pub var notebook = saves.load().1

// The plan that's on offer, and chalked on the hill.
pub live plan: Plan? = match @answer {
  some(:fresh(:plan(offered))) | some(:kept(Review { verdict: :ready(offered), .. })) => offered
  else => none
}

pub live is_about_kept_plan = @answer is some(:kept(_))
pub live fresh_plan: Plan? = if @is_about_kept_plan { none } else { @plan }

pub fn ask(played: Game, pair: Pair) {
  @answer = :fresh(mason.advise(played, pair))
  if @plan is not none and not played.is_won() { @notebook.plans_shown += 1 }
}

pub fn show_kept(played: Game, pair: Pair) {
  jobs = @notebook.kept_plans.get(pair) else return
  @answer = :kept(kept.review(played, pair, jobs))
}

pub fn keep(pair: Pair) {
  if @fresh_plan is some(offered) { @notebook.kept_plans[pair] = offered.jobs }
}

// A fresh plan leaves the kept one kept, even if their jobs are the same.
pub fn use_up(pair: Pair) {
  if @is_about_kept_plan { _ = @notebook.kept_plans.swap_remove(pair) }
}

pub fn drop_answer() { @answer = none }
pub fn switch_to(take other: Notebook) { @notebook = other }
