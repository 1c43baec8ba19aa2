// What the mason has just said, and what he has noted down.
import ../rules/answers { Answer, Plan }
import ../rules/game { Game }
import ../rules/kept
import ../rules/mason
import ../rules/notebook { Notebook }
import ../rules/residents { Pair }
import ./saves

// This is always about the pair whose row is open.
pub var answer: Answer? = none
pub var notebook = saves.load().1

// The plan that's on offer, and chalked on the hill.
pub live plan: Plan? = @answer?.offer()

pub live is_about_kept_plan = @answer?.is_kept else false
pub live fresh_plan: Plan? = if @is_about_kept_plan { none } else { @plan }

pub fn ask(played: Game, pair: Pair) {
  @answer = mason.advise(played, pair)
  if @plan is not none and not played.is_won() { @notebook.plans_shown += 1 }
}

pub fn show_kept(played: Game, pair: Pair) {
  jobs = @notebook.kept_plans.get(pair) else return
  @answer = kept.review(played, pair, jobs)
}

pub fn keep(pair: Pair) {
  if @fresh_plan is some(offered) { @notebook.kept_plans[pair] = offered.jobs }
}

// A fresh plan leaves the kept one kept, even if their jobs are the same.
pub fn use_up(pair: Pair) {
  if @is_about_kept_plan { _ = @notebook.kept_plans.swap_remove(pair) }
}

pub fn drop_answer() { @answer = none }
pub fn switch_to(take other: Notebook) { @notebook = other }
