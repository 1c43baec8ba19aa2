// The player's moves, and the running clock. Each of the other files here looks after one part of
// the page's state, and whatever changes several parts, or has to be saved, goes through this one.
import widgets/toasts
import ../rules/calendar
import ../rules/game { Game }
import ../rules/kept
import ../rules/mason
import ../rules/notebook { Notebook }
import ../rules/residents { Pair }
import ../rules/tools { Tool }
import ../rules/village { Piece }
import ../words
import ./advice
import ./greetings
import ./mode { Mode }
import ./pace
import ./preview
import ./saves
import ./session

const ticks_between_saves = 20

// Every move drops the mason's answer, and some close the greetings too. A job isn't listed, since
// picking up its tool has done both. How greetings take turns and expire is in greetings.stet.
table Move      | closes_greetings: Bool {
  play_or_pause | false
  skip          | false
  undo          | false
  toggle_row    | false
  settle_plan   | false  // Build it, No thanks, or Keep it for later.
  toggle_tool   | true   // The caption would hide the lowest targets.
  consult_mason | true
  welcome       | true
  switch_game   | true
}

fn clear_for(move: Move) {
  advice.drop_answer()
  if move.closes_greetings { greetings.close() }
}

// So a plan that's on offer is never stale. Page tests check this after every event.
tested claim if advice.plan is some(offered) {
  mode.current == :paused
    and preview.open_pair is some(pair)
    and mason.checked(session.current, pair, offered.jobs) == :works(offered)
}

// Nor is what he says of a kept plan, which is always about the jobs that the open pair has kept.
tested claim if advice.answer is some(said) and said.is_kept {
  preview.open_pair is some(pair)
    and advice.notebook.kept_plans.get(pair) is some(jobs)
    and kept.review(session.current, pair, jobs) == said
}

fn enter(next: Mode) {
  mode.enter(next)
  pace.restart_tick()
  preview.consider(none)
}

task run_clock {
  run while mode.is_running

  await pace.keep_time(() => pass_tick())
}

fn pass_tick() {
  run_until(session.tick + 1)

  // A reload may cost a few ticks of walking, but never a meeting.
  is_meeting = session.pairs.any(pair => session.current.meet_at(pair, session.tick))
  if is_meeting or session.tick % ticks_between_saves == 0 { save() }

  // No days are wasted while the player reads that a chapter is over.
  if session.current.last_introduction == session.tick and session.current.strangers().is_empty() {
    enter(:paused)
  }
}

fn run_until(end: Size) {
  (start, strangers) = (session.tick, session.current.strangers())
  session.run_until(end)
  greetings.catch_up(session.current, start, strangers)
}

pub fn toggle_clock() {
  clear_for(:play_or_pause)
  enter(if mode.is_running { :paused } else { :running })
  save()
}

pub fn stop_clock() {
  if mode.is_running { toggle_clock() }
}

pub fn skip_to_meeting(pair: Pair) { skip_to(session.current.forecast(pair)) }
pub fn skip_to_introduction() { skip_to(calendar.next_introduction(session.current)) }

// Runs through every tick up to a meeting, and stops there.
fn skip_to(meeting: Int?) {
  end = meeting else return
  clear_for(:skip)
  enter(:paused)

  // A skip greets just those whom it introduces, so no older greeting waits ahead of theirs.
  greetings.drop_unseen()
  run_until(end)
  save()
}

pub fn toggle_tool(chosen: Tool) {
  clear_for(:toggle_tool)
  enter(if mode.tool == chosen { :paused } else { :building(chosen) })
  save()
}

pub fn use_tool(piece: Piece) {
  in_hand = mode.tool else return
  if not session.do_job(in_hand, piece) {
    toasts.show(words.price(session.cost_of(in_hand, piece), session.stones_left), kind: :warning)
    return
  }

  preview.consider(none)
  save()
}

pub fn undo_job() {
  clear_for(:undo)
  session.step_back()
  preview.consider(none)
  save()
}

pub fn toggle_row(pair: Pair) {
  clear_for(:toggle_row)
  preview.open_row(if preview.open_pair == pair { none } else { pair })
}

pub fn ask_mason(pair: Pair) {
  // A second press would only count the same showing twice.
  if advice.fresh_plan is not none { return }
  clear_for(:consult_mason)
  enter(:paused)
  advice.ask(session.current, pair)
  save()
}

pub fn show_kept_plan(pair: Pair) {
  clear_for(:consult_mason)
  enter(:paused)
  advice.show_kept(session.current, pair)
  save()
}

pub fn keep_plan(pair: Pair) {
  advice.keep(pair)
  clear_for(:settle_plan)
  save()
}

pub fn build_plan(pair: Pair) {
  offered = advice.plan else return
  session.carry_out(offered.jobs)
  advice.use_up(pair)
  clear_for(:settle_plan)
  save()
}

pub fn decline_plan(pair: Pair) {
  was_kept = advice.is_about_kept_plan
  advice.use_up(pair)
  clear_for(:settle_plan)
  if was_kept { save() }
}

pub fn welcome() {
  newcomer = session.current.newcomer() else return
  clear_for(:welcome)
  enter(:paused)
  session.welcome()
  preview.open_row(Pair { first: :baker, second: newcomer })
  save()
}

pub fn start_again() {
  switch_game(Game(), Notebook {})
  preview.open_row(preview.first_pair)
  enter(:running)
  save()
}

// If another tab has saved a game that this one hasn't heard of, that game is followed instead.
fn save() {
  if not saves.store(session.current, advice.notebook) { follow_save() }
}

// When another tab saves, this one stops its own clock and follows that game.
task follow_other_tabs {
  run while saves.is_behind

  follow_save()
}

fn follow_save() {
  (saved, noted) = saves.catch_up()
  switch_game(saved, noted)
}

fn switch_game(take other: Game, take noted: Notebook) {
  clear_for(:switch_game)
  enter(:paused)
  session.switch_to(other)
  advice.switch_to(noted)
  preview.open_row(none)
  preview.point_out(none)
}
