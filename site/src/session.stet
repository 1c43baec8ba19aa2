// The game that's being played, and everything that the player can do to it.
import extra/undo
import widgets/toasts
import ./rules/game { Game }
import ./rules/kept
import ./rules/mason
import ./rules/notebook { Notebook }
import ./rules/plans
import ./rules/residents { Pair, Resident }
import ./rules/tools { Tool }
import ./rules/village { Piece }
import ./state/advice
import ./state/greetings
import ./state/saves
import ./words

const strolling_ticks_a_second = 5.0
const brisk_ticks_a_second = 25.0
const ticks_between_saves = 20
const first_pair = Pair { first: :baker, second: :widow }

// The clock never runs while a tool is in hand.
type Mode = running | paused | building(tool: Tool)

// Every move drops the mason's answer, and some close the greetings too. A job isn't listed, since
// picking up its tool has done both. Otherwise greetings only go by being read or growing old.
table Move      | closes_greetings: Bool {
  play_or_pause | false
  skip          | false
  undo          | false
  toggle_row    | false
  settle_plan   | false  // Build it, No thanks, or Keep it for later.
  toggle_tool   | true   // The caption would hide the lowest targets.
  consult_mason | true
  welcome       | true
  switch_game   | true
}

fn clear_for(move: Move) {
  advice.drop_answer()
  if move.closes_greetings { greetings.close() }
}

pub var current = saves.load().0

// Someone who comes back to a game finds it paused.
var mode: Mode = if saves.is_first_visit() { :running } else { :paused }
pub var is_brisk = false

// The game as it was before each job. This is cleared when the clock moves, so that Undo can put
// everyone back exactly where they were without ever turning time back.
var history = undo.History<Game>.new(max_steps: 50)

// Undo never takes back a tick, a newcomer or a meeting. Page tests check this after every event.
tested claim keeps_the_story(@history, @current)

fn keeps_the_story(jobs: undo.History<Game>, game: Game) -> Bool {
  var steps = copy jobs, undone = copy game
  if not steps.undo(edit undone) { return true }
  undone.tick == game.tick
    and undone.residents() == game.residents()
    and game.pairs().all(pair => undone.times_met(pair) == game.times_met(pair))
}

// The target that the pointer or the focus is on.
pub var considered: Piece? = none

// The pair whose row of the calendar is unfolded.
pub var open_pair: Pair? = if @current.timetables.size == 2 { first_pair } else { none }
var pointed_out: Resident? = none

// A plan that's on offer is never stale. Page tests check this after every event.
tested claim if advice.plan is some(offered) {
  @mode == :paused
    and @open_pair is some(pair)
    and mason.checked(@current, pair, offered.jobs) == offered
}

// Nor is what he says of a kept plan, which is always about the jobs that the open pair has kept.
tested claim if advice.answer is some(:kept(said)) {
  @open_pair is some(pair)
    and advice.notebook.kept_plans.get(pair) is some(jobs)
    and kept.review(@current, pair, jobs) == said
}

// How much of the current tick has gone by. Only the picture uses this.
pub var tick_share = 0.0

pub live tick: Int = @current.tick
pub live is_running = @mode == :running
pub live tool: Tool? = if @mode is :building(in_hand) { in_hand } else { none }
pub live can_undo = @history.can_undo()

// These change far less often than the clock does, so views that need no more read them.
pub live village = @current.village
pub live residents = @current.residents()
pub live pairs = @current.pairs()
pub live stones_left = @current.stones_left()

// While a job or a plan is being considered, the calendar and the routes show where it would lead.
live sketched = sketch()
pub live is_sketching = @sketched is not none
pub live shown = @sketched else @current
pub live shown_village = @shown.village

// The residents whose routes are drawn. When nothing is being planned, the view is left clear.
pub live spotlit: List<Resident> = match (@pointed_out, @open_pair) {
  (some(who), _) => [who]
  _ if @tool is not none => @residents
  (_, some(pair)) => [pair.first, pair.second]
  else => []
}

task run_clock {
  run while @is_running

  var last_frame = await Window.next_frame()
  loop {
    now = await Window.next_frame()

    // A hidden tab gets no frames, and the village waits for it to be shown again.
    pass_time(min(now - last_frame, 250.0) / 1000.0)
    last_frame = now
  }
}

fn pass_time(seconds: F64) {
  @tick_share += seconds * (if @is_brisk { brisk_ticks_a_second } else { strolling_ticks_a_second })
  while @tick_share >= 1.0 {
    @tick_share -= 1.0
    run_until(@current.tick + 1)

    // A reload may cost a few ticks of walking, but never a meeting.
    is_meeting = @current.pairs().any(pair => @current.meet_at(pair, @current.tick))
    if is_meeting or @current.tick % ticks_between_saves == 0 { save() }

    // No days are wasted while the player reads that a chapter is over.
    if @current.last_introduction == @current.tick and @current.strangers().is_empty() {
      enter(:paused)
    }
  }
}

fn run_until(end: Size) {
  (start, strangers) = (@current.tick, @current.strangers())
  @current.run_until(end)
  @history.clear()
  greetings.catch_up(@current, start, strangers)
}

fn enter(next: Mode) {
  @mode = next
  @tick_share = 0.0
  @considered = none
}

pub fn toggle_clock() {
  clear_for(:play_or_pause)
  enter(if @is_running { :paused } else { :running })
  save()
}

pub fn stop_clock() {
  if @is_running { toggle_clock() }
}

// Runs through every tick up to a meeting, and stops there.
pub fn skip_to(meeting: Int?) {
  end = meeting else return
  clear_for(:skip)
  enter(:paused)

  // A skip greets just those whom it introduces, so no older greeting waits ahead of theirs.
  greetings.drop_unseen()
  run_until(end)
  save()
}

pub fn toggle_brisk() { @is_brisk = not @is_brisk }

pub fn toggle_tool(chosen: Tool) {
  clear_for(:toggle_tool)
  enter(if @tool == chosen { :paused } else { :building(chosen) })
  save()
}

pub fn consider(piece: Piece) { @considered = piece }

pub fn stop_considering(piece: Piece) {
  if @considered == piece { @considered = none }
}

pub fn cost_of(chosen: Tool, piece: Piece) -> Int {
  chosen.applied(@village, piece).cost() - @village.cost()
}

pub fn use_tool(piece: Piece) {
  in_hand = @tool else return
  before = @current
  if not @current.rebuild(in_hand.applied(@village, piece)) {
    toasts.show(words.price(cost_of(in_hand, piece), @stones_left), kind: :warning)
    return
  }

  @history.record(before)
  @considered = none
  save()
}

pub fn undo_job() {
  clear_for(:undo)
  @history.undo(edit @current)
  @considered = none
  save()
}

pub fn ask_mason() {
  pair = @open_pair else return

  // A second press would only count the same showing twice.
  if advice.fresh_plan is not none { return }
  clear_for(:consult_mason)
  enter(:paused)
  advice.ask(@current, pair)
  save()
}

pub fn show_kept_plan() {
  pair = @open_pair else return
  clear_for(:consult_mason)
  enter(:paused)
  advice.show_kept(@current, pair)
  save()
}

pub fn keep_plan() {
  advice.keep(@open_pair else return)
  clear_for(:settle_plan)
  save()
}

pub fn build_plan() {
  offered = advice.plan else return
  after = plans.carried_out(@current, offered.jobs) else panic("a stale plan is always dropped")
  @history.record(@current)
  @current = after
  finish_with_plan()
  save()
}

pub fn decline_plan() {
  was_kept = advice.is_about_kept_plan
  finish_with_plan()
  if was_kept { save() }
}

fn finish_with_plan() {
  if @open_pair is some(pair) { advice.use_up(pair) }
  clear_for(:settle_plan)
}

// The game as it would be after the job or the plan that's being considered.
fn sketch() -> Game? {
  if advice.plan is some(offered) { return plans.carried_out(@current, offered.jobs) }
  rebuilt = (try @tool).applied(@village, try @considered)
  var trial = copy @current
  if trial.rebuild(rebuilt) { trial } else { none }
}

pub fn toggle_pair(pair: Pair) {
  clear_for(:toggle_row)
  @open_pair = if @open_pair == pair { none } else { pair }
}

pub fn point_out(who: Resident?) { @pointed_out = who }

pub fn welcome() {
  newcomer = @current.newcomer() else return
  clear_for(:welcome)
  @current.welcome()
  @history.clear()
  @open_pair = Pair { first: :baker, second: newcomer }
  enter(:paused)
  save()
}

pub fn start_again() {
  switch_to(Game(), Notebook {})
  @open_pair = first_pair
  enter(:running)
  save()
}

// If another tab has saved a game that this one hasn't heard of, that game is followed instead.
fn save() {
  if not saves.store(@current, advice.notebook) { follow_save() }
}

// When another tab saves, this one stops its own clock and follows that game.
pub fn follow_save() {
  (saved, noted) = saves.load()
  switch_to(saved, noted)
}

fn switch_to(take other: Game, take noted: Notebook) {
  clear_for(:switch_game)
  enter(:paused)
  advice.switch_to(noted)
  @current = other
  @history.clear()
  @open_pair = none
  @pointed_out = none
}
