// The game that's being played, and what Undo can take back of it.
import extra/undo
import ../rules/game { Game }
import ../rules/plans { Job }
import ../rules/tools { Tool }
import ../rules/village { Piece }
import ./saves

pub var current = saves.load().0

// The game as it was before each job. This is cleared when the clock moves, so that Undo can put
// everyone back exactly where they were without ever turning time back.
var history = undo.History<Game>.new(max_steps: 50)

// Undo never takes back a tick, a newcomer or a meeting. Page tests check this after every event.
tested claim keeps_the_story(@history, @current)

fn keeps_the_story(jobs: undo.History<Game>, game: Game) -> Bool {
  var steps = copy jobs, undone = copy game
  if not steps.undo(edit undone) { return true }
  undone.tick == game.tick
    and undone.residents() == game.residents()
    and game.pairs().all(pair => undone.times_met(pair) == game.times_met(pair))
}

pub live tick: Int = @current.tick
pub live can_undo = @history.can_undo()

// These change far less often than the clock does, so views that need no more read them.
pub live village = @current.village
pub live residents = @current.residents()
pub live pairs = @current.pairs()
pub live stones_left = @current.stones_left()

pub fn cost_of(tool: Tool, piece: Piece) -> Int {
  tool.applied(@village, piece).cost() - @village.cost()
}

// Returns false if there aren't the stones for it.
pub fn do_job(tool: Tool, piece: Piece) -> Bool {
  before = @current
  if not @current.rebuild(tool.applied(@village, piece)) { return false }
  @history.record(before)
  true
}

pub fn carry_out(jobs: [Job]) {
  after = plans.carried_out(@current, jobs).found() else panic("a stale plan is always dropped")
  @history.record(@current)
  @current = after
}

pub fn step_back() { @history.undo(edit @current) }

pub fn run_until(end: Size) {
  @current.run_until(end)
  @history.clear()
}

pub fn welcome() {
  @current.welcome()
  @history.clear()
}

pub fn switch_to(take other: Game) {
  @current = other
  @history.clear()
}
