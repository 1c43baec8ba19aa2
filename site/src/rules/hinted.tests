// Games for the tests to start from. By the hints, the clock only moves by skipping to
// introductions.
import ../words
import ./answers { Plan }
import ./calendar
import ./game { Game }
import ./plans { Job }
import ./residents { Pair }
import ./tools { Tool }
import ./village { all_pieces }

pub type Chapter = Int where 1 <= it <= 6

// The jobs of each chapter's hint, as the page labels them.
table hint(chapter: Int) -> List<Text> {
  1    => ["Build a bench on Fig Tree Landing"]
  2    => [
    "Build Salt Landing",
    "Build a flight from Sardine Landing to Salt Landing",
    "Build a flight from Salt Landing to Lace Landing",
    "Build a flight from Crust Landing to Melon Landing",
  ]
  3    => [
    "Build a door from the studio to Millstone Landing",
    "Build a flight from Lizard Landing to Halfway Landing",
    "Take down the flight from Crust Landing to Melon Landing",
    "Build a flight from Cypress Landing to Spyglass Landing",
    "Take down the bench on Fig Tree Landing",
    "Build a bench on Halfway Landing",
  ]
  4    => [
    "Build Gull Landing",
    "Build a flight from Limpet Landing to Gull Landing",
    "Build a flight from Gull Landing to Crust Landing",
  ]
  5    => ["Build a flight from Penny Landing to Salt Landing", "Build a bench on Fig Tree Landing"]
  else => [
    "Build Lemon Landing",
    "Build a flight from Melon Landing to Lemon Landing",
    "Build a flight from Fig Tree Landing to Lemon Landing",
  ]
}

const jobs_by_label: Map<Text, Job> = Map.of(
  all_pieces.flat_map(piece => [Job.build(piece), Job.take_down(piece)]),
  job => (words.planned_job(job), job),
)

pub fn hinted_jobs(chapter: Int) -> List<Job> {
  hint(chapter).map(label => jobs_by_label.get(label) else panic("no job has that label"))
}

// Does the jobs as a player would, with a rebuilding for each.
pub fn work(edit game: Game, jobs: [Job]) {
  for job in jobs {
    rebuilt = job.applied(game.village) else panic("the job can't be done")
    if not game.rebuild(rebuilt) { panic("the job is too dear") }
  }
}

pub fn opening_of(chapter: Int) -> Game {
  var game = Game()
  for earlier in 1..chapter {
    work(edit game, hinted_jobs(earlier))
    while calendar.next_introduction(game) is some(tick) { game.run_until(tick) }
    game.welcome()
  }

  game
}

pub fn after_jobs_of(chapter: Int) -> Game {
  var game = opening_of(chapter)
  work(edit game, hinted_jobs(chapter))
  game
}

// A job that's picked at random, and then a wait.
pub data Whim { tool: Tool, target: u8, ticks_after: u8 }

pub fn indulge(edit game: Game, whims: [Whim]) {
  for whim in whims {
    targets = whim.tool.targets(game.village)
    if targets.is_empty() { continue }
    _ = game.rebuild(whim.tool.applied(game.village, targets[Int(whim.target) % targets.size]))
    game.run_until(game.tick + whim.ticks_after)
  }
}

// Once a plan is built, runs the clock to its meeting, which has to be just when and where he said.
pub fn expect_meeting(edit game: Game, pair: Pair, plan: Plan) {
  times = game.times_met(pair)
  game.run_until(plan.tick - 1)
  expect game.times_met(pair) == times
  game.run_until(plan.tick)
  expect game.times_met(pair) == times + 1
  for who in [pair.first, pair.second] { expect game.beat(who).place == :landing(plan.site) }
}
