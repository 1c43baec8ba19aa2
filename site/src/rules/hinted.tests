// Games that are played by the hints, with the clock moved only by skipping to introductions.
import ./calendar
import ./game { Game }
import ./plans { Job }

pub table hinted_jobs(chapter: Int) -> List<Job> {
  1    => [:build(:bench(33))]
  2    => [:build(:landing(15)), :build(:flight(6, 15)), :build(:flight(15, 24)), :build(:flight(22, 31))]
  3    => [
    :build(:door(:studio, 55)), :build(:flight(35, 44)), :take_down(:flight(22, 31)),
    :build(:flight(53, 62)), :take_down(:bench(33)), :build(:bench(44)),
  ]
  4    => [:build(:landing(11)), :build(:flight(0, 11)), :build(:flight(11, 22))]
  5    => [:build(:flight(4, 15)), :build(:bench(33))]
  else => [:build(:landing(42)), :build(:flight(31, 42)), :build(:flight(33, 42))]
}

// Does the jobs as a player would, with a rebuilding for each.
pub fn work(edit game: Game, jobs: [Job]) {
  for job in jobs {
    rebuilt = job.applied(game.village) else panic("the job can't be done")
    if not game.rebuild(rebuilt) { panic("the job is too dear") }
  }
}

pub fn opening_of(chapter: Int) -> Game {
  var game = Game()
  for earlier in 1..chapter {
    work(edit game, hinted_jobs(earlier))
    while calendar.next_introduction(game) is some(tick) { game.run_until(tick) }
    game.welcome()
  }

  game
}

pub fn after_jobs_of(chapter: Int) -> Game {
  var game = opening_of(chapter)
  work(edit game, hinted_jobs(chapter))
  game
}
