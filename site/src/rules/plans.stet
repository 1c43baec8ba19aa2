// A plan is a list of ordinary jobs, done as one rebuilding.
import ./game { Game, allowance }
import ./meetings { next_meeting }
import ./residents { Pair, Resident }
import ./rounds
import ./village { Piece, Village, all_pieces }
import ./walking { has_round, resumed }

pub type Job = build(piece: Piece) | take_down(piece: Piece)

pub fn Job.is_on_the_hill(self) -> Bool {
  match self {
    :build(piece) | :take_down(piece) => all_pieces.has(piece)
  }
}

// Returns the village after this job, or none if no tool could do it.
pub fn Job.applied(self, village: Village) -> Village? {
  match self {
    :build(piece) => village.adding(piece)
    :take_down(piece) => if village.built.has(piece) { village.removing(piece) } else { none }
  }
}

// Why some jobs don't make a plan for a pair.
pub type Snag =
  | impossible(job: Job)
  | short_of(stones: Int)
  | cuts_round(who: Resident)
  | parts(strangers: Pair)
  | no_meeting

// What some jobs lead to, or the first thing that's in their way.
pub type Outcome<T> = works(T) | snagged(Snag)

pub fn Outcome.found(take self) -> T? {
  if take self is :works(value) { value } else { none }
}

// Gives the village after each job in turn. Stones aren't counted.
pub fn finished(village: Village, jobs: [Job]) -> Outcome<Village> {
  claim if result is :snagged(snag) { snag is :impossible(job) and jobs.has(job) }

  var standing = copy village
  for job in jobs {
    standing = job.applied(standing) else return :snagged(:impossible(job))
  }

  :works(standing)
}

// There are the stones for it, nobody loses their round, and no strangers lose their date.
pub spec fn is_sound(before: Game, after: Game) -> Bool {
  after.timetables.size == before.timetables.size
    and after.village.cost() <= allowance(before.timetables.size)
    and (every who in before.residents() {
      if has_round(before.village, who) { has_round(after.village, who) }
    })
    and every pair: Pair {
      if before.has_pair(pair) and before.times_met(pair) == 0 {
        before.forecast(pair) is none or after.forecast(pair) is not none
      }
    }
}

// A pair's date, if this village were to replace the game's.
pub spec fn date_in(village: Village, game: Game, pair: Pair) -> Int? {
  one = rounds.timetable_for(village, pair.first, game.tick, game.beat(pair.first))
  other = rounds.timetable_for(village, pair.second, game.tick, game.beat(pair.second))
  next_meeting(one, other, game.tick)
}

// Whether this really keeps some jobs from being built. The want of a meeting never does.
pub spec fn Snag.blocks(self, game: Game, jobs: [Job]) -> Bool {
  :works(rebuilt) =
    finished(game.village, jobs) else return self is :impossible(job) and jobs.has(job)
  match self {
    :impossible(_) | :no_meeting => false
    :short_of(stones) => 0 < stones and stones == rebuilt.cost() - allowance(game.timetables.size)
    :cuts_round(who) => has_round(game.village, who) and not has_round(rebuilt, who)
    :parts(strangers) => game.strangers().has(strangers)
      and game.forecast(strangers) is not none
      and date_in(rebuilt, game, strangers) is none
  }
}

// Gives the game after a plan, if that can be built and is sound. Where several things are in the
// way, the order of these checks decides which one the mason names.
pub fn carried_out(game: Game, jobs: [Job]) -> Outcome<Game> {
  claim if result is :works(after) { is_sound(game, after) }
  claim if result is :snagged(snag) { snag.blocks(game, jobs) }

  // It's only refused if a job can't be done, the stones are short, or it would do harm.
  claim if result is :snagged(_) and finished(game.village, jobs) is :works(village) {
    village.cost() > allowance(game.timetables.size)
      or (any who in game.residents() {
        has_round(game.village, who) and not has_round(village, who)
      })
      or any pair in game.strangers() {
        game.forecast(pair) is not none and date_in(village, game, pair) is none
      }
  }

  // It takes no time, and neither makes nor breaks a friendship.
  claim if result is :works(after) {
    after.tick == game.tick
      and after.last_introduction == game.last_introduction
      and every pair: Pair { after.times_met(pair) == game.times_met(pair) }
  }

  // Only the finished village decides who is sent home.
  claim if result is :works(after) {
    finished(game.village, jobs) == :works(after.village) and every who in game.residents() {
      after.beat(who) == resumed(after.village, who, game.beat(who))
    }
  }

  rebuilt = match finished(game.village, jobs) {
    :works(village) => village
    :snagged(snag) => return :snagged(snag)
  }

  missing = rebuilt.cost() - allowance(game.timetables.size)
  if missing > 0 { return :snagged(:short_of(missing)) }
  if game.residents().first_where(who => loses_round(game.village, rebuilt, who)) is some(who) {
    return :snagged(:cuts_round(who))
  }

  // Making everyone's timetable is the slow part, so it waits until the quick checks have passed.
  var after = copy game
  _ = after.rebuild(rebuilt)
  if game.strangers().first_where(pair => loses_date(game, after, pair)) is some(strangers) {
    return :snagged(:parts(strangers))
  }

  :works(after)
}

fn loses_round(before: Village, after: Village, who: Resident) -> Bool {
  rounds.blocked_leg(after, who) is not none and rounds.blocked_leg(before, who) is none
}

fn loses_date(before: Game, after: Game, pair: Pair) -> Bool {
  after.forecast(pair) is none and before.forecast(pair) is not none
}

// A rebuilding moves nobody except to send them home.
pub fn sent_home(before: Game, after: Game) -> List<Resident> {
  before.residents().filter(who => after.beat(who) != before.beat(who))
}
