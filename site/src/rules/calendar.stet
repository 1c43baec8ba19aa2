// Works out what the strip calendar shows.
import ./game { Game, ticks_per_day }
import ./hill { Site }
import ./residents { Pair, Resident }

// A strip begins at the current tick, and is this long.
pub const strip_ticks = 2 * ticks_per_day

// A pair's next meeting, or the reason that there won't be one.
pub type Outlook = meeting(tick: Int, site: Site) | stranded(who: Resident) | apart | out_of_step

pub fn outlook(game: Game, pair: Pair) -> Outlook {
  claim if result is :meeting(tick, _) {
    game.forecast(pair) == tick
  } else {
    game.forecast(pair) is none
  }

  claim if result is :meeting(tick, site) {
    every who in [pair.first, pair.second] {
      game.timetable(who).beat_at(tick).place == :landing(site)
    }
  }

  if game.forecast(pair) is some(tick) {
    site = game.timetable(pair.first).landing_at(tick) else panic("people only meet on landings")
    return :meeting(tick, site)
  }

  for who in [pair.first, pair.second] {
    if game.timetable(who).landings().is_empty() { return :stranded(who) }
  }

  if common_landings(game, pair).is_empty() { :apart } else { :out_of_step }
}

// The landings that are on both rounds.
pub fn common_landings(game: Game, pair: Pair) -> List<Site> {
  others = game.timetable(pair.second).landings()
  game.timetable(pair.first).landings().filter(site => others.has(site))
}

pub fn meetings_on_strip(game: Game, pair: Pair) -> List<Int> {
  claim every tick: Int {
    result.has(tick) == (game.tick < tick <= game.tick + strip_ticks and game.meet_at(pair, tick))
  }

  var found = List<Int>()
  for tick in game.tick + 1..=game.tick + strip_ticks {
    invariant every seen: Int {
      found.has(seen) == (game.tick < seen < tick and game.meet_at(pair, seen))
    }

    if game.meet_at(pair, tick) { found.push(tick) }
  }

  found
}

pub data Stay { key start: Int, ticks: Int }

// Each stretch of the strip that a resident spends on one landing.
pub fn stays_on_strip(game: Game, who: Resident, site: Site) -> List<Stay> {
  var stays = List<Stay>()
  for tick in game.tick..=game.tick + strip_ticks {
    if game.timetable(who).landing_at(tick) != site { continue }
    if stays.last() is some(stay) and stay.start + stay.ticks == tick {
      stays[stays.size - 1].ticks += 1
    } else {
      stays.push(Stay { start: tick, ticks: 1 })
    }
  }

  stays
}

// The next tick on which two strangers will meet.
pub fn next_introduction(game: Game) -> Int? {
  // Skipping to it passes over no first meeting, and stops on one.
  claim every pair in game.strangers() {
    if game.forecast(pair) is some(tick) { result is some(next) and next <= tick }
  }

  claim if result is some(next) {
    any pair in game.strangers() { game.forecast(pair) == next }
  }

  game.strangers().filter_map(pair => game.forecast(pair)).min()
}
