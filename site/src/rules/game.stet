// A game is the village, its clock, and the friendships that have formed so far.
import ./hill { Site }
import ./meetings { meet_at, next_meeting }
import ./residents { Pair, Resident }
import ./rounds
import ./timetable { Beat, Timetable }
import ./village { Piece, Village }
import ./walking { obeys, resumed }

pub const ticks_per_day = 240

pub fn day_of(tick: Int) -> Int { tick / ticks_per_day + 1 }

// The stones that the player has to build with, in all. Each newcomer brings some more.
pub table allowance(population: Int) -> Int {
  0..=2 => 4
  3     => 10
  4     => 14
  5     => 19
  6     => 23
  else  => 28
}

pub type Game {
  pub readonly tick: Size,
  pub readonly village: Village,
  // There's one for each resident who has moved in, in that order.
  pub readonly timetables: List<Timetable>,
  meeting_counts: Map<Pair, Int>,
  // The tick on which two strangers last met.
  pub readonly last_introduction: Size,
}
  claim 2 <= @timetables.size <= Resident.all.size
  // Only people who live here can have met.
  claim every pair, times in @meeting_counts {
    times >= 0 and Int(pair.first) < Int(pair.second) < @timetables.size
  }
  // Nothing has happened that the clock hasn't had time for.
  claim @last_introduction <= @tick
  claim every _, times in @meeting_counts { times <= @tick }
  // The player never owes stones.
  claim @village.cost() <= allowance(@timetables.size)
  // Everyone walks by the rules, in the village as it stands now.
  claim every at, timetable in @timetables {
    timetable.since <= @tick and obeys(@village, Resident.all[at], timetable)
  }

pub fn Game.new() -> Game {
  claim result.tick == 0 and result.timetables.size == 2 and result.village.built.is_empty()
  claim every pair: Pair { result.times_met(pair) == 0 }

  standing = Village()
  timetables: List<Timetable> = [moving_in(standing, :baker, 0), moving_in(standing, :widow, 0)]
  Game { tick: 0, village: standing, timetables, meeting_counts: Map(), last_introduction: 0 }
}

fn moving_in(village: Village, resident: Resident, now: Size) -> Timetable {
  rounds.timetable_for(village, resident, now, rounds.at_home(resident))
}

pub fn Game.residents(self) -> List<Resident> { Resident.all[..@timetables.size] }
pub fn Game.timetable(self, resident: Resident) -> read Timetable { @timetables[Int(resident)] }
pub fn Game.beat(self, resident: Resident) -> Beat { @timetable(resident).beat_at(@tick) }
pub fn Game.stones_left(self) -> Int { allowance(@timetables.size) - @village.cost() }
pub fn Game.times_met(self, pair: Pair) -> Int { @meeting_counts.get(pair) else 0 }

// Whether both have moved in, and the first is the one who came first.
pub spec fn Game.has_pair(self, pair: Pair) -> Bool {
  Int(pair.first) < Int(pair.second) < @timetables.size
}

pub spec fn Game.everyone_has_met(self) -> Bool {
  every pair: Pair {
    if @has_pair(pair) { @times_met(pair) > 0 }
  }
}

pub fn Game.pairs(self) -> List<Pair> {
  claim every pair: Pair { result.has(pair) == @has_pair(pair) }

  residents.pairs_among(@timetables.size)
}

pub fn Game.strangers(self) -> List<Pair> {
  claim every pair: Pair {
    result.has(pair) == (@has_pair(pair) and @times_met(pair) == 0)
  }

  claim result.is_empty() == @everyone_has_met()

  @pairs().filter(pair => @times_met(pair) == 0)
}

pub fn Game.residents_on(self, site: Site, tick: Int) -> List<Resident> {
  @residents().filter(who => @timetable(who).landing_at(tick) == site)
}

// The tick of a pair's next meeting, or none if they'll never meet as things stand.
pub fn Game.forecast(self, pair: Pair) -> Int? {
  next_meeting(@timetable(pair.first), @timetable(pair.second), @tick)
}

pub fn Game.meet_at(self, pair: Pair, tick: Int) -> Bool {
  claim if result {
    spec place = @timetable(pair.first).beat_at(tick).place
    place is :landing(_) and place == @timetable(pair.second).beat_at(tick).place
  }

  meet_at(@timetable(pair.first), @timetable(pair.second), tick)
}

// Whether some pair will meet for the very first time on a tick to come.
spec fn Game.has_introduction(self, tick: Size) -> Bool {
  tick > @tick and any pair in @pairs() {
    @times_met(pair) + @meetings_between(pair, @tick, tick - 1) == 0 and @meet_at(pair, tick)
  }
}

// How many times a pair meets after the tick `start`, up to and including `end`.
spec fn Game.meetings_between(self, pair: Pair, start: Size, end: Size) -> Int {
  decreases end

  if end <= start { return 0 }
  @meetings_between(pair, start, end - 1) + (if @meet_at(pair, end) { 1 } else { 0 })
}

// Runs the clock a tick at a time. It never looks at a forecast, but only at where people stand.
pub fn Game.run_until(edit self, end: Size) {
  require end >= @tick
  claim @tick == end
  claim identical(@timetables, old @timetables) and identical(@village, old @village)

  // A predicted meeting happens on exactly its tick, and there's none before it.
  claim every pair in old @pairs() {
    if (old self).forecast(pair) returns forecast {
      if forecast is some(predicted) and predicted <= end {
        @times_met(pair) > (old self).times_met(pair)
      } else {
        @times_met(pair) == (old self).times_met(pair)
      }
    }
  }

  // However long the run is, it counts each meeting once.
  claim every pair in old @pairs() {
    @times_met(pair)
      == (old self).times_met(pair) + (old self).meetings_between(pair, old @tick, end)
  }

  // The score moves to the run's last first meeting, and otherwise stays.
  claim @last_introduction == old @last_introduction
    or (old self).has_introduction(@last_introduction)
  claim every tick: Size {
    if tick <= end and (old self).has_introduction(tick) { tick <= @last_introduction }
  }

  while @tick < end {
    invariant old @tick <= @tick <= end
    invariant identical(@timetables, old @timetables) and identical(@village, old @village)
    invariant every pair in old @pairs() {
      if any tick in old @tick + 1..=@tick { (old self).meet_at(pair, tick) } {
        @times_met(pair) > (old self).times_met(pair)
      } else {
        @times_met(pair) == (old self).times_met(pair)
      }
    }

    invariant every pair in old @pairs() {
      @times_met(pair)
        == (old self).times_met(pair) + (old self).meetings_between(pair, old @tick, @tick)
    }

    invariant @last_introduction == old @last_introduction
      or (old self).has_introduction(@last_introduction)
    invariant every tick: Size {
      if tick <= @tick and (old self).has_introduction(tick) { tick <= @last_introduction }
    }

    @advance()
  }
}

fn Game.advance(edit self) {
  claim @tick == old @tick + 1
  claim identical(@timetables, old @timetables) and identical(@village, old @village)
  claim every pair in old @pairs() {
    @times_met(pair) == (old self).times_met(pair) + (if @meet_at(pair, @tick) { 1 } else { 0 })
  }

  // The score is the day of the last introduction, so later meetings mustn't move it.
  spec is_introduction = any pair in old @pairs() {
    (old self).times_met(pair) == 0 and old @meet_at(pair, @tick + 1)
  }

  claim @last_introduction == if is_introduction { @tick } else { old @last_introduction }

  @tick += 1
  before = copy @meeting_counts
  pairs = @pairs()
  for at, pair in pairs {
    invariant every other in pairs {
      (@meeting_counts.get(other) else 0)
        == (before.get(other) else 0)
          + (if pairs[..at].has(other) and (old self).meet_at(other, @tick) { 1 } else { 0 })
    }

    if not @meet_at(pair, @tick) { continue }
    times = before.get(pair) else 0
    if times == 0 { @last_introduction = @tick }
    @meeting_counts[pair] = times + 1
  }
}

// Replaces the village and every timetable. Returns false if there aren't the stones for it.
pub fn Game.rebuild(edit self, take rebuilt: Village) -> Bool {
  // Building takes no time, and neither makes nor breaks a friendship.
  claim identical(self, Game { ..old self, village: @village, timetables: @timetables })
  claim @timetables.size == old @timetables.size

  // A job is done just when there are the stones for it. Game's own claim then ties every timetable
  // to the new village.
  claim result == (old rebuilt.cost() <= allowance(@timetables.size))
  claim if result { identical(@village, old rebuilt) } else { identical(self, old self) }

  // It only moves those who are left with no way on, and they go home.
  claim if result {
    every at, timetable in old @timetables {
      @timetables[at].beat_at(@tick)
        == resumed(@village, Resident.all[at], timetable.beat_at(@tick))
    }
  }

  // So one resident's new timetable can be worked out without the others'.
  claim if result {
    every at, timetable in old @timetables {
      @timetables[at]
        == rounds.timetable_for(@village, Resident.all[at], @tick, timetable.beat_at(@tick))
    }
  }

  if rebuilt.cost() > allowance(@timetables.size) { return false }
  @timetables = @residents().map(who => rounds.timetable_for(rebuilt, who, @tick, @beat(who)))
  @village = rebuilt
  true
}

// Someone new is ready to move in once everybody here has met.
pub fn Game.newcomer(self) -> Resident? {
  claim (result is not none) == (@everyone_has_met() and @timetables.size < Resident.all.size)
  claim if result is some(resident) { Int(resident) == @timetables.size }

  if @strangers().is_empty() { Resident.all.get(@timetables.size) } else { none }
}

pub fn Game.welcome(edit self) {
  // One person moves in, just when everyone has met and there's a home left.
  spec is_due = (old self).everyone_has_met() and old @timetables.size < Resident.all.size
  claim @timetables.size == old @timetables.size + (if is_due { 1 } else { 0 })
  claim identical(self, Game { ..old self, timetables: @timetables })

  // A newcomer starts at home, knows nobody, and upsets nobody's timetable.
  claim every at in old @timetables.size..@timetables.size {
    @timetables[at].beat_at(@tick) == rounds.at_home(Resident.all[at])
  }

  claim every pair: Pair { (old self).has_pair(pair) or @times_met(pair) == 0 }
  claim every at, timetable in old @timetables { identical(@timetables[at], timetable) }

  resident = @newcomer() else return
  @timetables.push(moving_in(@village, resident, @tick))
}

pub fn Game.is_won(self) -> Bool {
  claim result == every pair: Pair {
    if Int(pair.first) < Int(pair.second) { @times_met(pair) > 0 }
  }

  // Until the last resident has moved in, he's a stranger.
  prove @timetables.size == Resident.all.size
    or @times_met(Pair { first: :baker, second: :captain }) == 0
  @timetables.size == Resident.all.size and @strangers().is_empty()
}

// All that's needed to carry a game on. The timetables can be made again from the beats.
pub data Snapshot {
  tick: Size = 0,
  built: List<Piece> = [],
  beats: List<Beat> = [],
  // These are in the order of `Game.pairs`.
  meeting_counts: List<Size> = [],
  last_introduction: Size = 0,
}

pub spec fn Snapshot.describes(self, game: Game) -> Bool {
  @tick == game.tick
    and @last_introduction == game.last_introduction
    and @built == game.village.built
    and @beats.size == game.timetables.size
    and (every at, beat in @beats { beat == game.timetables[at].beat_at(@tick) })
    and @meeting_counts.size == game.pairs().size
    and every at, pair in game.pairs() { @meeting_counts[at] == game.times_met(pair) }
}

pub fn Game.snapshot(self) -> Snapshot {
  claim result.describes(self)

  Snapshot {
    tick: @tick,
    built: @village.built,
    beats: @residents().map(who => @beat(who)),
    meeting_counts: @pairs().map(pair => Size(@times_met(pair))),
    last_introduction: @last_introduction,
  }
}

// Whether this is `game` over again, with everyone's timetable made afresh from where they were.
pub spec fn Game.carries_on(self, game: Game) -> Bool {
  @tick == game.tick
    and @last_introduction == game.last_introduction
    and @village == game.village
    and @timetables.size == game.timetables.size
    and (every pair: Pair { @times_met(pair) == game.times_met(pair) })
    and every at, timetable in game.timetables {
      @timetables[at].beat_at(@tick)
        == resumed(@village, Resident.all[at], timetable.beat_at(@tick))
    }
}

// Returns none if what was saved doesn't add up to a game.
pub fn Snapshot.restored(self) -> Game? {
  claim every game: Game {
    if @describes(game) { result is some(again) and again.carries_on(game) }
  }

  population = @beats.size
  if population < 2 or population > Resident.all.size { return none }
  standing = village.from_pieces(@built)
  pairs = residents.pairs_among(population)
  if standing.cost() > allowance(population) or pairs.size != @meeting_counts.size { return none }
  if @last_introduction > @tick or @meeting_counts.any(times => times > @tick) { return none }

  timetables = List.filled_by(
    population,
    at => rounds.timetable_for(standing, Resident.all[at], @tick, @beats[at]),
  )
  var meeting_counts = Map<Pair, Int>()
  for at, pair in pairs {
    invariant every counted, times in meeting_counts { 0 <= times <= @tick and pairs.has(counted) }

    meeting_counts[pair] = @meeting_counts[at]
  }

  // The counts come back under the pairs that they were saved for, and no other pair has any.
  prove every at, pair in pairs { meeting_counts.get(pair) == @meeting_counts[at] }
  prove every game: Game {
    if @describes(game) {
      standing == game.village
        and every pair: Pair { (meeting_counts.get(pair) else 0) == game.times_met(pair) }
    }
  }

  Game {
    tick: @tick,
    village: standing,
    timetables,
    meeting_counts,
    last_introduction: @last_introduction,
  }
}
