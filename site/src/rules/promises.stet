// What a player can count on seeing, in any game and on any tick to come. The first four are worded
// without rounds.stet or the search, to catch a mistake that the rules of walking share with those.
import ./game { Game }
import ./hill { Site }
import ./mason
import ./plans
import ./residents { Leg, Pair, Resident }
import ./routes { Climb, total_steps }
import ./rounds { route_for, way_on }
import ./timetable { Beat, Place, Timetable }
import ./village { Village, same_ways_are_listed_alike }
import ./walking { follows, has_round, has_way_on, obeys, stands, ticks_in }

part proofs/promises

pub proof fn nobody_walks_on_air(game: Game, who: Resident, tick: Int) {
  require Int(who) < game.timetables.size and tick >= game.tick
  claim stands(game.village, game.timetable(who).beat_at(tick).place)

  keeps_a_way_on(game.village, who, game.timetable(who), tick)
}

spec fn adjoins(village: Village, place: Place, next: Place) -> Bool {
  match (place, next) {
    (:landing(site), :flight(from, _)) => site == from
    (:flight(_, to), :landing(site)) => site == to
    (:landing(site), :indoors(building)) | (:indoors(building), :landing(site)) =>
      site == building.front or village.has(:door(building, site))
    else => false
  }
}

pub proof fn nobody_jumps(game: Game, who: Resident, tick: Int) {
  require Int(who) < game.timetables.size and tick > game.tick

  spec place = game.timetable(who).beat_at(tick - 1).place
  spec next = game.timetable(who).beat_at(tick).place
  claim next == place or adjoins(game.village, place, next)

  timetable = game.timetable(who)
  keeps_a_way_on(game.village, who, timetable, tick - 1)
  if has_round(game.village, who) {
    one_tick(game.village, who, timetable.beat_at(tick - 1), timetable.beat_at(tick))
  }
}

// Whoever sets foot on a flight at `start` is on it for its steps times their pace, and no longer.
pub proof fn everyone_keeps_their_pace(
  game: Game,
  who: Resident,
  start: Int,
  tick: Int,
  from: Site,
  to: Site,
) {
  require Int(who) < game.timetables.size and game.tick < start <= tick
  require game.timetable(who).beat_at(start - 1).place == :landing(from)
  require game.timetable(who).beat_at(start).place == :flight(from, to)

  spec arrival = start + (hill.flight_between(from, to)?.steps else 0) * who.pace
  spec beat = game.timetable(who).beat_at(tick)
  claim if tick < arrival {
    beat.place == :flight(from, to) and beat.elapsed == tick - start
  }

  claim if tick == arrival { beat.place == :landing(to) }

  decreases tick - start

  timetable = game.timetable(who)
  keeps_a_way_on(game.village, who, timetable, start - 1)
  one_tick(game.village, who, timetable.beat_at(start - 1), timetable.beat_at(start))
  if tick > start {
    everyone_keeps_their_pace(game, who, start, tick - 1, from, to)
  }
}

spec fn ticks_on_flights(timetable: Timetable, start: Int, end: Int) -> Int {
  require 0 <= start and end <= Int.max_value()
  decreases max(end - start, 0)

  if start >= end { return 0 }
  here = if timetable.beat_at(start).place is :flight(_, _) { 1 } else { 0 }
  here + ticks_on_flights(timetable, start + 1, end)
}

// Someone leaves one building after the tick `left`, and is next indoors on the tick `arrived`. No
// other `walk` between those buildings, from any `door`, would have saved them a step.
pub proof fn nobody_takes_the_long_way(
  game: Game,
  who: Resident,
  leg: Leg,
  left: Int,
  arrived: Int,
  door: Site,
  walk: List<Climb>,
) {
  require Int(who) < game.timetables.size and game.tick <= left < arrived - 1
  require game.timetable(who).beat_at(left).place == :indoors(leg.from)
  require every tick in left + 1..arrived {
    game.timetable(who).beat_at(tick).place is not :indoors(_)
  }

  require game.timetable(who).beat_at(arrived).place == :indoors(leg.to)
  claim who.legs().has(leg)
  claim if game.village.doors(leg.from).has(door) and game.village.leads(door, walk, leg.to) {
    ticks_on_flights(game.timetable(who), left + 1, arrived) <= total_steps(walk) * who.pace
  }

  timetable = game.timetable(who)
  prove timetable.beat_at(left + 1).place is not :indoors(_)
  prove has_round(game.village, who)
  keeps_a_way_on(game.village, who, timetable, left)
  keeps_a_way_on(game.village, who, timetable, arrived)
  sets_out(game.village, who, timetable.beat_at(left), timetable.beat_at(left + 1))
  climbs_what_is_left(game.village, who, timetable, left + 1, arrived)
  prove who.legs()[timetable.beat_at(left + 1).leg] == leg
}

// Even in a tie, the choice depends only on which flights and doors stand. So benches don't sway
// it, and nor does the order of building.
pub proof fn ties_ignore_the_order_of_building(one: Village, other: Village, leg: Leg, site: Site) {
  require one.has_same_ways_as(other)
  claim if route_for(one, leg) returns route and route_for(other, leg) returns other_route {
    route == other_route
  }

  claim if way_on(one, site, leg.to) returns way and way_on(other, site, leg.to) returns other_way {
    way == other_way
  }

  // The search is given the same stairs and the same doors to start from,
  same_ways_are_listed_alike(one, other, leg.from)

  // and the same doors to end at.
  same_ways_are_listed_alike(one, other, leg.to)
}

// A reload isn't a rebuilding, so it mustn't lose anything, or move anyone on any tick to come.
pub proof fn a_reload_changes_nothing(game: Game, who: Resident, tick: Int) {
  require Int(who) < game.timetables.size and tick >= game.tick
  claim if game.snapshot() returns snapshot and snapshot.restored() returns restored {
    restored is some(again)
      and again.carries_on(game)
      and again.timetable(who).beat_at(tick) == game.timetable(who).beat_at(tick)
  }

  if game.snapshot() returns snapshot and snapshot.restored() returns some(again) {
    resumes_in_place(game.village, who, game.timetable(who), game.tick)
    same_future(game.village, who, again.timetable(who), game.timetable(who), game.tick, tick)
  }
}

// Whatever plan the mason gives can be built, and harms nobody. The pair then come together on the
// tick and the landing that he named, and on no `tick` before it.
pub proof fn the_mason_keeps_his_word(game: Game, pair: Pair, tick: Int) {
  claim if mason.advise(game, pair) returns answer and answer.verdict is :ready(plan) {
    plans.carried_out(game, plan.jobs) is :works(_)
      and if plans.carried_out(game, plan.jobs) returns :works(after) {
        plans.is_sound(game, after)
          and plan.tick > game.tick
          and after.meet_at(pair, plan.tick)
          and after.timetable(pair.first).landing_at(plan.tick) == plan.site
          and if game.tick < tick < plan.tick { not after.meet_at(pair, tick) }
      }
  }
}
