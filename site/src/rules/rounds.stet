// Turns a resident's errands into a timetable, for the village as it stands.
import ./hill { Building, Site }
import ./residents { Leg, Resident }
import ./routes { Climb, Route, total_steps }
import ./timetable { Beat, Place, Timetable }
import ./village { Village }
import ./walking { follows, has_round, has_way_on, obeys, place_after, ticks_in }

part proofs/rounds

pub const landing_ticks = 3
pub const bench_ticks = 12
pub const indoor_ticks = 6

// How many ticks a resident spends in a place.
pub fn duration(village: Village, resident: Resident, place: Place) -> Int {
  claim result == ticks_in(village, resident, place) and result > 0

  match place {
    :indoors(_) => indoor_ticks
    :landing(site) => if village.has(:bench(site)) { bench_ticks } else { landing_ticks }
    :flight(from, to) => hill.steps_between(from, to) * resident.pace
  }
}

pub fn route_for(village: Village, leg: Leg) -> Route? {
  claim if result is some(route) {
    village.doors(leg.from).has(route.start) and village.leads(route.start, route.climbs, leg.to)
  }

  claim every door in village.doors(leg.from) {
    every walk: List<Climb> {
      if village.leads(door, walk, leg.to) {
        result is some(route) and total_steps(route.climbs) <= total_steps(walk)
      }
    }
  }

  routes.fewest_steps(village.stairs(), village.doors(leg.from), village.doors(leg.to))
}

pub fn way_on(village: Village, site: Site, goal: Building) -> List<Climb>? {
  claim if result is some(way) { village.leads(site, way, goal) }
  claim every walk: List<Climb> {
    if village.leads(site, walk, goal) {
      result is some(way) and total_steps(way) <= total_steps(walk)
    }
  }

  routes.way_from(village.stairs(), site, village.doors(goal))
}

// The first leg of a resident's round that no stairs serve.
pub fn blocked_leg(village: Village, resident: Resident) -> Leg? {
  claim (result is none) == has_round(village, resident)

  resident.legs().first_where(leg => route_for(village, leg) is none)
}

// The route of each leg. There are none if any leg is blocked, since the resident then stays home.
pub fn routes_of(village: Village, resident: Resident) -> List<Route> {
  claim if has_round(village, resident) {
    are_routes_of(village, resident, result)
  } else {
    result.is_empty()
  }

  var found = List<Route>()
  for leg in resident.legs() { found.push(route_for(village, leg) else return []) }
  found
}

// The last beat of a round, when a resident is at home with a hand on the latch.
pub fn at_home(resident: Resident) -> Beat {
  Beat { leg: resident.legs().size - 1, place: :indoors(resident.home), elapsed: indoor_ticks - 1 }
}

// Covers every tick from `now`, when the resident is at `beat`. They carry on from there if they
// can, and otherwise start again from home.
pub fn timetable_for(village: Village, resident: Resident, now: Size, beat: Beat) -> Timetable {
  claim result.since == now and obeys(village, resident, result)
  claim result.beat_at(now) == walking.resumed(village, resident, beat)

  home = at_home(resident)
  chosen = routes_of(village, resident)
  if chosen.is_empty() { return Timetable { since: now, lead_in: [], round: [home] } }
  round = legs_from(village, resident, chosen, 0)
  lead_in = match rest_of_leg(village, resident, beat) {
    some(rest) => rest + legs_from(village, resident, chosen, beat.leg + 1)
    none => [home]
  }

  // The lead-in and the round both end where the round begins, so they make a walk with no end.
  prove is_walk(village, resident, lead_in)
  Timetable { since: now, lead_in, round }
}

// The beats from the start of the leg `first` to the end of the round.
fn legs_from(village: Village, resident: Resident, chosen: [Route], first: Int) -> List<Beat> {
  proved require are_routes_of(village, resident, chosen) and 0 <= first <= chosen.size
  claim if first == chosen.size {
    result.is_empty()
  } else {
    runs(village, resident, result, setting_out(first, chosen[first]), chosen.size - 1)
  }

  var beats = List<Beat>()
  for leg in first..chosen.size {
    beats.append(beats_along(village, resident, setting_out(leg, chosen[leg]), chosen[leg].climbs))
  }

  beats
}

fn setting_out(leg: Int, route: Route) -> Beat { arriving(leg, :landing(route.start)) }
fn arriving(leg: Int, place: Place) -> Beat { Beat { leg, place, elapsed: 0 } }

// The beats from `beat` to the end of its leg. Someone on a flight finishes it, and takes the
// fewest steps from there.
fn rest_of_leg(village: Village, resident: Resident, beat: Beat) -> List<Beat>? {
  claim (result is not none) == has_way_on(village, resident, beat)
  claim if result is some(rest) { runs(village, resident, rest, beat, beat.leg) }

  legs = resident.legs()
  goal = (try legs.get(beat.leg)).to
  if beat.elapsed < 0 or not can_stand(village, beat.place, goal) { return none }
  match beat.place {
    :indoors(_) => stay(village, resident, beat)
    :landing(site) => beats_along(village, resident, beat, try way_on(village, site, goal))
    :flight(_, site) => {
      way = try way_on(village, site, goal)
      stay(village, resident, beat)
        + beats_along(village, resident, arriving(beat.leg, :landing(site)), way)
    }
  }
}

fn can_stand(village: Village, place: Place, goal: Building) -> Bool {
  match place {
    :indoors(building) => building == goal
    :landing(site) => village.has(:landing(site))
    :flight(from, to) => village.joins(from, to)
  }
}

// The beats from `start`, which is on a landing, along `way` to the end of the next call.
fn beats_along(village: Village, resident: Resident, start: Beat, way: [Climb]) -> List<Beat> {
  proved require 0 <= start.leg < resident.legs().size
  proved require is_way_on(village, start.place, way, resident.legs()[start.leg].to)
  claim runs(village, resident, result, start, start.leg)

  goal = resident.legs()[start.leg].to
  var beats = stay(village, resident, start)
  for at, climb in way {
    invariant last(beats).leg == start.leg and is_over(village, resident, last(beats))

    // What's left of the way is just what they'd choose from the landing that they've reached.
    invariant is_way_on(village, last(beats).place, way[at..], goal)

    proof first_climb(village, last(beats).place, way[at..], goal)
    move_on(edit beats, village, resident, :flight(climb.from, climb.to))
    move_on(edit beats, village, resident, :landing(climb.to))
  }

  move_on(edit beats, village, resident, :indoors(goal))
  beats
}

// Adds the whole of a stay in the next place.
fn move_on(edit beats: List<Beat>, village: Village, resident: Resident, place: Place) {
  proved require is_walk(village, resident, beats)
  proved require follows(village, resident, last(beats), arriving(last(beats).leg, place))
  claim is_walk(village, resident, beats) and beats[0] == (old beats)[0]
  claim last(beats).leg == last(old beats).leg and last(beats).place == place
  claim last(beats).elapsed == ticks_in(village, resident, place) - 1

  beats.append(stay(village, resident, arriving(beats[beats.size - 1].leg, place)))
}

// The beats from `beat` until it's time to leave that place.
fn stay(village: Village, resident: Resident, beat: Beat) -> List<Beat> {
  proved require 0 <= beat.leg < resident.legs().size
  claim is_walk(village, resident, result) and result[0] == beat
  claim last(result).leg == beat.leg and last(result).place == beat.place
  claim last(result).elapsed == max(ticks_in(village, resident, beat.place) - 1, beat.elapsed)

  // Someone whose bench has been taken away may have stayed too long already.
  ticks = max(duration(village, resident, beat.place) - beat.elapsed, 1)
  List.filled_by(ticks, later => Beat { ..beat, elapsed: beat.elapsed + later })
}
