// Turns a resident's errands into a timetable, for the village as it stands.
import ./hill { Building, Site }
import ./residents { Leg, Resident }
import ./routes { Climb, Route }
import ./timetable { Beat, Place, Timetable }
import ./village { Village }

pub const landing_ticks = 3
pub const bench_ticks = 12
pub const indoor_ticks = 6

// How many ticks a resident spends in a place.
pub fn duration(village: Village, resident: Resident, place: Place) -> Int {
  match place {
    :indoors(_) => indoor_ticks
    :landing(site) => if village.has(:bench(site)) { bench_ticks } else { landing_ticks }
    :flight(from, to) => hill.steps_between(from, to) * resident.pace
  }
}

fn route_for(village: Village, leg: Leg) -> Route? {
  routes.fewest_steps(village.stairs(), village.doors(leg.from), village.doors(leg.to))
}

fn way_on(village: Village, site: Site, goal: Building) -> List<Climb>? {
  routes.way_from(village.stairs(), site, village.doors(goal))
}

// The first leg of a resident's round that no stairs serve.
pub fn blocked_leg(village: Village, resident: Resident) -> Leg? {
  resident.legs().first_where(leg => route_for(village, leg) is none)
}

// The route of each leg. There are none if any leg is blocked, since the resident then stays home.
pub fn routes_of(village: Village, resident: Resident) -> List<Route> {
  var found = List<Route>()
  for leg in resident.legs() { found.push(route_for(village, leg) else return []) }
  found
}

// The last beat of a round, when a resident is at home with a hand on the latch.
pub fn at_home(resident: Resident) -> Beat {
  Beat { leg: resident.legs().size - 1, place: :indoors(resident.home), elapsed: indoor_ticks - 1 }
}

// Plans every tick from `now`, when the resident is at `beat`. They carry on from there if they
// can, and otherwise start again from home.
pub fn plan(village: Village, resident: Resident, now: Size, beat: Beat) -> Timetable {
  var round = List<Beat>()
  for leg, route in routes_of(village, resident) {
    round.append(beats_along(village, resident, leg, places_on(route, resident.legs()[leg].to)))
  }

  home = at_home(resident)
  if round.is_empty() { return Timetable { since: now, lead_in: [], round: [home] } }
  lead_in = match rest_of_leg(village, resident, beat) {
    some(rest) => [beat] + rest + round.filter(later => later.leg > beat.leg)
    none => [home]
  }

  Timetable { since: now, lead_in, round }
}

// The beats that follow `beat` up to the end of its leg. Someone on a flight finishes it, and takes
// the fewest steps from there.
fn rest_of_leg(village: Village, resident: Resident, beat: Beat) -> List<Beat>? {
  legs = resident.legs()
  goal = (try legs.get(beat.leg)).to
  if beat.elapsed < 0 or not can_stand(village, beat.place, goal) { return none }
  here =
    beats_along(village, resident, beat.leg, [beat.place]).filter(it => it.elapsed > beat.elapsed)
  match beat.place {
    :indoors(_) => here
    :landing(site) | :flight(_, site) => {
      route = Route { start: site, climbs: try way_on(village, site, goal) }
      onward = places_on(route, goal).filter(place => place != beat.place)
      here + beats_along(village, resident, beat.leg, onward)
    }
  }
}

fn can_stand(village: Village, place: Place, goal: Building) -> Bool {
  match place {
    :indoors(building) => building == goal
    :landing(site) => village.has(:landing(site))
    :flight(from, to) => village.has(:flight(min(from, to), max(from, to)))
  }
}

fn places_on(route: Route, goal: Building) -> List<Place> {
  var places: List<Place> = [:landing(route.start)]
  for climb in route.climbs {
    places.push(:flight(climb.from, climb.to))
    places.push(:landing(climb.to))
  }

  places.push(:indoors(goal))
  places
}

fn beats_along(village: Village, resident: Resident, leg: Int, places: [Place]) -> List<Beat> {
  places.flat_map(place => {
    List.filled_by(duration(village, resident, place), elapsed => Beat { leg, place, elapsed })
  })
}
