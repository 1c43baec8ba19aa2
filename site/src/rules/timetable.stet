// A timetable says where one resident is on every tick from now on.
import ./hill { Building, Site }

pub type Place = indoors(building: Building) | landing(site: Site) | flight(from: Site, to: Site)

// A beat is one tick of a round. `leg` counts the errands that are done, and `elapsed` counts the
// ticks that have already been spent in this place.
pub data Beat { leg: Int, place: Place, elapsed: Int }

// From the tick `since`, a resident goes through `lead_in` once, and then repeats `round` for ever.
// The lead-in finishes the round that was under way when the village was last rebuilt.
pub data Timetable { since: Size, lead_in: List<Beat>, round: List<Beat> } where round.size > 0

// The tick on which the first whole round begins.
pub fn Timetable.settled_at(self) -> Int { @since + @lead_in.size }

pub fn Timetable.beat_at(self, tick: Int) -> read Beat {
  if tick >= @settled_at() { return @round[(tick - @settled_at()) % @round.size] }

  // Nothing is known of the time before `since`, so the first beat stands for it.
  if @lead_in.is_empty() { @round[0] } else { @lead_in[max(tick - @since, 0)] }
}

pub fn Timetable.landing_at(self, tick: Int) -> Site? {
  if @beat_at(tick).place is :landing(site) { site } else { none }
}

// The landings on the round, each listed once.
pub fn Timetable.landings(self) -> List<Site> {
  claim every beat in @round {
    if beat.place is :landing(site) { result.has(site) }
  }

  var found = List<Site>()
  for beat in @round {
    if beat.place is :landing(site) and not found.has(site) { found.push(site) }
  }

  found
}
