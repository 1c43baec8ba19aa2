// The steps by which a new timetable is proved to obey the rules of walking.
part of rounds

spec fn last(beats: [Beat]) -> Beat {
  require beats.size > 0

  beats[beats.size - 1]
}

spec fn is_walk(village: Village, who: Resident, beats: [Beat]) -> Bool {
  beats.size > 0 and every at in 1..beats.size { follows(village, who, beats[at - 1], beats[at]) }
}

// Whether `beats` is a walk from `start` to the end of a leg.
spec fn runs(village: Village, who: Resident, beats: [Beat], start: Beat, leg: Int) -> Bool {
  is_walk(village, who, beats) and beats[0] == start and ends_leg(who, last(beats), leg)
}

spec fn is_over(village: Village, who: Resident, beat: Beat) -> Bool {
  beat.elapsed + 1 >= ticks_in(village, who, beat.place)
}

spec fn ends_leg(who: Resident, beat: Beat, leg: Int) -> Bool {
  goal = who.legs().get(leg)?.to else return false
  beat.leg == leg and beat.place == :indoors(goal) and beat.elapsed + 1 >= indoor_ticks
}

spec fn are_routes_of(village: Village, who: Resident, chosen: [Route]) -> Bool {
  chosen.size == who.legs().size
    and every at, leg in who.legs() { route_for(village, leg) == chosen[at] }
}

spec fn is_way_on(village: Village, place: Place, way: [Climb], goal: Building) -> Bool {
  place is :landing(site) and way_on(village, site, goal) is some(best) and best == way
}

proof fn first_climb(village: Village, place: Place, way: [Climb], goal: Building) {
  require is_way_on(village, place, way, goal) and way.size > 0
  claim place == :landing(way[0].from)
  claim is_way_on(village, :landing(way[0].to), way[1..], goal)

  if place is :landing(site) {
    routes.way_goes_on(village.stairs(), site, village.doors(goal))
  }
}
