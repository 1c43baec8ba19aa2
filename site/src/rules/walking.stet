// The rules of walking, from one tick to the next. Only proofs use them: they're what a timetable
// is proved to obey. So they take their numbers from README.md, and not from rounds.stet.
import ./hill { Building }
import ./residents { Resident }
import ./rounds { route_for, way_on }
import ./timetable { Beat, Place, Timetable }
import ./village { Village }

pub spec fn stands(village: Village, place: Place) -> Bool {
  match place {
    :indoors(_) => true
    :landing(site) => village.has(:landing(site))
    :flight(from, to) => village.joins(from, to)
  }
}

pub spec fn ticks_in(village: Village, who: Resident, place: Place) -> Int {
  match place {
    :indoors(_) => 6
    :landing(site) => if village.has(:bench(site)) { 12 } else { 3 }
    :flight(from, to) => (hill.flight_between(from, to)?.steps else 0) * who.pace
  }
}

// A flight is walked to its end. From a landing, one takes the fewest steps to the goal and goes
// in.
pub spec fn place_after(village: Village, place: Place, goal: Building) -> Place? {
  match place {
    :flight(_, to) => :landing(to)
    :landing(site) => {
      way = try way_on(village, site, goal)
      if way.is_empty() { :indoors(goal) } else { :flight(site, way[0].to) }
    }
    :indoors(_) => none
  }
}

// Whether `next` is where someone has to be on the tick after `beat`.
pub spec fn follows(village: Village, who: Resident, beat: Beat, next: Beat) -> Bool {
  opaque

  legs = who.legs()
  if not (0 <= beat.leg < legs.size) { return false }
  if beat.elapsed + 1 < ticks_in(village, who, beat.place) {
    return next.leg == beat.leg and next.place == beat.place and next.elapsed == beat.elapsed + 1
  }

  if next.elapsed != 0 { return false }
  if beat.place is not :indoors(_) {
    return next.leg == beat.leg
      and place_after(village, beat.place, legs[beat.leg].to) == next.place
  }

  // The next errand begins at the door from which it takes the fewest steps.
  next.leg == (if beat.leg + 1 < legs.size { beat.leg + 1 } else { 0 })
    and route_for(village, legs[next.leg]) is some(route)
    and next.place == :landing(route.start)
}

pub spec fn has_round(village: Village, who: Resident) -> Bool {
  every leg in who.legs() { route_for(village, leg) is not none }
}

// Whether someone at `beat` is on something that stands, and can finish their errand from there.
pub spec fn has_way_on(village: Village, who: Resident, beat: Beat) -> Bool {
  leg = who.legs().get(beat.leg) else return false
  beat.elapsed >= 0 and stands(village, beat.place) and match beat.place {
    :indoors(building) => building == leg.to
    :landing(site) | :flight(_, site) => way_on(village, site, leg.to) is not none
  }
}

// Where someone who was at `beat` is, once the village has been rebuilt or reloaded.
pub spec fn resumed(village: Village, who: Resident, beat: Beat) -> Beat {
  if has_round(village, who) and has_way_on(village, who, beat) {
    beat
  } else {
    rounds.at_home(who)
  }
}

// Whether a timetable obeys these rules for ever. Someone with no whole round stays at home.
pub spec fn obeys(village: Village, who: Resident, timetable: Timetable) -> Bool {
  opaque

  if not has_round(village, who) {
    return every tick: Int { timetable.beat_at(tick) == rounds.at_home(who) }
  }

  has_way_on(village, who, timetable.beat_at(timetable.since)) and every tick: Int {
    if tick > timetable.since {
      follows(village, who, timetable.beat_at(tick - 1), timetable.beat_at(tick))
    }
  }
}
