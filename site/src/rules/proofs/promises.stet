// The inductions that lead from the rules of walking to the promises.
part of promises

proof fn one_tick(village: Village, who: Resident, beat: Beat, next: Beat) {
  require has_way_on(village, who, beat) and follows(village, who, beat, next)
  claim has_way_on(village, who, next)
  claim next.place == beat.place or adjoins(village, beat.place, next.place)
  claim if beat.place is :landing(_) and next.place is :flight(from, to) {
    hill.flight_between(from, to) is not none
  }

  // The first flight of a way stands, and there's still a way on from its far end.
  if beat.place is :landing(site) {
    routes.way_goes_on(village.stairs(), site, village.doors(who.legs()[beat.leg].to))
  }
}

proof fn keeps_a_way_on(village: Village, who: Resident, timetable: Timetable, tick: Int) {
  require obeys(village, who, timetable) and tick >= timetable.since
  claim if has_round(village, who) { has_way_on(village, who, timetable.beat_at(tick)) }
  decreases tick - timetable.since

  if has_round(village, who) and tick > timetable.since {
    keeps_a_way_on(village, who, timetable, tick - 1)
    one_tick(village, who, timetable.beat_at(tick - 1), timetable.beat_at(tick))
  }
}

spec fn steps_left(village: Village, who: Resident, leg: Int, site: Site) -> Int {
  if not (0 <= leg < who.legs().size) { return 0 }
  way = way_on(village, site, who.legs()[leg].to) else return 0
  total_steps(way)
}

// The ticks that someone at `beat` has yet to spend on flights, before they're next indoors.
spec fn climbing_left(village: Village, who: Resident, beat: Beat) -> Int {
  opaque

  match beat.place {
    :indoors(_) => 0
    :landing(site) => steps_left(village, who, beat.leg, site) * who.pace
    :flight(_, site) => max(ticks_in(village, who, beat.place) - beat.elapsed, 1)
      + steps_left(village, who, beat.leg, site) * who.pace
  }
}

proof fn sets_out(village: Village, who: Resident, beat: Beat, next: Beat) {
  require has_way_on(village, who, beat) and follows(village, who, beat, next)
  require beat.place is :indoors(_) and next.place is not :indoors(_)
  claim 0 <= next.leg < who.legs().size and beat.place == :indoors(who.legs()[next.leg].from)
  claim route_for(village, who.legs()[next.leg]) is some(route)
    and climbing_left(village, who, next) == total_steps(route.climbs) * who.pace
}

proof fn counts_down(village: Village, who: Resident, beat: Beat, next: Beat) {
  require has_way_on(village, who, beat) and follows(village, who, beat, next)
  require beat.place is not :indoors(_)

  spec climbed = if beat.place is :flight(_, _) { 1 } else { 0 }
  claim next.leg == beat.leg
  claim climbing_left(village, who, next) == climbing_left(village, who, beat) - climbed

  if beat.place is :landing(site) {
    routes.way_goes_on(village.stairs(), site, village.doors(who.legs()[beat.leg].to))
  }
}

proof fn climbs_what_is_left(
  village: Village,
  who: Resident,
  timetable: Timetable,
  start: Int,
  end: Int,
) {
  require obeys(village, who, timetable) and has_round(village, who)
  require timetable.since <= start <= end and timetable.beat_at(end).place is :indoors(_)
  require every tick in start..end { timetable.beat_at(tick).place is not :indoors(_) }
  claim timetable.beat_at(end).leg == timetable.beat_at(start).leg
  claim ticks_on_flights(timetable, start, end)
    == climbing_left(village, who, timetable.beat_at(start))
  decreases end - start

  if start < end {
    keeps_a_way_on(village, who, timetable, start)
    counts_down(village, who, timetable.beat_at(start), timetable.beat_at(start + 1))
    climbs_what_is_left(village, who, timetable, start + 1, end)
  }
}

// The rules leave no choice, so two timetables that agree on one tick agree ever after.
proof fn same_future(
  village: Village,
  who: Resident,
  one: Timetable,
  other: Timetable,
  now: Int,
  tick: Int,
) {
  require obeys(village, who, one) and obeys(village, who, other)
  require one.since <= now and other.since <= now and one.beat_at(now) == other.beat_at(now)
  claim if tick >= now { one.beat_at(tick) == other.beat_at(tick) }
  decreases max(tick - now, 0)

  if tick > now { same_future(village, who, one, other, now, tick - 1) }
}

proof fn resumes_in_place(village: Village, who: Resident, timetable: Timetable, tick: Int) {
  require obeys(village, who, timetable) and tick >= timetable.since
  claim walking.resumed(village, who, timetable.beat_at(tick)) == timetable.beat_at(tick)

  keeps_a_way_on(village, who, timetable, tick)
}
