// The inductions that lead from the rules of walking to the promises.
part of promises

proof fn one_tick(village: Village, who: Resident, beat: Beat, next: Beat) {
  require has_way_on(village, who, beat) and follows(village, who, beat, next)
  claim has_way_on(village, who, next)
  claim next.place == beat.place or adjoins(village, beat.place, next.place)
  claim if beat.place is :landing(_) and next.place is :flight(from, to) {
    hill.flight_between(from, to) is not none
  }

  if beat.place is :landing(site) {
    routes.way_goes_on(village.stairs(), site, village.doors(who.legs()[beat.leg].to))
  }
}

proof fn keeps_a_way_on(village: Village, who: Resident, timetable: Timetable, tick: Int) {
  require obeys(village, who, timetable) and tick >= timetable.since
  claim if has_round(village, who) { has_way_on(village, who, timetable.beat_at(tick)) }
  decreases tick - timetable.since

  if has_round(village, who) and tick > timetable.since {
    keeps_a_way_on(village, who, timetable, tick - 1)
    one_tick(village, who, timetable.beat_at(tick - 1), timetable.beat_at(tick))
  }
}
