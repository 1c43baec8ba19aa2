import ./village { Piece, all_pieces, from_pieces }

fn from_home(village: Village, resident: Resident) -> Timetable {
  timetable_for(village, resident, 0, at_home(resident))
}

test "the baker takes three steps in the time that the widow takes two" {
  nine_steps = duration(Village(), :baker, :flight(22, 33))
  six_steps = duration(Village(), :widow, :flight(44, 53))
  expect nine_steps == 18 and six_steps == 18
}

test "a round is its steps, its landings and its time indoors" {
  expect from_home(Village(), :baker).round.size == 42 * 2 + 8 * 3 + 2 * 6
  expect from_home(Village(), :widow).round.size == 64 * 3 + 12 * 3 + 2 * 6
}

test "a bench adds nine ticks each way" {
  expect from_home(from_pieces([:bench(33)]), :baker).round.size == 138
}

test "a side door cuts out a flight and a landing each way" {
  timetable = from_home(from_pieces([:door(:bakery, 33)]), :baker)
  expect timetable.landings() == [33, 44, 55]
  expect timetable.round.size == 120 - 2 * (18 + 3)
}

test "a new flight is taken if it saves steps, and not if it adds any" {
  expect from_home(from_pieces([:flight(55, 64)]), :widow).landings() == [24, 33, 44, 55, 64, 73]
  longer = from_pieces([:flight(24, 35), :flight(35, 44)])
  expect from_home(longer, :widow).landings() == [24, 33, 44, 53, 64, 73]
}

// From Cypress to Bell is 8 + 6 steps by the old stairs, and 5 + 9 by Spyglass.
test "a tie can go to new stairs, whichever was built first" {
  (lower, upper) = (Piece.flight(53, 62), Piece.flight(62, 73))
  standing = from_pieces(each([lower, upper], [upper, lower]))
  expect from_home(standing, :widow).landings() == [24, 33, 44, 53, 62, 73]
}

test "someone who can't finish their round stays at home" {
  expect blocked_leg(Village(), :fisherman) == Leg { from: :net_loft, to: :market }
  expect from_home(Village(), :fisherman).beat_at(500).place == :indoors(:net_loft)
}

test "someone on a flight finishes it, and turns back if that has become the shorter way" {
  beat = Beat { leg: 1, place: :flight(35, 44), elapsed: 22 }
  timetable = timetable_for(from_pieces([:flight(35, 44)]), :painter, 100, beat)
  expect timetable.beat_at(101).place == :flight(35, 44)
  expect timetable.beat_at(102).place == :landing(44)
  expect timetable.beat_at(105).place == :flight(44, 35)
}

test "someone whose flight is taken down starts again from home" {
  timetable =
    timetable_for(Village(), :widow, 50, Beat { leg: 0, place: :flight(55, 64), elapsed: 4 })
  expect timetable.beat_at(50).place == :indoors(:cottage)
  expect timetable.beat_at(51).place == :landing(24)
}

test "someone who could finish their errand, but not their round, goes home at once" {
  beat = Beat { leg: 0, place: :flight(22, 31), elapsed: 4 }
  timetable = timetable_for(from_pieces([:flight(22, 31)]), :fisherman, 50, beat)
  expect timetable.beat_at(50).place == :indoors(:net_loft)
}

test "someone whose bench is taken away walks on at once" {
  timetable = timetable_for(Village(), :baker, 50, Beat { leg: 0, place: :landing(33), elapsed: 8 })
  expect timetable.beat_at(50).place == :landing(33)
  expect timetable.beat_at(51).place == :flight(33, 44)
}

// Every landing is laid first, so that most of the chosen pieces can stand.
fn generated(choices: [u8]) -> Village {
  landings = hill.sites.map(site => Piece.landing(site))
  from_pieces(landings + choices.map(n => all_pieces[Int(n) * 7 % all_pieces.size]))
}

test "making a timetable again in the same village changes nothing" (
  choices: List<u8>,
  resident: Resident,
  now: u8,
) {
  standing = generated(choices)
  first = from_home(standing, resident)
  again = timetable_for(standing, resident, now, first.beat_at(now))
  for tick in Int(now)..Int(now) + 500 { expect again.beat_at(tick) == first.beat_at(tick) }
}

// A plain model, which tries every walk that doesn't cross itself.
fn shortest(village: Village, walked: [Site], goal: Building) -> Int? {
  here = walked[walked.size - 1]
  if here == goal.front or village.has(:door(goal, here)) { return 0 }
  var totals = List<Int>()
  for it in hill.flights {
    if it.lower != here and it.upper != here { continue }
    next = if it.lower == here { it.upper } else { it.lower }
    if walked.has(next) or not village.has(:flight(it.lower, it.upper)) { continue }
    if shortest(village, walked + [next], goal) is some(rest) { totals.push(it.steps + rest) }
  }

  totals.min()
}

test "the time spent climbing is that of the fewest steps" (choices: [u8; 40], resident: Resident) {
  standing = generated(choices)
  round = from_home(standing, resident).round
  fewest = resident.legs().filter_map(leg => {
    standing.doors(leg.from).filter_map(door => shortest(standing, [door], leg.to)).min()
  })

  steps = if fewest.size == resident.legs().size { fewest.sum() } else { 0 }
  expect round.count(beat => beat.place is :flight(_, _)) == steps * resident.pace
}
