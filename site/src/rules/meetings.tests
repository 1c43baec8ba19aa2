import ./timetable { Beat, Place }

const here = Place.landing(33)
const elsewhere = Place.landing(44)
const climbing = Place.flight(33, 44)
const inside = Place.indoors(:mill)

fn beats(places: [Place]) -> List<Beat> { places.map(place => Beat { leg: 0, place, elapsed: 0 }) }

fn repeating(places: [Place]) -> Timetable {
  Timetable { since: 0, lead_in: [], round: beats(places) }
}

test "rounds of three and four ticks meet every twelve" {
  a = repeating([climbing, climbing, here])
  b = repeating([climbing, climbing, climbing, here])
  expect next_meeting(a, b, 0) == 11
  expect next_meeting(a, b, 10) == 11
  expect next_meeting(a, b, 11) == 23
}

test "rounds that keep in step can miss each other for ever" {
  a = repeating([here, climbing])
  b = repeating([climbing, here, climbing, here])
  expect next_meeting(a, b, 0) is none
}

test "sharing a flight or a building isn't meeting, and nor is standing on different landings" {
  a = repeating([climbing, inside, here])
  b = repeating([climbing, inside, elsewhere])
  expect next_meeting(a, b, 0) is none
}

test "a long chat is one meeting" {
  a = repeating([climbing, here, here, here])
  expect [1, 2, 3, 4, 5].filter(tick => meet_at(a, a, tick)) == [1, 5]
}

test "a meeting on the way back to the round is predicted, though it never comes again" {
  a = Timetable {
    since: 5,
    lead_in: beats([climbing, climbing, climbing, here]),
    round: beats([inside]),
  }

  expect next_meeting(a, repeating([here]), 5) == 8
  expect next_meeting(a, repeating([here]), 8) is none
  expect next_meeting_for_search(a, repeating([here]), 5) == 8
  expect next_meeting_for_search(a, repeating([here]), 8) is none
}
