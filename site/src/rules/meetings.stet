// Says what counts as a meeting, and predicts the next one.
import ./hill { Site }
import ./timetable { Timetable }

// The landing that both are standing on, if there is one.
pub fn shared_landing(a: Timetable, b: Timetable, tick: Int) -> Site? {
  site = try a.landing_at(tick)
  if b.landing_at(tick) == site { site } else { none }
}

// A meeting is counted once, on the first tick that two people have together on a landing.
pub fn meet_at(a: Timetable, b: Timetable, tick: Int) -> Bool {
  // Passing on a flight never counts, and nor does being indoors together.
  claim if result {
    a.beat_at(tick).place is :landing(_) and a.beat_at(tick).place == b.beat_at(tick).place
  }

  // Nobody who arrives on a landing overlooks a person who is there.
  claim if a.beat_at(tick).place is :landing(_) and a.beat_at(tick).place == b.beat_at(tick).place {
    result == (has_moved(a, tick) or has_moved(b, tick))
  }

  site = shared_landing(a, b, tick) else return false
  shared_landing(a, b, tick - 1) != site
}

spec fn has_moved(timetable: Timetable, tick: Int) -> Bool {
  timetable.beat_at(tick - 1).place != timetable.beat_at(tick).place
}

// Returns the tick of the first meeting after `now`, or none if there will never be one.
pub fn next_meeting(a: Timetable, b: Timetable, now: Int) -> Int? {
  claim if result is some(next) { next > now and meet_at(a, b, next) }
  claim every tick: Int {
    if tick > now and meet_at(a, b, tick) { result is some(next) and next <= tick }
  }

  // Once both have settled into their rounds, everything repeats, so one period shows it all.
  settled = max(now, max(a.settled_at(), b.settled_at()))
  period = joint_period(a, b)
  for tick in now + 1..=settled + period {
    if meet_at(a, b, tick) { return tick }
  }

  prove every tick: Int {
    if tick > now { not meet_at(a, b, tick) }
  } by {
    never_again(a, b, now, settled, period, tick)
  }

  none
}

// Gives the same answer as `next_meeting`. It's slower to find a near meeting, but far quicker for
// rounds that never cross, which a search comes upon by the thousand.
pub fn next_meeting_for_search(a: Timetable, b: Timetable, now: Int) -> Int? {
  claim if result is some(next) { next > now and meet_at(a, b, next) }
  claim every tick: Int {
    if tick > now and meet_at(a, b, tick) { result is some(next) and next <= tick }
  }

  others = b.landings()
  if a.landings().any(site => others.has(site)) { return next_meeting(a, b, now) }

  // They can only meet before both have settled into their rounds.
  for tick in now + 1..=max(now, max(a.settled_at(), b.settled_at())) {
    if meet_at(a, b, tick) { return tick }
  }

  none
}

// How long two rounds take to fall back into step.
fn joint_period(a: Timetable, b: Timetable) -> Int {
  claim result > 0 and result % a.round.size == 0 and result % b.round.size == 0

  (one, other) = (Int(a.round.size), Int(b.round.size))
  one / one.gcd(other) * other
}

// If a whole period passes without a meeting, so does every later one.
proof fn never_again(a: Timetable, b: Timetable, now: Int, settled: Int, period: Int, tick: Int) {
  require settled >= now and settled >= a.settled_at() and settled >= b.settled_at()
  require period > 0 and period % a.round.size == 0 and period % b.round.size == 0
  require settled + period <= Int.max_value()
  require every seen in now + 1..=settled + period { not meet_at(a, b, seen) }
  claim if tick > now { not meet_at(a, b, tick) }
  decreases max(tick - settled, 0)

  if tick > settled + period {
    never_again(a, b, now, settled, period, tick - period)

    // A meeting depends only on where both are on this tick and the one before.
    repeats(a, period, tick)
    repeats(b, period, tick)
    repeats(a, period, tick - 1)
    repeats(b, period, tick - 1)
  }
}

proof fn repeats(timetable: Timetable, period: Int, tick: Int) {
  require period > 0 and period % timetable.round.size == 0
  require tick - period >= timetable.settled_at()
  claim timetable.beat_at(tick) == timetable.beat_at(tick - period)
}
