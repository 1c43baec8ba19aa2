// What stands on the hill: the old stairs, and whatever the player has added to them.
import ./hill { Building, Site }
import ./routes { Climb }

pub type Piece =
  | flight(lower: Site, upper: Site)
  | landing(site: Site)
  | door(building: Building, site: Site)
  | bench(site: Site)

// `cost` is in stones.
pub table Kind | cost: Int {
  flight       | 2
  landing      | 1
  door         | 3
  bench        | 2
}

pub fn Piece.kind(self) -> Kind {
  match self {
    :flight(_, _) => :flight
    :landing(_) => :landing
    :door(_, _) => :door
    :bench(_) => :bench
  }
}

// The landings that this piece can't stand without.
pub fn Piece.footings(self) -> List<Site> {
  match self {
    :flight(lower, upper) => [lower, upper]
    :landing(_) => []
    :door(_, site) | :bench(site) => [site]
  }
}

// Everything that the hill has room for.
pub const all_pieces: List<Piece> = hill.flights.map(it => Piece.flight(it.lower, it.upper))
  + hill.sites.map(site => Piece.landing(site))
  + Building.all.flat_map(building => building.sides().map(site => Piece.door(building, site)))
  + hill.sites.map(site => Piece.bench(site))

const old_flights: List<(Site, Site)> = [
  (22, 33), (24, 33), (33, 44), (44, 55), (44, 53), (53, 64), (64, 73),
  (26, 35), (35, 46), (31, 40), (40, 51), (51, 62),
]

// The old stairs were here before the player, and can't be taken down.
fn is_old(piece: Piece) -> Bool {
  match piece {
    :flight(lower, upper) => old_flights.has((lower, upper))
    :landing(site) => Building.all.any(building => building.front == site)
      or old_flights.any(((lower, upper)) => site == lower or site == upper)
    else => false
  }
}

pub type Village { pub readonly built: List<Piece> = [] }
  // The player's pieces are all where the hill has room, and none doubles an old one.
  claim every piece in @built { all_pieces.has(piece) and not is_old(piece) }
  // Nothing is ever left hanging in the air.
  claim every piece in @built {
    every site in piece.footings() { is_old(:landing(site)) or @built.has(:landing(site)) }
  }
  // A reload builds the pieces again in this order, so each comes once, and after its landings.
  claim is_in_order(@built)

spec fn is_in_order(pieces: [Piece]) -> Bool {
  piece = pieces.last() else return true
  earlier = pieces[..pieces.size - 1]
  is_in_order(earlier)
    and not earlier.has(piece)
    and every site in piece.footings() { is_old(:landing(site)) or earlier.has(:landing(site)) }
}

pub fn Village.new() -> Village { Village {} }

pub fn Village.has(self, piece: Piece) -> Bool { is_old(piece) or @built.has(piece) }

pub fn Village.cost(self) -> Int { @built.sum(piece => piece.kind().cost) }

pub fn Village.has_room_for(self, piece: Piece) -> Bool {
  all_pieces.has(piece) and not @has(piece) and piece.footings().all(site => @has(:landing(site)))
}

// Returns the village with one more piece, if that can stand there.
pub fn Village.adding(self, piece: Piece) -> Village? {
  spec has_footings = every site in piece.footings() { @has(:landing(site)) }
  claim (result is not none) == (all_pieces.has(piece) and not @has(piece) and has_footings)
  claim if result is some(larger) {
    larger.built == @built + [piece] and larger.cost() == @cost() + piece.kind().cost
  }

  if not @has_room_for(piece) { return none }
  Village { built: copy @built + [piece] }
}

// Returns the village without a piece. A landing takes all that stands on it down too.
pub fn Village.removing(self, piece: Piece) -> Village {
  claim not result.built.has(piece)

  // Nothing else falls, and the old stairs never do.
  claim every other: Piece {
    spec stood_on_it = piece is :landing(site) and other.footings().has(site)
    spec falls = @built.has(piece) and (other == piece or stood_on_it)
    result.has(other) == (is_old(other) or (@built.has(other) and not falls))
  }

  proof stays_in_order(@built, piece)
  Village { built: @built.filter(other => other != piece and not falls_with(other, piece)) }
}

fn falls_with(piece: Piece, support: Piece) -> Bool {
  support is :landing(site) and not is_old(support) and piece.footings().has(site)
}

proof fn stays_in_order(pieces: [Piece], piece: Piece) {
  require is_in_order(pieces)
  claim is_in_order(pieces.filter(other => other != piece and not falls_with(other, piece)))

  if not pieces.is_empty() { stays_in_order(pieces[..pieces.size - 1], piece) }
}

// The landings that a building opens onto.
pub fn Village.doors(self, building: Building) -> List<Site> {
  claim every site: Site {
    result.has(site)
      == (site == building.front or (building.sides().has(site) and @has(:door(building, site))))
  }

  [building.front] + building.sides().filter(site => @has(:door(building, site)))
}

pub fn Village.joins(self, one: Site, other: Site) -> Bool {
  @has(:flight(min(one, other), max(one, other)))
}

// Each standing flight, in both directions. They come in the hill's order and not in the order of
// building, so two villages with the same pieces settle a tie between routes in the same way.
pub fn Village.stairs(self) -> List<Climb> {
  claim every climb: Climb {
    spec steps = hill.flight_between(climb.from, climb.to)?.steps
    result.has(climb) == (@joins(climb.from, climb.to) and steps == climb.steps)
  }

  claim result == hill.flights.flat_map(it => @climbs_on(it))

  var climbs = List<Climb>()
  for it in hill.flights {
    if not @has(:flight(it.lower, it.upper)) { continue }
    climbs.push(Climb { from: it.lower, to: it.upper, steps: it.steps })
    climbs.push(Climb { from: it.upper, to: it.lower, steps: it.steps })
  }

  climbs
}

pub spec fn Village.climbs_on(self, it: hill.Flight) -> [Climb] {
  if not @has(:flight(it.lower, it.upper)) { return [] }
  [
    Climb { from: it.lower, to: it.upper, steps: it.steps },
    Climb { from: it.upper, to: it.lower, steps: it.steps },
  ]
}

pub spec fn Village.has_same_ways_as(self, other: Village) -> Bool {
  every piece: Piece {
    if piece is :flight(_, _) | :door(_, _) { @has(piece) == other.has(piece) }
  }
}

pub proof fn same_ways_are_listed_alike(one: Village, other: Village, building: Building) {
  require one.has_same_ways_as(other)
  claim one.stairs() == other.stairs() and one.doors(building) == other.doors(building)

  same_climbs(one, other, hill.flights)
  filter_same(
    building.sides(),
    site => one.has(:door(building, site)),
    site => other.has(:door(building, site)),
  )
}

proof fn same_climbs(one: Village, other: Village, flights: [hill.Flight]) {
  require one.has_same_ways_as(other)
  claim flights.flat_map(it => one.climbs_on(it)) == flights.flat_map(it => other.climbs_on(it))
}

// Whether `walk` goes from a landing to a door of `goal`, by stairs that stand and without a gap.
pub spec fn Village.leads(self, start: Site, walk: [Climb], goal: Building) -> Bool {
  routes.leads(@stairs(), start, walk, @doors(goal))
}

// Builds each piece that can stand, in order, and passes over the others.
pub fn from_pieces(pieces: [Piece]) -> Village {
  spec can_all_stand = is_in_order(pieces)
    and every piece in pieces { all_pieces.has(piece) and not is_old(piece) }
  claim if can_all_stand { result.built == pieces }

  prove if can_all_stand {
    every count in 0..=pieces.size { is_in_order(pieces[..count]) }
  }

  var village = Village()
  for at, piece in pieces {
    prove if can_all_stand { is_in_order(pieces[..at + 1]) }
    if village.adding(piece) is some(larger) { village = larger }
  }

  village
}
