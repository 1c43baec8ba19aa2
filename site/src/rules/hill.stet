// The lie of the land, which never changes: where a landing or a flight can go, and where the
// buildings stand.

// A site is a map reference. Its tens are the terrace, counted up from the quay, and its units are
// the column, counted from the left.
pub type Site = Int where 0 <= it < 80

pub fn terrace(site: Site) -> Int { site / 10 }
pub fn column(site: Site) -> Int { site % 10 }

// The sites that are level enough for a landing all have names.
pub table name_of(site: Site) -> Str? {
  0    => "Limpet"
  2    => "Anchor"
  4    => "Penny"
  6    => "Sardine"
  11   => "Gull"
  13   => "Rope"
  15   => "Salt"
  20   => "Thyme"
  22   => "Crust"
  24   => "Lace"
  26   => "Saucer"
  31   => "Melon"
  33   => "Fig Tree"
  35   => "Lizard"
  40   => "Goat"
  42   => "Lemon"
  44   => "Halfway"
  46   => "Easel"
  51   => "Hopscotch"
  53   => "Cypress"
  55   => "Millstone"
  62   => "Spyglass"
  64   => "Swallow"
  73   => "Bell"
  else => none
}

pub const sites: List<Site> = level_sites()

fn level_sites() -> List<Site> {
  var found = List<Site>()
  for site in 0..80 {
    if name_of(site) is not none { found.push(site) }
  }

  found
}

pub fn landing_name(site: Site) -> Text {
  name = name_of(site) else panic("no landing can stand there")
  "{name} Landing"
}

pub type Steps = Int where 1 <= it <= 12
pub data Flight { lower: Site, upper: Site, steps: Steps }

fn flight(lower: Site, upper: Site, steps: Steps) -> Flight { Flight { lower, upper, steps } }

// Every flight that could be cut, a terrace at a time. The rock decides how many steps each needs.
pub const flights: List<Flight> = [
  flight(0, 11, 6), flight(2, 11, 8), flight(2, 13, 5),
  flight(4, 13, 7), flight(4, 15, 9), flight(6, 15, 6),
  flight(11, 20, 7), flight(11, 22, 5), flight(13, 22, 8),
  flight(13, 24, 6), flight(15, 24, 7), flight(15, 26, 5),
  flight(20, 31, 6), flight(22, 31, 7), flight(22, 33, 9),
  flight(24, 33, 5), flight(24, 35, 8), flight(26, 35, 7),
  flight(31, 40, 11), flight(31, 42, 6), flight(33, 42, 5),
  flight(33, 44, 7), flight(35, 44, 6), flight(35, 46, 12),
  flight(40, 51, 10), flight(42, 51, 7), flight(42, 53, 9),
  flight(44, 53, 6), flight(44, 55, 5), flight(46, 55, 8),
  flight(51, 62, 11), flight(53, 62, 5), flight(53, 64, 8), flight(55, 64, 7),
  flight(62, 73, 9), flight(64, 73, 6),
]

pub fn flight_between(one: Site, other: Site) -> Flight? {
  claim every it in flights {
    (result == it) == ((it.lower, it.upper) == (one, other) or (it.lower, it.upper) == (other, one))
  }

  claim if result is some(found) { flights.has(found) }

  flights.first_where(it => it.lower == min(one, other) and it.upper == max(one, other))
}

pub fn steps_between(one: Site, other: Site) -> Steps {
  flight_between(one, other)?.steps else panic("no flight can join those sites")
}

// `front` is the landing that a building's front door opens onto.
pub table Building | label: Str        | front: Site {
  bakery           | "the bakery"      | 22
  cottage          | "the cottage"     | 24
  net_loft         | "the net loft"    | 6
  ferry_house      | "the ferry house" | 0
  studio           | "the studio"      | 46
  post_office      | "the post office" | 4
  lookout          | "the lookout"     | 62
  mill             | "the mill"        | 55
  chapel           | "the chapel"      | 73
  market           | "the market"      | 31
  school           | "the school"      | 51
  cafe             | "the café"        | 26
}

// The hill is so steep that a building's top floor is level with the next terrace, where a side
// door can open to the left or the right.
pub fn Building.sides(self) -> List<Site> {
  flights.filter(it => it.lower == @front).map(it => it.upper)
}
