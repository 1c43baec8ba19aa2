// Where things are in the picture.
import ../rules/hill { Building, Site }

pub const width = 920.0
pub const height = 830.0

// Half the width of a landing.
pub const landing_reach = 32.0

pub data Point { x: F64, y: F64 }

pub fn Point.moved(self, right: F64, down: F64) -> Point { Point { x: @x + right, y: @y + down } }

pub fn Point.toward(self, other: Point, share: F64) -> Point {
  @moved((other.x - @x) * share, (other.y - @y) * share)
}

pub fn Point.text(self) -> Text { "{@x.to_fixed(1)} {@y.to_fixed(1)}" }

// Most things are drawn round the origin, and put in their place by this transform.
pub fn Point.translation(self) -> Text { "translate({@text()})" }

// The middle of a landing's floor.
pub fn site_point(site: Site) -> Point {
  Point { x: F64(85 + 125 * hill.column(site)), y: F64(745 - 80 * hill.terrace(site)) }
}

// This is 1 if `to` is to the right of `from`, and otherwise -1.
pub fn heading(from: Site, to: Site) -> F64 {
  if hill.column(to) > hill.column(from) { 1.0 } else { -1.0 }
}

// The end of a landing that faces a neighbor.
pub fn edge(site: Site, neighbor: Site) -> Point {
  site_point(site).moved(heading(site, neighbor) * landing_reach, 0.0)
}

pub fn along_flight(from: Site, to: Site, share: F64) -> Point {
  edge(from, to).toward(edge(to, from), share)
}

// A flight seen from the side, with a riser and a tread for each of its steps.
pub fn flight_outline(lower: Site, upper: Site) -> Text {
  (foot, head) = (edge(lower, upper), edge(upper, lower))
  steps = hill.steps_between(lower, upper)
  (tread, riser) = ((head.x - foot.x) / F64(steps), (head.y - foot.y) / F64(steps))
  step = " v {riser.to_fixed(2)} h {tread.to_fixed(2)}"
  "M {foot.text()}{step.repeat(steps)} L {head.moved(0.0, 16.0).text()} L {foot.moved(0.0, 16.0).text()} Z"
}

// Where someone stands as they go into a building from one of its landings.
pub fn threshold(building: Building, door: Site) -> Point {
  if door == building.front { return site_point(door) }
  site_point(door).moved(heading(door, building.front) * 84.0, 0.0)
}
