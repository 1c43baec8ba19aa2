// Draws each resident's route as a thread of their color, like a handrail above the stairs.
import ../rules/residents { Leg, Resident }
import ../rules/rounds
import ../rules/routes { Route }
import ../rules/village { Village }
import ../state/preview
import ../state/session
import ./geometry { Point, edge, threshold }

pub view Trails() {
  for who in session.residents { <Trail who={who}/> }
}

view Trail(who: Resident) {
  live thread = trail(preview.shown_village, who)

  <g class="trail who-{who.name}" class.unlit={not preview.spotlit.has(who)}>
    <path class="edging" d={@thread}/>
    <path class="thread" d={@thread}/>
  </g>
}

fn trail(village: Village, who: Resident) -> Text {
  // Each thread has its own height, so that those on one flight lie side by side.
  lift = 7.0 + 4.5 * F64(Int(who))
  var legs = List<Text>()
  for at, route in rounds.routes_of(village, who) {
    points = corners(who.legs()[at], route).map(point => point.moved(0.0, -lift).text())
    legs.push("M {points.join(" L ")}")
  }

  legs.join(" ")
}

fn corners(leg: Leg, route: Route) -> List<Point> {
  var points: List<Point> = [threshold(leg.from, route.start)]
  for climb in route.climbs {
    points.extend([edge(climb.from, climb.to), edge(climb.to, climb.from)])
  }

  points.push(threshold(leg.to, route.climbs.last()?.to else route.start))
  points
}
