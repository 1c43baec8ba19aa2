// Draws flights, landings, doors and benches.
import ../rules/hill { Building, Site }
import ../rules/village { Piece }
import ./buildings { wall_reach }
import ./geometry { along_flight, edge, heading, landing_reach, site_point }

pub view Drawing(piece: Piece, is_new: Bool) {
  <g class="piece is-{piece.kind().name}" class.new={is_new}>
    match piece {
      :flight(lower, upper) => <Flight lower={lower} upper={upper}/>
      :landing(site) => <Landing site={site}/>
      :door(building, site) => <SideDoor building={building} site={site}/>
      :bench(site) => <Bench site={site}/>
    }
  </g>
}

view Flight(lower: Site, upper: Site) {
  <path class="stone" d={geometry.flight_outline(lower, upper)}/>
  <g
    class="step-count"
    transform={
      along_flight(lower, upper, 0.5).moved(heading(lower, upper) * 7.0, 9.0).translation()
    }
  >
    <circle class="stone" r="8.5"/>
    <text y="4">{hill.steps_between(lower, upper)}</text>
  </g>
}

view Landing(site: Site) {
  <g transform={site_point(site).translation()}>
    <path
      class="corbels"
      d="M -30 16 v 11 h 5 a 7 8 0 0 1 14 0 h 4 a 7 8 0 0 1 14 0 h 4 a 7 8 0 0 1 14 0 h 5 v -11 Z"
    />
    <rect
      class="stone"
      x={-landing_reach - 1.0}
      width={2.0 * landing_reach + 2.0}
      height="16"
      rx="2"
    />
    <text y="12">{hill.name_of(site) else ""}</text>
  </g>
}

// A side door is on the top floor, and a footbridge joins it to its landing.
view SideDoor(building: Building, site: Site) {
  live side = heading(building.front, site)
  live sill = site_point(building.front).moved(@side * wall_reach, -80.0)
  live span = (edge(site, building.front).x - @sill.x).abs()

  <g transform="{@sill.translation()} scale({@side} 1)">
    <path class="railing" d="M 10 -12 H {@span} v 12 M 27 -12 v 12 M 44 -12 v 12 M 0 24 L 24 3"/>
    <path class="wood" d="M -2 0 v -27 h 12 v 27 Z M 0 0 H {@span} v 5 H 0 Z"/>
    <path class="porch" d="M -2 -35 l 19 9 h -19 Z"/>
  </g>
}

view Bench(site: Site) {
  <g transform={site_point(site).translation()}>
    <path class="railing" d="M -20 0 v -21 M 20 0 v -21"/>
    <path
      class="paint"
      d="M -25 -21 h 50 v 4 h -50 Z m 0 6 h 50 v 4 h -50 Z m -2 6 h 54 v 4 h -54 Z"
    />
  </g>
}
