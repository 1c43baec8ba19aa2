// The homes, and the places that errands lead to. Each is drawn with its doorstep at the origin.
import ../rules/hill { Building }
import ../rules/residents { Resident }
import ./geometry { site_point }

pub const wall_reach = 31.0

pub view Buildings(residents: List<Resident>) {
  for owner in Resident.all {
    <g
      class="home who-{owner.name}"
      class.vacant={not residents.has(owner)}
      transform={site_point(owner.home.front).translation()}
    >
      <Home owner={owner} is_vacant={not residents.has(owner)}/>
    </g>
  }
  <Plot building={:mill}><Mill/></Plot>
  <Plot building={:chapel}><Chapel/></Plot>
  <Plot building={:school}><School/></Plot>
  <Plot building={:market}><Shop sign="Market"/></Plot>
  <Plot building={:cafe}><Shop sign="Café"/></Plot>
}

view Plot(building: Building, children: view()) {
  <g class="errand at-{building.name}" transform={site_point(building.front).translation()}>
    children()
  </g>
}

view Home(owner: Resident, is_vacant: Bool) {
  <rect class="wall" x="12" y="-134" width="9" height="22"/>
  <Walls/>
  if Int(owner) % 2 == 0 {
    <path class="roof" d="M -37 -112 L 0 -135 L 37 -112 Z"/>
  } else {
    <path class="roof" d="M -37 -112 l 13 -17 h 48 l 13 17 Z"/>
  }
  for y in [-103, -76] {
    <ShutteredWindow x={-15} y={y}/>
    <ShutteredWindow x={15} y={y}/>
  }
  <Entrance sign={if is_vacant { "To let" } else { owner.called }}/>
}

view Walls() {
  <rect class="wall" x={-wall_reach} y="-113" width={2.0 * wall_reach} height="113"/>
  <path class="shade" d="M -31 -113 h 62 v 113 h -7 v -108 h -55 Z"/>
}

view ShutteredWindow(x: Int, y: Int) {
  <rect class="shutters" x={x - 9} y={y} width="18" height="16" rx="1"/>
  <rect class="pane" x={x - 4} y={y} width="8" height="16"/>
}

view Entrance(sign: Str) {
  <text y="-42">{sign}</text>
  <path class="door" d="M -9 0 v -21 a 9 9 0 0 1 18 0 v 21 Z"/>
}

view Shop(sign: Str) {
  <Walls/>
  <path class="roof" d="M -35 -112 v -7 h 70 v 7 Z"/>
  <ShutteredWindow x={-15} y={-103}/>
  <ShutteredWindow x={15} y={-103}/>
  for stripe in 0..7 {
    <path
      class="awning"
      class.pale={stripe % 2 == 1}
      d="M {stripe * 9 - 31} -78 h 9 L {stripe * 10 - 25} -63 a 5 5 0 0 1 -10 0 Z"
    />
  }
  <Entrance sign={sign}/>
}

view School() {
  <Walls/>
  <path class="roof" d="M -37 -112 L 0 -138 L 37 -112 Z"/>
  <circle class="dial" cy="-95" r="10"/>
  <path class="dial" d="M 0 -102 v 7 h 5"/>
  for x in [-22, -5, 12] { <rect class="pane" x={x} y="-78" width="10" height="18"/> }
  <Entrance sign="School"/>
}

view Chapel() {
  <path class="roof" d="M -16 -126 a 16 18 0 0 1 32 0 Z"/>
  <path class="cross" d="M 0 -144 v -15 m -5 5 h 10"/>
  <path class="wall" d="M -33 0 v -70 l 18 -16 v -41 h 30 v 41 l 18 16 v 70 Z"/>
  <path class="shade" d="M 9 -127 h 6 v 41 l 18 16 v 70 h -7 v -68 l -17 -16 Z"/>
  <path class="pane" d="M -7 -98 v -14 a 7 7 0 0 1 14 0 v 14 Z"/>
  <path class="bell" d="M -5 -102 q 1 -11 5 -11 t 5 11 Z"/>
  <circle class="pane" cy="-70" r="8"/>
  <Entrance sign="Chapel"/>
}

view Mill() {
  <path class="wall" d="M -33 0 l 4 -112 h 58 l 4 112 Z"/>
  <path class="shade" d="M 21 -112 h 8 l 4 112 h -9 Z"/>
  <path class="roof" d="M -33 -111 L 0 -144 L 33 -111 Z"/>
  <rect class="pane" x="-5" y="-78" width="10" height="15"/>
  <Entrance sign="Mill"/>
  <g transform="translate(0 -116)">
    <g class="sails">
      for turn in [30, 120, 210, 300] {
        <path
          transform="rotate({turn})"
          d="M 0 0 v -56 h 13 v 42 h -13 m 0 -14 h 13 m -13 -14 h 13"
        />
      }
    </g>
  </g>
}
