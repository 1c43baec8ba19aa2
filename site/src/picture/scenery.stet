// The sky, the hill and the sea, none of which matter to the rules.
import ../rules/game { ticks_per_day }
import ./geometry { height, width }

const skyline = "M 0 410 C 50 350 110 372 160 305 S 262 262 300 215 S 380 150 460 150 S 580 200 625 222 S 715 262 760 310 S 880 350 920 405 V 790 H 0 Z"

const cypresses: List<(Int, Int)> = [
  (398, 178), (520, 176), (538, 190), (447, 338), (472, 340), (20, 430), (902, 440), (272, 262),
  (24, 590), (640, 250), (896, 590),
]

const olives: List<(Int, Int)> = [
  (462, 498), (586, 258), (330, 416), (80, 575), (214, 655), (708, 655), (455, 655),
  (146, 338), (775, 335),
]

// A day begins in the morning, and its last fifth is night.
fn share_of_day(tick: Int) -> F64 { F64(tick % ticks_per_day) / F64(ticks_per_day) }

// This is 0 by day, and rises to 1 in the night.
pub fn darkness(tick: Int) -> F64 {
  ((0.14 - (share_of_day(tick) - 0.86).abs()) / 0.09).clamp(0.0, 1.0)
}

pub view Sky(tick: Int) {
  // The sun rises a little before the day is counted as begun.
  live sun_angle = share_of_day(tick + 12) * 3.7

  <defs>
    <linearGradient id="daylight" x2="0" y2="1">
      <stop offset="0" stop-color="#8ec9e3"/>
      <stop offset="0.55" stop-color="#fbeed3"/>
    </linearGradient>
    <linearGradient id="twilight" x2="0" y2="1">
      <stop offset="0" stop-color="#2c3567"/>
      <stop offset="0.25" stop-color="#77609a"/>
      <stop offset="0.42" stop-color="#f2a67e"/>
    </linearGradient>
  </defs>
  <rect width={width} height={height} fill="url(#daylight)"/>
  <g class="night-sky" opacity={darkness(tick)}>
    <rect width={width} height={height} fill="url(#twilight)"/>
    for star in 0..40 {
      <circle cx={star * 197 % 911} cy={star * star * 37 % 241} r={1 + star % 4 / 3}/>
    }
    <path d="M 215 50 a 22 22 0 1 0 22 30 a 19 19 0 0 1 -22 -30"/>
  </g>
  <circle
    class="sun"
    r="27"
    cx={460.0 - 430.0 * @sun_angle.cos()}
    cy={320.0 - 270.0 * @sun_angle.sin()}
  />
  <Cloud transform="translate(70 120)"/>
  <Cloud transform="translate(690 85) scale(1.25)"/>
  <Cloud transform="translate(810 215) scale(0.7)"/>
}

view Cloud(transform: Str) {
  <g transform={transform}>
    <path
      class="cloud"
      d="M 0 0 a 14 14 0 0 1 14 -17 a 22 22 0 0 1 41 -9 a 17 17 0 0 1 27 10 a 9 9 0 0 1 6 16 Z"
    />
  </g>
}

pub view Hill() {
  <path
    class="far-hills"
    d="M 0 300 Q 70 235 150 275 T 330 290 H 600 Q 720 215 800 270 T 920 275 V 500 H 0 Z"
  />
  <clipPath id="hillside"><path d={skyline}/></clipPath>
  <g clip-path="url(#hillside)">
    for band in 0..8 {
      top = 128 + 80 * band
      contour = "M -40 {top} q {120 + band % 3 * 30} 26 250 10 t 250 0 t 250 0 t 250 -10"
      <path d="{contour} V 800 H -40 Z" fill="hsl({72 + band * 5} {34 - band}% {68 - band * 2}%)"/>
      <path class="terrace-wall" d={contour}/>
      <path class="vines" d={contour} transform="translate(0 26)"/>
    }
  </g>
  for i, (x, y) in cypresses key i {
    <path
      class="cypress"
      d="M {x} {y} c -14 -6 -8 -40 0 -{54 + i % 3 * 8} c 8 22 14 {48 + i % 3 * 8} 0 {54 + i % 3 * 8}"
    />
  }
  for i, (x, y) in olives key i {
    <g class="tree" transform="translate({x} {y}) scale({if i % 2 == 0 { 1 } else { -1 }} 1)">
      <path d="M 0 4 q 2 -16 -3 -34 m 3 18 l 9 -14"/>
      <circle cx="-12" cy="-37" r="13"/>
      <circle cx="12" cy="-36" r="12"/>
      <circle class="sunlit" cy="-48" r="14"/>
      <path class="fruit" d="M -14 -36 h 0 M 3 -52 h 0 M 13 -34 h 0 M -4 -43 h 0"/>
    </g>
  }
}

pub view Sea() {
  <path class="quay" d="M 0 756 H 920 V 800 H 0 Z"/>
  <path class="quay-joints" d="M 0 762 H 920 M -17 774 H 920"/>
  <path class="wave" d="M -120 782 q 15 -6 30 0{" t 30 0".repeat(37)} V 830 H -120 Z"/>
  <Boat x={205} is_sailing={false}/>
  <Boat x={712} is_sailing={true}/>
  <path class="wave near" d="M -120 805 q 15 -6 30 0{" t 30 0".repeat(37)} V 830 H -120 Z"/>
}

view Boat(x: Int, is_sailing: Bool) {
  <g transform="translate({x} 794)">
    <g class="boat">
      if is_sailing {
        <path class="sail" d="M 2 -3 v -52 l 28 52 Z M -2 -3 v -40 l -20 40 Z"/>
      }
      <path class="hull" d="M -32 -2 h 66 q -6 16 -18 16 h -32 q -12 0 -16 -16 Z"/>
    </g>
  </g>
}
