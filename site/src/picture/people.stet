// What each resident looks like.
import ../rules/residents { Resident }

// A figure faces right, with its feet at the origin. `stride` runs from -1 to 1 as its legs swing.
pub view Figure(who: Resident, stride: F64, is_seated: Bool) {
  <path
    class="legs"
    d={
      if is_seated { "M 0 -10 h 7 v 9" } else { "M {stride * 4.5} -1 L 0 -12 L {stride * -4.5} -1" }
    }
  />
  <path class="coat" d="M -7.5 -9 q 0 -18 7.5 -18 t 7.5 18 Z"/>
  <Burden who={who}/>
  <g transform="translate(0.5 -31)"><Head who={who}/></g>
}

pub view Portrait(who: Resident) {
  <svg class="portrait who-{who.name}" viewBox="-14 -17 28 28" aria-hidden="true">
    <ellipse class="coat" cy="13" rx="10" ry="8"/>
    <Head who={who}/>
  </svg>
}

view Head(who: Resident) {
  <circle class="face face-{Int(who) % 3}" r="6.5"/>
  <path class="eyes" d="M -0.8 0.4 h 0 M 3.4 0.4 h 0"/>
  match who {
    :baker => <path
      class="white"
      d="M -5.5 -3 v -5 a 3.6 3.6 0 1 1 2.5 -5.5 a 3.8 3.8 0 0 1 6 0 a 3.6 3.6 0 1 1 2.5 5.5 v 5 Z"
    />
    :widow => <path
      class="silver"
      d="M -6 4 a 7 7 0 0 1 1 -9.5 a 3.4 3.4 0 1 1 3 -1.6 a 7 7 0 0 1 8.8 5.6 q -9 -4 -10.5 3 Z"
    />
    :fisherman => <path
      class="yellow"
      d="M -10.5 2 l 4 -6 q 1 -6 6.5 -6 t 6.5 5 l 3 2.5 q -12 -1 -20 4.5 Z"
    />
    :painter => <path class="coat" d="M -9 -2 q -1 -7 8 -8 v -2 h 1.5 v 2 q 8 0 8 6 Z"/>
    :schoolgirl => <path
      class="brown"
      d="M -7 0 l -4 6 q -3 -8 4 -9 a 7.6 7.6 0 0 1 14 0 q 7 1 4 9 l -4 -6 q -6 -5 -14 0 Z"
    />
    :postwoman => <path class="coat" d="M -6.5 -2.5 v -5 q 6 -3.5 12 -1 v 3.5 l 5 2.5 Z"/>
    :captain => {
      <path
        class="white"
        d="M -6 2 q 7 3 12.3 0 q 0 8 -5.5 8 t -6.8 -8 Z M -6 -5 l -2.5 -4 q 9 -3.5 17 -1 l -2.5 5 Z"
      />
      <path class="coat" d="M -6.5 -2.5 v -3 h 12.5 l 4 3 Z"/>
    }
  }
}

// The thing that each carries: a loaf, a stick, a fish, a canvas, a satchel, a letter and a
// spyglass.
view Burden(who: Resident) {
  match who {
    :baker => <ellipse class="yellow" rx="10" ry="2.6" transform="translate(5 -18) rotate(-35)"/>
    :widow => <path class="stick" d="M 11 0 v -16 a 2.5 2.5 0 0 0 -5 0"/>
    :fisherman => <path class="silver" d="M 6 -20 h 6 l -2 3 q 5 7 -1 12 q -6 -5 -1 -12 Z"/>
    :painter => <rect class="white" x="1" y="-21" width="12" height="10"/>
    :schoolgirl => <rect class="brown" x="-12" y="-23" width="7" height="10" rx="2"/>
    :postwoman => <path class="white" d="M 4 -21 h 10 v 7 h -10 Z l 5 4 l 5 -4"/>
    :captain => <path class="yellow" d="M 1 -17 l 13 -5 l 1 4 l -13 3 Z"/>
  }
}
