// Draws the flower baskets and washing lines that hang between the homes of friends.
import ../rules/friendship { Friendship }
import ../rules/hill
import ../rules/residents { Pair, Resident }
import ../state/mode
import ../state/session
import ../words
import ./geometry { Point, site_point }

pub view Garlands() {
  live friends = session.pairs.filter(pair => stage_of(pair) is :baskets | :washing)

  // The baskets come last, so that nobody's washing hides one.
  <g class="garlands" class.faint={mode.tool is not none}>
    for pair in @friends key words.names(pair) { <RopeAndWashing pair={pair}/> }
    for pair in @friends key words.names(pair) { <Baskets pair={pair}/> }
  </g>
}

fn stage_of(pair: Pair) -> Friendship { friendship.after(session.current.times_met(pair)) }

// A rope is a curve between two homes, which is drawn toward `pull`.
data Rope { from: Point, pull: Point, to: Point }

fn Rope.at(self, share: F64) -> Point {
  @from.toward(@pull, share).toward(@pull.toward(@to, share), share)
}

fn Rope.pulled_right(self, by: F64) -> Rope { Rope { ..self, pull: @pull.moved(by, 0.0) } }
fn Rope.outline(self) -> Text { "M {@from.text()} Q {@pull.text()} {@to.text()}" }

fn rope_between(pair: Pair) -> Rope {
  (one, other) = (pair.first.home.front, pair.second.home.front)
  (from, to) = (site_point(one).moved(0.0, -126.0), site_point(other).moved(0.0, -126.0))

  // Where one home is straight above the other, the rope swings out so that it can be seen.
  swing = if hill.column(one) == hill.column(other) { -120.0 } else { 0.0 }
  sag = (to.x - from.x) * (to.x - from.x) / 3200.0
  Rope { from, pull: from.toward(to, 0.5).moved(swing, sag), to }
}

// Where a pair's washing hangs. Its middle is `along` of the way from the first one's home. If
// their rope is hidden all the way, it has a second one, which is pulled `second_rope` further
// right.
data Pegging { along: F64, second_rope: F64? = none }

// No formula gives these places. Each is a stretch where counting pixels, with every piece built,
// shows the washing to be clear of the buildings, the stonework and other washing. test/washing.mjs
// checks them all. If that fails after a house has moved, test/aids/find_pegging.mjs finds another.
table pegging(first: Resident, second: Resident) -> Pegging {
  :baker      | :fisherman  => Pegging { along: 0.68 }
  :baker      | :painter    => Pegging { along: 0.29 }
  :baker      | :postwoman  => Pegging { along: 0.59 }
  :baker      | :captain    => Pegging { along: 0.31 }
  :widow      | :fisherman  => Pegging { along: 0.53 }
  :widow      | :schoolgirl => Pegging { along: 0.67 }
  :widow      | :postwoman  => Pegging { along: 0.66, second_rope: 300.0 }
  :widow      | :captain    => Pegging { along: 0.6 }
  :fisherman  | :painter    => Pegging { along: 0.31 }
  :fisherman  | :captain    => Pegging { along: 0.6 }
  :painter    | :schoolgirl => Pegging { along: 0.55 }
  :painter    | :postwoman  => Pegging { along: 0.39 }
  :painter    | :captain    => Pegging { along: 0.11 }
  :schoolgirl | :captain    => Pegging { along: 0.72 }
  _           | _           => Pegging { along: 0.5 }
}

view RopeAndWashing(pair: Pair) {
  live rope = rope_between(pair)

  <g class="rope-and-washing" data-pair={words.names(pair)}>
    <path class="rope" d={@rope.outline()}/>
    if stage_of(pair) == :washing { <Washing pair={pair}/> }
  </g>
}

view Washing(pair: Pair) {
  live pegged = pegging(pair.first, pair.second)
  live line = rope_between(pair).pulled_right(@pegged.second_rope else 0.0)

  // The washing is pegged at the same spacing, however long the line is.
  live peg_gap = 19.0 / (@line.to.x - @line.from.x).hypot(@line.to.y - @line.from.y)

  if @pegged.second_rope is not none { <path class="rope" d={@line.outline()}/> }
  for peg, outline in laundry key peg {
    owner = if peg % 2 == 0 { pair.first } else { pair.second }
    <g transform={@line.at(@pegged.along + F64(peg - 2) * @peg_gap).translation()}>
      <path class="washing who-{owner.name}" class.linen={peg == 2} d={outline}/>
    </g>
  }
}

view Baskets(pair: Pair) {
  live rope = rope_between(pair)

  <g class="baskets" data-pair={words.names(pair)}>
    <Basket at={@rope.at(0.23)} giver={pair.second}/>
    <Basket at={@rope.at(0.77)} giver={pair.first}/>
  </g>
}

// A sock, a shirt, a sheet, a pair of trousers and a dress.
const laundry: List<Text> = [
  "M -2 0 h 5 v 12 h -9 v -4 h 4 Z",
  "M -5 0 h 10 l 4 5 l -3 2 l -1 -2 v 10 h -10 v -10 l -1 2 l -3 -2 Z",
  "M -7 0 h 14 v 19 q -7 -3 -14 0 Z",
  "M -5 0 h 10 l 1 17 h -5 l -1 -11 l -1 11 h -5 Z",
  "M -4 0 h 8 l -1 6 l 5 11 h -16 l 5 -11 Z",
]

view Basket(at: Point, giver: Resident) {
  <g class="basket who-{giver.name}" transform={at.translation()}>
    <path class="rope" d="M -7 14 L 0 0 L 7 14"/>
    <path class="wicker" d="M -8 14 a 8 8 0 0 0 16 0 Z"/>
    <path class="leaves" d="M -10 19 q 0 -8 10 -7 t 10 7"/>
    for x in [-6, 0, 6] {
      <circle cx={x} cy={if x == 0 { 9 } else { 12 }} r="2.4"/>
    }
  </g>
}
