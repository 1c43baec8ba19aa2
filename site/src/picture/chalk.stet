// Chalks the mason's plan on the hill.
import ../rules/village { Piece, all_pieces }
import ../state/preview
import ../state/session
import ./pieces
import ./targets { handle }

// This compares the two villages, so that whatever falls with a landing is marked too.
pub view Chalk() {
  <g class="chalk">
    for i, piece in all_pieces key i {
      if session.village.has(piece) != preview.shown_village.has(piece) {
        <Mark piece={piece} is_coming_down={session.village.has(piece)}/>
      }
    }
  </g>
}

view Mark(piece: Piece, is_coming_down: Bool) {
  <g class={if is_coming_down { "coming-down" } else { "going-up" }}>
    <g class="outline"><pieces.Drawing piece={piece} is_new={false}/></g>
    <g class="sign" transform={handle(piece).translation()}>
      <circle r="11"/>
      <path d="M -6 0 h 12 M 0 -6 v 12"/>
    </g>
  </g>
}
