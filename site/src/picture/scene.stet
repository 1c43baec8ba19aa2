// Puts the picture together, from the back to the front.
import ../rules/village { all_pieces }
import ../session
import ./buildings { Buildings }
import ./geometry
import ./pieces
import ./scenery

pub view Scene() {
  <svg
    class="scene"
    viewBox="0 0 {geometry.width} {geometry.height}"
    role="group"
    aria-label="The village"
  >
    <g aria-hidden="true">
      <scenery.Sky/>
      <scenery.Hill/>
      <scenery.Sea/>
      <Buildings residents={session.residents}/>
      <Stonework/>
    </g>
  </svg>
}

view Stonework() {
  <g class="stonework">
    for i, piece in all_pieces key i {
      if session.village.has(piece) {
        <pieces.Drawing piece={piece} is_new={session.village.built.has(piece)}/>
      }
    }
  </g>
}
