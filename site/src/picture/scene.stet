// Puts the picture together, from the back to the front.
import ../rules/village { all_pieces }
import ../state/advice
import ../state/mode
import ../state/session
import ./buildings { Buildings }
import ./chalk { Chalk }
import ./frame
import ./garlands { Garlands }
import ./geometry
import ./hearts { Hearts, Lanterns }
import ./pieces
import ./scenery
import ./targets { Targets }
import ./trails { Trails }
import ./walkers { Walker }

pub view Scene() {
  live darkness = scenery.darkness(session.tick)

  <svg
    class="scene"
    class.night={@darkness > 0.4}
    viewBox="0 0 {geometry.width} {geometry.height}"
    role="group"
    aria-label="The village"
    on.pointerdown={frame.intercept(event)}
  >
    <g aria-hidden="true">
      <scenery.Sky tick={session.tick}/>
      <scenery.Hill/>
      <scenery.Sea/>
      <rect class="dusk" width={geometry.width} height={geometry.height} opacity={@darkness * 0.4}/>
      <Garlands/>
      <Buildings residents={session.residents}/>
      if advice.plan is not none {
        <rect class="slate" width={geometry.width} height={geometry.height}/>
      }
      <Trails/>
      <Stonework/>
      for who in session.residents { <Walker who={who}/> }
      if advice.plan is not none { <Chalk/> }
      <Hearts/>
      if session.current.is_won() { <Lanterns/> }
    </g>
    if mode.tool is some(tool) { <Targets tool={tool}/> }
  </svg>
}

view Stonework() {
  <g class="stonework">
    for i, piece in all_pieces key i {
      if session.village.has(piece) {
        <pieces.Drawing piece={piece} is_new={session.village.built.has(piece)}/>
      }
    }
  </g>
}
