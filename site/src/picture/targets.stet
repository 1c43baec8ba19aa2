// Marks each place where the tool in hand can be used.
import ../rules/tools { Tool }
import ../rules/village { Piece, all_pieces }
import ../state/moves
import ../state/preview
import ../state/session
import ../words
import ./frame
import ./geometry { Point, along_flight, heading, site_point }
import ./pieces

pub view Targets(tool: Tool) {
  // The focus falls back to this group when a target that had it is used up.
  <g class="targets" class.taking-down={tool == :take_down} tabindex="-1">
    for piece in tool.targets(session.village) key words.job(tool, piece) {
      <Target tool={tool} piece={piece}/>
    }
  </g>
}

view Target(tool: Tool, piece: Piece) {
  live id: HtmlName = "target-{all_pieces.find(piece) else panic("it's on the hill")}"

  <g
    id={@id}
    class="target"
    class.too-dear={session.cost_of(tool, piece) > session.stones_left}
    role="button"
    tabindex="0"
    aria-label={words.job(tool, piece)}
    on.click={
      frame.hold_still(event)
      moves.use_tool(piece)
    }
    on.keydown.enter={moves.use_tool(piece)}
    on.keydown.space.prevent={moves.use_tool(piece)}
    on.pointerenter={preview.consider(piece)}
    on.pointerleave={preview.stop_considering(piece)}
    on.focus={
      frame.reveal_target(@id)
      preview.consider(piece)
    }
    on.blur={preview.stop_considering(piece)}
  >
    <g class="sketch"><pieces.Drawing piece={piece} is_new={true}/></g>
    <g transform={handle(piece).translation()}>
      <circle class="reach" r="24"/>
      <circle class="knob" r="10"/>
      <path
        d={
          if tool == :take_down { "M -4 -4 l 8 8 m 0 -8 l -8 8" } else { "M -5 0 h 10 M 0 -5 v 10" }
        }
      />
    </g>
  </g>
}

// Where a piece's + or × goes.
pub fn handle(piece: Piece) -> Point {
  match piece {
    :flight(lower, upper) =>
      along_flight(lower, upper, 0.5).moved(heading(lower, upper) * -6.0, -8.0)
    :landing(site) => site_point(site).moved(0.0, 27.0)
    :door(building, site) => site_point(site).moved(heading(site, building.front) * 68.0, -12.0)
    :bench(site) => site_point(site).moved(0.0, -24.0)
  }
}
