// The tools, the heap of stones, and a line that says what the tool in hand would do.
import icons { Icon }
import ../rules/tools { Tool }
import ../state/advice
import ../state/mode
import ../state/moves
import ../state/preview
import ../state/session
import ../words

pub const all_tools: List<Tool> = [
  :build(:flight), :build(:landing), :build(:door), :build(:bench), :take_down,
]

table glyph(tool: Tool) -> Str {
  :build(:flight)  => "M 3 21 v -5 h 6 v -6 h 6 v -6 h 6 v 17 Z"
  :build(:landing) => "M 2 7 h 20 v 5 h -20 Z M 4 12 v 8 h 3 a 5 5 0 0 1 10 0 h 3 v -8"
  :build(:door)    => "M 3 21 h 18 M 6 21 v -12 a 6 6 0 0 1 12 0 v 12 M 14 13 v 1"
  :build(:bench)   => "M 4 6 h 16 v 4 h -16 Z M 2 15 h 20 M 6 10 v 10 M 18 10 v 10"
  :take_down       => "M 4 21 L 17 7 M 8 4 q 11 0 13 12"
}

pub view Toolbox() {
  <section class="toolbox" aria-label="Tools">
    <div class="tools">
      <p class="stones">
        <strong>{session.stones_left}</strong>
        if session.stones_left == 1 { " stone" } else { " stones" }
      </p>
      for at, tool in all_tools key at { <ToolButton tool={tool}/> }
      <button disabled={not session.can_undo} on.click={moves.undo_job()}>
        <Icon name={icons.undo_2}/>
        <span>"Undo"</span>
      </button>
    </div>
    <p class="tip" role="status">{tip()}</p>
  </section>
}

view ToolButton(tool: Tool) {
  <button
    aria-label={words.tool_name(tool)}
    aria-pressed={mode.tool == tool}
    on.click={moves.toggle_tool(tool)}
  >
    <svg class="glyph" viewBox="0 0 24 24" aria-hidden="true"><path d={glyph(tool)}/></svg>
    <span>
      {words.tool_name(tool)}
      if tool is :build(kind) { <small>{kind.cost.with_noun("stone", "stones")}</small> }
    </span>
  </button>
}

fn tip() -> Text {
  if advice.plan is not none {
    return "In the mason's chalk, a green + goes up and a red × comes down. The rest stays."
  }

  tool = mode.tool else return "Pick a tool to build. The clock waits while you work."
  if preview.considered is some(piece) {
    return "{words.job(tool, piece)}? {words.price(session.cost_of(tool, piece), session.stones_left)}"
  }

  if tool.targets(session.village).is_empty() {
    words.no_targets(tool)
  } else {
    words.tool_purpose(tool)
  }
}
