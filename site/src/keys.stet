// The keyboard shortcuts.
import widgets/shortcuts { Command }
import ./panels/toolbox { all_tools }
import ./rules/tools { Tool }
import ./state/mode
import ./state/moves
import ./words

pub type Shortcut = pick_up(tool: Tool) | put_down | undo | play | skip

pub const commands: List<Command<Shortcut>> = List.filled_by(all_tools.size, tool_command) + [
  Command { id: :put_down, label: "Put the tool down", keys: "escape" },
  Command { id: :undo, label: "Undo, until the clock moves", keys: "mod+z" },
  Command { id: :play, label: "Play or pause", keys: "p" },
  Command { id: :skip, label: "Skip to the next introduction", keys: "n" },
]

fn tool_command(at: Size) -> Command<Shortcut> {
  Command { id: :pick_up(all_tools[at]), label: words.tool_name(all_tools[at]), keys: "{at + 1}" }
}

var listener = shortcuts.Listener()

pub fn press(event: KeyEvent) {
  shortcut = @listener.press(event, commands) else return
  match shortcut {
    :pick_up(tool) => moves.toggle_tool(tool)
    :put_down => if mode.tool is some(tool) { moves.toggle_tool(tool) }
    :undo => moves.undo_job()
    :play => moves.toggle_clock()
    :skip => moves.skip_to_introduction()
  }
}
