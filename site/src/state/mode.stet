// Whether the player is watching the clock run, or holding a tool, or neither.
import ../rules/tools { Tool }
import ./saves

// The clock never runs while a tool is in hand.
pub type Mode = running | paused | building(tool: Tool)

// Someone who comes back to a game finds it paused.
pub var current: Mode = if saves.is_first_visit() { :running } else { :paused }

pub live is_running = @current == :running
pub live tool: Tool? = if @current is :building(in_hand) { in_hand } else { none }

pub fn enter(next: Mode) { @current = next }
