// The game that's being played, and everything that the player can do to it.
import ./rules/game { Game }

pub var current = Game()

// These change far less often than the clock does, so views that need no more read them.
pub live village = @current.village
pub live residents = @current.residents()
