// Saves the game in the browser, where every tab shares it.
import format { Flat }
import json { Json }
import storage
import ../rules/game { Game, Snapshot }
import ../rules/notebook { Notebook }

// Brisk would take over a million years to get here, and the clock has room to go 63 times further.
const latest_credible_tick = 1 << 50

// Nobody could ask this often either.
const most_credible_plans = 1 << 50

// All that's saved. It's written as one flat object, as it has been in every version of the page.
data Saved {
  game: Flat<Snapshot> = Flat(Snapshot {}),
  // This tells one save from the next.
  serial: u32 = 0,
  notebook: Flat<Notebook> = Flat(Notebook {}),
}

Saved is Json

// Whether another tab has saved a game that this one has yet to follow.
pub var is_behind = false

// Only the area `:unsent` outlasts a crash of the browser.
live slot = storage.slot("village", Saved {}, area: :unsent, on.outside_change: @is_behind = true)

// Earlier versions of the page saved here. It's only read until `slot` has a game.
live old_slot = storage.slot("village", Saved {})
live latest: Saved? = @slot.found else @old_slot.found

pub fn is_first_visit() -> Bool { @latest is none }

// Gives what was saved last, or a new game if there's no save that can be believed.
pub fn load() -> (Game, Notebook) {
  if @latest is some(saved)
      and is_credible(saved)
      and saved.game.value.restored() is some(restored) {
    // An edited save could name a landing that he has no words for.
    var noted = copy saved.notebook.value
    noted.kept_plans.retain((_, jobs) => jobs.all(job => job.is_on_the_hill()))
    (restored, noted)
  } else {
    (Game(), Notebook {})
  }
}

pub fn catch_up() -> (Game, Notebook) {
  @is_behind = false
  load()
}

fn is_credible(saved: Saved) -> Bool {
  saved.game.value.tick <= latest_credible_tick
    and saved.notebook.value.plans_shown <= most_credible_plans
}

// Returns false, and saves nothing, if another tab has saved a game that this one hasn't heard of.
pub fn store(played: Game, noted: Notebook) -> Bool {
  known = @slot.value

  // Other tabs only hear of a save that differs from the last. With a new serial they hear that
  // this one has taken over, even if it has only picked up a tool.
  next = Saved { game: Flat(played.snapshot()), serial: known.serial +% 1, notebook: Flat(noted) }
  @slot.change(newest => if newest == known or newest.game.value.beats.is_empty() {
    newest = copy next
  })

  @slot.value == next
}
