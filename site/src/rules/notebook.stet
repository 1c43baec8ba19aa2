// What the mason notes down about a game. It's no part of the game, so Undo can't change it.
import ./plans { Job }
import ./residents { Pair }

pub data Notebook {
  // How many plans he showed before the win, whether or not they were built.
  plans_shown: Size = 0,
  kept_plans: Map<Pair, List<Job>> = Map(),
}
