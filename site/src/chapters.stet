// Each newcomer begins a chapter of the story. The baker and the widow share the first.
import ./rules/residents { Resident }

// Following every hint, with no time wasted, finishes the game on this day.
pub const masons_days = 38

pub table title(newest: Resident) -> Str {
  :baker or :widow => "The baker and the widow"
  :fisherman       => "A catch with nowhere to go"
  :painter         => "The painter keeps to herself"
  :schoolgirl      => "Late for school"
  :postwoman       => "The long round"
  :captain         => "The captain's old habit"
}

pub table opening(newest: Resident) -> Str {
  :baker or :widow => "Bruno takes three steps to Odile's two. They pass on the stairs every day, but people only meet on landings. Try a bench, and watch the calendar."
  :fisherman       => "Falco has sardines to sell, and no stairs at all. Lay landings and flights to get him to the market, by a way that takes him past the others."
  :painter         => "Ines drifts down to the café and back, and sees nobody. She'll only leave her old stairs for a way with fewer steps."
  :schoolgirl      => "Lulu runs everywhere. Give her a way up to the school, and she'll dash through every shortcut that you've left open."
  :postwoman       => "Pia calls at the school and then the café. Her round is long, so a missed meeting can take days to come again."
  :captain         => "Emil has taken the same 32 steps to the market since he first had shore leave. Tempt him across the hill with fewer."
}

pub table hint(newest: Resident) -> Str {
  :baker or :widow => "Both of them cross Fig Tree Landing. A bench there makes them linger, and puts their rounds out of their old rhythm."
  :fisherman       => "Lay Salt Landing, and join Sardine to Lace through it. Then cut a flight from Crust to Melon."
  :painter         => "Give the studio a door to Millstone, and join Lizard to Halfway. To send Falco that way too, swap the flight from Crust to Melon for one from Cypress to Spyglass. Then move the bench to Halfway."
  :schoolgirl      => "Join Limpet to Crust through Gull. With no flight from Crust to Melon, she has to run over Halfway."
  :postwoman       => "A flight from Penny to Salt brings her up the middle of the village. A second bench, on Fig Tree, shortens the wait."
  :captain         => "With Cypress joined to Spyglass, lay Lemon Landing and join it to Melon and Fig Tree. That way is 29 steps."
}

pub const hint_caveat = "This assumes the earlier hints. For advice on the village as it stands, open a row of the calendar and ask the mason."

// What the first of a pair says to the second, when they first meet.
pub table greeting(first: Resident, second: Resident) -> Str {
  :baker      | :widow      => "Eleven years I've been overtaking you, madam. Have a bun."
  :baker      | :fisherman  => "You bring the fishes, and I'll see to the loaves."
  :baker      | :painter    => "You may paint the bread, but be quick. It's spoken for."
  :baker      | :schoolgirl => "I had thirteen rolls when you came round that corner."
  :baker      | :postwoman  => "At last, someone else who knows what dawn looks like."
  :baker      | :captain    => "Forty years of ship's biscuit? You poor man. Eat this."
  :widow      | :fisherman  => "My husband smelled just like you. No, stay where you are."
  :widow      | :painter    => "How nice to meet someone who makes me feel brisk."
  :widow      | :schoolgirl => "I used to take them three at a time, you know."
  :widow      | :postwoman  => "Nothing for me? Then you'd better stop and talk."
  :widow      | :captain    => "Take my arm, Captain. I'll slow down for you."
  :fisherman  | :painter    => "You've got the sea wrong. I like yours better."
  :fisherman  | :schoolgirl => "It was this big. Well, it was when I was your age."
  :fisherman  | :postwoman  => "I netted a letter in a bottle. Does it need a stamp?"
  :fisherman  | :captain    => "Does the ground ever stop rocking? No, nor for me."
  :painter    | :schoolgirl => "So you're the red smudge in all my pictures."
  :painter    | :postwoman  => "Hold still. I've been hunting that blue all summer."
  :painter    | :captain    => "What a beard! I shall need more white."
  :schoolgirl | :postwoman  => "Race you to the school! You can have a head start."
  :schoolgirl | :captain    => "Were you a pirate? Not even a little bit?"
  :postwoman  | :captain    => "This one has followed you round eleven ports."
  _           | _           => "Good morning!"
}
