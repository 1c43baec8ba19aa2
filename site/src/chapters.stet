// Each newcomer begins a chapter of the story. The baker and the widow share the first.
import ./rules/residents { Resident }

// Following every hint, with no time wasted, finishes the game on this day.
pub const masons_days = 38

pub table title(newest: Resident) -> Str {
  :baker or :widow => "The baker and the widow"
  :fisherman       => "A catch with nowhere to go"
  :painter         => "The painter keeps to herself"
  :schoolgirl      => "Late for school"
  :postwoman       => "The long round"
  :captain         => "The captain's old habit"
}

pub table opening(newest: Resident) -> Str {
  :baker or :widow => "Bruno takes three steps to Odile's two. They pass on the stairs every day, but people only meet on landings. Try a bench, and watch the calendar."
  :fisherman       => "Falco has sardines to sell, and no stairs at all. Lay landings and flights to get him to the market, by a way that takes him past the others."
  :painter         => "Ines drifts down to the café and back, and sees nobody. She'll only leave her old stairs for a way with fewer steps."
  :schoolgirl      => "Lulu runs everywhere. Give her a way up to the school, and she'll dash through every shortcut that you've left open."
  :postwoman       => "Pia calls at the school and then the café. Her round is long, so a missed meeting can take days to come again."
  :captain         => "Emil has taken the same 32 steps to the market since he first had shore leave. Tempt him across the hill with fewer."
}

pub table hint(newest: Resident) -> Str {
  :baker or :widow => "Both of them cross Fig Tree Landing. A bench there makes them linger, and puts their rounds out of their old rhythm."
  :fisherman       => "Lay Salt Landing, and join Sardine to Lace through it. Then cut a flight from Crust to Melon."
  :painter         => "Give the studio a door to Millstone, and join Lizard to Halfway. To send Falco that way too, swap the flight from Crust to Melon for one from Cypress to Spyglass. Then move the bench to Halfway."
  :schoolgirl      => "Join Limpet to Crust through Gull. With no flight from Crust to Melon, she has to run over Halfway."
  :postwoman       => "A flight from Penny to Salt brings her up the middle of the village. A second bench, on Fig Tree, shortens the wait."
  :captain         => "With Cypress joined to Spyglass, lay Lemon Landing and join it to Melon and Fig Tree. That way is 29 steps."
}
