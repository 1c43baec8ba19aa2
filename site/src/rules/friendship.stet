// What two people have to show for the times that they've met.

pub const meetings_for_baskets = 2
pub const meetings_for_washing = 5

// Each stage keeps what the earlier ones brought.
pub type Friendship = strangers | acquainted | baskets | washing

pub fn after(meetings: Int) -> Friendship {
  if meetings >= meetings_for_washing { return :washing }
  if meetings >= meetings_for_baskets { return :baskets }
  if meetings > 0 { :acquainted } else { :strangers }
}
