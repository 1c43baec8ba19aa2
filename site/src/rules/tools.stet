// The player's tools, and what each one does to the village.
import ./village { Kind, Piece, Village, all_pieces }

pub type Tool = build(kind: Kind) | take_down

// The pieces that this tool can be used on now.
pub fn Tool.targets(self, village: Village) -> List<Piece> {
  match self {
    :build(kind) => all_pieces.filter(piece => piece.kind() == kind and village.has_room_for(piece))
    :take_down => all_pieces.filter(piece => village.built.has(piece))
  }
}

pub fn Tool.applied(self, village: Village, piece: Piece) -> Village {
  match self {
    :build(_) => village.adding(piece) else village
    :take_down => village.removing(piece)
  }
}
