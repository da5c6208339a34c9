// The two players. Positive values favor Left, and negative ones favor Right.
pub type Player = left | right

pub fn Player.opponent(self) -> Player {
  // The code and the definitions in theory/ both rely on this.
  claim result != self

  match self {
    :left => :right
    :right => :left
  }
}

// The sign of the numbers that favor this player.
pub fn Player.sign(self) -> Int {
  match self {
    :left => 1
    :right => -1
  }
}
