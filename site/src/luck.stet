// The game's one random choice, which a test can make for it.
pub port Luck {
  // Decides the order of the bones on the stairs, and how they bounce.
  seed() -> Int
}

pub data RandomLuck {}

pub RandomLuck is Luck {
  fn seed(self) -> Int { Random.below(1_000_000_000) }
}
