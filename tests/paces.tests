import ../core/search { Pace }

// Returns a pace at which even a small campus has its drafts split and its rounds paused.
pub fn hasty_pace(seed: Int) -> Pace {
  Pace {
    long_turn: [1 + seed % 70, 1_000_000][seed / 4 % 2],
    short_turn: 1 + seed % 40,
    part_turn: [1 + seed % 50, 1_000_000][seed / 8 % 2],
    patience: 0,
  }
}
