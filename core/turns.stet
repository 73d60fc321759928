// Shares a search's steps among its rooms, so that one which is slow to free can't take them all.
// A *turn* is a number of steps. A round that uses up its turn is *paused*, and carries on later.

part of search

// How a search shares out its steps. That changes what it finds before they run out, and the order
// of ties, but no rank. Tests use small numbers, to make small campuses count as hard.
pub data Pace {
  long_turn: StepCount = 1_000_000,
  short_turn: StepCount = 100_000,
  // The turn of each part of a draft that's being split.
  part_turn: StepCount = 250_000,
  // How many steps a round takes, for each that was wasted on splitting, before it splits again.
  patience: Int = 4,
}

// One turn for each room, the most promising first. The turns are long until a room is paused, and
// then short. So the first room that needs many steps gets the most, and the rest still get some.
type Lap { has_had_pause: Bool = false }

fn Lap.turn(self, pace: Pace) -> StepCount {
  if @has_had_pause { pace.short_turn } else { pace.long_turn }
}

fn Lap.note_turn(edit self, was_paused: Bool) { @has_had_pause = @has_had_pause or was_paused }

// A round is *hard* once its drafts have taken a short turn's steps, whether or not it was paused.
fn Search.is_hard(self, round: Round) -> Bool { round.steps_spent >= @pace.short_turn }

// What a room keeps of its round from one turn to the next.
type KeptRound =
  // The next turn makes a new round. There may be one for each date in each room, so most go.
  | nothing
  | paused(Box<Round>)
  // It's hard, and is about to start on its next limit. Its probe and its timer carry on.
  | deepened(Box<Round>)

// Returns what to keep of a round that has just been deepened.
fn Search.kept_if_hard(self, take round: Round) -> KeptRound {
  if @is_hard(round) { :deepened(Box.of(round)) } else { :nothing }
}

fn KeptRound.take_round(edit self) -> Round? {
  match replace(edit self, :nothing) {
    :nothing => none
    :paused(kept) | :deepened(kept) => kept.value
  }
}
