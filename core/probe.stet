// A draft that can't be finished at all would be tried again at every limit on moves. A *probe* is
// a second round for the same first draft, with no limit, which is far quicker to find that out.

part of search

type Probe {
  state: ProbeState = :not_started,
  // The `steps_spent` of the round that it's for, when the probe last had a turn.
  last_turn_at: Int = 0,
}

type ProbeState =
  | not_started
  | paused(Box<Round>)
  // Some number of moves will do, so there's no more to find out.
  | found_a_way
  // The code that runs the round has a probe of its own.
  | left_to_caller

// Gives a round's probe a short turn after each long one of the round's own. Returns true if that
// shows that no number of moves would do.
fn Search.is_impossible(edit self, edit round: Round, edit survey: Survey) -> Bool {
  claim follows_answers(old survey, survey)

  // Until the limit has ruled a draft out, there's no later round to save. That's always so of a
  // probe, which therefore never has one itself.
  is_due = round.steps_spent - round.probe.last_turn_at >= @pace.long_turn
  if not is_due or round.next_move_limit is none or round.forks.is_empty() { return false }
  if round.probe.state is :found_a_way | :left_to_caller { return false }

  round.probe.last_turn_at = round.steps_spent
  var probe = match replace(edit round.probe.state, :not_started) {
    :paused(kept) => kept.value
    else => round.without_limit()
  }

  match @resume(edit probe, @pace.short_turn, edit survey) {
    :round_over => return true
    :draft_finished => round.probe.state = :found_a_way
    :paused => round.probe.state = :paused(Box.of(probe))
  }

  false
}

// Returns a round for the same first draft, which wants any way to finish it.
fn Round.without_limit(self) -> Round {
  var draft = copy @draft
  if @forks.first() is some(fork) { draft.undo_to(fork.placed_count) }
  Round { goal: Goal { move_limit: Int.max_value(), zone: @goal.zone }, draft, dead_ends: Map() }
}
