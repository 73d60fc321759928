// Says which dates are the trouble, for a series that has no plan.

part of search

// A room that suits some date, and the dates that it couldn't have even if each were asked for
// alone.
pub data Trouble { room: Room, dates: List<Meeting> }

// Lists the rooms in order of ID. It gives up and lists none if there's a gap, since a date that
// looks like trouble then might not be.
fn Search.list_trouble(edit self, dates: [BookingId], edit survey: Survey) -> List<Trouble> {
  claim follows_answers(old survey, survey)
  claim if succeeds { result.is_empty() or survey.gaps.is_empty() }

  suited = @suitable_rooms(dates, edit survey)
  if not survey.gaps.is_empty() { return [] }

  var rooms = Set<RoomId>()
  for some_rooms in suited { rooms.add_all(some_rooms) }

  var trouble = List<Trouble>()
  for room in rooms {
    invariant follows_answers(old survey, survey) and survey.gaps.is_empty()

    var lost = List<Meeting>()
    for at, date in dates {
      invariant follows_answers(old survey, survey) and survey.gaps.is_empty()

      if not (suited[at].has(room) and @can_free(room, date, edit survey)) {
        @steps.spend(steps_per_placement)
        lost.push(@graph.bookings[date].meeting)
      }

      if not survey.gaps.is_empty() { return [] }
    }

    trouble.push(Trouble { room: @graph.rooms[room], dates: lost })
  }

  trouble.sort_by(listed => listed.room.id[..])
  trouble
}

// Returns whether there's any plan that gives one date this room. A probe usually settles that at
// once, but can get lost in long plans when there's a short one. So it takes equal turns with the
// rounds that a search for that date alone would run.
fn Search.can_free(edit self, room: RoomId, date: BookingId, edit survey: Survey) -> Bool {
  claim follows_answers(old survey, survey)

  visits = @visits([date], room, edit survey) else return false
  var round = @new_round(visits, Goal { move_limit: 0 }), probe = round.without_limit()
  round.probe.state = :left_to_caller
  loop {
    invariant follows_answers(old survey, survey)

    stop = @resume(edit probe, @pace.short_turn, edit survey)
    if stop is not :paused { return stop is :draft_finished }

    match @resume(edit round, @pace.short_turn, edit survey) {
      :draft_finished => return true
      :round_over => if not round.deepen() { return false }
      :paused => {}
    }
  }
}
