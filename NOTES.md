# Notes

## Rules that must always hold
They hold for a single meeting, and for a series across all of its dates together.

1. No plan changes the time of a meeting.
2. No plan moves a pinned meeting.
3. No plan double-books a room.
4. No plan puts a meeting in a room that doesn't suit it.
5. No plan puts a meeting in a room for any time that wasn't successfully read in that room. One
   good read has to cover all of the meeting's time.
6. For each room that it touches, a plan names the version that every good read of that room gave.
7. A plan that moves fewer meetings always ranks first. A search for a single meeting skips no plan
   with fewer moves than one that it returns, even if it runs out of steps, unless another gap hid
   it.
8. A failed read never takes away a plan that needs only what was successfully read.
9. A series plan gives every date the same room, and never leaves a date out.
10. A search that reports no gap has the best plans there are, so a preference never leaves it with
    none. If a series has no gap and no plan, its trouble is exactly the dates that each room
    couldn't have alone. No trouble is listed otherwise.

## Other rules that a user would notice
These are the ones that neither SPEC.md nor README.md gives.

### Meetings and rooms
- Back-to-back meetings don't overlap, and no time is left between them for changing over.
- The new meeting's own pin is ignored.
- A double booking that's already in a calendar is left alone, unless it's in the way.
- If the service gives one room two buildings, the first counts.
- Times are in the order that Go's `Before` gives. So `time.Unix(math.MaxInt64, 0)`, which
  overflows, is before every ordinary time, and a meeting can't end there.

### Plans and their order
- Every meeting that a plan moves is in the way of the new one, or of another that moves.
- A booking that's in the way of several dates moves once and counts once. `MaxDepth` limits each
  chain, from whichever date it starts.
- Only a move can change building. Giving the new meeting a room outside the preferred building
  doesn't count as a change.
- Plans that tie on moves, on the preferred building and on changes of building come in the order
  that they were found, which is the same each time for the same answers and options. In a hard
  search, `MaxPlans` or a preference may change which of them come first.
- An empty preference favors no building, not even one whose name is empty. It costs no callback and
  no step, and nor does preferring a building that has none of the new meeting's rooms.

### What the service is asked
- A room is read for a stretch of time that covers the meetings that the search has thought of
  placing so far, and is read again if that later proves too short. The stretch doesn't grow by a
  read that fails.
- A series has such a stretch for each date, which never grows past 24 hours. A meeting that fits in
  none of them is read for just its own time.
- A series is asked about in order of time, so the order of its list changes nothing.
- A room that doesn't suit every date is only read for a series if a booking might move there, or to
  list the trouble. Rooms in the preferred building are read first, and once `MaxPlans` rooms are
  found free for every date, no more are read.
- A search that takes a million steps on one room may ask about bookings that no plan as short as
  its best would move.

### When the service fails
- If any read of a room is malformed, or disagrees with an earlier one, the room isn't asked about
  again in that search.
- After an error for more than 24 hours, the room is asked for just the meeting's own time. From
  then on, only a meeting's own time is asked for in place of a stretch that covers the failed one.
- If a meeting's own time fails, and a later read of that room covers it, the meeting can go there.
- A room with an error is a gap even if shorter reads then gave all that the search needed. The gap
  holds the room's latest error, and also `ErrMalformed` or `ErrChanged` if that's found later.
- A meeting doesn't move if the service can't say which rooms suit it.
- A callback's panic ends the search, and the call panics with the same value.

### Steps
- Each plan costs steps, so a search with a very large `MaxPlans` may run out of steps, even if
  plans are easy to find. A single meeting's plan that uses up the last of them is still returned.
- If a series runs out of steps, a room's plan may change more buildings than its best would.
- Working out the trouble stops at the first gap, and takes its steps from what the search for plans
  left.
- Checking the plans goes best first. If its own `MaxSteps` run out, the rest of the plans are left
  out, and there's an out-of-steps gap.
- Only the stack limits how long a chain is, if `MaxSteps` allows. With 8 MB, a chain of 20,000
  works.
