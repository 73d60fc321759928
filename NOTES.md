# Notes

## Rules that must always hold
1. No plan changes the time of a meeting.
2. No plan moves a pinned meeting.
3. No plan double-books a room.
4. No plan puts a meeting in a room that doesn't suit it.
5. No plan puts a meeting in a room for any time that wasn't successfully read in that room. One
   good read has to cover all of the meeting's time.
6. For each room that it touches, a plan names the version that every good read of that room gave.
7. A plan that moves fewer meetings always ranks first.
8. A failed read never takes away a plan that needs only what was successfully read.
9. A series plan gives every date the same room, and never leaves a date out.
10. Rules 1 to 8 hold of a series' plans, across all of the dates together.
11. A date is never listed as trouble for a room that could be had for it alone.
12. A preference never turns a search that has plans into one that has none, given steps enough and
    a service that answers.
13. With no preference, no building is favored, and the option costs no callback and no step.
14. A search that reports no gap has the best plans there are, and exactly the right trouble.
15. A single meeting that runs out of steps has skipped no plan with fewer moves than one that it
    returns, unless another gap hid it.

## Other rules that a user would notice
- Depth is the length of a chain, in which each meeting moves into the way of the next. A long
  meeting that displaces five short ones into free rooms has depth 1.
- Meetings may trade rooms, so a plan can't always be carried out one move at a time.
- Each booking, with its room and its time, is a meeting that moves, counts and is pinned on its
  own, even if several have the same ID.
- A meeting with no length makes its calendar malformed, however far it is from the time that was
  asked about, since it may be a booking whose times were lost.
- Back-to-back meetings don't overlap, and no time is left between them for changing over.
- Every meeting that a plan moves is in the way of the new one, or of another that moves.
- Plans that tie on moves, on the preferred building and on changes of building come in the order
  that they were found, which is the same each time for the same answers and options. In a hard
  search, `MaxPlans` or a preference may change which of them come first. Several may give a single
  meeting the same room, but a series has only the best plan for each room.
- A series is asked about in order of time, so the order of its list changes nothing.
- A booking that's in the way of several dates moves once and counts once. `MaxDepth` limits each
  chain, from whichever date it starts.
- A room that doesn't suit every date is only read for a series if a booking might move there, or to
  list the trouble. Rooms in the preferred building are read first, and once `MaxPlans` rooms are
  found free for every date, no more are read.
- The trouble is only listed if there's no plan and no gap. Working it out stops at the first gap,
  and takes its steps from what the search for plans left.
- Only a move can change building. Giving the new meeting a room outside the preferred building
  doesn't count as a change.
- A room whose building has an empty name can't be preferred.
- Preferring a building that has none of the new meeting's rooms costs no callback and no step.
- A meeting that has started or is over can move like any other, unless the service pins it.
- The new meeting is always an extra one, even if a booking has its ID. Its own pin is ignored.
- A meeting that a calendar lists twice, with the same ID, times and pin, is one booking.
- A double booking that's already in a calendar is left alone, unless it's in the way.
- A room is read for a stretch of time that covers the meetings that the search has thought of
  placing so far, and is read again if that later proves too short. The stretch doesn't grow by a
  read that fails.
- A series has such a stretch for each date, which never grows past 24 hours. A meeting that fits in
  none of them is read for just its own time.
- The service is never asked the same question twice in one call.
- If any read of a room is malformed, or disagrees with an earlier one, the room is in no plan, and
  isn't asked about again in that search.
- After an error for more than 24 hours, the room is asked for just the meeting's own time. From
  then on, only a meeting's own time is asked for in place of a stretch that covers the failed one.
- If a meeting's own time fails, and a later read of that room covers it, the meeting can go there.
- A room with an error is a gap even if shorter reads then gave all that the search needed. The gap
  holds the room's latest error, and also `ErrMalformed` or `ErrChanged` if that's found later.
- A meeting doesn't move if the service can't say which rooms suit it.
- If the service gives one room two buildings, the first counts.
- Each plan costs steps, so a search with a very large `MaxPlans` may run out of steps, even if
  plans are easy to find. A single meeting's plan that uses up the last of them is still returned.
- A search that takes a million steps on one room may ask about bookings that no plan as short as
  its best would move.
- If a series runs out of steps, a room's plan may change more buildings than its best would.
- Checking the plans has another `MaxSteps`, and goes best first. If those run out, the rest of the
  plans are left out, and there's an out-of-steps gap.
- Times are in the order that Go's `Before` gives. So `time.Unix(math.MaxInt64, 0)`, which
  overflows, is before every ordinary time, and a meeting can't end there.
- Only the stack limits how long a chain is, if `MaxSteps` allows. With 8 MB, a chain of 20,000
  works.
- A callback's panic ends the search, and the call panics with the same value.
