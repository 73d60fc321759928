# Notes

## Open questions
- **What does depth count?** We took it to be the length of a chain, in which each meeting moves
  into the way of the next. It isn't the number of moves: a long meeting that displaces five short
  ones into free rooms has depth 1.
- **Can a plan be carried out one move at a time?** Not always. Two meetings may trade rooms, so
  the service has to apply all of a plan's moves in one transaction.
- **Does suitability have a version?** The spec only gives calendars one. If a room stops suiting a
  meeting after the search, the plan's versions don't show it.
- **Is a meeting that has two rooms, or that recurs, one meeting?** We took each booking, with its
  room and its time, to be a meeting that moves, counts and is pinned on its own, even if several
  have the same ID.

## Rules that must always hold
1. No plan changes the time of a meeting.
2. No plan moves a pinned meeting.
3. No plan double-books a room.
4. No plan puts a meeting in a room that doesn't suit it.
5. A calendar that couldn't be read is never assumed to be free.
6. A plan names the version of every calendar that it depends on.
7. A plan that moves fewer meetings always ranks first.
