# Reviews
Since these were written, bugs 1 to 4 and item 9 have been fixed, and the owner has decided that
item 1 stays as it is.

## 7 January 2027, at e0ae828
No unsafe or wrongly ranked plan was found. There are two bugs of speed. With the default steps each
ends in `ErrInconclusive`, so neither gives a wrong answer without warning.

### What was tried
All of it went through the Go package, with a release build.
- 195,000 random campuses of 3 to 9 rooms, against a new brute-force model. They had single meetings
  and series, long bookings, double bookings, shared IDs, preferences, depths from 0 to unlimited,
  failed reads, a 24-hour limit on reads, changing versions and few steps. Plans, ranks, versions
  and trouble all agreed, and no question was asked twice.
- Generated campuses of 24 to 300 rooms, changing one thing at a time: the depth, the preference, a
  meeting's length, term-long bookings, and one date that's closed everywhere.
- Campuses built from a known answer with many ties, and series of up to 7,500 dates.
- Names that are empty, 1 MB long, or hold a NUL or odd Unicode, and every limit at `math.MaxInt`.
- 128,000 searches, 16 at once, with cancels and panics. Memory stayed under 40 MB.
- The demo, and README.md's way of adding the package to another module.

### Bug 1: a series' trouble takes five minutes, where asking date by date takes under a second
**Input.** Twelve weekly dates from 10:00 to 18:00, on 60 rooms that are 85% booked. The campus is
closed on the eighth date. With the helpers of the Go tests:

```go
campus, dates := newTerm(1, 12, 60, 85)
for at := range dates {
	dates[at].End = dates[at].Start.Add(8 * time.Hour)
}
for id := range campus.meetings {
	campus.meetings[id] = append(campus.meetings[id], pin(dates[7]))
}
result, err := makeroom.FindSeriesPlans(ctx, campus, dates, makeroom.DefaultOptions())
```

**Right answer.** No plan, no error, and `Trouble` for the 20 suitable rooms, with 75 dates in all.
README.md says that the trouble is the dates that a room couldn't have alone. `FindPlans` settles
all 240 pairs of a room and a date in 0.6 s, with no gap (using `onlyIn`, and `MaxPlans` 1). None of
README.md's harder cases for a series applies.

**What it did.** `ErrInconclusive`, out of steps, with no trouble. So the caller learns neither that
there's no room nor which date to drop. With `MaxSteps` at `math.MaxInt`, the list took 4 min 50 s.

The same happens with the dates left at two hours and `MaxDepth` 5, for seeds 1, 2 and 3 of the
first six. Seed 1 took 4 min 19 s with unlimited steps, and 0.2 s date by date.

### Bug 2: an all-day meeting gets no plan in five minutes, where the same hours as a series take 2 ms
**Input.** 41 rooms in one building, of four sizes: A, B0 to B9, C0 to C9, and D0 to D19. The D rooms
are empty. Each of the others has eight one-hour meetings from 9:00 to 17:00, with their own IDs and
no pins. Each suits the rooms of its own size and the next, so A's suit A and the Bs, a B's suit the
Bs and Cs, and a C's suit the Cs and Ds. The new meeting is from 9:00 to 17:00, and suits only A.

**Right answer.** Plans of 24 moves, within the default depth: in each hour, A to a B, that B to a C,
and that C to a D. One long meeting that displaces several short ones is SPEC.md's own case.
`FindSeriesPlans` finds such a plan in 2 ms, given the same time as eight back-to-back dates.
README.md warns of a long meeting on a campus that's nearly full, but this one is half empty.

**What it did.** With the defaults, `FindPlans` gave `ErrInconclusive`, out of steps, with no plan.
Five B rooms and five C rooms are enough for that. With `MaxSteps` at `math.MaxInt` and `MaxPlans` 1,
the 41 rooms had no answer by a deadline of five minutes.

### For the owner to decide
Each of these is as README.md, NOTES.md or the Go comments say, and was seen. Each could hurt a user.
1. **The preferred building can still be left out.** With five rooms free in North, and one in South
   that needs a move, preferring South gives only the five in North. The ticket puts South first,
   and SPEC.md puts fewer moves first. It's the open question in NOTES.md.
2. **A deadline throws away plans that were already found.** Take bug 2 with five B and five C rooms,
   and add a free room that suits the meeting. With no deadline, that room is returned after 1 s.
   With one of 200 ms, which README.md suggests for a firm limit, there's only the deadline's error.
3. **Two bookings that look alike count as one.** If a room is double-booked by two meetings with
   the same times, both with the ID "Private", the plan has one move. A service that moves just one
   of them leaves the other with the new meeting. README.md's "Call it" doesn't ask for distinct IDs.
4. **A meeting that's under way is moved,** unless the service pins it. One that began two days
   before the new meeting was moved whole. "Call it" doesn't say to pin those.
5. **One open-ended booking makes other reads open-ended.** After an unpinned booking that ends in
   the year 9999, the next room was read up to 9999 for the sake of a one-hour meeting. A service
   that expands repeating meetings has to refuse such reads.
6. **A room that couldn't help a series can turn "no room" into "couldn't tell".** A is pinned on the
   first date. B suits only the second, and is down. There can be no plan, but the answer is
   `ErrInconclusive`, with no trouble.
7. **One reminder with no length takes a free room out of the search,** even five weeks from the
   meeting, if the service returns more than it's asked for. It's reported as a gap.

## 7 January 2027, at 8608270
A second look at the same code, so bugs 1 and 2 stand, and the numbers go on from there. No unsafe
plan was found, and no wrong answer without a gap. There's another bug of speed, and one of building.

### What was tried
All of it went through the Go package, with a release build.
- 42,000 campuses of 10 to 39 rooms, which is more than the brute-force model took, with plans of up
  to 14 moves. Each room's best rank was the same for one long meeting and for that time split into
  back-to-back dates. Ranks were also the same with time mirrored, lists shuffled and whole calendars
  returned. With few steps, no shorter plan was skipped. Another 754 ran out of steps, so weren't
  compared.
- Timetables on the hour, where any room with the seats suits, as in the demo. Series with two
  sessions a day, 52 weeks or 365 days, and series among bookings of 1 to 84 days.
- Series on a campus whose versions change during the search, as often as every 30 reads.
- 3,400 series of long dates on campuses that are 90% or 93% booked. Those that couldn't tell were
  asked again room by room.
- The demo in another module: vendored, static, PIE, with `-trimpath`, `-asan`, `checkptr` and
  `cgocheck2`, and with a 128 KB stack.

### Bug 3: ranking takes five minutes on 12 rooms, and the default steps miss the best plan
**Input.** North has A and B0 to B9. Each has eight one-hour meetings from 9:00 to 17:00, with their
own IDs and no pins. South has D, which is empty. A's meetings suit A and the Bs, and a B's suit that
B and D. The new meeting is from 9:00 to 17:00, and suits only A.

**Right answer.** Five plans and no gap, at once. Every plan has 16 moves and 8 changes of building,
since each hour goes from A to a B, and from that B to D. `FindSeriesPlans` settles the same time as
eight back-to-back dates in 1 ms, with no gap.

**What it did.** `FindPlans` has five such plans within 1 ms, as `MaxSteps` 20,000 shows. But with the
defaults it took 4 s and reported `ErrOutOfSteps`, and six B rooms are enough for that. With
`MaxSteps` at `math.MaxInt`, it took 4 min 57 s to return plans that are no better. Unlike in bug 2,
the fewest moves are found at once.

**It can cost the best plan.** Add S and T to South, booked as A is. S's meetings suit S and T, and
T's suit T and D. Let the new meeting suit A and then S, and prefer South. The first plan should be
S, with 16 moves and no change of building, and as eight dates it is, in 1 ms. `FindPlans` gave five
plans for A, each with 8 changes, and the out-of-steps gap. It does the same with no preference.

### Bug 4: a service that vendors its modules can't build the package
**Input.** Build the library, and add it to another module by README.md's `go mod edit` line. Then
run `go mod vendor` and `go build`.

**Right answer.** It builds, as it does without a vendor folder. That's a usual way to build a Go
service, and README.md doesn't rule it out.

**What it did.** `./library.h:1:10: fatal error: lib/makeroom.h: No such file or directory`.
`go build -mod=mod` gets around it, by ignoring the vendor folder.

### For the owner to decide
Each of these was seen, and none breaks a stated rule. Each could hurt a user.

8. **`FindPlans` reads every suitable room, even if the first five are free.** With 1,000 empty rooms
   it made 1,000 reads, one at a time. A series of that one date made 5, for the same five rooms. At
   50 ms a read, that would be 50 s against a quarter of a second.
9. **A series can spend its steps on hard rooms, and miss an easy one.** Take `newTerm(19, 1, 90, 93)`
   with its one date made eight hours long. `FindSeriesPlans` gives `ErrInconclusive`, though
   `FindPlans` gives five plans in 0.14 s. With `newTerm(173, 2, 120, 93)` and eight hours it's the
   same, though room g119 alone gets a plan in 32 ms. Unlimited steps took 2 to 3 s with `MaxPlans` 1.
   At least 7 of the 3,400 series were like this, all at 93%. README.md only warns of 97%.
10. **A service that reads one calendar day at a time loses rooms to an overnight booking.** The new
    meeting is at 20:00. One room for it holds a booking from 20:00 to 2:00, and the other holds P.
    Both could go to a free third room. That room's read past midnight is refused, so it counts as
    down, and the answer is `ErrInconclusive`. With the overnight booking pinned, P moves there.
11. **One date of a repeating class is moved alone.** So a later search can split a series that was
    given one room, unless the service pins it. If the dates share an ID, and the service applies the
    move by ID, they all go to a room that was only checked for one. "Call it" says neither.
12. **Asking again for a meeting that's already booked offers to book it twice,** as after a retry.
    The plans were a second room, and then moving the booking out to make way for itself.
13. **One room's name in Latin-1 hides every room in the list.** With two free rooms and "H\xf6rsaal",
    the answer is `ErrInconclusive`, and the error doesn't say which room is at fault.
14. **Returning a whole calendar is allowed, but slow.** For 52 weeks on 200 rooms, a service that
    returned each room's year took 5 to 8 s, against 0.4 s. `MaxSteps` doesn't limit that.
15. **A callback can end the process by using an `iter.Pull` iterator that was made outside the
    search.** Go gives the fatal error "OS thread locking must match". It's Go's rule for callbacks
    from C, but the comment on `Campus` only says that they run on the caller's goroutine.
