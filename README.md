# makeroom
Finds a short chain of room changes that frees space for a new meeting. It's a library written in
Stet, for a booking service in Go. The service keeps the calendars and answers two questions: which
rooms suit a meeting, and who is in a room. The library returns the best few plans, each with the
calendar versions that it depends on. Plans with fewer moves come first, then those in the building
that you prefer, if any, and then those with fewer moves between buildings. It can also find one
room for a whole series, such as a weekly class.

## Build it and run the demo
You need Stet, Go 1.23 or later, and a C compiler for cgo.

    stet release makeroom.stet --lib c -o go/lib
    cd go
    go run ./demo
    go test ./...

go/demo is a small booking service, which books a lecture, a weekly class and a meeting that prefers
a building, and shows how to apply a plan.

## Call it
Add the go/ folder to your module, once you've built the library:

    go mod edit -require makeroom@v0.0.0 -replace makeroom=PATH/TO/go

`go mod vendor` copies the built library too, so run it again whenever you rebuild that.

Give your service these two methods, and return an error from either if it can't answer:

```go
SuitableRooms(ctx context.Context, meeting makeroom.Meeting) ([]makeroom.Room, error)
Calendar(ctx context.Context, room string, start, end time.Time) (makeroom.Calendar, error)
```

Leave reminders with no length out of your calendars. A meeting that doesn't end after it starts
makes its calendar malformed, and the room is then in no plan.

Then ask for plans:

```go
meeting := makeroom.Meeting{ID: "Guest lecture", Start: start, End: start.Add(time.Hour)}
result, err := makeroom.FindPlans(ctx, service, meeting, makeroom.DefaultOptions())
if err != nil {
	return err // ErrInconclusive means "couldn't tell", and not "no room".
}
for _, plan := range result.Plans { // There are none if no room can be freed within the depth.
	fmt.Println(plan.Room.ID, plan.Moves, plan.Versions)
}
```

**Apply a plan in one transaction,** which first checks that each room in `plan.Versions` still has
that version. If one doesn't, try the next plan or search again. A room's version has to change
whenever a meeting in it is added, removed, retimed or pinned. Suitability has no version, so have
the transaction check again that each room still suits the meeting that the plan puts there.

`result.Gaps` lists what the search couldn't find out, such as a calendar that couldn't be read.
The plans are still safe, but better ones may have been missed.

**If `Calendar` returns an error,** the room's good reads still count, and the room is one gap,
however many of its reads fail.
- An error for a stretch of 24 hours or less means that the room is down. It isn't asked about again
  in that search.
- An error for a longer stretch only costs the plans that put a meeting there whose own time the
  service won't read. No room is asked twice for a stretch that failed.

So your service may refuse all reads over some length, as long as that's 24 hours or more. You then
get the best plans of those that neither book nor move a meeting longer than that.

| Option | Default | What it sets |
|-|-|-|
| `MaxDepth` | 3 | The longest chain in which each meeting displaces the next. One meeting may displace several. |
| `MaxPlans` | 5 | How many plans are returned. |
| `MaxSteps` | 50 million | The work of finding plans, and separately that of checking them. It leaves out the callbacks and copying their answers. |
| `PreferredBuilding` | empty, for no preference | The building that the new meeting or series would like to be in. |

A search that runs out of steps says so in its gaps. For a single meeting, it has skipped no plan
with fewer moves than one that it returns, unless another gap hid it, but may have missed one that's
in the preferred building, or that changes fewer buildings.

On campuses that were built to be slow or large, the default steps ran out within 2 to 3 s, and a
search for one meeting took up to about 400 MB. However large `MaxPlans` is, they pay for at most
about half a million moves in all. Steps only estimate time, so for a firm limit, give `ctx` a
deadline too.

A room that refuses a long stretch may be read once for each meeting. With 20,000 such rooms and a
new meeting that displaces 100 others, that came to 1.2 million callbacks and 5 s.

On generated campuses of 300 or 1,000 rooms that are 90% booked, a search takes about 1 to 10 ms
and makes a few hundred callbacks. `go test -bench . -benchtime 30x` measures these. An all-day
meeting that displaces eight others, each with a chain of three moves, takes under 0.1 s on a
half-empty campus of 120 rooms, so there's no need to ask for it hour by hour.

**These kinds of search are truly hard,** and may run out of steps:
- A long meeting on a campus that's nearly full, where bookings of many lengths tie each hour to the
  next. With 300 rooms 97% booked, 7 of 120 searches for an 8-hour meeting ran out, and 3 had no
  plan by then. With 60 to 90 rooms that are 90% to 93% booked, two or three in 100 ran out.
- More than about ten meetings that need a room at the same time, with one room too few for them. If
  it's only their own building that's short of one, you get plans, but they may not be the best.
- A plan of several thousand moves, or hundreds of thousands of moves across all the plans.

A hard room doesn't hide another whose plan has as many moves, since they take turns. But a single
meeting isn't offered a plan with more moves until the hard room is settled. If any plan will do,
ask for a series of one date, which doesn't wait for that.

## Prefer a building
For a single meeting or a series:

```go
options := makeroom.DefaultOptions()
options.PreferredBuilding = "South"
result, err := makeroom.FindPlans(ctx, service, meeting, options)
```

Plans rank by these, in turn, and `MaxPlans` takes the best:
1. Fewest moves.
2. A room for the new meeting in the preferred building.
3. Fewest moves between buildings. A meeting that has to move prefers the building that it's in.

So plans in other buildings are still offered, and **a plan elsewhere comes first if it moves fewer
meetings.** If `MaxPlans` rooms are free elsewhere, you won't see one in South that needs a move.

The name has to match a room's `Building` exactly. One that no suitable room has changes nothing,
and one that isn't UTF-8 is `ErrInvalid`.

## Book a series
`FindSeriesPlans` takes a list of dates, with the same service and options. They may be in any
order, and differ in length and ID, but may not overlap.

```go
var dates []makeroom.Meeting
for week := range 12 {
	at := start.AddDate(0, 0, 7*week)
	dates = append(dates, makeroom.Meeting{ID: "Biology", Start: at, End: at.Add(2 * time.Hour)})
}
result, err := makeroom.FindSeriesPlans(ctx, service, dates, makeroom.DefaultOptions())
if err != nil {
	return err
}
for _, plan := range result.Plans { // Each is for a different room.
	fmt.Println(plan.Room.ID, plan.Moves, plan.Versions)
}
for _, trouble := range result.Trouble { // Only if there's no plan.
	fmt.Println(trouble.Room.ID, "can't have", trouble.Dates)
}
```

Apply a plan in one transaction, as above, which books every date in `plan.Room`. Each plan is its
room's best, going by the moves for all the dates. Times are in the earliest date's location.

**If there's no plan,** `result.Trouble` has each room that suits some date, with the dates that it
couldn't have even alone. Drop those or book them elsewhere, and ask again. Dates can also fail only
together, so a room may be listed with none. With any gap there's no list, and the error is
`ErrInconclusive`.

No read is longer than 24 hours, unless one date or one booking is. `MaxPlans` and `MaxSteps` are
for the whole call. If the steps run out, you get the whole plans found so far, in order, but may
have missed one with fewer moves, or one in the preferred building.

**Twelve weekly dates of two hours, on 200 rooms that are 85% booked, take about 50 ms and 5,000
callbacks,** if a third of the rooms suit each meeting. None of 30 such campuses ran out of steps.
`go test -bench Series -benchtime 30x` measures this. If every room suits every meeting, it's about
0.1 s and 10,000 callbacks, or 1 s and 17,000 to list the trouble.

A date can be hard in the same ways as a single meeting. The rooms take turns, so a hard one doesn't
keep an easy one from its plan. These are hard too:
- At 97% booked, a fifth of the searches ran out of steps, and one in 15 had no plan by then.
- With 8-hour dates on about 100 rooms that are 93% booked, one in ten ran out, and one in 100 had
  no plan. Hard rooms share the steps, so among ten of them, one that needs a tenth of `MaxSteps`
  by itself can be missed.
- The trouble has to settle every room for every date, so one hard pair leaves it unlisted.
- With six bookings that last all term and nothing pinned, on a campus that's booked every weekday,
  most ran out of steps, though each had plans. Pin a long booking that shouldn't move.
- The work grows with the square of the number of dates. On empty rooms, 3,000 dates took about 1 s.
  With 100,000 dates the steps ran out in 2 s, and the process had grown to about 600 MB.

## What's proved, and what isn't
The proofs are about `find_plans` and `find_series_plans` in makeroom.stet, which are the functions
that the Go package calls. All that follows is about both, unless it names one kind of search. A
good read is a call of `Calendar` that returned no error.

**Proved,** whatever the service answers:
- No plan is listed before one that moves fewer meetings, whatever is preferred.
- Of the plans listed that move as many, those in the preferred building come first, and then those
  with fewer changes of building, going by the buildings that the plans name.
- The library only relies on calendars that the service gave during this call. Each one that it
  relies on keeps all of its meetings in the time that was asked about.
- A room only counts as suiting a meeting if the service said so during this call.
- No plan touches a room if two good reads of it gave different versions.
- Each room or meeting that the service failed to answer about is among the result's gaps.
- A series' dates are refused only if there are none, one has no length or two overlap, and then
  before the service is asked anything. Such a series never gets a plan.
- A series' trouble is never listed beside a plan or a gap.

**Checked on every call:** each plan has to pass a check, or the call returns an error. It's proved
that no plan skips the check. It's also proved that, going by the service's answers, a plan which
passes:
- gives its one room to every date, if it's for a series
- changes no meeting's time, moves no pinned meeting, and moves no booking twice
- puts no meeting, new or moved, in a room while another is there
- only puts a meeting in a room that suits it
- only puts a meeting in a room if one good read of that room covered the whole meeting
- names, for every room that it touches, the version that every good read of that room gave.

**Where the proofs stop.** They take the service at its word, and can't tell whether a calendar is
complete, or whether its version changes when it should. They count two entries in a room with the
same ID, times and pin as one booking. So give different meetings different IDs, or a plan may move
one and leave the other in the way.

They don't say that a plan is found when there is one: a search that found nothing, or always said
that it was canceled, would satisfy them. Nor do they rule out a panic or a search that never ends.
A callback that starts another search is only tested.

**Only tested:**
- That the search finds the best plans there are, keeps to the depth and never trips the check. It's
  compared with a model that tries every layout of small campuses.
- That a failed read takes away no plan that needs only good reads, that an error for a long stretch
  costs no more than is said above, and what's asked after one. The same model is run against
  services that fail at random or limit a read's length.
- That a series gets each room's best plan, once, and whatever order its dates are in, and that the
  trouble is exactly the dates that a room couldn't have alone. It's compared with a model of its
  own, and on larger campuses with searching date by date.
- That with a preferred building, `MaxPlans` takes the best in that order, and that a preference
  loses no plan, leaves the trouble as it was, and keeps the order of ties unless the search is a
  hard one. Also that a name which no suitable room has changes no answer and no read.
- That the ways in which a hard search saves and shares its steps change no rank and no trouble.
  Both models are run with small campuses counted as hard.
- That a search doesn't run out of steps where asking hour by hour, date by date or room by room is
  easy. That's tried on generated campuses, and isn't so for every one.
- That a series is read a day at a time, and that no question is asked twice.
- That a room with errors is just one gap.
- That plans name the right buildings, and each room's version only once.
- That a room is left out if its calendar is malformed, or its meetings change under the same
  version, and that malformed or changed calendars and running out of steps are reported as gaps.
- That `MaxPlans` and `MaxSteps` are kept to, that memory follows the size of the service's answers,
  and that a cancel stops a search.
- That a search which runs out of steps keeps the good plans that it found and checked, and for a
  single meeting skips no shorter one.
- The Go package and the demo. That includes converting times, refusing bad options and text,
  returning `ErrInconclusive`, failing callbacks, many bookers at once and a vendored build.
