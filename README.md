# makeroom
This library finds a short chain of room changes that frees space for a new meeting. It's for a
booking service in Go, which would otherwise say that no room is free when a small shuffle would
help. The library is written in Stet, and the service calls it as an ordinary Go package.

The service keeps the calendars and answers two questions: which rooms suit a meeting, and who is in
a room. The library returns the best few plans, each with the calendar versions that it depends on.
It can also find one room for a whole series, such as a weekly class. It never books or moves
anything itself.

## A first program
A lecture only fits in the Hall, where a workshop is booked. The workshop would also fit in the Lab.

```go
package main

import (
	"context"
	"fmt"
	"log"
	"time"

	"makeroom"
)

// campus stands in for your booking service.
type campus struct {
	suitable map[string][]makeroom.Room    // By meeting ID.
	bookings map[string][]makeroom.Meeting // By room ID.
}

func (c campus) SuitableRooms(ctx context.Context, meeting makeroom.Meeting) ([]makeroom.Room, error) {
	return c.suitable[meeting.ID], nil
}

// Calendar has to return the meetings that overlap the time from start to end. Others do no harm,
// but a real service should leave them out, since they slow the search.
func (c campus) Calendar(ctx context.Context, room string, start, end time.Time) (makeroom.Calendar, error) {
	return makeroom.Calendar{Version: "v1", Meetings: c.bookings[room]}, nil
}

func main() {
	hall := makeroom.Room{ID: "Hall", Building: "North"}
	lab := makeroom.Room{ID: "Lab", Building: "North"}
	nine := time.Date(2027, time.March, 1, 9, 0, 0, 0, time.UTC)
	workshop := makeroom.Meeting{ID: "Workshop", Start: nine, End: nine.Add(3 * time.Hour)}
	service := campus{
		suitable: map[string][]makeroom.Room{"Lecture": {hall}, "Workshop": {hall, lab}},
		bookings: map[string][]makeroom.Meeting{"Hall": {workshop}},
	}

	lecture := makeroom.Meeting{ID: "Lecture", Start: nine, End: nine.Add(time.Hour)}
	result, err := makeroom.FindPlans(context.Background(), service, lecture, makeroom.DefaultOptions())
	if err != nil {
		log.Fatal(err)
	}
	for _, plan := range result.Plans {
		fmt.Printf("The lecture can have the %s.\n", plan.Room.ID)
		for _, move := range plan.Moves {
			fmt.Printf("Move %s from %s to %s.\n", move.Meeting.ID, move.From.ID, move.To.ID)
		}
		fmt.Println("First check these versions:", plan.Versions)
	}
}
```

It prints:

```text
The lecture can have the Hall.
Move Workshop from Hall to Lab.
First check these versions: map[Hall:v1 Lab:v1]
```

To run it, you need Stet, Go 1.23 or later, and a C compiler for cgo. First build the library, in
this project's folder:

    stet release makeroom.stet --lib c -o go/lib

Then save the program as main.go in a new folder, and run these commands there. Replace `PATH/TO`
with the path of this project's folder.

```sh
go mod init example
go mod edit -require makeroom@v0.0.0 -replace makeroom=PATH/TO/go
go run .
```

The `go mod edit` line also adds the library to a module that you already have. If you use
`go mod vendor`, it copies the built library too, so run it again whenever you rebuild that.

For a larger example, run `go run ./demo` in this project's go/ folder. The demo is a small booking
service, which books a lecture, a weekly class and a meeting that prefers a building, and shows how
to apply a plan.

## Use it in your service

### Answer its questions
Give your service the methods `SuitableRooms` and `Calendar`, as above, and return an error from
either if it can't answer.

- **Give different meetings different IDs.** Two entries in a room with the same ID, times and pin
  count as one booking, so a plan could move one and leave the other in the way.
- **Pin each meeting that has begun,** by setting its `Pinned`. The library doesn't know what time
  it is, so a meeting that has started or is over can otherwise move like any other.
- **Pin a series that mustn't be split across rooms.** Each booking moves, counts and is pinned on
  its own, even if several have the same ID. So a later plan could move just one of the dates.
- **Change a room's version** whenever a meeting in it is added, removed, retimed or pinned. A room
  whose calendar is seen to change during a search is in none of its plans.
- **Leave reminders with no length out of your calendars.** A meeting that doesn't end after it
  starts makes its calendar malformed, however far it is from the time that was asked about, since
  it may be a booking whose times were lost. The room is then in no plan.
- **Don't let a callback use an `iter.Pull` iterator that was made outside the search.** That ends
  the process, with a fatal error that you can't recover from. The callbacks are called from C, and
  Go doesn't allow it there.

### Ask for plans
Call `FindPlans` with the new meeting. **Don't ask again for a meeting that's already booked,** as
you might in a retry. The new meeting is always an extra one, even if a booking has its ID, so the
plans would book it twice.

`result.Plans` has the best plans, and the best comes first. Several of them may give the meeting
the same room. `result.Gaps` lists what the search couldn't find out, such as a calendar that
couldn't be read. The plans are still safe then, but better ones may have been missed.

If there are no plans and no error, no room can be freed within `MaxDepth`. If there are no plans
and there's a gap, the error is `ErrInconclusive`, which means "couldn't tell", and not "no room".

Start from `DefaultOptions()`, and change any of these:

| Option | Default | What it sets |
|-|-|-|
| `MaxDepth` | 3 | It's the longest chain in which each meeting moves into the way of the next. A long meeting that displaces five short ones into free rooms has depth 1. |
| `MaxPlans` | 5 | It's the most plans that are returned. |
| `MaxSteps` | 50 million | It limits the work of finding plans, and separately that of checking them. It leaves out the callbacks and copying their answers. |
| `PreferredBuilding` | empty, for no preference | It's the building that the new meeting or series would like to be in. |

A search that runs out of steps returns the plans that it has found and checked, and says so in its
gaps. For a single meeting, it has skipped no plan with fewer moves than one that it returns, unless
another gap hid it. It may have missed one that's in the preferred building, or that changes fewer
buildings.

Steps only estimate time, so for a firm limit, give the context a deadline too. But **a deadline or
a cancel returns no plans, even if some were found.** You only get the context's error.

### Apply a plan
**Apply a plan in one transaction,** which does these things:
1. It checks that each room in `plan.Versions` still has that version. If one doesn't, try the next
   plan or search again.
2. It checks that each room still suits the meeting that the plan puts there, since suitability has
   no version.
3. It takes each moved meeting out of its old room. **Find the booking by its room and times, and
   not by its ID alone.** Other bookings may have that ID, and the plan has only found room for
   this one.
4. It puts each of them in its new room, and books the new meeting in `plan.Room`. This comes last
   because meetings may trade rooms, so a plan can't always be carried out one move at a time.

### If a calendar can't be read
If `Calendar` returns an error, the room's good reads still count, and the room is one gap, however
many of its reads fail.
- An error for a stretch of 24 hours or less means that the room is down. It isn't asked about again
  in that search.
- An error for a longer stretch only costs the plans that put a meeting there whose own time the
  service won't read. No room is asked twice for a stretch that failed.

So your service may refuse all reads over some length, as long as that's 24 hours or more. You then
get the best plans of those that neither book nor move a meeting longer than that.

### Prefer a building
Set `PreferredBuilding` in the options, for a single meeting or a series. The name has to match a
room's `Building` exactly. One that no suitable room has changes nothing, and one that isn't UTF-8
is `ErrInvalid`.

Plans rank by these rules, in turn, and `MaxPlans` takes the best:
1. The plan that moves the fewest meetings comes first.
2. Next, a plan comes first if it gives the new meeting a room in the preferred building, if any.
3. Last, the plan with the fewest moves between buildings comes first. A meeting that has to move
   prefers the building that it's in.

So plans in other buildings are still offered, and **a plan elsewhere comes first if it moves fewer
meetings.** If `MaxPlans` rooms are free elsewhere, you won't see one in your building that needs a
move.

### Book a series
Call `FindSeriesPlans` with the same service and options, and with a `Meeting` for each date. The
dates may be in any order, and differ in length and ID, but may not overlap. The demo books a series
in go/demo/main.go.

Each plan is for a different room, and is that room's best, going by the moves for all the dates.
Apply it as above, and book every date in `plan.Room`. Times are in the earliest date's location.

**If there's no plan,** `result.Trouble` has each room that suits some date, with the dates that it
couldn't have even alone. Drop those or book them elsewhere, and ask again. Dates can also fail only
together, so a room may be listed with none. With any gap there's no list, and the error is
`ErrInconclusive`.

No read is longer than 24 hours, unless one date or one booking is. `MaxPlans` and `MaxSteps` are
for the whole call. If the steps run out, you get the whole plans found so far, in order, but may
have missed one with fewer moves, or one in the preferred building.

## What's proved, and what isn't
The proofs are about `find_plans` and `find_series_plans` in makeroom.stet, which are the functions
that the Go package calls. All that follows is about both, unless it names one kind of search. A
good read is a call of `Calendar` that returned no error.

**These are proved,** whatever the service answers:
- No plan is listed before one that moves fewer meetings, whatever is preferred.
- Of the plans listed that move as many, those in the preferred building come first, and then those
  with fewer changes of building, going by the buildings that the plans name.
- The library only relies on calendars that the service gave during this call. Each one that it
  relies on keeps all of its meetings in the time that was asked about.
- A room only counts as suiting a meeting if the service said so during this call.
- No plan touches a room if two good reads of it gave different versions.
- Each room or meeting that the service failed to answer about is among the result's gaps.
- A series' dates are refused only if there are none, one has no length or two overlap, and then
  before the service is asked anything. Such a series never gets a plan.
- A series' trouble is never listed beside a plan or a gap.

**Each plan is checked on every call,** and the call returns an error if one fails. It's proved that
no plan skips the check. It's also proved that, going by the service's answers, a plan which passes:
- gives its one room to every date, if it's for a series
- changes no meeting's time, moves no pinned meeting, and moves no booking twice
- puts no meeting, new or moved, in a room while another is there
- only puts a meeting in a room that suits it
- only puts a meeting in a room if one good read of that room covered the whole meeting
- names, for every room that it touches, the version that every good read of that room gave.

**The proofs take the service at its word.** They can't tell whether a calendar is complete, or
whether its version changes when it should. They count two entries in a room with the same ID, times
and pin as one booking.

They don't say that a plan is found when there is one: a search that found nothing, or always said
that it was canceled, would satisfy them. Nor do they rule out a panic or a search that never ends.
A callback that starts another search is only tested.

**These are only tested:**
- The search finds the best plans there are, keeps to the depth and never trips the check. It's
  compared with a model that tries every layout of small campuses.
- A failed read takes away no plan that needs only good reads. An error for a long stretch costs no
  more than is said above, and the later reads are as described. The same model is run against
  services that fail at random or limit a read's length.
- A series gets each room's best plan, once, and whatever order its dates are in. The trouble is
  exactly the dates that a room couldn't have alone. A series is compared with a model of its own,
  and on larger campuses with searching date by date.
- With a preferred building, `MaxPlans` takes the best in that order. A preference loses no plan,
  leaves the trouble as it was, and keeps the order of ties unless the search is a hard one. A name
  which no suitable room has changes no answer and no read.
- The ways in which a hard search saves and shares its steps change no rank and no trouble. Both
  models are run with small campuses counted as hard.
- A search doesn't run out of steps where asking hour by hour, date by date or room by room is easy.
  That's tried on generated campuses, and isn't so for every one.
- A series is read a day at a time, and no question is asked twice in one call.
- A room with errors is just one gap.
- Plans name the right buildings, and each room's version only once.
- A room is left out if its calendar is malformed, or its meetings change under the same version.
  Malformed or changed calendars and running out of steps are reported as gaps.
- `MaxPlans` and `MaxSteps` are kept to, memory follows the size of the service's answers, and a
  cancel stops a search.
- A search which runs out of steps keeps the good plans that it found and checked, and for a single
  meeting skips no shorter one.
- The Go package, the demo and the program above work. That includes converting times, refusing bad
  options and text, returning `ErrInconclusive`, failing callbacks, many bookers at once and a
  vendored build.

To check all of this, run `stet prove --thorough`, and then `stet test --thorough --scripts`. To run
just the Go tests, build the library and run `go test ./...` in go/.

## How long a search takes
On generated campuses of 300 or 1,000 rooms that are 90% booked, a search for one meeting takes
about 1 to 10 ms and makes a few hundred callbacks. An all-day meeting that displaces eight others,
each with a chain of three moves, takes under 0.1 s on a half-empty campus of 120 rooms, so there's
no need to ask for it hour by hour.

Twelve weekly dates of two hours, on 200 rooms that are 85% booked, take about 50 ms and 5,000
callbacks, if a third of the rooms suit each meeting. None of 30 such campuses ran out of steps. If
every room suits every meeting, it's about 0.1 s and 10,000 callbacks, or 1 s and 17,000 to list the
trouble.

To measure the generated campuses yourself, run `go test -bench . -benchtime 30x` in go/.

On campuses that were built to be slow or large, the default steps ran out within 2 to 3 s, and a
search for one meeting took up to about 400 MB. However large `MaxPlans` is, they pay for at most
about half a million moves in all.

A room that refuses a long stretch may be read once for each meeting. With 20,000 such rooms and a
new meeting that displaces 100 others, that came to 1.2 million callbacks and 5 s.

### Hard searches for one meeting
These kinds of search are truly hard, and may run out of steps:
- A long meeting is hard on a campus that's nearly full, where bookings of many lengths tie each
  hour to the next. With 300 rooms 97% booked, 7 of 120 searches for an 8-hour meeting ran out, and
  3 had no plan by then. With 60 to 90 rooms that are 90% to 93% booked, two or three in 100 ran
  out.
- It's hard if more than about ten meetings need a room at the same time, with one room too few for
  them. If it's only their own building that's short of one, you get plans, but they may not be the
  best.
- A plan of several thousand moves is hard, and so are hundreds of thousands of moves across all the
  plans.

A hard room doesn't hide another whose plan has as many moves, since they take turns. But a single
meeting isn't offered a plan with more moves until the hard room is settled. If any plan will do,
ask for a series of one date, which doesn't wait for that.

### Hard searches for a series
A date can be hard in the same ways as a single meeting. The rooms take turns, so a hard one doesn't
keep an easy one from its plan. These are hard too:
- With the twelve dates above on a campus that's 97% booked, a fifth of the searches ran out of
  steps, and one in 15 had no plan by then.
- With 8-hour dates on about 100 rooms that are 93% booked, one in ten ran out, and one in 100 had
  no plan. Hard rooms share the steps, so among ten of them, one that needs a tenth of `MaxSteps`
  by itself can be missed.
- The trouble has to settle every room for every date, so one hard pair leaves it unlisted.
- With six bookings that last all term and nothing pinned, on a campus that's booked every weekday,
  most ran out of steps, though each had plans. Pin a long booking that shouldn't move.
- The work grows with the square of the number of dates. On empty rooms, 3,000 dates took about 1 s.
  With 100,000 dates the steps ran out in 2 s, and the process had grown to about 600 MB.
