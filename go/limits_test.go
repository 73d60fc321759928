package makeroom_test

import (
	"context"
	"errors"
	"fmt"
	"math"
	"slices"
	"strings"
	"testing"
	"time"

	"makeroom"
)

func findInTime(t *testing.T, campus makeroom.Campus, request makeroom.Meeting, options makeroom.Options) (makeroom.Result, error) {
	t.Helper()
	ctx, cancel := context.WithTimeout(context.Background(), patience)
	defer cancel()
	result, err := makeroom.FindPlans(ctx, campus, request, options)
	if err == context.DeadlineExceeded {
		t.Fatalf("the search took over %v", patience)
	}
	return result, err
}

// backToBack fills a0, the only room for the new meeting, with hour-long meetings that suit rooms.
func backToBack(count int, rooms string) *fakeCampus {
	campus := &fakeCampus{suitable: map[string]string{"new": "a0"}, meetings: bookings{}}
	for i := range count {
		id := fmt.Sprint("m", i)
		campus.suitable[id] = rooms
		campus.meetings["a0"] = append(campus.meetings["a0"], meeting(id, i, i+1))
	}
	return campus
}

// Half of the 20 rooms are in another building, so later plans keep pushing earlier ones out.
func TestTensOfThousandsOfPlans(t *testing.T) {
	campus := backToBack(4, numberedRooms("b", 10)+numberedRooms("a", 10))
	options := makeroom.DefaultOptions()
	options.MaxPlans = 40_000
	result, err := findInTime(t, campus, meeting("new", 0, 4), options)
	if err != nil || len(result.Plans) != options.MaxPlans || len(result.Gaps) > 0 {
		t.Fatalf("got %d plans, %v, %v", len(result.Plans), result.Gaps, err)
	}

	for i, plan := range result.Plans {
		farMoves := 0
		for _, move := range plan.Moves {
			if move.To.Building == "b" {
				farMoves++
			}
		}
		if farMoves != min(i/10_000, 1) {
			t.Fatalf("plan %d is %+v", i, plan)
		}
	}
}

// Each of these campuses has more plans than would fit in memory.
func TestStepsLimitThePlans(t *testing.T) {
	options := makeroom.DefaultOptions()
	options.MaxPlans = math.MaxInt
	for _, size := range []struct{ meetings, rooms int }{{8, 20}, {3, 1000}, {300, 2}, {2000, 2}} {
		campus := backToBack(size.meetings, numberedRooms("a", size.rooms))
		result, err := findInTime(t, campus, meeting("new", 0, size.meetings), options)
		moves := len(result.Plans) * size.meetings
		if err != nil || moves > 500_000 || !slices.Equal(result.Gaps, []error{makeroom.ErrOutOfSteps}) {
			t.Errorf("%+v: got %d plans, %v, %v", size, len(result.Plans), result.Gaps, err)
		}
	}
}

// No meeting can go to any of the 500 rooms, but each has to look through their calendars.
func TestStepsLimitTheLooksAtUselessRooms(t *testing.T) {
	const hours = 4000
	rooms := numberedRooms("b", 500)
	campus := backToBack(hours, rooms+"a1")
	exams := slices.Clone(campus.meetings["a0"])
	for i := range exams {
		exams[i].Pinned = true
	}
	for _, id := range strings.Fields(rooms) {
		campus.meetings[id] = exams
	}

	_, err := findInTime(t, campus, meeting("new", 0, hours), makeroom.DefaultOptions())
	if !errors.Is(err, makeroom.ErrOutOfSteps) {
		t.Errorf("got %v", err)
	}
}

// stopwatch is a context that times the longest wait between two looks at it.
type stopwatch struct {
	context.Context
	last    time.Time
	longest time.Duration
}

func (s *stopwatch) Err() error {
	s.longest, s.last = max(s.longest, time.Since(s.last)), time.Now()
	return s.Context.Err()
}

// growLate has a room read again once all of backToBack's plans are made, and it's then very long.
func growLate(campus *fakeCampus, room string) {
	const hours = 100_000
	count := len(campus.meetings["a0"])
	campus.suitable["new"] += " c0"
	for i := range count {
		id := fmt.Sprint("other", i)
		campus.suitable[id] = fmt.Sprint("d", i)
		campus.meetings["c0"] = append(campus.meetings["c0"], meeting(id, i, i+1))
	}

	campus.suitable["long"] = room
	campus.meetings["d0"] = []makeroom.Meeting{meeting("long", 0, hours)}
	for hour := count; hour < hours; hour++ {
		exam := meeting("exam", hour, hour+1)
		exam.Pinned = true
		campus.meetings[room] = append(campus.meetings[room], exam)
	}
}

// The library looks at ctx as it spends steps, so a long wait is work that no limit could stop.
func TestNoPartOfASearchOutlastsADeadline(t *testing.T) {
	options := makeroom.Options{MaxDepth: 3, MaxPlans: 50_000, MaxSteps: math.MaxInt}
	for _, size := range []struct{ meetings, rooms int }{{2, 200}, {4, 14}, {13, 2}, {1000, 1}} {
		for _, grown := range []string{"", "a0", "b1"} {
			campus := backToBack(size.meetings, numberedRooms("b", size.rooms))
			if grown != "" {
				growLate(campus, grown)
			}

			ctx, cancel := context.WithTimeout(context.Background(), time.Second)
			watch := &stopwatch{Context: ctx, last: time.Now()}
			_, err := makeroom.FindPlans(watch, campus, meeting("new", 0, size.meetings), options)
			cancel()
			if err != nil && err != context.DeadlineExceeded || watch.longest > 5*time.Second {
				t.Errorf("%+v, growing %q: got %v, with a wait of %v", size, grown, err, watch.longest)
			}
		}
	}
}
