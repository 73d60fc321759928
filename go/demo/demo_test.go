package main

import (
	"context"
	"errors"
	"fmt"
	"math/rand"
	"runtime"
	"slices"
	"sync"
	"sync/atomic"
	"testing"
	"time"

	"makeroom"
)

func Example() {
	main()
	// Output:
	// Left out: calendar of "Annex": its server isn't responding
	// Plan 1: Guest lecture in Theater, given versions map[Lab:0 Theater:0]
	//   move Workshop from Theater to Lab (South)
	// Plan 2: Guest lecture in Theater, given versions map[Studio:0 Theater:0]
	//   move Interview from Studio to Theater (North)
	//   move Tutorial from Studio to Theater (North)
	//   move Workshop from Theater to Studio (North)
	// Plan 3: Guest lecture in Theater, given versions map[Office:0 Studio:0 Theater:0]
	//   move Interview from Studio to Office (North)
	//   move Tutorial from Studio to Theater (North)
	//   move Workshop from Theater to Studio (North)
	// Booked with plan 1.
	//
	// Left out: calendar of "Annex": its server isn't responding
	// Plan 1: 12 dates of Biology in Great Hall, given versions map[Great Hall:0 Theater:2]
	//   move Choir from Great Hall to Theater (North) on 1 March
	//   move Choir from Great Hall to Theater (North) on 8 March
	// Booked with plan 1.
	//
	// Study group would like to be in South.
	// Left out: calendar of "Annex": its server isn't responding
	// Plan 1: Study group in Lab, given versions map[Lab:1]
	// Plan 2: Study group in Great Hall, given versions map[Great Hall:14]
	// Plan 3: Study group in Theater, given versions map[Theater:4]
	// Booked with plan 1.
}

func TestStalePlanIsRefused(t *testing.T) {
	campus, lecture := sampleCampus(), meeting("Guest lecture", 10, 11)
	result, err := makeroom.FindPlans(context.Background(), campus, lecture, makeroom.DefaultOptions())
	if err != nil {
		t.Fatal(err)
	}

	campus.room("Lab").add(meeting("Latecomer", 11, 12))
	if err := campus.apply(result.Plans[0], lecture); err != errStale {
		t.Errorf("got %v", err)
	}
	if err := campus.apply(result.Plans[1], lecture); err != nil {
		t.Errorf("a plan that doesn't use the Lab got %v", err)
	}
}

func TestBookingsThatShareAnIDWithAMovedOneStay(t *testing.T) {
	shorter, later := meeting("Workshop", 9, 10), meeting("Workshop", 11, 12)
	campus, lecture := sampleCampus(), meeting("Guest lecture", 10, 11)
	campus.room("Theater").add(shorter)
	campus.room("Theater").add(later)
	result, err := makeroom.FindPlans(context.Background(), campus, lecture, makeroom.DefaultOptions())
	if err != nil {
		t.Fatal(err)
	}

	err = campus.apply(result.Plans[0], lecture)
	if got := campus.room("Theater").meetings; err != nil || !slices.Equal(got, []makeroom.Meeting{shorter, later, lecture}) {
		t.Errorf("got %+v, %v", got, err)
	}
}

// yielding lets other bookers run between a search's reads.
type yielding struct{ *service }

func (y yielding) Calendar(ctx context.Context, id string, start, end time.Time) (makeroom.Calendar, error) {
	defer runtime.Gosched()
	return y.service.Calendar(ctx, id, start, end)
}

// book searches until it has applied a plan or there's none, and returns the plan that it applied.
func book(t *testing.T, campus *service, wanted makeroom.Meeting) *makeroom.Plan {
	for {
		result, err := makeroom.FindPlans(context.Background(), yielding{campus}, wanted, makeroom.DefaultOptions())
		switch {
		case errors.Is(err, makeroom.ErrChanged):
		case err != nil:
			t.Error(err)
			return nil
		case len(result.Plans) == 0:
			return nil
		case campus.apply(result.Plans[0], wanted) == nil:
			return &result.Plans[0]
		}
	}
}

func TestBookersAtOnceBreakNoRule(t *testing.T) {
	moves := 0
	for seed := range 30 {
		random := rand.New(rand.NewSource(int64(seed)))
		campus := &service{people: map[string]int{}}
		for i := range 5 {
			campus.rooms = append(campus.rooms, newRoom(fmt.Sprint("r", i), fmt.Sprint(i%2), 50-10*i))
		}
		requests := make([]makeroom.Meeting, 25)
		for i := range requests {
			start := 9 + random.Intn(6)
			requests[i] = meeting(fmt.Sprint("m", i), start, start+1+random.Intn(3))
			requests[i].Pinned = random.Intn(5) == 0
			campus.people[requests[i].ID] = 1 + random.Intn(50)
		}

		plans := make([]*makeroom.Plan, len(requests))
		var group sync.WaitGroup
		for i := range requests {
			group.Add(1)
			go func() {
				defer group.Done()
				plans[i] = book(t, campus, requests[i])
			}()
		}
		group.Wait()

		rooms := roomsOfMeetings(t, campus)
		for i, plan := range plans {
			in := rooms[requests[i]]
			if (plan == nil) != (in == nil) {
				t.Fatalf("%+v is in %v after %+v", requests[i], in, plan)
			}
			if plan == nil {
				continue
			}
			moves += len(plan.Moves)
			if in.seats < campus.people[requests[i].ID] || requests[i].Pinned && in.Room != plan.Room {
				t.Fatalf("%+v ended up in %s", requests[i], in.ID)
			}
		}
	}
	if moves == 0 {
		t.Error("nothing had to move, so this shows little")
	}
}

// bookSeries searches until it has applied a plan or there's none, and returns how many meetings moved.
func bookSeries(t *testing.T, campus *service, dates []makeroom.Meeting) (moves int, isBooked bool) {
	for {
		result, err := makeroom.FindSeriesPlans(context.Background(), yielding{campus}, dates, makeroom.DefaultOptions())
		switch {
		case errors.Is(err, makeroom.ErrChanged):
		case err != nil:
			t.Error(err)
			return 0, false
		case len(result.Plans) == 0:
			return 0, false
		case campus.apply(result.Plans[0], dates...) == nil:
			return len(result.Plans[0].Moves), true
		}
	}
}

// A pinned series can't be moved by a later one, so it has to end up whole in one room.
func TestSeriesBookedAtOnceBreakNoRule(t *testing.T) {
	var moves atomic.Int64
	for seed := range 30 {
		random := rand.New(rand.NewSource(int64(seed)))
		campus := &service{people: map[string]int{}}
		for i := range 5 {
			campus.rooms = append(campus.rooms, newRoom(fmt.Sprint("r", i), fmt.Sprint(i%2), 50-10*i))
		}
		series := make([][]makeroom.Meeting, 20)
		for i := range series {
			start := 9 + random.Intn(6)
			first := meeting(fmt.Sprint("m", i), start, start+1+random.Intn(3))
			first.Pinned = random.Intn(3) == 0
			series[i] = weekly(first, 4)[random.Intn(4):]
			campus.people[first.ID] = 1 + random.Intn(50)
		}

		booked := make([]bool, len(series))
		var group sync.WaitGroup
		for i := range series {
			group.Add(1)
			go func() {
				defer group.Done()
				count, isBooked := bookSeries(t, campus, series[i])
				moves.Add(int64(count))
				booked[i] = isBooked
			}()
		}
		group.Wait()

		rooms := roomsOfMeetings(t, campus)
		for i, dates := range series {
			for _, date := range dates {
				in := rooms[date]
				if booked[i] != (in != nil) || in != nil && in.seats < campus.people[date.ID] || date.Pinned && in != rooms[dates[0]] {
					t.Fatalf("%+v is in %+v", date, in)
				}
			}
		}
	}
	if moves.Load() == 0 {
		t.Error("nothing had to move, so this shows little")
	}
}

// roomsOfMeetings fails the test if a room is double-booked, or a meeting is in two rooms.
func roomsOfMeetings(t *testing.T, campus *service) map[makeroom.Meeting]*room {
	rooms := map[makeroom.Meeting]*room{}
	for _, r := range campus.rooms {
		for i, m := range r.meetings {
			for _, other := range r.meetings[:i] {
				if m.Start.Before(other.End) && other.Start.Before(m.End) {
					t.Fatalf("%s has both %+v and %+v", r.ID, m, other)
				}
			}
			if rooms[m] != nil {
				t.Fatalf("%+v is in two rooms", m)
			}
			rooms[m] = r
		}
	}
	return rooms
}
