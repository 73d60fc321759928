package makeroom_test

import (
	"context"
	"errors"
	"fmt"
	"math"
	"reflect"
	"runtime"
	"sync"
	"testing"
	"time"

	"makeroom"
)

func expectUsualPlans(t *testing.T, campus makeroom.Campus) {
	if got, err := find(campus); err != nil || len(got.Plans) != 2 || len(got.Gaps) != 0 {
		t.Errorf("got %+v, %v", got, err)
	}
}

func TestBadCalendarIsAGapAndIsNeverUsed(t *testing.T) {
	reads := 0
	cases := map[string]struct {
		spoil func(*makeroom.Calendar) error
		cause error
	}{
		"error":   {func(*makeroom.Calendar) error { return errDown }, errDown},
		"version": {func(c *makeroom.Calendar) error { c.Version = "\xff"; return nil }, makeroom.ErrMalformed},
		"ID": {func(c *makeroom.Calendar) error {
			c.Meetings = []makeroom.Meeting{meeting("\xff", 1, 2)}
			return nil
		}, makeroom.ErrMalformed},
		"no times": {func(c *makeroom.Calendar) error {
			c.Meetings = []makeroom.Meeting{{ID: "x"}}
			return nil
		}, makeroom.ErrMalformed},
		"changed": {func(c *makeroom.Calendar) error {
			reads++
			c.Version = fmt.Sprint(reads)
			return nil
		}, makeroom.ErrChanged},
	}
	for name, each := range cases {
		campus := smallCampus()
		campus.suitable["new"] = "a1 b1"
		campus.onCalendar = func(room string, calendar *makeroom.Calendar) error {
			if room == "b1" {
				return each.spoil(calendar)
			}
			return nil
		}

		got, err := find(campus)
		gaps := []error{&makeroom.CalendarError{Room: "b1", Err: each.cause}}
		if err != nil || len(got.Plans) != 1 || len(got.Plans[0].Moves) != 2 || !reflect.DeepEqual(got.Gaps, gaps) {
			t.Errorf("%s: got %+v, %v", name, got, err)
		}
	}
}

func TestTextThatIsNotUTF8CostsARoomItsEarlierRead(t *testing.T) {
	campus, reads := smallCampus(), 0
	campus.suitable["new"] = "b1 a1"
	campus.onCalendar = func(room string, calendar *makeroom.Calendar) error {
		if room == "b1" {
			if reads++; reads > 1 {
				calendar.Meetings = []makeroom.Meeting{meeting("\xff", 11, 12)}
			}
		}
		return nil
	}
	got, err := find(campus)
	gaps := []error{&makeroom.CalendarError{Room: "b1", Err: makeroom.ErrMalformed}}
	if err != nil || len(got.Plans) != 1 || len(got.Plans[0].Moves) != 2 || !reflect.DeepEqual(got.Gaps, gaps) {
		t.Errorf("got %+v, %v", got, err)
	}
}

func TestNoPlanWithAGapIsInconclusive(t *testing.T) {
	campus := smallCampus()
	campus.onRooms = func(m makeroom.Meeting) error {
		if m.ID == "long" {
			return errDown
		}
		return nil
	}
	_, err := find(campus)
	var gap *makeroom.SuitabilityError
	if !errors.Is(err, makeroom.ErrInconclusive) || !errors.Is(err, errDown) ||
		!errors.As(err, &gap) || gap.Meeting != meeting("long", 9, 12) {
		t.Errorf("got %v", err)
	}

	campus = smallCampus()
	campus.suitable["new"] = "a\xff"
	if _, err := find(campus); !errors.Is(err, makeroom.ErrInconclusive) || !errors.Is(err, makeroom.ErrMalformed) {
		t.Errorf("got %v", err)
	}
}

func TestInvalidRequests(t *testing.T) {
	refuse := func(m makeroom.Meeting, with ...option) {
		options := defaultsWith(with...)
		if _, err := makeroom.FindPlans(context.Background(), smallCampus(), m, options); !errors.Is(err, makeroom.ErrInvalid) {
			t.Errorf("%+v with %+v: got %v", m, options, err)
		}
	}
	for _, m := range []makeroom.Meeting{meeting("new", 9, 9), meeting("new", 9, 8), meeting("\xff", 9, 10)} {
		refuse(m)
	}
	refuse(meeting("new", 9, 10), maxDepth(-1))
	refuse(meeting("new", 9, 10), maxPlans(0))
	refuse(meeting("new", 9, 10), maxSteps(0))
}

func TestRunningOutOfStepsIsInconclusive(t *testing.T) {
	options := makeroom.DefaultOptions()
	options.MaxSteps = 1
	_, err := makeroom.FindPlans(context.Background(), smallCampus(), meeting("new", 9, 10), options)
	if !errors.Is(err, makeroom.ErrInconclusive) || !errors.Is(err, makeroom.ErrOutOfSteps) {
		t.Errorf("got %v", err)
	}
}

func TestTimesAreExact(t *testing.T) {
	zone := time.FixedZone("campus", 3600)
	for _, year := range []int{-5000, 1, 1969, 1970, 2027, 9999, 1_000_000} {
		start := time.Date(year, 1, 1, 0, 59, 59, 999_999_999, zone)
		booked := makeroom.Meeting{ID: "long", Start: start, End: start.Add(time.Hour)}
		campus := smallCampus()
		campus.meetings = bookings{"a1": {booked}}

		// The new meeting follows it at once, or overlaps it by a nanosecond.
		for overlap := range 2 {
			next := makeroom.Meeting{ID: "new", Start: booked.End.Add(-time.Duration(overlap)), End: booked.End.Add(time.Hour)}
			got, err := makeroom.FindPlans(context.Background(), campus, next, makeroom.DefaultOptions())
			if err != nil || len(got.Plans[0].Moves) != overlap || overlap == 1 && got.Plans[0].Moves[0].Meeting != booked {
				t.Errorf("year %d: got %+v, %v", year, got, err)
			}
		}
	}
}

func TestOverlapOfANanosecondAtTheEndIsSeen(t *testing.T) {
	for overlap := range 2 {
		request := meeting("new", 8, 9)
		request.End = request.End.Add(time.Duration(overlap))
		got, err := makeroom.FindPlans(context.Background(), smallCampus(), request, makeroom.DefaultOptions())
		if err != nil || len(got.Plans[0].Moves) != overlap {
			t.Errorf("overlap %d: got %+v, %v", overlap, got, err)
		}
	}
}

// This time looks like "forever", but it overflows, and Go sorts it before every ordinary one.
func TestEndThatOverflowsFreesNoRoom(t *testing.T) {
	forever := time.Unix(math.MaxInt64, 0)
	campus := smallCampus()
	campus.meetings["a1"][0].Pinned = true
	request := meeting("new", 9, 10)
	request.End = forever
	got, err := makeroom.FindPlans(context.Background(), campus, request, makeroom.DefaultOptions())
	if !errors.Is(err, makeroom.ErrInvalid) {
		t.Errorf("as the new meeting's end: got %+v, %v", got, err)
	}

	campus = smallCampus()
	campus.meetings["b1"] = []makeroom.Meeting{meeting("talk", 9, 10)}
	campus.onCalendar = func(room string, calendar *makeroom.Calendar) error {
		if room == "a1" {
			calendar.Meetings[0].End = forever
		}
		return nil
	}
	if got, err := find(campus); !errors.Is(err, makeroom.ErrMalformed) {
		t.Errorf("as a booking's end: got %+v, %v", got, err)
	}
}

// windowSpy remembers the last time that it was asked about.
type windowSpy struct {
	*fakeCampus
	start, end time.Time
}

func (c *windowSpy) Calendar(_ context.Context, _ string, start, end time.Time) (makeroom.Calendar, error) {
	c.start, c.end = start, end
	return makeroom.Calendar{}, nil
}

// The service compares times with Go's methods, so the library has to agree with those.
func TestAnyTwoTimesAreInGoOrderAndComeBackUnchanged(t *testing.T) {
	// These are the times at which a count from 1970, or from Go's zero time, needs another bit.
	var times []time.Time
	for _, epoch := range []int64{0, time.Time{}.Unix()} {
		for _, power := range []int{0, 31, 32, 34, 62, 63} {
			for _, seconds := range []int64{epoch + 1<<power, epoch - 1<<power} {
				times = append(times, time.Unix(seconds-1, 999_999_999), time.Unix(seconds, 0), time.Unix(seconds, 1))
			}
		}
	}

	for _, start := range times {
		for _, end := range times {
			campus := &windowSpy{fakeCampus: smallCampus()}
			request := makeroom.Meeting{ID: "new", Start: start, End: end}
			_, err := makeroom.FindPlans(context.Background(), campus, request, makeroom.DefaultOptions())
			isRight := errors.Is(err, makeroom.ErrInvalid)
			if start.Before(end) {
				isRight = err == nil && campus.start.Equal(start) && campus.end.Equal(end)
			}
			if !isRight {
				t.Fatalf("%+v: got %v after a read from %v to %v", request, err, campus.start, campus.end)
			}
		}
	}
}

// oneRoom says that the same room suits every meeting.
type oneRoom struct {
	*fakeCampus
	room makeroom.Room
}

func (c oneRoom) SuitableRooms(context.Context, makeroom.Meeting) ([]makeroom.Room, error) {
	return []makeroom.Room{c.room}, nil
}

func TestBuildingThatIsNotUTF8IsAGap(t *testing.T) {
	_, err := find(oneRoom{smallCampus(), makeroom.Room{ID: "c1", Building: "\xff"}})
	if !errors.Is(err, makeroom.ErrInconclusive) || !errors.Is(err, makeroom.ErrMalformed) {
		t.Errorf("got %v", err)
	}
}

func TestEmptyStringsAreOrdinary(t *testing.T) {
	campus := &fakeCampus{suitable: map[string]string{"": "a1"}}
	campus.onCalendar = func(_ string, c *makeroom.Calendar) error { c.Version = ""; return nil }
	got, err := makeroom.FindPlans(context.Background(), campus, meeting("", 9, 10), makeroom.DefaultOptions())
	if err != nil || !reflect.DeepEqual(got.Plans[0].Versions, map[string]string{"a1": ""}) {
		t.Errorf("got %+v, %v", got, err)
	}
}

func TestCancelStopsTheQuestions(t *testing.T) {
	ctx, cancel := context.WithCancel(context.Background())
	defer cancel()
	campus, reads := smallCampus(), 0
	campus.suitable["new"] = "a1 a2 a3"
	campus.onCalendar = func(string, *makeroom.Calendar) error { reads++; cancel(); return ctx.Err() }
	_, err := makeroom.FindPlans(ctx, campus, meeting("new", 9, 10), makeroom.DefaultOptions())
	if err != context.Canceled || reads != 1 {
		t.Errorf("got %v after %d reads", err, reads)
	}
}

func TestCancelReturnsNoPlanThoughARoomWasFree(t *testing.T) {
	request := meeting("new", 9, 10)
	for _, isSeries := range []bool{false, true} {
		ctx, cancel := context.WithCancel(context.Background())
		campus := &fakeCampus{
			suitable: map[string]string{"new": "a1 a2", "P": "a3"},
			meetings: bookings{"a2": {meeting("P", 9, 10)}},
		}
		campus.onRooms = func(m makeroom.Meeting) error {
			if m.ID == "P" {
				cancel()
			}
			return nil
		}

		var got outcome
		if isSeries {
			got.SeriesResult, got.err = makeroom.FindSeriesPlans(ctx, campus, []makeroom.Meeting{request}, makeroom.DefaultOptions())
		} else {
			got.Result, got.err = makeroom.FindPlans(ctx, campus, request, makeroom.DefaultOptions())
		}
		cancel()
		if !reflect.DeepEqual(got, outcome{err: context.Canceled}) {
			t.Errorf("series %v: got %+v", isSeries, got)
		}
	}
}

func TestCallbackPanicReachesTheCaller(t *testing.T) {
	defer func() {
		if value := recover(); value != errDown {
			t.Errorf("recovered %v", value)
		}
		expectUsualPlans(t, smallCampus())
	}()
	campus := smallCampus()
	campus.onCalendar = func(string, *makeroom.Calendar) error { panic(errDown) }
	_, _ = find(campus)
}

func TestCallbackMayEndItsGoroutine(t *testing.T) {
	for range 50 {
		campus, done := smallCampus(), make(chan struct{})
		campus.onCalendar = func(string, *makeroom.Calendar) error { runtime.Goexit(); return nil }
		go func() {
			defer close(done)
			_, _ = find(campus)
		}()
		<-done
		expectUsualPlans(t, smallCampus())
	}
}

func TestCallbackMaySearchAndCollectGarbage(t *testing.T) {
	campus := smallCampus()
	campus.onCalendar = func(string, *makeroom.Calendar) error {
		expectUsualPlans(t, smallCampus())
		runtime.GC()
		return nil
	}
	expectUsualPlans(t, campus)
}

func TestSearchesAtOnceEachSeeTheirOwnCampus(t *testing.T) {
	var group sync.WaitGroup
	for i := range 16 {
		group.Add(1)
		go func() {
			defer group.Done()
			campus, version := smallCampus(), fmt.Sprint(i)
			campus.onCalendar = func(_ string, c *makeroom.Calendar) error {
				c.Version = version
				runtime.Gosched()
				return nil
			}
			for range 100 {
				if got, err := find(campus); err != nil || got.Plans[0].Versions["b1"] != version {
					t.Errorf("got %+v, %v", got, err)
				}
			}
		}()
	}
	group.Wait()
}

// Trying every way to place a crowd asks no more questions.
func TestDeadlineStopsASearchThatIsOnlyComputing(t *testing.T) {
	campus := &fakeCampus{suitable: map[string]string{"new": "a1"}, meetings: bookings{}}
	campus.crowd("a1", meeting("new", 9, 10), "")

	ctx, cancel := context.WithTimeout(context.Background(), 50*time.Millisecond)
	defer cancel()
	options := makeroom.DefaultOptions()
	options.MaxSteps = math.MaxInt
	if _, err := makeroom.FindPlans(ctx, campus, meeting("new", 9, 10), options); err != context.DeadlineExceeded {
		t.Errorf("got %v", err)
	}
}
