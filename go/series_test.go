package makeroom_test

import (
	"context"
	"errors"
	"fmt"
	"slices"
	"strings"
	"testing"
	"time"
	_ "time/tzdata"

	"makeroom"
)

// In these tests, rooms a1, a2 and a3 are in one building, and d1 is in another.

var (
	class1, class2, class3 = weekly("Class", 1), weekly("Class", 2), weekly("Class", 3)
	classes                = []makeroom.Meeting{class1, class2, class3}
	exam3                  = weekly("Exam", 3)
	longExpo               = meeting("Expo", 0, 15*24)
)

func threeClasses() *fakeCampus {
	return &fakeCampus{
		suitable: map[string]string{"Class": "a1 a2", "P": "d1 a3", "Q": "d1 a3", "R": "d1 a3"},
		meetings: bookings{"a1": {p1, q2}, "a2": {r3}},
	}
}

var (
	planForA1 = planFor("a1", move(p1, "a1", "a3"), move(q2, "a1", "a3"))
	planForA2 = planFor("a2", move(r3, "a2", "a3"))
)

func TestSeriesHasOnePlanForEachRoom(t *testing.T) {
	expect(t, askSeries(threeClasses(), classes), plans(planForA2, planForA1))
	expect(t, askSeries(threeClasses(), []makeroom.Meeting{class3, class2, class1}), plans(planForA2, planForA1))
	expect(t, askSeries(threeClasses(), classes, maxPlans(1)), plans(planForA2))
}

func TestSeriesIsReadADayAtATime(t *testing.T) {
	expect(t, askSeries(refusing{threeClasses(), 24 * time.Hour}, classes), plans(planForA2, planForA1))

	reads := 0
	campus := spoilReads(threeClasses(), "a2", func(c *makeroom.Calendar) error {
		reads++
		c.Version = fmt.Sprint(reads)
		return nil
	})
	want := plans(planForA1).withGaps(gap("a2", makeroom.ErrChanged))
	expect(t, askSeries(refusing{campus, 24 * time.Hour}, classes), want)
}

func TestSeriesOfOneDate(t *testing.T) {
	expect(t, askSeries(threeClasses(), classes[:1]), plans(planFor("a2"), planFor("a1", move(p1, "a1", "a3"))))
}

func TestRoomHasToSuitEveryDate(t *testing.T) {
	campus := threeClasses()
	campus.suitable["Exam"] = "a1"
	expect(t, askSeries(campus, []makeroom.Meeting{class1, class2, exam3}), plans(planForA1))
}

func TestBookingInTheWayOfSeveralDatesMovesOnce(t *testing.T) {
	campus := threeClasses()
	campus.suitable["Expo"] = "d1"
	campus.meetings = bookings{"a1": {longExpo}, "a2": {p1, q2}}
	second := planFor("a2", move(p1, "a2", "a3"), move(q2, "a2", "a3"))
	expect(t, askSeries(campus, classes), plans(planFor("a1", move(longExpo, "a1", "d1")), second))

	campus.meetings["d1"] = []makeroom.Meeting{pin(meeting("Board", 9*24+10, 9*24+11))}
	expect(t, askSeries(campus, classes), plans(second))
}

func TestTroubleIsListedUnlessThereIsAGap(t *testing.T) {
	campus := threeClasses()
	campus.meetings = bookings{"a1": {p1, pin(q2)}, "a2": {pin(r3)}}
	expect(t, askSeries(campus, classes), noPlan(trouble("a1", class2), trouble("a2", class3)))

	campus.suitable["Exam"] = "a2"
	expect(t, askSeries(campus, []makeroom.Meeting{class1, class2, exam3}),
		noPlan(trouble("a1", class2, exam3), trouble("a2", exam3)))

	expect(t, askSeries(spoilReads(campus, "a2", isDown), classes), noPlan().withGaps(gap("a2", errDown)))
}

func TestDatesThatCompeteForARoomAtDifferentTimes(t *testing.T) {
	campus := &fakeCampus{
		suitable: map[string]string{"Class": "a1", "P": "a2", "Q": "a3", "Expo": "a3"},
		meetings: bookings{"a1": {p1, q2}, "a2": {longExpo}},
	}
	expect(t, askSeries(campus, classes), noPlan(trouble("a1")))

	campus.suitable["Expo"] = "a3 d1"
	expect(t, askSeries(campus, classes),
		plans(planFor("a1", move(longExpo, "a2", "d1"), move(p1, "a1", "a2"), move(q2, "a1", "a3"))))
	expect(t, askSeries(campus, classes, maxDepth(1)), noPlan(trouble("a1", class1)))
}

func TestTradeHasToKeepClearOfALaterDate(t *testing.T) {
	p, q := meeting("P", 9, 11), meeting("Q", 10, 12)
	campus := &fakeCampus{
		suitable: map[string]string{"Class": "a1", "P": "a2", "Q": "a1"},
		meetings: bookings{"a1": {p}, "a2": {q}},
	}
	expect(t, askSeries(campus, []makeroom.Meeting{meeting("Class", 9, 10), meeting("Class", 11, 12)}),
		noPlan(trouble("a1")))
	expect(t, askSeries(campus, []makeroom.Meeting{meeting("Class", 9, 10), meeting("Class", 12, 13)}),
		plans(planFor("a1", move(p, "a1", "a2"), move(q, "a2", "a1"))))
}

func TestInvalidSeries(t *testing.T) {
	late := class1
	late.Start, late.End = late.Start.Add(30*time.Minute), late.End.Add(30*time.Minute)
	for _, dates := range [][]makeroom.Meeting{
		nil,
		{class1, class1},
		{class1, late},
		{class1, class2, meeting("Class", 346, 346)},
		{class1, weekly("\xff", 2)},
	} {
		// Any callback would panic, since there's no campus.
		if _, err := makeroom.FindSeriesPlans(context.Background(), nil, dates, makeroom.DefaultOptions()); !errors.Is(err, makeroom.ErrInvalid) {
			t.Errorf("%+v: got %v", dates, err)
		}
	}
	if _, err := makeroom.FindSeriesPlans(context.Background(), nil, classes, makeroom.Options{}); !errors.Is(err, makeroom.ErrInvalid) {
		t.Errorf("got %v", err)
	}

	campus := &fakeCampus{suitable: map[string]string{"Class": "a1 a2"}}
	expect(t, askSeries(campus, []makeroom.Meeting{class1, meeting("Class", 11, 12)}),
		plans(planFor("a1"), planFor("a2")))
}

func TestSeriesComesBackInTheEarliestDatesLocation(t *testing.T) {
	east, west := time.FixedZone("east", 9*3600), time.FixedZone("west", -8*3600)
	in := func(m makeroom.Meeting, location *time.Location) makeroom.Meeting {
		m.Start, m.End = m.Start.In(location), m.End.In(location)
		return m
	}
	dates := []makeroom.Meeting{in(class3, west), in(class1, east), class2}
	given := slices.Clone(dates)

	campus := threeClasses()
	campus.suitable["Class"] = "a2"
	expect(t, askSeries(campus, dates), plans(planFor("a2", move(in(r3, east), "a2", "a3"))))
	campus.suitable["R"] = ""
	expect(t, askSeries(campus, dates), noPlan(trouble("a2", in(class3, east))))
	if !slices.Equal(dates, given) {
		t.Errorf("the caller's list became %+v", dates)
	}
}

// The clocks go forward between the dates, so only the second is from 9:00 to 10:00 UTC.
func TestSeriesAcrossAChangeOfTheClocks(t *testing.T) {
	london, err := time.LoadLocation("Europe/London")
	if err != nil {
		t.Fatal(err)
	}
	inMarch := func(id string, date, hour int, location *time.Location) makeroom.Meeting {
		start := time.Date(2027, time.March, date, hour, 0, 0, 0, location)
		return makeroom.Meeting{ID: id, Start: start, End: start.Add(time.Hour)}
	}

	campus := &fakeCampus{
		suitable: map[string]string{"Class": "a1", "P": "a2", "Q": "a2"},
		meetings: bookings{"a1": {inMarch("P", 22, 9, time.UTC), inMarch("Q", 29, 9, time.UTC)}},
	}
	dates := []makeroom.Meeting{inMarch("Class", 22, 10, london), inMarch("Class", 29, 10, london)}
	expect(t, askSeries(campus, dates), plans(planFor("a1", move(inMarch("Q", 29, 10, london), "a1", "a2"))))
}

func TestSeriesThatRunsOutOfStepsKeepsItsWholePlans(t *testing.T) {
	// a2 needs as many moves as the crowd in a1, but they're easy.
	campus := &fakeCampus{suitable: map[string]string{"Class": "a2 a1"}, meetings: bookings{}}
	campus.crowd("a1", class2, "")
	var moves []makeroom.Move
	for _, id := range strings.Fields("a b c d e f g h i j k l m") {
		campus.suitable[id] = "c" + id
		campus.meetings["a2"] = append(campus.meetings["a2"], weekly(id, 3))
		moves = append(moves, move(weekly(id, 3), "a2", "c"+id))
	}

	want := plans(planFor("a2", moves...)).withGaps(makeroom.ErrOutOfSteps)
	expect(t, askSeries(campus, classes, maxSteps(100_000)), want)
}
