package makeroom_test

import (
	"context"
	"fmt"
	"slices"
	"strings"
	"testing"
	"time"

	"makeroom"
)

// In these tests, rooms that start with n are in one building, and those with s in another.

var allDay = meeting("new", 9, 17)

// bookMinutes books a meeting with an ID of its own, at so many minutes after 9:00.
func (c *fakeCampus) bookMinutes(id string, start, end int, suits string) {
	at := func(minutes int) time.Time { return allDay.Start.Add(time.Duration(minutes) * time.Minute) }
	booked := makeroom.Meeting{ID: fmt.Sprint(id, " at ", start), Start: at(start), End: at(end)}
	c.meetings[id] = append(c.meetings[id], booked)
	c.suitable[booked.ID] = suits
}

// fillFrom replaces the bookings of these rooms with meetings of one length, until 17:00.
func (c *fakeCampus) fillFrom(first, minutes int, rooms, suits string) {
	for _, id := range strings.Fields(rooms) {
		c.meetings[id] = nil
		for start := first; start < 8*60; start += minutes {
			c.bookMinutes(id, start, start+minutes, suits)
		}
	}
}

func (c *fakeCampus) fill(rooms, suits string) { c.fillFrom(0, 60, rooms, suits) }

// fourSizes returns a campus on which each hour goes from A to a B, on to a C, and on to a D.
func fourSizes(count int) (campus *fakeCampus, b, c, d string) {
	campus = &fakeCampus{suitable: map[string]string{"new": "nA"}, meetings: bookings{}}
	b, c, d = numberedRooms("nB", count), numberedRooms("nC", count), numberedRooms("nD", 2*count)
	campus.fill("nA", "nA "+b)
	campus.fill(b, b+c)
	campus.fill(c, c+d)
	return campus, b, c, d
}

// expectAllDay expects different plans with no gap, each given as its room and rank, as in "nA 9000".
func expectAllDay(t *testing.T, campus makeroom.Campus, options makeroom.Options, want ...string) []makeroom.Plan {
	t.Helper()
	result, err := makeroom.FindPlans(context.Background(), campus, allDay, options)
	var got []string
	different := map[string]bool{}
	for _, plan := range result.Plans {
		got = append(got, fmt.Sprint(plan.Room.ID, " ", rankOf(plan)))
		moves := slices.SortedFunc(slices.Values(plan.Moves), func(a, b makeroom.Move) int { return strings.Compare(a.Meeting.ID, b.Meeting.ID) })
		different[fmt.Sprint(plan.Room, moves)] = true
	}
	if err != nil || len(result.Gaps) > 0 || !slices.Equal(got, want) || len(different) != len(got) {
		t.Errorf("got %v, %v, %v, want %v", got, result.Gaps, err, want)
	}
	return result.Plans
}

func times(count int, plan string) []string { return slices.Repeat([]string{plan}, count) }

func TestEachHourStartsAChainOfThree(t *testing.T) {
	for _, count := range []int{5, 10, 30} {
		campus, _, _, _ := fourSizes(count)
		options := makeroom.DefaultOptions()
		expectAllDay(t, campus, options, times(5, "nA 24000")...)
		options.MaxDepth = 2
		expectAllDay(t, campus, options)
	}
}

func TestHoursShareTheMoveOfOneLongMeeting(t *testing.T) {
	campus, _, _, d := fourSizes(10)
	campus.fillFrom(0, 8*60, "nB10", d)
	for _, plan := range expectAllDay(t, campus, makeroom.DefaultOptions(), times(5, "nA 9000")...) {
		for _, move := range plan.Moves {
			if route := move.From.ID + ">" + move.To.ID; route != "nA>nB10" && !strings.HasPrefix(route, "nB10>nD") {
				t.Errorf("got %+v", move)
			}
		}
	}
}
