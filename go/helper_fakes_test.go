// Meetings, rooms and services that the tests build by hand. A test file uses only its own helpers
// and those in the helper_ files.

package makeroom_test

import (
	"context"
	"errors"
	"fmt"
	"strings"
	"time"

	"makeroom"
)

var day = time.Date(2027, time.March, 1, 0, 0, 0, 0, time.UTC)

func meeting(id string, startHour, endHour int) makeroom.Meeting {
	at := func(hour int) time.Time { return day.Add(time.Duration(hour) * time.Hour) }
	return makeroom.Meeting{ID: id, Start: at(startHour), End: at(endHour)}
}

func weekly(id string, week int) makeroom.Meeting {
	start := (week-1)*7*24 + 10
	return meeting(id, start, start+1)
}

func pin(m makeroom.Meeting) makeroom.Meeting {
	m.Pinned = true
	return m
}

var (
	talk       = meeting("Talk", 10, 11)
	allDay     = meeting("new", 9, 17)
	p1, q2, r3 = weekly("P", 1), weekly("Q", 2), weekly("R", 3)
)

// A room's building is the first letter of its ID.
func room(id string) makeroom.Room { return makeroom.Room{ID: id, Building: id[:1]} }

// numberedRooms returns IDs such as "b1 b2 b3 ".
func numberedRooms(building string, count int) string {
	var ids strings.Builder
	for i := range count {
		fmt.Fprint(&ids, building, i+1, " ")
	}
	return ids.String()
}

type bookings = map[string][]makeroom.Meeting

type fakeCampus struct {
	suitable map[string]string // Room IDs with spaces between, by meeting ID.
	meetings map[string][]makeroom.Meeting

	// If these are set, they can change an answer or fail.
	onRooms    func(meeting makeroom.Meeting) error
	onCalendar func(room string, calendar *makeroom.Calendar) error
}

func (c *fakeCampus) SuitableRooms(_ context.Context, m makeroom.Meeting) (rooms []makeroom.Room, err error) {
	for _, id := range strings.Fields(c.suitable[m.ID]) {
		rooms = append(rooms, room(id))
	}
	if c.onRooms != nil {
		err = c.onRooms(m)
	}
	return rooms, err
}

func (c *fakeCampus) Calendar(_ context.Context, id string, start, end time.Time) (calendar makeroom.Calendar, err error) {
	calendar.Version = "v-" + id
	for _, m := range c.meetings[id] {
		if m.Start.Before(end) && start.Before(m.End) {
			calendar.Meetings = append(calendar.Meetings, m)
		}
	}
	if c.onCalendar != nil {
		err = c.onCalendar(id, &calendar)
	}
	return calendar, err
}

// The new meeting needs a1, where a long meeting can go to b1, or displace a short one from a2.
func smallCampus() *fakeCampus {
	return &fakeCampus{
		suitable: map[string]string{"new": "a1", "long": "a2 b1", "short": "a3"},
		meetings: bookings{
			"a1": {meeting("long", 9, 12)},
			"a2": {meeting("short", 11, 12)},
		},
	}
}

// bookMinutes books a meeting with an ID of its own, at so many minutes after 9:00.
func (c *fakeCampus) bookMinutes(id string, start, end int, suits string) {
	at := func(minutes int) time.Time { return allDay.Start.Add(time.Duration(minutes) * time.Minute) }
	booked := makeroom.Meeting{ID: fmt.Sprint(id, " at ", start), Start: at(start), End: at(end)}
	c.meetings[id] = append(c.meetings[id], booked)
	c.suitable[booked.ID] = suits
}

// fillFrom replaces the bookings of these rooms with meetings of one length, until 17:00.
func (c *fakeCampus) fillFrom(first, minutes int, rooms, suits string) {
	for _, id := range strings.Fields(rooms) {
		c.meetings[id] = nil
		for start := first; start < 8*60; start += minutes {
			c.bookMinutes(id, start, start+minutes, suits)
		}
	}
}

func (c *fakeCampus) fill(rooms, suits string) { c.fillFrom(0, 60, rooms, suits) }

// everyWeek repeats a campus's bookings for so many weeks, and returns allDay in each.
func (c *fakeCampus) everyWeek(weeks int) (dates []makeroom.Meeting) {
	later := func(m makeroom.Meeting, week int) makeroom.Meeting {
		m.Start, m.End = m.Start.AddDate(0, 0, 7*week), m.End.AddDate(0, 0, 7*week)
		return m
	}
	for id, first := range c.meetings {
		for week := 1; week < weeks; week++ {
			for _, booked := range first {
				c.meetings[id] = append(c.meetings[id], later(booked, week))
			}
		}
	}
	for week := range weeks {
		dates = append(dates, later(allDay, week))
	}
	return dates
}

// crowd books 13 meetings at once in a room, which compete for 12 others and any in extra. A search
// can only learn that 12 aren't enough by trying billions of ways to place them.
func (c *fakeCampus) crowd(id string, at makeroom.Meeting, extra string) {
	for i := range 13 {
		at.ID = fmt.Sprint(id, " crowd ", i, at.Start)
		c.suitable[at.ID] = numberedRooms(id+"-", 12) + extra
		c.meetings[id] = append(c.meetings[id], at)
	}
}

// chain books a meeting in a room, which takes so many moves to clear.
func (c *fakeCampus) chain(id string, at makeroom.Meeting, moves int) {
	for range moves {
		at.ID = fmt.Sprint(id, " chain ", at.Start)
		c.suitable[at.ID] = id + "+"
		c.meetings[id] = append(c.meetings[id], at)
		id += "+"
	}
}

var errDown = errors.New("the database is down")

// spoilReads has the nth read of a room go through the nth spoiler, and later ones through the last.
func spoilReads(campus *fakeCampus, id string, spoilers ...func(*makeroom.Calendar) error) *fakeCampus {
	campus.onCalendar = func(room string, calendar *makeroom.Calendar) error {
		if room != id {
			return nil
		}
		spoil := spoilers[0]
		if len(spoilers) > 1 {
			spoilers = spoilers[1:]
		}
		return spoil(calendar)
	}
	return campus
}

func answers(*makeroom.Calendar) error { return nil }

func isDown(*makeroom.Calendar) error { return errDown }

func changes(c *makeroom.Calendar) error { c.Version = "new"; return nil }

var errTooLong = errors.New("that's too long to read")

// refusing is a service that won't read more than `longest` at once.
type refusing struct {
	makeroom.Campus
	longest time.Duration
}

func (c refusing) Calendar(ctx context.Context, id string, start, end time.Time) (makeroom.Calendar, error) {
	if end.Sub(start) > c.longest {
		return makeroom.Calendar{}, errTooLong
	}
	return c.Campus.Calendar(ctx, id, start, end)
}

// onlyIn is a service for which the new meeting suits just one room.
type onlyIn struct {
	makeroom.Campus
	room makeroom.Room
}

func (c onlyIn) SuitableRooms(ctx context.Context, m makeroom.Meeting) ([]makeroom.Room, error) {
	if m.ID == "new" {
		return []makeroom.Room{c.room}, nil
	}
	return c.Campus.SuitableRooms(ctx, m)
}
