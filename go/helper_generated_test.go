// Large campuses that are generated from a seed.

package makeroom_test

import (
	"context"
	"fmt"
	"math/rand"
	"slices"
	"testing"
	"time"

	"makeroom"
)

// largeCampus has bookings in 12 buildings. A room suits a meeting if it's at least as
// large as the meeting needs, and at most one size larger.
type largeCampus struct {
	fakeCampus
	roomsBySize [roomSizes + 1][]makeroom.Room
	needs       map[string]int
	questions   int
}

const roomSizes = 6

func halfHour(n int) time.Time { return day.Add(time.Duration(n) * 30 * time.Minute) }

func newLargeCampus(random *rand.Rand, roomCount, busyPercent int) *largeCampus {
	return newCampusOfDays(random, roomCount, busyPercent, []int{0})
}

// On each of the days, each room is booked for about busyPercent of the time from 8:00 to 20:00.
func newCampusOfDays(random *rand.Rand, roomCount, busyPercent int, days []int) *largeCampus {
	c := &largeCampus{needs: map[string]int{}}
	c.meetings = bookings{}
	for i := range roomCount {
		room, size := room(fmt.Sprintf("%c%d", 'a'+random.Intn(12), i)), i%roomSizes
		c.roomsBySize[size] = append(c.roomsBySize[size], room)
		for _, number := range days {
			closing := number*48 + 40
			for start, end := number*48+16, 0; start < closing; start = end {
				end = min(start+[]int{1, 2, 2, 2, 3, 4, 6}[random.Intn(7)], closing)
				if random.Intn(100) < busyPercent {
					id := fmt.Sprint("m", len(c.needs))
					c.needs[id] = max(size-random.Intn(2), 0)
					booked := makeroom.Meeting{ID: id, Start: halfHour(start), End: halfHour(end), Pinned: random.Intn(20) == 0}
					c.meetings[room.ID] = append(c.meetings[room.ID], booked)
				}
			}
		}
	}
	return c
}

// newTerm returns a campus that's booked on one day of each week, and a date of two hours on each.
func newTerm(seed, weeks, roomCount, busyPercent int) (*largeCampus, []makeroom.Meeting) {
	var days []int
	var dates []makeroom.Meeting
	for week := range weeks {
		days = append(days, 7*week)
		dates = append(dates, meeting("new", 7*24*week+10, 7*24*week+12))
	}
	campus := newCampusOfDays(rand.New(rand.NewSource(int64(seed))), roomCount, busyPercent, days)
	campus.needs["new"] = seed % roomSizes
	return campus, dates
}

// newLongTerm is newTerm with dates of so many hours.
func newLongTerm(seed, weeks, roomCount, busyPercent, hours int) (*largeCampus, []makeroom.Meeting) {
	campus, dates := newTerm(seed, weeks, roomCount, busyPercent)
	for at := range dates {
		dates[at].End = dates[at].Start.Add(time.Duration(hours) * time.Hour)
	}
	return campus, dates
}

func (c *largeCampus) SuitableRooms(_ context.Context, m makeroom.Meeting) ([]makeroom.Room, error) {
	c.questions++
	return slices.Concat(c.roomsBySize[c.needs[m.ID]], c.roomsBySize[c.needs[m.ID]+1]), nil
}

func (c *largeCampus) Calendar(ctx context.Context, id string, start, end time.Time) (makeroom.Calendar, error) {
	c.questions++
	return c.fakeCampus.Calendar(ctx, id, start, end)
}

// bookTerms gives one room in 40 to a meeting that lasts for 90 days.
func (c *largeCampus) bookTerms(pinned bool) {
	for size, rooms := range c.roomsBySize {
		for at := size; at < len(rooms); at += 40 {
			term := meeting("term in "+rooms[at].ID, -28*24, 62*24)
			term.Pinned = pinned
			c.needs[term.ID] = size
			c.meetings[rooms[at].ID] = []makeroom.Meeting{term}
		}
	}
}

func (c *largeCampus) closeFor(date makeroom.Meeting) {
	for id := range c.meetings {
		c.meetings[id] = append(c.meetings[id], pin(date))
	}
}

// expectSafe carries out a plan on a copy of the campus, and looks at what it leaves.
func (c *largeCampus) expectSafe(t *testing.T, plan makeroom.Plan, requests ...makeroom.Meeting) {
	after := bookings{}
	for id, version := range plan.Versions {
		if version != "v-"+id {
			t.Fatalf("%s has version %s", id, version)
		}
		after[id] = slices.Clone(c.meetings[id])
	}
	for _, move := range plan.Moves {
		at := slices.Index(after[move.From.ID], move.Meeting)
		if at < 0 || move.Meeting.Pinned {
			t.Fatalf("can't make %+v", move)
		}
		after[move.From.ID] = slices.Delete(after[move.From.ID], at, at+1)
	}
	arrivals := slices.Clone(plan.Moves)
	for _, request := range requests {
		arrivals = append(arrivals, makeroom.Move{Meeting: request, To: plan.Room})
	}
	for _, move := range arrivals {
		suitable, _ := c.SuitableRooms(context.Background(), move.Meeting)
		clashes := slices.ContainsFunc(after[move.To.ID], func(other makeroom.Meeting) bool {
			return other.Start.Before(move.Meeting.End) && move.Meeting.Start.Before(other.End)
		})
		if clashes || plan.Versions[move.To.ID] == "" || !slices.Contains(suitable, move.To) {
			t.Fatalf("can't make %+v", move)
		}
		after[move.To.ID] = append(after[move.To.ID], move.Meeting)
	}
}
