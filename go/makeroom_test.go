package makeroom_test

import (
	"context"
	"reflect"
	"strings"
	"testing"
	"time"

	"makeroom"
)

var day = time.Date(2027, time.March, 1, 0, 0, 0, 0, time.UTC)

func meeting(id string, startHour, endHour int) makeroom.Meeting {
	at := func(hour int) time.Time { return day.Add(time.Duration(hour) * time.Hour) }
	return makeroom.Meeting{ID: id, Start: at(startHour), End: at(endHour)}
}

// A room's building is the first letter of its ID.
func room(id string) makeroom.Room { return makeroom.Room{ID: id, Building: id[:1]} }

type fakeCampus struct {
	suitable map[string]string // Room IDs with spaces between, by meeting ID.
	meetings map[string][]makeroom.Meeting

	// If these are set, they can change an answer or fail.
	onRooms    func(meeting makeroom.Meeting) error
	onCalendar func(room string, calendar *makeroom.Calendar) error
}

func (c *fakeCampus) SuitableRooms(_ context.Context, m makeroom.Meeting) (rooms []makeroom.Room, err error) {
	for _, id := range strings.Fields(c.suitable[m.ID]) {
		rooms = append(rooms, room(id))
	}
	if c.onRooms != nil {
		err = c.onRooms(m)
	}
	return rooms, err
}

func (c *fakeCampus) Calendar(_ context.Context, id string, start, end time.Time) (calendar makeroom.Calendar, err error) {
	calendar.Version = "v-" + id
	for _, m := range c.meetings[id] {
		if m.Start.Before(end) && start.Before(m.End) {
			calendar.Meetings = append(calendar.Meetings, m)
		}
	}
	if c.onCalendar != nil {
		err = c.onCalendar(id, &calendar)
	}
	return calendar, err
}

// The new meeting needs a1, where a long meeting can go to b1, or displace a short one from a2.
func smallCampus() *fakeCampus {
	return &fakeCampus{
		suitable: map[string]string{"new": "a1", "long": "a2 b1", "short": "a3"},
		meetings: map[string][]makeroom.Meeting{
			"a1": {meeting("long", 9, 12)},
			"a2": {meeting("short", 11, 12)},
		},
	}
}

func find(campus makeroom.Campus) (makeroom.Result, error) {
	return makeroom.FindPlans(context.Background(), campus, meeting("new", 9, 10), makeroom.DefaultOptions())
}

func TestPlansArriveWhole(t *testing.T) {
	want := makeroom.Result{Plans: []makeroom.Plan{{
		Room:     room("a1"),
		Moves:    []makeroom.Move{{Meeting: meeting("long", 9, 12), From: room("a1"), To: room("b1")}},
		Versions: map[string]string{"a1": "v-a1", "b1": "v-b1"},
	}, {
		Room: room("a1"),
		Moves: []makeroom.Move{
			{Meeting: meeting("short", 11, 12), From: room("a2"), To: room("a3")},
			{Meeting: meeting("long", 9, 12), From: room("a1"), To: room("a2")},
		},
		Versions: map[string]string{"a1": "v-a1", "a2": "v-a2", "a3": "v-a3"},
	}}}
	if got, err := find(smallCampus()); err != nil || !reflect.DeepEqual(got, want) {
		t.Fatalf("got %+v, %v", got, err)
	}
}

func TestPinnedMeetingMeansNoPlanAndNoError(t *testing.T) {
	campus := smallCampus()
	campus.meetings["a1"][0].Pinned = true
	if got, err := find(campus); err != nil || !reflect.DeepEqual(got, makeroom.Result{}) {
		t.Fatalf("got %+v, %v", got, err)
	}
}

func TestDepthAndPlanCountArriveExactly(t *testing.T) {
	for _, each := range []struct{ depth, most, want int }{{0, 5, 0}, {1, 5, 1}, {2, 5, 2}, {2, 1, 1}} {
		options := makeroom.DefaultOptions()
		options.MaxDepth, options.MaxPlans = each.depth, each.most
		got, err := makeroom.FindPlans(context.Background(), smallCampus(), meeting("new", 9, 10), options)
		if err != nil || len(got.Plans) != each.want {
			t.Errorf("%+v: got %+v, %v", each, got, err)
		}
	}
}

func TestServiceIsAskedAboutTheNewMeetingAsItWasGiven(t *testing.T) {
	request := meeting("new", 9, 10)
	request.Pinned = true
	var asked []makeroom.Meeting
	campus := smallCampus()
	campus.onRooms = func(m makeroom.Meeting) error { asked = append(asked, m); return nil }
	got, err := makeroom.FindPlans(context.Background(), campus, request, makeroom.DefaultOptions())
	if err != nil || len(got.Plans) != 2 || asked[0] != request {
		t.Fatalf("got %+v, %v after being asked about %+v", got, err, asked)
	}
}
