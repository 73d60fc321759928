package makeroom_test

import (
	"context"
	"errors"
	"reflect"
	"slices"
	"strings"
	"testing"

	"makeroom"
)

// northAndSouth is a service whose rooms A and B are in North, and C, D and E in South.
type northAndSouth struct{ *fakeCampus }

func (c northAndSouth) SuitableRooms(ctx context.Context, m makeroom.Meeting) ([]makeroom.Room, error) {
	rooms, err := c.fakeCampus.SuitableRooms(ctx, m)
	for i := range rooms {
		rooms[i].Building = "North"
		if rooms[i].ID >= "C" {
			rooms[i].Building = "South"
		}
	}
	return rooms, err
}

func twoBuildings(meetings bookings) northAndSouth {
	suitable := map[string]string{"Talk": "A C", "P": "B", "Q": "B", "R": "E"}
	return northAndSouth{&fakeCampus{suitable: suitable, meetings: meetings}}
}

var (
	q1, r1 = weekly("Q", 1), weekly("R", 1)
	talks  = []makeroom.Meeting{talk, weekly("Talk", 2)}
)

func TestFreeRoomInThePreferredBuildingComesFirst(t *testing.T) {
	campus := twoBuildings(nil)
	expectTalk(t, campus, preferring("South", 5), "C", "A")
	expectTalk(t, campus, preferring("South", 1), "C")
	expectTalk(t, campus, makeroom.DefaultOptions(), "A", "C")
}

func TestPreferenceOutweighsChangesOfBuilding(t *testing.T) {
	campus := twoBuildings(bookings{"A": {p1}, "C": {q1}})
	expectTalk(t, campus, preferring("South", 5), "C Q>B", "A P>B")
	expectTalk(t, campus, makeroom.DefaultOptions(), "A P>B", "C Q>B")

	campus.suitable["Talk"], campus.meetings["D"] = "A C D", []makeroom.Meeting{r1}
	expectTalk(t, campus, preferring("South", 5), "D R>E", "C Q>B", "A P>B")
	expectTalk(t, campus, preferring("South", 2), "D R>E", "C Q>B")
}

// This is rule 7 of NOTES.md, which no preference overrides.
func TestFewerMovesOutweighThePreference(t *testing.T) {
	campus := twoBuildings(bookings{"C": {q1}})
	expectTalk(t, campus, preferring("South", 5), "A", "C Q>B")
	expectTalk(t, campus, preferring("South", 1), "A")
	expectTalks(t, campus, preferring("South", 5), "A", "C Q>B")
	expectTalks(t, campus, preferring("South", 1), "A")
}

func TestMovedMeetingStillPrefersItsOwnBuilding(t *testing.T) {
	campus := twoBuildings(bookings{"A": {p1}})
	campus.suitable["Talk"], campus.suitable["P"] = "A", "B C"
	expectTalk(t, campus, preferring("South", 5), "A P>B", "A P>C")
	expectTalks(t, campus, preferring("South", 5), "A P>B")
}

func TestOtherBuildingsAreAFallback(t *testing.T) {
	expectTalk(t, twoBuildings(bookings{"C": {pin(q1)}}), preferring("South", 5), "A")

	campus := twoBuildings(nil)
	spoilReads(campus.fakeCampus, "C", isDown)
	got, err := makeroom.FindPlans(context.Background(), campus, talk, preferring("South", 5))
	if err != nil || !slices.Equal(described(got.Plans), []string{"A"}) || !reflect.DeepEqual(got.Gaps, gap("C", errDown)) {
		t.Errorf("got %+v, %v", got, err)
	}
}

func TestBuildingHasToMatchExactly(t *testing.T) {
	for _, building := range []string{"West", "south", "Sout", "South ", "South\x00"} {
		expectTalk(t, twoBuildings(nil), preferring(building, 5), "A", "C")
		expectTalks(t, twoBuildings(nil), preferring(building, 5), "A", "C")
	}
}

// Any callback would panic, since there's no campus.
func TestBuildingHasToBeUTF8(t *testing.T) {
	if _, err := makeroom.FindPlans(context.Background(), nil, talk, preferring("\xff", 5)); !errors.Is(err, makeroom.ErrInvalid) {
		t.Errorf("got %v", err)
	}
	if _, err := makeroom.FindSeriesPlans(context.Background(), nil, talks, preferring("\xff", 5)); !errors.Is(err, makeroom.ErrInvalid) {
		t.Errorf("a series got %v", err)
	}
}

func TestSeriesPrefersABuilding(t *testing.T) {
	campus := twoBuildings(nil)
	campus.suitable["Talk"] = "A B C"
	expectTalks(t, campus, preferring("South", 5), "C", "A", "B")
	expectTalks(t, campus, preferring("South", 1), "C")

	expectTalks(t, twoBuildings(bookings{"A": {p1}, "C": {q2}}), preferring("South", 5), "C Q>B", "A P>B")
}

func TestPreferenceLeavesTheTroubleAsItWas(t *testing.T) {
	want := noPlan(
		makeroom.Trouble{Room: makeroom.Room{ID: "A", Building: "North"}, Dates: talks[:1]},
		makeroom.Trouble{Room: makeroom.Room{ID: "C", Building: "South"}, Dates: talks[1:]},
	)
	campus := twoBuildings(bookings{"A": {pin(p1)}, "C": {pin(q2)}})
	expectSeries(t, campus, talks, want, func(o *makeroom.Options) { o.PreferredBuilding = "South" })
}

// This takes minutes if the name is copied for each date in each room.
func TestHugeNameDoesNotSlowASeries(t *testing.T) {
	campus := &fakeCampus{suitable: map[string]string{"Class": numberedRooms("a", 5)}}
	var dates []makeroom.Meeting
	for week := range 1000 {
		dates = append(dates, weekly("Class", week+1))
	}

	ctx, cancel := context.WithTimeout(context.Background(), patience)
	defer cancel()
	got, err := makeroom.FindSeriesPlans(ctx, campus, dates, preferring(strings.Repeat("x", 50<<20), 5))
	if err != nil || len(got.Plans) != 5 {
		t.Errorf("got %d plans, %v", len(got.Plans), err)
	}
}
