package makeroom_test

import (
	"context"
	"errors"
	"strings"
	"testing"

	"makeroom"
)

// northAndSouth is a service whose rooms A and B are in North, and C, D and E in South.
type northAndSouth struct{ *fakeCampus }

func (c northAndSouth) SuitableRooms(ctx context.Context, m makeroom.Meeting) ([]makeroom.Room, error) {
	rooms, err := c.fakeCampus.SuitableRooms(ctx, m)
	for i := range rooms {
		rooms[i].Building = "North"
		if rooms[i].ID >= "C" {
			rooms[i].Building = "South"
		}
	}
	return rooms, err
}

func twoBuildings(meetings bookings) northAndSouth {
	suitable := map[string]string{"Talk": "A C", "P": "B", "Q": "B", "R": "E"}
	return northAndSouth{&fakeCampus{suitable: suitable, meetings: meetings}}
}

var (
	q1, r1 = weekly("Q", 1), weekly("R", 1)
	talks  = []makeroom.Meeting{talk, weekly("Talk", 2)}
)

func TestFreeRoomInThePreferredBuildingComesFirst(t *testing.T) {
	campus := twoBuildings(nil)
	expect(t, ask(campus, talk, preferring("South")), describedAs("C", "A"))
	expect(t, ask(campus, talk, preferring("South"), maxPlans(1)), describedAs("C"))
	expect(t, ask(campus, talk), describedAs("A", "C"))
}

func TestPreferenceOutweighsChangesOfBuilding(t *testing.T) {
	campus := twoBuildings(bookings{"A": {p1}, "C": {q1}})
	expect(t, ask(campus, talk, preferring("South")), describedAs("C Q>B", "A P>B"))
	expect(t, ask(campus, talk), describedAs("A P>B", "C Q>B"))

	campus.suitable["Talk"], campus.meetings["D"] = "A C D", []makeroom.Meeting{r1}
	expect(t, ask(campus, talk, preferring("South")), describedAs("D R>E", "C Q>B", "A P>B"))
	expect(t, ask(campus, talk, preferring("South"), maxPlans(2)), describedAs("D R>E", "C Q>B"))
}

// This is rule 7 of NOTES.md, which no preference overrides.
func TestFewerMovesOutweighThePreference(t *testing.T) {
	campus := twoBuildings(bookings{"C": {q1}})
	expect(t, ask(campus, talk, preferring("South")), describedAs("A", "C Q>B"))
	expect(t, ask(campus, talk, preferring("South"), maxPlans(1)), describedAs("A"))
	expect(t, askSeries(campus, talks, preferring("South")), describedAs("A", "C Q>B"))
	expect(t, askSeries(campus, talks, preferring("South"), maxPlans(1)), describedAs("A"))
}

func TestMovedMeetingStillPrefersItsOwnBuilding(t *testing.T) {
	campus := twoBuildings(bookings{"A": {p1}})
	campus.suitable["Talk"], campus.suitable["P"] = "A", "B C"
	expect(t, ask(campus, talk, preferring("South")), describedAs("A P>B", "A P>C"))
	expect(t, askSeries(campus, talks, preferring("South")), describedAs("A P>B"))
}

func TestOtherBuildingsAreAFallback(t *testing.T) {
	expect(t, ask(twoBuildings(bookings{"C": {pin(q1)}}), talk, preferring("South")), describedAs("A"))

	campus := twoBuildings(nil)
	spoilReads(campus.fakeCampus, "C", isDown)
	expect(t, ask(campus, talk, preferring("South")), describedAs("A").withGaps(gap("C", errDown)))
}

func TestBuildingHasToMatchExactly(t *testing.T) {
	for _, building := range []string{"West", "south", "Sout", "South ", "South\x00"} {
		expect(t, ask(twoBuildings(nil), talk, preferring(building)), describedAs("A", "C"))
		expect(t, askSeries(twoBuildings(nil), talks, preferring(building)), describedAs("A", "C"))
	}
}

// Any callback would panic, since there's no campus.
func TestBuildingHasToBeUTF8(t *testing.T) {
	if err := ask(nil, talk, preferring("\xff")).err; !errors.Is(err, makeroom.ErrInvalid) {
		t.Errorf("got %v", err)
	}
	if err := askSeries(nil, talks, preferring("\xff")).err; !errors.Is(err, makeroom.ErrInvalid) {
		t.Errorf("a series got %v", err)
	}
}

func TestSeriesPrefersABuilding(t *testing.T) {
	campus := twoBuildings(nil)
	campus.suitable["Talk"] = "A B C"
	expect(t, askSeries(campus, talks, preferring("South")), describedAs("C", "A", "B"))
	expect(t, askSeries(campus, talks, preferring("South"), maxPlans(1)), describedAs("C"))

	expect(t, askSeries(twoBuildings(bookings{"A": {p1}, "C": {q2}}), talks, preferring("South")),
		describedAs("C Q>B", "A P>B"))
}

func TestPreferenceLeavesTheTroubleAsItWas(t *testing.T) {
	want := noPlan(
		makeroom.Trouble{Room: makeroom.Room{ID: "A", Building: "North"}, Dates: talks[:1]},
		makeroom.Trouble{Room: makeroom.Room{ID: "C", Building: "South"}, Dates: talks[1:]},
	)
	campus := twoBuildings(bookings{"A": {pin(p1)}, "C": {pin(q2)}})
	expect(t, askSeries(campus, talks, preferring("South")), want)
}

// This takes minutes if the name is copied for each date in each room.
func TestHugeNameDoesNotSlowASeries(t *testing.T) {
	campus := &fakeCampus{suitable: map[string]string{"Class": numberedRooms("a", 5)}}
	var dates []makeroom.Meeting
	for week := range 1000 {
		dates = append(dates, weekly("Class", week+1))
	}

	ctx, cancel := context.WithTimeout(context.Background(), patience)
	defer cancel()
	got, err := makeroom.FindSeriesPlans(ctx, campus, dates, defaultsWith(preferring(strings.Repeat("x", 50<<20))))
	if err != nil || len(got.Plans) != 5 {
		t.Errorf("got %d plans, %v", len(got.Plans), err)
	}
}
