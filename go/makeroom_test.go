package makeroom_test

import (
	"context"
	"reflect"
	"testing"

	"makeroom"
)

func TestPlansArriveWhole(t *testing.T) {
	want := makeroom.Result{Plans: []makeroom.Plan{{
		Room:     room("a1"),
		Moves:    []makeroom.Move{{Meeting: meeting("long", 9, 12), From: room("a1"), To: room("b1")}},
		Versions: map[string]string{"a1": "v-a1", "b1": "v-b1"},
	}, {
		Room: room("a1"),
		Moves: []makeroom.Move{
			{Meeting: meeting("short", 11, 12), From: room("a2"), To: room("a3")},
			{Meeting: meeting("long", 9, 12), From: room("a1"), To: room("a2")},
		},
		Versions: map[string]string{"a1": "v-a1", "a2": "v-a2", "a3": "v-a3"},
	}}}
	if got, err := find(smallCampus()); err != nil || !reflect.DeepEqual(got, want) {
		t.Fatalf("got %+v, %v", got, err)
	}
}

func TestPinnedMeetingMeansNoPlanAndNoError(t *testing.T) {
	campus := smallCampus()
	campus.meetings["a1"][0].Pinned = true
	if got, err := find(campus); err != nil || !reflect.DeepEqual(got, makeroom.Result{}) {
		t.Fatalf("got %+v, %v", got, err)
	}
}

func TestDepthAndPlanCountArriveExactly(t *testing.T) {
	for _, each := range []struct{ depth, most, want int }{{0, 5, 0}, {1, 5, 1}, {2, 5, 2}, {2, 1, 1}} {
		options := makeroom.DefaultOptions()
		options.MaxDepth, options.MaxPlans = each.depth, each.most
		got, err := makeroom.FindPlans(context.Background(), smallCampus(), meeting("new", 9, 10), options)
		if err != nil || len(got.Plans) != each.want {
			t.Errorf("%+v: got %+v, %v", each, got, err)
		}
	}
}

func TestServiceIsAskedAboutTheNewMeetingAsItWasGiven(t *testing.T) {
	request := meeting("new", 9, 10)
	request.Pinned = true
	var asked []makeroom.Meeting
	campus := smallCampus()
	campus.onRooms = func(m makeroom.Meeting) error { asked = append(asked, m); return nil }
	got, err := makeroom.FindPlans(context.Background(), campus, request, makeroom.DefaultOptions())
	if err != nil || len(got.Plans) != 2 || asked[0] != request {
		t.Fatalf("got %+v, %v after being asked about %+v", got, err, asked)
	}
}

func TestThreeMeetingsGoRoundInACircle(t *testing.T) {
	p, q, r := meeting("P", 9, 12), meeting("Q", 11, 13), meeting("R", 11, 14)
	campus := &fakeCampus{
		suitable: map[string]string{"new": "a1", "P": "a2", "Q": "a3", "R": "a1"},
		meetings: bookings{"a1": {p}, "a2": {q}, "a3": {r}},
	}
	request := meeting("new", 9, 10)
	dates := []makeroom.Meeting{request}

	want := plans(planFor("a1", move(p, "a1", "a2"), move(q, "a2", "a3"), move(r, "a3", "a1")))
	expect(t, ask(campus, request), want)
	expect(t, askSeries(campus, dates), want)
	expect(t, ask(campus, request, maxDepth(2)), noPlan())
	expect(t, askSeries(campus, dates, maxDepth(2)), noPlan(trouble("a1", request)))
}

func TestEntriesThatLookAlikeAreOneBooking(t *testing.T) {
	request, p := meeting("new", 9, 10), meeting("P", 9, 10)
	campus := &fakeCampus{
		suitable: map[string]string{"new": "a1", "P": "a2", "Q": "a2"},
		meetings: bookings{"a1": {p, p}},
	}
	expect(t, ask(campus, request), plans(planFor("a1", move(p, "a1", "a2"))))

	campus.meetings["a1"][1].ID = "Q"
	expect(t, ask(campus, request), noPlan())
}
