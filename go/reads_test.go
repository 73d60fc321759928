package makeroom_test

import (
	"context"
	"errors"
	"reflect"
	"testing"
	"time"

	"makeroom"
)

var errTooLong = errors.New("that's too long to read")

// refusing is a service that won't read more than `longest` at once.
type refusing struct {
	*fakeCampus
	longest time.Duration
}

func (c refusing) Calendar(ctx context.Context, id string, start, end time.Time) (makeroom.Calendar, error) {
	if end.Sub(start) > c.longest {
		return makeroom.Calendar{}, errTooLong
	}
	return c.fakeCampus.Calendar(ctx, id, start, end)
}

var (
	talk = meeting("Talk", 10, 11)
	expo = meeting("Expo", -24, 48)
)

// talkIn returns a plan that gives Talk a room, after at most one move out of it.
func talkIn(id string, moves ...makeroom.Move) makeroom.Plan {
	plan := makeroom.Plan{Room: room(id), Moves: moves, Versions: map[string]string{id: "v-" + id}}
	for _, move := range moves {
		plan.Versions[move.To.ID] = "v-" + move.To.ID
	}
	return plan
}

func gap(id string, cause error) []error {
	return []error{&makeroom.CalendarError{Room: id, Err: cause}}
}

// expectForTalk expects just these gaps and plans, and ErrInconclusive if there are no plans.
func expectForTalk(t *testing.T, campus makeroom.Campus, gaps []error, plans ...makeroom.Plan) {
	t.Helper()
	var wantErr error
	if len(plans) == 0 {
		wantErr = makeroom.ErrInconclusive
	}
	got, err := makeroom.FindPlans(context.Background(), campus, talk, makeroom.DefaultOptions())
	if !errors.Is(err, wantErr) || !reflect.DeepEqual(got, makeroom.Result{Plans: plans, Gaps: gaps}) {
		t.Errorf("got %+v, %v", got, err)
	}
}

// freeAndBusy leaves a1 empty, and books a2. Both suit Talk, and the meeting that's booked.
func freeAndBusy(booked makeroom.Meeting) *fakeCampus {
	return &fakeCampus{
		suitable: map[string]string{"Talk": "a1 a2", booked.ID: "a1 a2"},
		meetings: map[string][]makeroom.Meeting{"a2": {booked}},
	}
}

// spoilReads has the nth read of a room go through the nth spoiler, and later ones through the last.
func spoilReads(campus *fakeCampus, id string, spoilers ...func(*makeroom.Calendar) error) *fakeCampus {
	campus.onCalendar = func(room string, calendar *makeroom.Calendar) error {
		if room != id {
			return nil
		}
		spoil := spoilers[0]
		if len(spoilers) > 1 {
			spoilers = spoilers[1:]
		}
		return spoil(calendar)
	}
	return campus
}

func answers(*makeroom.Calendar) error   { return nil }
func isDown(*makeroom.Calendar) error    { return errDown }
func changes(c *makeroom.Calendar) error { c.Version = "new"; return nil }

func TestFreeRoomOutlastsARefusedRead(t *testing.T) {
	campus := refusing{freeAndBusy(expo), 24 * time.Hour}
	expectForTalk(t, campus, gap("a1", errTooLong), talkIn("a1"))

	options := makeroom.DefaultOptions()
	options.MaxPlans = 1
	got, err := makeroom.FindPlans(context.Background(), campus, talk, options)
	if err != nil || !reflect.DeepEqual(got.Plans, []makeroom.Plan{talkIn("a1")}) {
		t.Errorf("got %+v, %v", got, err)
	}
}

func TestFreeRoomOutlastsGoingDown(t *testing.T) {
	campus := spoilReads(freeAndBusy(meeting("Workshop", 9, 12)), "a1", answers, isDown)
	expectForTalk(t, campus, gap("a1", errDown), talkIn("a1"))
}

func TestFreeRoomIsLostIfItChanges(t *testing.T) {
	campus := spoilReads(freeAndBusy(meeting("Workshop", 9, 12)), "a1", answers, changes)
	expectForTalk(t, campus, gap("a1", makeroom.ErrChanged))
}
