package makeroom_test

import (
	"context"
	"errors"
	"reflect"
	"testing"
	"time"

	"makeroom"
)

var (
	expo    = meeting("Expo", -24, 48)
	seminar = meeting("Seminar", 10, 11)
)

// freeAndBusy leaves a1 empty, and books a2. Both suit Talk, and the meeting that's booked.
func freeAndBusy(booked makeroom.Meeting) *fakeCampus {
	return &fakeCampus{
		suitable: map[string]string{"Talk": "a1 a2", booked.ID: "a1 a2"},
		meetings: bookings{"a2": {booked}},
	}
}

func TestFreeRoomOutlastsARefusedRead(t *testing.T) {
	campus := refusing{freeAndBusy(expo), 24 * time.Hour}
	expect(t, ask(campus, talk), plans(planFor("a1")).withGaps(gap("a1", errTooLong)))

	options := makeroom.DefaultOptions()
	options.MaxPlans = 1
	got, err := makeroom.FindPlans(context.Background(), campus, talk, options)
	if err != nil || !reflect.DeepEqual(got.Plans, []makeroom.Plan{planFor("a1")}) {
		t.Errorf("got %+v, %v", got, err)
	}
}

func TestFreeRoomOutlastsGoingDown(t *testing.T) {
	campus := spoilReads(freeAndBusy(meeting("Workshop", 9, 12)), "a1", answers, isDown)
	expect(t, ask(campus, talk), plans(planFor("a1")).withGaps(gap("a1", errDown)))
}

func TestFreeRoomIsLostIfItChanges(t *testing.T) {
	campus := spoilReads(freeAndBusy(meeting("Workshop", 9, 12)), "a1", answers, changes)
	expect(t, ask(campus, talk), noPlan().withGaps(gap("a1", makeroom.ErrChanged)))
}

// expoAndSeminar has Expo in a1, which also suits a4, and Seminar in a2, which also suits a3.
func expoAndSeminar(talkRooms string) *fakeCampus {
	return &fakeCampus{
		suitable: map[string]string{"Talk": talkRooms, "Expo": "a1 a4", "Seminar": "a2 a3"},
		meetings: bookings{"a1": {expo}, "a2": {seminar}},
	}
}

func TestShortMeetingMovesThoughALongOneCannot(t *testing.T) {
	for _, talkRooms := range []string{"a1 a2", "a2 a1"} {
		campus := refusing{expoAndSeminar(talkRooms), 24 * time.Hour}
		expect(t, ask(campus, talk), plans(planFor("a2", move(seminar, "a2", "a3"))).withGaps(gap("a4", errTooLong)))
	}
}

func TestLongMeetingMovesIfItsTimeCanBeRead(t *testing.T) {
	expect(t, ask(expoAndSeminar("a1 a2"), talk),
		plans(planFor("a1", move(expo, "a1", "a4")), planFor("a2", move(seminar, "a2", "a3"))))
}

func TestOnlyALongMeetingInTheWayIsInconclusive(t *testing.T) {
	expect(t, ask(refusing{expoAndSeminar("a1"), 24 * time.Hour}, talk), noPlan().withGaps(gap("a4", errTooLong)))
}

func TestRoomThatRefusedATermIsReadForACourse(t *testing.T) {
	term, course := meeting("Term", -28*24, 62*24), meeting("Course", 0, 10*24)
	for _, talkRooms := range []string{"a1 a2", "a2 a1"} {
		campus := refusing{&fakeCampus{
			suitable: map[string]string{"Talk": talkRooms, "Term": "a1 a3", "Course": "a2 a3"},
			meetings: bookings{"a1": {term}, "a2": {course}},
		}, 31 * 24 * time.Hour}
		expect(t, ask(campus, talk), plans(planFor("a2", move(course, "a2", "a3"))).withGaps(gap("a3", errTooLong)))
	}
}

func TestRoomThatIsDownIsReadOnce(t *testing.T) {
	campus, reads := &fakeCampus{
		suitable: map[string]string{"Talk": "a1 a2", "early": "a1 a3", "late": "a2 a3"},
		meetings: bookings{"a1": {meeting("early", 9, 11)}, "a2": {meeting("late", 10, 12)}},
	}, 0
	spoilReads(campus, "a3", func(*makeroom.Calendar) error { reads++; return errDown })
	expect(t, ask(campus, talk), noPlan().withGaps(gap("a3", errDown)))
	if reads != 1 {
		t.Errorf("it was read %d times", reads)
	}
}

// a1 is read for Talk, fails for Expo, and is then read for Workshop.
func TestRoomWithAnErrorAndABadAnswerIsOneGap(t *testing.T) {
	for cause, spoil := range map[error]func(*makeroom.Calendar) error{
		makeroom.ErrChanged:   changes,
		makeroom.ErrMalformed: func(c *makeroom.Calendar) error { c.Version = "\xff"; return nil },
	} {
		campus := spoilReads(&fakeCampus{
			suitable: map[string]string{"Talk": "a1 a2 a3", "Expo": "a1", "Workshop": "a1"},
			meetings: bookings{"a2": {expo}, "a3": {meeting("Workshop", 9, 12)}},
		}, "a1", answers, isDown, spoil)
		got, err := makeroom.FindPlans(context.Background(), campus, talk, makeroom.DefaultOptions())
		if !errors.Is(err, makeroom.ErrInconclusive) || len(got.Gaps) != 1 ||
			!errors.Is(got.Gaps[0], errDown) || !errors.Is(got.Gaps[0], cause) {
			t.Errorf("got %+v, %v", got, err)
		}
	}
}
