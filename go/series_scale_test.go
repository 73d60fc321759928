package makeroom_test

import (
	"context"
	"fmt"
	"reflect"
	"slices"
	"testing"
	"time"

	"makeroom"
)

func TestTwelveWeeksOnABusyCampus(t *testing.T) {
	for seed := range 12 {
		campus, dates := newTerm(seed, 12, 200, []int{85, 90}[seed/roomSizes])
		service := refusing{campus, 24 * time.Hour}
		result, err := makeroom.FindSeriesPlans(context.Background(), service, dates, makeroom.DefaultOptions())
		if err != nil || len(result.Plans) != 5 || len(result.Gaps) > 0 {
			t.Fatalf("seed %d: got %d plans, %v, %v", seed, len(result.Plans), result.Gaps, err)
		}
		for _, plan := range result.Plans {
			campus.expectSafe(t, plan, dates...)
		}
	}
}

// No booking here leaves its day, so a room's best plan is made of its best for each date.
func TestWeeksAgreeWithSearchingDateByDate(t *testing.T) {
	listCount := 0
	for seed := range 12 {
		campus, dates := newTerm(seed, 12, 48, []int{70, 85}[seed/roomSizes])
		wantRanks, wantTrouble, isSettled := dateByDate(campus, dates, makeroom.DefaultOptions())
		if !isSettled {
			t.Fatalf("seed %d: a date that was asked for alone had a gap", seed)
		}
		if len(wantRanks) == 0 {
			listCount++
		}

		var ranks []rank
		result, err := makeroom.FindSeriesPlans(context.Background(), campus, dates, makeroom.DefaultOptions())
		for _, plan := range result.Plans {
			ranks = append(ranks, rankOf(plan))
		}
		if err != nil || len(result.Gaps) > 0 || !slices.Equal(ranks, wantRanks[:min(len(wantRanks), 5)]) ||
			!reflect.DeepEqual(result.Trouble, wantTrouble) {
			t.Errorf("seed %d: got %+v, %v, want %v and %+v", seed, result, err, wantRanks, wantTrouble)
		}
	}
	if listCount < 2 || listCount > 10 {
		t.Errorf("%d campuses of 12 had no plan, so this shows little", listCount)
	}
}

// Each room has to be freed for each other week.
func TestTroubleIsListedWhenEveryRoomSuitsEveryMeeting(t *testing.T) {
	campus, dates := newTerm(0, 12, 200, 85)
	rooms := slices.Concat(campus.roomsBySize[:]...)
	campus.roomsBySize = [roomSizes + 1][]makeroom.Room{rooms}
	clear(campus.needs)
	for _, room := range rooms {
		for at := range campus.meetings[room.ID] {
			campus.meetings[room.ID][at].Pinned = false
		}
		campus.meetings[room.ID] = append(campus.meetings[room.ID], pin(dates[7]))
	}

	result, err := makeroom.FindSeriesPlans(context.Background(), campus, dates, makeroom.DefaultOptions())
	if err != nil || len(result.Trouble) != len(rooms) {
		t.Fatalf("got %d rooms, %v", len(result.Trouble), err)
	}
	for _, listed := range result.Trouble {
		if !slices.Equal(listed.Dates, dates[7:8]) {
			t.Errorf("got %+v", listed)
		}
	}
}

// BenchmarkSeries searches a new campus each time, and reports how the searches ended.
func BenchmarkSeries(b *testing.B) {
	for _, weeks := range []int{12, 52} {
		for _, busy := range []int{85, 90, 97} {
			b.Run(fmt.Sprintf("weeks=%d/rooms=200/busy=%d", weeks, busy), func(b *testing.B) {
				var solved, stopped, questions, moves float64
				for seed := range b.N {
					b.StopTimer()
					campus, dates := newTerm(seed, weeks, 200, busy)
					b.StartTimer()
					result, _ := makeroom.FindSeriesPlans(context.Background(), campus, dates, makeroom.DefaultOptions())
					if len(result.Plans) > 0 {
						solved++
						moves += float64(len(result.Plans[0].Moves))
					}
					if len(result.Gaps) > 0 {
						stopped++
					}
					questions += float64(campus.questions)
				}
				b.ReportMetric(solved/float64(b.N), "solved")
				b.ReportMetric(moves/max(solved, 1), "moves")
				b.ReportMetric(stopped/float64(b.N), "out-of-steps")
				b.ReportMetric(questions/float64(b.N), "questions")
			})
		}
	}
}
