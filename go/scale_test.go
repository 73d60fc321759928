package makeroom_test

import (
	"context"
	"errors"
	"fmt"
	"math/rand"
	"reflect"
	"testing"
	"time"

	"makeroom"
)

func TestAllDayMeetingOnABusyCampus(t *testing.T) {
	for seed := range 20 {
		campus := newLargeCampus(rand.New(rand.NewSource(int64(seed))), 300, 90)
		campus.needs["new"] = seed % roomSizes
		request := meeting("new", 10, 18)
		result, err := makeroom.FindPlans(context.Background(), campus, request, makeroom.DefaultOptions())
		if err != nil || len(result.Plans) != 5 || len(result.Gaps) > 0 {
			t.Fatalf("seed %d: got %+v, %v", seed, result, err)
		}
		for _, plan := range result.Plans {
			campus.expectSafe(t, plan, request)
		}
	}
}

// A booking that's too long to read stays where it is, just as if it were pinned.
func TestTermsThatCannotBeReadCostNoOtherPlans(t *testing.T) {
	for seed := range 30 {
		var plans [2][]makeroom.Plan
		for at, pinned := range []bool{true, false} {
			campus := newLargeCampus(rand.New(rand.NewSource(int64(seed))), 240, 90)
			campus.bookTerms(pinned)
			campus.needs["new"] = seed % roomSizes
			service := refusing{campus, 31 * 24 * time.Hour}
			result, err := makeroom.FindPlans(context.Background(), service, meeting("new", 10, 13), makeroom.DefaultOptions())
			if err != nil || pinned && len(result.Gaps) > 0 {
				t.Fatalf("seed %d: got %+v, %v", seed, result, err)
			}
			plans[at] = result.Plans
		}
		if !reflect.DeepEqual(plans[0], plans[1]) {
			t.Errorf("seed %d: got %+v, want %+v", seed, plans[1], plans[0])
		}
	}
}

func TestFullCampusIsADefiniteNo(t *testing.T) {
	campus := newLargeCampus(rand.New(rand.NewSource(1)), 1000, 100)
	result, err := makeroom.FindPlans(context.Background(), campus, meeting("new", 10, 13), makeroom.DefaultOptions())
	if err != nil || len(result.Plans) > 0 {
		t.Fatalf("got %+v, %v", result, err)
	}
}

// Measuring a chain's depth recurses once for each link, on the stack of whichever thread Go calls
// the library from.
func TestPlansWithThousandsOfMoves(t *testing.T) {
	const moves = 2000
	wide := &fakeCampus{suitable: map[string]string{"new": "a0"}, meetings: bookings{}}
	deep := &fakeCampus{suitable: map[string]string{"new": "a0"}, meetings: bookings{}}
	for i := range moves {
		id := fmt.Sprint("m", i)
		wide.suitable[id] = "a1"
		wide.meetings["a0"] = append(wide.meetings["a0"], meeting(id, i, i+1))
		deep.suitable[id] = fmt.Sprint("a", i+1)
		deep.meetings[fmt.Sprint("a", i)] = []makeroom.Meeting{meeting(id, 0, 1)}
	}

	options := makeroom.DefaultOptions()
	options.MaxDepth = moves
	for name, campus := range map[string]*fakeCampus{"wide": wide, "deep": deep} {
		result, err := makeroom.FindPlans(context.Background(), campus, meeting("new", 0, moves), options)
		if err != nil || len(result.Plans) != 1 || len(result.Plans[0].Moves) != moves {
			t.Errorf("%s: got %d plans, %v", name, len(result.Plans), err)
		}
	}
}

// BenchmarkLargeCampus searches a new campus each time, and reports how the searches ended.
func BenchmarkLargeCampus(b *testing.B) {
	for _, rooms := range []int{60, 300, 1000} {
		for _, busy := range []int{70, 90, 97, 100} {
			for _, hours := range []int{1, 3, 8} {
				b.Run(fmt.Sprintf("rooms=%d/busy=%d/hours=%d", rooms, busy, hours), func(b *testing.B) {
					var solved, stopped, lost, questions, moves float64
					for seed := range b.N {
						b.StopTimer()
						random := rand.New(rand.NewSource(int64(seed)))
						campus := newLargeCampus(random, rooms, busy)
						campus.needs["new"] = random.Intn(roomSizes)
						b.StartTimer()
						result, err := makeroom.FindPlans(context.Background(), campus, meeting("new", 10, 10+hours), makeroom.DefaultOptions())
						if len(result.Plans) > 0 {
							solved++
							moves += float64(len(result.Plans[0].Moves))
						}
						if len(result.Gaps) > 0 {
							stopped++
						}
						if errors.Is(err, makeroom.ErrInconclusive) {
							lost++
						}
						questions += float64(campus.questions)
					}
					b.ReportMetric(solved/float64(b.N), "solved")
					b.ReportMetric(moves/max(solved, 1), "moves")
					b.ReportMetric(stopped/float64(b.N), "out-of-steps")
					b.ReportMetric(lost/float64(b.N), "inconclusive")
					b.ReportMetric(questions/float64(b.N), "questions")
				})
			}
		}
	}
}
