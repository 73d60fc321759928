package makeroom_test

import (
	"context"
	"errors"
	"fmt"
	"math/rand"
	"reflect"
	"slices"
	"testing"
	"time"

	"makeroom"
)

// largeCampus has bookings in 12 buildings. A room suits a meeting if it's at least as
// large as the meeting needs, and at most one size larger.
type largeCampus struct {
	fakeCampus
	roomsBySize [roomSizes + 1][]makeroom.Room
	needs       map[string]int
	questions   int
}

const roomSizes = 6

func halfHour(n int) time.Time { return day.Add(time.Duration(n) * 30 * time.Minute) }

func newLargeCampus(random *rand.Rand, roomCount, busyPercent int) *largeCampus {
	return newCampusOfDays(random, roomCount, busyPercent, []int{0})
}

// On each of the days, each room is booked for about busyPercent of the time from 8:00 to 20:00.
func newCampusOfDays(random *rand.Rand, roomCount, busyPercent int, days []int) *largeCampus {
	c := &largeCampus{needs: map[string]int{}}
	c.meetings = map[string][]makeroom.Meeting{}
	for i := range roomCount {
		room, size := room(fmt.Sprintf("%c%d", 'a'+random.Intn(12), i)), i%roomSizes
		c.roomsBySize[size] = append(c.roomsBySize[size], room)
		for _, number := range days {
			closing := number*48 + 40
			for start, end := number*48+16, 0; start < closing; start = end {
				end = min(start+[]int{1, 2, 2, 2, 3, 4, 6}[random.Intn(7)], closing)
				if random.Intn(100) < busyPercent {
					id := fmt.Sprint("m", len(c.needs))
					c.needs[id] = max(size-random.Intn(2), 0)
					booked := makeroom.Meeting{ID: id, Start: halfHour(start), End: halfHour(end), Pinned: random.Intn(20) == 0}
					c.meetings[room.ID] = append(c.meetings[room.ID], booked)
				}
			}
		}
	}
	return c
}

func (c *largeCampus) SuitableRooms(_ context.Context, m makeroom.Meeting) ([]makeroom.Room, error) {
	c.questions++
	return slices.Concat(c.roomsBySize[c.needs[m.ID]], c.roomsBySize[c.needs[m.ID]+1]), nil
}

func (c *largeCampus) Calendar(ctx context.Context, id string, start, end time.Time) (makeroom.Calendar, error) {
	c.questions++
	return c.fakeCampus.Calendar(ctx, id, start, end)
}

// expectSafe carries out a plan on a copy of the campus, and looks at what it leaves.
func (c *largeCampus) expectSafe(t *testing.T, plan makeroom.Plan, requests ...makeroom.Meeting) {
	after := map[string][]makeroom.Meeting{}
	for id, version := range plan.Versions {
		if version != "v-"+id {
			t.Fatalf("%s has version %s", id, version)
		}
		after[id] = slices.Clone(c.meetings[id])
	}
	for _, move := range plan.Moves {
		at := slices.Index(after[move.From.ID], move.Meeting)
		if at < 0 || move.Meeting.Pinned {
			t.Fatalf("can't make %+v", move)
		}
		after[move.From.ID] = slices.Delete(after[move.From.ID], at, at+1)
	}
	arrivals := slices.Clone(plan.Moves)
	for _, request := range requests {
		arrivals = append(arrivals, makeroom.Move{Meeting: request, To: plan.Room})
	}
	for _, move := range arrivals {
		suitable, _ := c.SuitableRooms(context.Background(), move.Meeting)
		clashes := slices.ContainsFunc(after[move.To.ID], func(other makeroom.Meeting) bool {
			return other.Start.Before(move.Meeting.End) && move.Meeting.Start.Before(other.End)
		})
		if clashes || plan.Versions[move.To.ID] == "" || !slices.Contains(suitable, move.To) {
			t.Fatalf("can't make %+v", move)
		}
		after[move.To.ID] = append(after[move.To.ID], move.Meeting)
	}
}

func TestAllDayMeetingOnABusyCampus(t *testing.T) {
	for seed := range 20 {
		campus := newLargeCampus(rand.New(rand.NewSource(int64(seed))), 300, 90)
		campus.needs["new"] = seed % roomSizes
		request := meeting("new", 10, 18)
		result, err := makeroom.FindPlans(context.Background(), campus, request, makeroom.DefaultOptions())
		if err != nil || len(result.Plans) != 5 || len(result.Gaps) > 0 {
			t.Fatalf("seed %d: got %+v, %v", seed, result, err)
		}
		for _, plan := range result.Plans {
			campus.expectSafe(t, plan, request)
		}
	}
}

// bookTerms gives one room in 40 to a meeting that lasts for 90 days.
func (c *largeCampus) bookTerms(pinned bool) {
	for size, rooms := range c.roomsBySize {
		for at := size; at < len(rooms); at += 40 {
			term := meeting("term in "+rooms[at].ID, -28*24, 62*24)
			term.Pinned = pinned
			c.needs[term.ID] = size
			c.meetings[rooms[at].ID] = []makeroom.Meeting{term}
		}
	}
}

// A booking that's too long to read stays where it is, just as if it were pinned.
func TestTermsThatCannotBeReadCostNoOtherPlans(t *testing.T) {
	for seed := range 30 {
		var plans [2][]makeroom.Plan
		for at, pinned := range []bool{true, false} {
			campus := newLargeCampus(rand.New(rand.NewSource(int64(seed))), 240, 90)
			campus.bookTerms(pinned)
			campus.needs["new"] = seed % roomSizes
			service := refusing{campus, 31 * 24 * time.Hour}
			result, err := makeroom.FindPlans(context.Background(), service, meeting("new", 10, 13), makeroom.DefaultOptions())
			if err != nil || pinned && len(result.Gaps) > 0 {
				t.Fatalf("seed %d: got %+v, %v", seed, result, err)
			}
			plans[at] = result.Plans
		}
		if !reflect.DeepEqual(plans[0], plans[1]) {
			t.Errorf("seed %d: got %+v, want %+v", seed, plans[1], plans[0])
		}
	}
}

func TestFullCampusIsADefiniteNo(t *testing.T) {
	campus := newLargeCampus(rand.New(rand.NewSource(1)), 1000, 100)
	result, err := makeroom.FindPlans(context.Background(), campus, meeting("new", 10, 13), makeroom.DefaultOptions())
	if err != nil || len(result.Plans) > 0 {
		t.Fatalf("got %+v, %v", result, err)
	}
}

// The search recurses once for each move, on the stack of whichever thread Go calls it from.
func TestPlansWithThousandsOfMoves(t *testing.T) {
	const moves = 2000
	wide := &fakeCampus{suitable: map[string]string{"new": "a0"}, meetings: map[string][]makeroom.Meeting{}}
	deep := &fakeCampus{suitable: map[string]string{"new": "a0"}, meetings: map[string][]makeroom.Meeting{}}
	for i := range moves {
		id := fmt.Sprint("m", i)
		wide.suitable[id] = "a1"
		wide.meetings["a0"] = append(wide.meetings["a0"], meeting(id, i, i+1))
		deep.suitable[id] = fmt.Sprint("a", i+1)
		deep.meetings[fmt.Sprint("a", i)] = []makeroom.Meeting{meeting(id, 0, 1)}
	}

	options := makeroom.DefaultOptions()
	options.MaxDepth = moves
	for name, campus := range map[string]*fakeCampus{"wide": wide, "deep": deep} {
		result, err := makeroom.FindPlans(context.Background(), campus, meeting("new", 0, moves), options)
		if err != nil || len(result.Plans) != 1 || len(result.Plans[0].Moves) != moves {
			t.Errorf("%s: got %d plans, %v", name, len(result.Plans), err)
		}
	}
}

// BenchmarkLargeCampus searches a new campus each time, and reports how the searches ended.
func BenchmarkLargeCampus(b *testing.B) {
	for _, rooms := range []int{60, 300, 1000} {
		for _, busy := range []int{70, 90, 97, 100} {
			for _, hours := range []int{1, 3, 8} {
				b.Run(fmt.Sprintf("rooms=%d/busy=%d/hours=%d", rooms, busy, hours), func(b *testing.B) {
					var solved, stopped, lost, questions, moves float64
					for seed := range b.N {
						b.StopTimer()
						random := rand.New(rand.NewSource(int64(seed)))
						campus := newLargeCampus(random, rooms, busy)
						campus.needs["new"] = random.Intn(roomSizes)
						b.StartTimer()
						result, err := makeroom.FindPlans(context.Background(), campus, meeting("new", 10, 10+hours), makeroom.DefaultOptions())
						if len(result.Plans) > 0 {
							solved++
							moves += float64(len(result.Plans[0].Moves))
						}
						if len(result.Gaps) > 0 {
							stopped++
						}
						if errors.Is(err, makeroom.ErrInconclusive) {
							lost++
						}
						questions += float64(campus.questions)
					}
					b.ReportMetric(solved/float64(b.N), "solved")
					b.ReportMetric(moves/max(solved, 1), "moves")
					b.ReportMetric(stopped/float64(b.N), "out-of-steps")
					b.ReportMetric(lost/float64(b.N), "inconclusive")
					b.ReportMetric(questions/float64(b.N), "questions")
				})
			}
		}
	}
}
