package makeroom_test

import (
	"context"
	"math/rand"
	"reflect"
	"slices"
	"strings"
	"testing"

	"makeroom"
)

// A search mustn't run out of steps if asking it another way gets the answer quickly.

func TestTroubleIsListedForLongDatesAndDeepChains(t *testing.T) {
	t.Parallel()
	for _, each := range []struct{ seed, hours, depth, want int }{{1, 8, 3, 75}, {1, 2, 5, 39}, {2, 2, 5, 38}, {3, 2, 5, 33}} {
		campus, dates := newLongTerm(each.seed, 12, 60, 85, each.hours)
		campus.closeFor(dates[7])
		options := makeroom.DefaultOptions()
		options.MaxDepth = each.depth
		result, err := makeroom.FindSeriesPlans(context.Background(), campus, dates, options)

		count := 0
		for _, listed := range result.Trouble {
			count += len(listed.Dates)
			if !slices.Contains(listed.Dates, dates[7]) {
				t.Errorf("%+v: got %+v", each, listed)
			}
		}
		if err != nil || len(result.Plans) > 0 || len(result.Trouble) != 20 || count != each.want {
			t.Errorf("%+v: got %d rooms and %d dates, %v", each, len(result.Trouble), count, err)
		}
	}
}

func TestTroubleIsListedWheneverEachRoomAndDateIsEasyAlone(t *testing.T) {
	t.Parallel()
	easyCount := 0
	for seed := range 60 {
		random := rand.New(rand.NewSource(int64(seed)))
		campus, dates := newLongTerm(seed, 8, 48+random.Intn(24), 75+random.Intn(12), 1+random.Intn(8))
		campus.closeFor(dates[random.Intn(len(dates))])
		options := makeroom.DefaultOptions()
		options.MaxDepth = 2 + random.Intn(6)
		_, want, isEasy := dateByDate(campus, dates, makeroom.Options{MaxDepth: options.MaxDepth, MaxSteps: 1_000_000})
		if !isEasy {
			continue
		}

		easyCount++
		result, err := makeroom.FindSeriesPlans(context.Background(), campus, dates, options)
		if err != nil || !reflect.DeepEqual(result.Trouble, want) {
			t.Errorf("seed %d: got %d rooms, %v", seed, len(result.Trouble), err)
		}
	}
	if easyCount < 40 {
		t.Errorf("only %d campuses were easy, so this shows little", easyCount)
	}
}

func TestSeriesFindsTheRoomThatIsEasyToFree(t *testing.T) {
	t.Parallel()
	for _, each := range []struct {
		seed, weeks, rooms, moves int
		want                      string
	}{{19, 1, 90, 10, "c80"}, {173, 2, 120, 15, "g119"}} {
		for _, count := range []int{1, 5} {
			campus, dates := newLongTerm(each.seed, each.weeks, each.rooms, 93, 8)
			result, err := makeroom.FindSeriesPlans(context.Background(), campus, dates, defaultsWith(maxPlans(count)))
			if err != nil || result.Plans[0].Room.ID != each.want || len(result.Plans[0].Moves) != each.moves {
				t.Fatalf("%+v: got %v, %v", each, described(result.Plans), err)
			}
			campus.expectSafe(t, result.Plans[0], dates...)
		}
	}
}

// shuffledRooms returns a campus with no bookings, where the new meeting suits a1, a2 and so on.
func shuffledRooms(random *rand.Rand, count int) (*fakeCampus, []string) {
	ids := strings.Fields(numberedRooms("a", count))
	campus := &fakeCampus{suitable: map[string]string{"new": strings.Join(ids, " ")}, meetings: bookings{}}
	random.Shuffle(count, func(i, j int) { ids[i], ids[j] = ids[j], ids[i] })
	return campus, ids
}

// The easy room may be anywhere in the list, and may need more moves than the hard ones seem to.
func TestHardRoomsHideNoEasyRoomFromASeries(t *testing.T) {
	t.Parallel()
	for seed := range 12 {
		random := rand.New(rand.NewSource(int64(seed)))
		campus, ids := shuffledRooms(random, 2+random.Intn(8))
		dates := []makeroom.Meeting{weekly("new", 1), weekly("new", 2), weekly("new", 3)}
		for _, id := range ids[1:] {
			campus.crowd(id, dates[random.Intn(3)], "")
		}
		for _, date := range dates {
			campus.chain(ids[0], date, 1+random.Intn(8))
		}

		options := makeroom.Options{MaxDepth: 8, MaxPlans: 5, MaxSteps: 10_000_000}
		result, err := makeroom.FindSeriesPlans(context.Background(), campus, dates, options)
		if err != nil || len(result.Plans) != 1 || result.Plans[0].Room.ID != ids[0] {
			t.Errorf("seed %d: got %v, %v", seed, described(result.Plans), err)
		}
	}
}

// The hard rooms have plans at once, but it's slow to rule out one that changes no building.
func TestHardRoomsCostNoOtherRoomItsBestPlan(t *testing.T) {
	t.Parallel()
	for seed := range 6 {
		random := rand.New(rand.NewSource(int64(seed)))
		campus, ids := shuffledRooms(random, 2+random.Intn(4))
		date := weekly("new", 1)
		for _, id := range ids[1:] {
			campus.crowd(id, date, "far")
		}

		// The first way to place the chain's last meeting sends the one after it far away.
		easy, last := ids[0], ids[0]+strings.Repeat("+", 11)
		campus.chain(easy, date, 12)
		campus.suitable[campus.meetings[last][0].ID] = "a-worse a-better"
		campus.chain("a-worse", date, 1)
		campus.chain("a-better", date, 1)
		campus.suitable[campus.meetings["a-worse"][0].ID] = "far"

		options := makeroom.Options{MaxDepth: 13, MaxPlans: 5, MaxSteps: 5_000_000}
		series, _ := makeroom.FindSeriesPlans(context.Background(), campus, []makeroom.Meeting{date}, options)
		single, _ := makeroom.FindPlans(context.Background(), campus, date, options)
		for _, plans := range [][]makeroom.Plan{series.Plans, single.Plans} {
			if len(plans) == 0 || plans[0].Room.ID != easy || rankOf(plans[0]) != (rank{moves: 13}) {
				t.Errorf("seed %d: got %v", seed, described(plans))
			}
		}
	}
}

// At each limit on moves there are more ways to try, though none can work.
func TestRoomThatCannotBeFreedIsNotTriedAtEveryLimit(t *testing.T) {
	t.Parallel()
	campus, dates := newTerm(6, 12, 48, 85)
	options := makeroom.Options{MaxDepth: 3, MaxPlans: 1, MaxSteps: 30_000_000}
	result, err := makeroom.FindPlans(context.Background(), onlyIn{campus, room("l1")}, dates[8], options)
	if err != nil || len(result.Plans) > 0 {
		t.Errorf("got %v, %v", described(result.Plans), err)
	}
}

// The hard rooms might have plans of 13 moves, so one of 14 can't be offered before they're settled.
func TestHardRoomsHideNoPlanWithAsManyMovesAndSkipNoneWithFewer(t *testing.T) {
	t.Parallel()
	for seed := range 8 {
		random := rand.New(rand.NewSource(int64(seed)))
		campus, ids := shuffledRooms(random, 2+random.Intn(8))
		date := weekly("new", 1)
		for _, id := range ids[2:] {
			campus.crowd(id, date, "")
		}
		campus.crowd(ids[0], date, "a-extra")
		campus.chain(ids[1], date, 14)

		options := makeroom.Options{MaxDepth: 14, MaxPlans: 1, MaxSteps: 5_000_000}
		result, err := makeroom.FindPlans(context.Background(), campus, date, options)
		if err != nil || result.Plans[0].Room.ID != ids[0] {
			t.Errorf("seed %d: got %v, %v", seed, described(result.Plans), err)
		}

		campus.meetings[ids[0]] = nil
		campus.crowd(ids[0], date, "")
		if result, _ := makeroom.FindPlans(context.Background(), campus, date, options); len(result.Plans) > 0 {
			t.Errorf("seed %d: got %v", seed, described(result.Plans))
		}
	}
}
