package makeroom_test

import (
	"context"
	"fmt"
	"math/rand"
	"reflect"
	"slices"
	"strings"
	"testing"
	"time"

	"makeroom"
)

// A search mustn't run out of steps if asking it another way gets the answer quickly.

// newLongTerm is newTerm with dates of so many hours.
func newLongTerm(seed, weeks, roomCount, busyPercent, hours int) (*largeCampus, []makeroom.Meeting) {
	campus, dates := newTerm(seed, weeks, roomCount, busyPercent)
	for at := range dates {
		dates[at].End = dates[at].Start.Add(time.Duration(hours) * time.Hour)
	}
	return campus, dates
}

func (c *largeCampus) closeFor(date makeroom.Meeting) {
	for id := range c.meetings {
		c.meetings[id] = append(c.meetings[id], pin(date))
	}
}

func TestTroubleIsListedForLongDatesAndDeepChains(t *testing.T) {
	t.Parallel()
	for _, each := range []struct{ seed, hours, depth, want int }{{1, 8, 3, 75}, {1, 2, 5, 39}, {2, 2, 5, 38}, {3, 2, 5, 33}} {
		campus, dates := newLongTerm(each.seed, 12, 60, 85, each.hours)
		campus.closeFor(dates[7])
		options := makeroom.DefaultOptions()
		options.MaxDepth = each.depth
		result, err := makeroom.FindSeriesPlans(context.Background(), campus, dates, options)

		count := 0
		for _, listed := range result.Trouble {
			count += len(listed.Dates)
			if !slices.Contains(listed.Dates, dates[7]) {
				t.Errorf("%+v: got %+v", each, listed)
			}
		}
		if err != nil || len(result.Plans) > 0 || len(result.Trouble) != 20 || count != each.want {
			t.Errorf("%+v: got %d rooms and %d dates, %v", each, len(result.Trouble), count, err)
		}
	}
}

// askAlone returns one date's best plan in one room, if any, and whether that took few steps.
func askAlone(campus makeroom.Campus, room makeroom.Room, date makeroom.Meeting, depth int) (best []makeroom.Plan, isEasy bool) {
	options := makeroom.Options{MaxDepth: depth, MaxPlans: 1, MaxSteps: 1_000_000}
	result, _ := makeroom.FindPlans(context.Background(), onlyIn{campus, room}, date, options)
	return result.Plans, len(result.Gaps) == 0
}

// troubleDateByDate returns the trouble, and whether each room and date was easy to settle alone.
func troubleDateByDate(campus makeroom.Campus, dates []makeroom.Meeting, depth int) (all []makeroom.Trouble, isEasy bool) {
	rooms, _ := campus.SuitableRooms(context.Background(), dates[0])
	slices.SortFunc(rooms, func(a, b makeroom.Room) int { return strings.Compare(a.ID, b.ID) })
	for _, room := range rooms {
		listed := makeroom.Trouble{Room: room}
		for _, date := range dates {
			best, isEasy := askAlone(campus, room, date, depth)
			if !isEasy {
				return nil, false
			}
			if len(best) == 0 {
				listed.Dates = append(listed.Dates, date)
			}
		}
		all = append(all, listed)
	}
	return all, true
}

func TestTroubleIsListedWheneverEachRoomAndDateIsEasyAlone(t *testing.T) {
	t.Parallel()
	easyCount := 0
	for seed := range 60 {
		random := rand.New(rand.NewSource(int64(seed)))
		campus, dates := newLongTerm(seed, 8, 48+random.Intn(24), 75+random.Intn(12), 1+random.Intn(8))
		campus.closeFor(dates[random.Intn(len(dates))])
		options := makeroom.DefaultOptions()
		options.MaxDepth = 2 + random.Intn(6)
		want, isEasy := troubleDateByDate(campus, dates, options.MaxDepth)
		if !isEasy {
			continue
		}

		easyCount++
		result, err := makeroom.FindSeriesPlans(context.Background(), campus, dates, options)
		if err != nil || !reflect.DeepEqual(result.Trouble, want) {
			t.Errorf("seed %d: got %d rooms, %v", seed, len(result.Trouble), err)
		}
	}
	if easyCount < 40 {
		t.Errorf("only %d campuses were easy, so this shows little", easyCount)
	}
}

func TestSeriesFindsTheRoomThatIsEasyToFree(t *testing.T) {
	t.Parallel()
	for _, each := range []struct {
		seed, weeks, rooms, moves int
		want                      string
	}{{19, 1, 90, 10, "c80"}, {173, 2, 120, 15, "g119"}} {
		for _, maxPlans := range []int{1, 5} {
			campus, dates := newLongTerm(each.seed, each.weeks, each.rooms, 93, 8)
			result, err := makeroom.FindSeriesPlans(context.Background(), campus, dates, preferring("", maxPlans))
			if err != nil || result.Plans[0].Room.ID != each.want || len(result.Plans[0].Moves) != each.moves {
				t.Fatalf("%+v: got %v, %v", each, described(result.Plans), err)
			}
			campus.expectSafe(t, result.Plans[0], dates...)
		}
	}
}

// crowd books 13 meetings at once in a room, which compete for 12 others and any in extra. A search
// can only learn that 12 aren't enough by trying billions of ways to place them.
func (c *fakeCampus) crowd(id string, at makeroom.Meeting, extra string) {
	for i := range 13 {
		at.ID = fmt.Sprint(id, " crowd ", i, at.Start)
		c.suitable[at.ID] = numberedRooms(id+"-", 12) + extra
		c.meetings[id] = append(c.meetings[id], at)
	}
}

// chain books a meeting in a room, which takes so many moves to clear.
func (c *fakeCampus) chain(id string, at makeroom.Meeting, moves int) {
	for range moves {
		at.ID = fmt.Sprint(id, " chain ", at.Start)
		c.suitable[at.ID] = id + "+"
		c.meetings[id] = append(c.meetings[id], at)
		id += "+"
	}
}

// shuffledRooms returns a campus with no bookings, where the new meeting suits a1, a2 and so on.
func shuffledRooms(random *rand.Rand, count int) (*fakeCampus, []string) {
	ids := strings.Fields(numberedRooms("a", count))
	campus := &fakeCampus{suitable: map[string]string{"new": strings.Join(ids, " ")}, meetings: bookings{}}
	random.Shuffle(count, func(i, j int) { ids[i], ids[j] = ids[j], ids[i] })
	return campus, ids
}

// The easy room may be anywhere in the list, and may need more moves than the hard ones seem to.
func TestHardRoomsHideNoEasyRoomFromASeries(t *testing.T) {
	t.Parallel()
	for seed := range 12 {
		random := rand.New(rand.NewSource(int64(seed)))
		campus, ids := shuffledRooms(random, 2+random.Intn(8))
		dates := []makeroom.Meeting{weekly("new", 1), weekly("new", 2), weekly("new", 3)}
		for _, id := range ids[1:] {
			campus.crowd(id, dates[random.Intn(3)], "")
		}
		for _, date := range dates {
			campus.chain(ids[0], date, 1+random.Intn(8))
		}

		options := makeroom.Options{MaxDepth: 8, MaxPlans: 5, MaxSteps: 10_000_000}
		result, err := makeroom.FindSeriesPlans(context.Background(), campus, dates, options)
		if err != nil || len(result.Plans) != 1 || result.Plans[0].Room.ID != ids[0] {
			t.Errorf("seed %d: got %v, %v", seed, described(result.Plans), err)
		}
	}
}

// The hard rooms have plans at once, but it's slow to rule out one that changes no building.
func TestHardRoomsCostNoOtherRoomItsBestPlan(t *testing.T) {
	t.Parallel()
	for seed := range 6 {
		random := rand.New(rand.NewSource(int64(seed)))
		campus, ids := shuffledRooms(random, 2+random.Intn(4))
		date := weekly("new", 1)
		for _, id := range ids[1:] {
			campus.crowd(id, date, "far")
		}

		// The first way to place the chain's last meeting sends the one after it far away.
		easy, last := ids[0], ids[0]+strings.Repeat("+", 11)
		campus.chain(easy, date, 12)
		campus.suitable[campus.meetings[last][0].ID] = "a-worse a-better"
		campus.chain("a-worse", date, 1)
		campus.chain("a-better", date, 1)
		campus.suitable[campus.meetings["a-worse"][0].ID] = "far"

		options := makeroom.Options{MaxDepth: 13, MaxPlans: 5, MaxSteps: 5_000_000}
		series, _ := makeroom.FindSeriesPlans(context.Background(), campus, []makeroom.Meeting{date}, options)
		single, _ := makeroom.FindPlans(context.Background(), campus, date, options)
		for _, plans := range [][]makeroom.Plan{series.Plans, single.Plans} {
			if len(plans) == 0 || plans[0].Room.ID != easy || rankOf(plans[0]) != 13_000 {
				t.Errorf("seed %d: got %v", seed, described(plans))
			}
		}
	}
}

// At each limit on moves there are more ways to try, though none can work.
func TestRoomThatCannotBeFreedIsNotTriedAtEveryLimit(t *testing.T) {
	t.Parallel()
	campus, dates := newTerm(6, 12, 48, 85)
	options := makeroom.Options{MaxDepth: 3, MaxPlans: 1, MaxSteps: 30_000_000}
	result, err := makeroom.FindPlans(context.Background(), onlyIn{campus, room("l1")}, dates[8], options)
	if err != nil || len(result.Plans) > 0 {
		t.Errorf("got %v, %v", described(result.Plans), err)
	}
}

// The hard rooms might have plans of 13 moves, so one of 14 can't be offered before they're settled.
func TestHardRoomsHideNoPlanWithAsManyMovesAndSkipNoneWithFewer(t *testing.T) {
	t.Parallel()
	for seed := range 8 {
		random := rand.New(rand.NewSource(int64(seed)))
		campus, ids := shuffledRooms(random, 2+random.Intn(8))
		date := weekly("new", 1)
		for _, id := range ids[2:] {
			campus.crowd(id, date, "")
		}
		campus.crowd(ids[0], date, "a-extra")
		campus.chain(ids[1], date, 14)

		options := makeroom.Options{MaxDepth: 14, MaxPlans: 1, MaxSteps: 5_000_000}
		result, err := makeroom.FindPlans(context.Background(), campus, date, options)
		if err != nil || result.Plans[0].Room.ID != ids[0] {
			t.Errorf("seed %d: got %v, %v", seed, described(result.Plans), err)
		}

		campus.meetings[ids[0]] = nil
		campus.crowd(ids[0], date, "")
		if result, _ := makeroom.FindPlans(context.Background(), campus, date, options); len(result.Plans) > 0 {
			t.Errorf("seed %d: got %v", seed, described(result.Plans))
		}
	}
}
