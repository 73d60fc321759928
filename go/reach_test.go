package makeroom_test

import (
	"context"
	"math/rand"
	"reflect"
	"slices"
	"strings"
	"testing"
	"time"

	"makeroom"
)

// A search mustn't run out of steps if asking it another way gets the answer quickly.

// newLongTerm is newTerm with dates of so many hours.
func newLongTerm(seed, weeks, roomCount, busyPercent, hours int) (*largeCampus, []makeroom.Meeting) {
	campus, dates := newTerm(seed, weeks, roomCount, busyPercent)
	for at := range dates {
		dates[at].End = dates[at].Start.Add(time.Duration(hours) * time.Hour)
	}
	return campus, dates
}

func (c *largeCampus) closeFor(date makeroom.Meeting) {
	for id := range c.meetings {
		c.meetings[id] = append(c.meetings[id], pin(date))
	}
}

func TestTroubleIsListedForLongDatesAndDeepChains(t *testing.T) {
	for _, each := range []struct{ seed, hours, depth, want int }{{1, 8, 3, 75}, {1, 2, 5, 39}, {2, 2, 5, 38}, {3, 2, 5, 33}} {
		campus, dates := newLongTerm(each.seed, 12, 60, 85, each.hours)
		campus.closeFor(dates[7])
		options := makeroom.DefaultOptions()
		options.MaxDepth = each.depth
		result, err := makeroom.FindSeriesPlans(context.Background(), campus, dates, options)

		count := 0
		for _, listed := range result.Trouble {
			count += len(listed.Dates)
			if !slices.Contains(listed.Dates, dates[7]) {
				t.Errorf("%+v: got %+v", each, listed)
			}
		}
		if err != nil || len(result.Plans) > 0 || len(result.Trouble) != 20 || count != each.want {
			t.Errorf("%+v: got %d rooms and %d dates, %v", each, len(result.Trouble), count, err)
		}
	}
}

// askAlone returns one date's best plan in one room, if any, and whether that took few steps.
func askAlone(campus makeroom.Campus, room makeroom.Room, date makeroom.Meeting, depth int) (best []makeroom.Plan, isEasy bool) {
	options := makeroom.Options{MaxDepth: depth, MaxPlans: 1, MaxSteps: 1_000_000}
	result, _ := makeroom.FindPlans(context.Background(), onlyIn{campus, room}, date, options)
	return result.Plans, len(result.Gaps) == 0
}

// troubleDateByDate returns the trouble, and whether each room and date was easy to settle alone.
func troubleDateByDate(campus makeroom.Campus, dates []makeroom.Meeting, depth int) (all []makeroom.Trouble, isEasy bool) {
	rooms, _ := campus.SuitableRooms(context.Background(), dates[0])
	slices.SortFunc(rooms, func(a, b makeroom.Room) int { return strings.Compare(a.ID, b.ID) })
	for _, room := range rooms {
		listed := makeroom.Trouble{Room: room}
		for _, date := range dates {
			best, isEasy := askAlone(campus, room, date, depth)
			if !isEasy {
				return nil, false
			}
			if len(best) == 0 {
				listed.Dates = append(listed.Dates, date)
			}
		}
		all = append(all, listed)
	}
	return all, true
}

func TestTroubleIsListedWheneverEachRoomAndDateIsEasyAlone(t *testing.T) {
	easyCount := 0
	for seed := range 60 {
		random := rand.New(rand.NewSource(int64(seed)))
		campus, dates := newLongTerm(seed, 8, 48+random.Intn(24), 75+random.Intn(12), 1+random.Intn(8))
		campus.closeFor(dates[random.Intn(len(dates))])
		options := makeroom.DefaultOptions()
		options.MaxDepth = 2 + random.Intn(6)
		want, isEasy := troubleDateByDate(campus, dates, options.MaxDepth)
		if !isEasy {
			continue
		}

		easyCount++
		result, err := makeroom.FindSeriesPlans(context.Background(), campus, dates, options)
		if err != nil || !reflect.DeepEqual(result.Trouble, want) {
			t.Errorf("seed %d: got %d rooms, %v", seed, len(result.Trouble), err)
		}
	}
	if easyCount < 40 {
		t.Errorf("only %d campuses were easy, so this shows little", easyCount)
	}
}

func TestSeriesFindsTheRoomThatIsEasyToFree(t *testing.T) {
	for _, each := range []struct {
		seed, weeks, rooms, moves int
		want                      string
	}{{19, 1, 90, 10, "c80"}, {173, 2, 120, 15, "g119"}} {
		for _, maxPlans := range []int{1, 5} {
			campus, dates := newLongTerm(each.seed, each.weeks, each.rooms, 93, 8)
			result, err := makeroom.FindSeriesPlans(context.Background(), campus, dates, preferring("", maxPlans))
			if err != nil || result.Plans[0].Room.ID != each.want || len(result.Plans[0].Moves) != each.moves {
				t.Fatalf("%+v: got %v, %v", each, described(result.Plans), err)
			}
			campus.expectSafe(t, result.Plans[0], dates...)
		}
	}
}
