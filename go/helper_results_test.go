// Ways to run a search, and to say what it should return.

package makeroom_test

import (
	"cmp"
	"context"
	"errors"
	"fmt"
	"reflect"
	"slices"
	"strings"
	"testing"
	"time"

	"makeroom"
)

// These searches take a few seconds at most. Work that the steps don't count makes them take minutes.
const patience = 30 * time.Second

func preferring(building string, maxPlans int) makeroom.Options {
	options := makeroom.DefaultOptions()
	options.PreferredBuilding, options.MaxPlans = building, maxPlans
	return options
}

func find(campus makeroom.Campus) (makeroom.Result, error) {
	return makeroom.FindPlans(context.Background(), campus, meeting("new", 9, 10), makeroom.DefaultOptions())
}

func move(moved makeroom.Meeting, from, to string) makeroom.Move {
	return makeroom.Move{Meeting: moved, From: room(from), To: room(to)}
}

// planFor returns a plan that frees a room with these moves.
func planFor(id string, moves ...makeroom.Move) makeroom.Plan {
	plan := makeroom.Plan{Room: room(id), Moves: moves, Versions: map[string]string{id: "v-" + id}}
	for _, each := range moves {
		plan.Versions[each.To.ID] = "v-" + each.To.ID
	}
	return plan
}

func gap(id string, cause error) []error {
	return []error{&makeroom.CalendarError{Room: id, Err: cause}}
}

func plans(all ...makeroom.Plan) makeroom.SeriesResult {
	return makeroom.SeriesResult{Result: makeroom.Result{Plans: all}}
}

func trouble(id string, dates ...makeroom.Meeting) makeroom.Trouble {
	return makeroom.Trouble{Room: room(id), Dates: dates}
}

func noPlan(all ...makeroom.Trouble) makeroom.SeriesResult {
	return makeroom.SeriesResult{Trouble: all}
}

// described gives each plan as its room and then its moves, as in "C Q>B".
func described(plans []makeroom.Plan) (lines []string) {
	for _, plan := range plans {
		line := plan.Room.ID
		for _, move := range plan.Moves {
			line += fmt.Sprintf(" %s>%s", move.Meeting.ID, move.To.ID)
		}
		lines = append(lines, line)
	}
	return lines
}

// rank is what orders plans if no building is preferred.
type rank struct{ moves, buildingChanges int }

func rankOf(plan makeroom.Plan) rank {
	r := rank{moves: len(plan.Moves)}
	for _, move := range plan.Moves {
		if move.From.Building != move.To.Building {
			r.buildingChanges++
		}
	}
	return r
}

func compareRanks(a, b rank) int {
	return cmp.Or(cmp.Compare(a.moves, b.moves), cmp.Compare(a.buildingChanges, b.buildingChanges))
}

type roomRank struct {
	room string
	rank
}

// times stands for so many plans that tie, for one room.
func times(count int, room string, r rank) []roomRank {
	return slices.Repeat([]roomRank{{room, r}}, count)
}

// expectForTalk expects just these gaps and plans, and ErrInconclusive if there are no plans.
func expectForTalk(t *testing.T, campus makeroom.Campus, gaps []error, plans ...makeroom.Plan) {
	t.Helper()
	var wantErr error
	if len(plans) == 0 {
		wantErr = makeroom.ErrInconclusive
	}
	got, err := makeroom.FindPlans(context.Background(), campus, talk, makeroom.DefaultOptions())
	if !errors.Is(err, wantErr) || !reflect.DeepEqual(got, makeroom.Result{Plans: plans, Gaps: gaps}) {
		t.Errorf("got %+v, %v", got, err)
	}
}

// expectTalk expects just these plans for Talk, with no gap and no error.
func expectTalk(t *testing.T, campus makeroom.Campus, options makeroom.Options, want ...string) {
	t.Helper()
	got, err := makeroom.FindPlans(context.Background(), campus, talk, options)
	if err != nil || len(got.Gaps) > 0 || !slices.Equal(described(got.Plans), want) {
		t.Errorf("got %q, %v, %v, want %q", described(got.Plans), got.Gaps, err, want)
	}
}

// expectTalks is like expectTalk, for the series.
func expectTalks(t *testing.T, campus makeroom.Campus, options makeroom.Options, want ...string) {
	t.Helper()
	got, err := makeroom.FindSeriesPlans(context.Background(), campus, talks, options)
	if err != nil || len(got.Gaps) > 0 || !slices.Equal(described(got.Plans), want) {
		t.Errorf("got %q, %v, %v, want %q", described(got.Plans), got.Gaps, err, want)
	}
}

// expectSeries expects just this result, with each plan's moves put in order of ID.
func expectSeries(t *testing.T, campus makeroom.Campus, dates []makeroom.Meeting, want makeroom.SeriesResult, changes ...func(*makeroom.Options)) {
	t.Helper()
	options := makeroom.DefaultOptions()
	for _, change := range changes {
		change(&options)
	}
	var wantErr error
	if len(want.Plans) == 0 && len(want.Gaps) > 0 {
		wantErr = makeroom.ErrInconclusive
	}

	got, err := makeroom.FindSeriesPlans(context.Background(), campus, dates, options)
	for _, plan := range got.Plans {
		slices.SortFunc(plan.Moves, func(a, b makeroom.Move) int { return strings.Compare(a.Meeting.ID, b.Meeting.ID) })
	}
	if !errors.Is(err, wantErr) || !reflect.DeepEqual(got, want) {
		t.Errorf("got %+v, %v\nwant %+v", got, err, want)
	}
}

// expectAllDay expects different plans with no gap.
func expectAllDay(t *testing.T, campus makeroom.Campus, options makeroom.Options, want ...roomRank) []makeroom.Plan {
	t.Helper()
	result, err := makeroom.FindPlans(context.Background(), campus, allDay, options)
	var got []roomRank
	different := map[string]bool{}
	for _, plan := range result.Plans {
		got = append(got, roomRank{plan.Room.ID, rankOf(plan)})
		moves := slices.SortedFunc(slices.Values(plan.Moves), func(a, b makeroom.Move) int { return strings.Compare(a.Meeting.ID, b.Meeting.ID) })
		different[fmt.Sprint(plan.Room, moves)] = true
	}
	if err != nil || len(result.Gaps) > 0 || !slices.Equal(got, want) || len(different) != len(got) {
		t.Errorf("got %v, %v, %v, want %v", got, result.Gaps, err, want)
	}
	return result.Plans
}

// dateByDate works out what a series should get, by asking for each date alone in each room. That's
// right if no booking leaves its day. It returns the ranks of the rooms' best plans in order, or the
// trouble if there are none. It gives up, and isn't settled, if any of its searches has a gap.
func dateByDate(campus makeroom.Campus, dates []makeroom.Meeting, options makeroom.Options) (ranks []rank, all []makeroom.Trouble, isSettled bool) {
	options.MaxPlans = 1
	rooms, _ := campus.SuitableRooms(context.Background(), dates[0])
	slices.SortFunc(rooms, func(a, b makeroom.Room) int { return strings.Compare(a.ID, b.ID) })
	for _, room := range rooms {
		var sum rank
		var lost []makeroom.Meeting
		for _, date := range dates {
			result, err := makeroom.FindPlans(context.Background(), onlyIn{campus, room}, date, options)
			switch {
			case err != nil || len(result.Gaps) > 0:
				return nil, nil, false
			case len(result.Plans) == 0:
				lost = append(lost, date)
			default:
				best := rankOf(result.Plans[0])
				sum.moves += best.moves
				sum.buildingChanges += best.buildingChanges
			}
		}
		all = append(all, makeroom.Trouble{Room: room, Dates: lost})
		if len(lost) == 0 {
			ranks = append(ranks, sum)
		}
	}

	if len(ranks) == 0 {
		return nil, all, true
	}
	slices.SortFunc(ranks, compareRanks)
	return ranks, nil, true
}
