// Ways to run a search, and to say what it should return.

package makeroom_test

import (
	"context"
	"errors"
	"fmt"
	"reflect"
	"slices"
	"strings"
	"testing"
	"time"

	"makeroom"
)

// These searches take a few seconds at most. Work that the steps don't count makes them take minutes.
const patience = 30 * time.Second

func preferring(building string, maxPlans int) makeroom.Options {
	options := makeroom.DefaultOptions()
	options.PreferredBuilding, options.MaxPlans = building, maxPlans
	return options
}

func find(campus makeroom.Campus) (makeroom.Result, error) {
	return makeroom.FindPlans(context.Background(), campus, meeting("new", 9, 10), makeroom.DefaultOptions())
}

func move(moved makeroom.Meeting, from, to string) makeroom.Move {
	return makeroom.Move{Meeting: moved, From: room(from), To: room(to)}
}

// planFor returns a plan that frees a room with these moves.
func planFor(id string, moves ...makeroom.Move) makeroom.Plan {
	plan := makeroom.Plan{Room: room(id), Moves: moves, Versions: map[string]string{id: "v-" + id}}
	for _, each := range moves {
		plan.Versions[each.To.ID] = "v-" + each.To.ID
	}
	return plan
}

func gap(id string, cause error) []error {
	return []error{&makeroom.CalendarError{Room: id, Err: cause}}
}

func plans(all ...makeroom.Plan) makeroom.SeriesResult {
	return makeroom.SeriesResult{Result: makeroom.Result{Plans: all}}
}

func trouble(id string, dates ...makeroom.Meeting) makeroom.Trouble {
	return makeroom.Trouble{Room: room(id), Dates: dates}
}

func noPlan(all ...makeroom.Trouble) makeroom.SeriesResult {
	return makeroom.SeriesResult{Trouble: all}
}

// described gives each plan as its room and then its moves, as in "C Q>B".
func described(plans []makeroom.Plan) (lines []string) {
	for _, plan := range plans {
		line := plan.Room.ID
		for _, move := range plan.Moves {
			line += fmt.Sprintf(" %s>%s", move.Meeting.ID, move.To.ID)
		}
		lines = append(lines, line)
	}
	return lines
}

// rankOf returns a number that orders plans by their moves, and then by their changes of building.
func rankOf(plan makeroom.Plan) (rank int) {
	for _, move := range plan.Moves {
		rank += 1000
		if move.From.Building != move.To.Building {
			rank++
		}
	}
	return rank
}

func times(count int, plan string) []string { return slices.Repeat([]string{plan}, count) }

// expectForTalk expects just these gaps and plans, and ErrInconclusive if there are no plans.
func expectForTalk(t *testing.T, campus makeroom.Campus, gaps []error, plans ...makeroom.Plan) {
	t.Helper()
	var wantErr error
	if len(plans) == 0 {
		wantErr = makeroom.ErrInconclusive
	}
	got, err := makeroom.FindPlans(context.Background(), campus, talk, makeroom.DefaultOptions())
	if !errors.Is(err, wantErr) || !reflect.DeepEqual(got, makeroom.Result{Plans: plans, Gaps: gaps}) {
		t.Errorf("got %+v, %v", got, err)
	}
}

// expectTalk expects just these plans for Talk, with no gap and no error.
func expectTalk(t *testing.T, campus makeroom.Campus, options makeroom.Options, want ...string) {
	t.Helper()
	got, err := makeroom.FindPlans(context.Background(), campus, talk, options)
	if err != nil || len(got.Gaps) > 0 || !slices.Equal(described(got.Plans), want) {
		t.Errorf("got %q, %v, %v, want %q", described(got.Plans), got.Gaps, err, want)
	}
}

// expectTalks is like expectTalk, for the series.
func expectTalks(t *testing.T, campus makeroom.Campus, options makeroom.Options, want ...string) {
	t.Helper()
	got, err := makeroom.FindSeriesPlans(context.Background(), campus, talks, options)
	if err != nil || len(got.Gaps) > 0 || !slices.Equal(described(got.Plans), want) {
		t.Errorf("got %q, %v, %v, want %q", described(got.Plans), got.Gaps, err, want)
	}
}

// expectSeries expects just this result, with each plan's moves put in order of ID.
func expectSeries(t *testing.T, campus makeroom.Campus, dates []makeroom.Meeting, want makeroom.SeriesResult, changes ...func(*makeroom.Options)) {
	t.Helper()
	options := makeroom.DefaultOptions()
	for _, change := range changes {
		change(&options)
	}
	var wantErr error
	if len(want.Plans) == 0 && len(want.Gaps) > 0 {
		wantErr = makeroom.ErrInconclusive
	}

	got, err := makeroom.FindSeriesPlans(context.Background(), campus, dates, options)
	for _, plan := range got.Plans {
		slices.SortFunc(plan.Moves, func(a, b makeroom.Move) int { return strings.Compare(a.Meeting.ID, b.Meeting.ID) })
	}
	if !errors.Is(err, wantErr) || !reflect.DeepEqual(got, want) {
		t.Errorf("got %+v, %v\nwant %+v", got, err, want)
	}
}

// expectAllDay expects different plans with no gap, each given as its room and rank, as in "nA 9000".
func expectAllDay(t *testing.T, campus makeroom.Campus, options makeroom.Options, want ...string) []makeroom.Plan {
	t.Helper()
	result, err := makeroom.FindPlans(context.Background(), campus, allDay, options)
	var got []string
	different := map[string]bool{}
	for _, plan := range result.Plans {
		got = append(got, fmt.Sprint(plan.Room.ID, " ", rankOf(plan)))
		moves := slices.SortedFunc(slices.Values(plan.Moves), func(a, b makeroom.Move) int { return strings.Compare(a.Meeting.ID, b.Meeting.ID) })
		different[fmt.Sprint(plan.Room, moves)] = true
	}
	if err != nil || len(result.Gaps) > 0 || !slices.Equal(got, want) || len(different) != len(got) {
		t.Errorf("got %v, %v, %v, want %v", got, result.Gaps, err, want)
	}
	return result.Plans
}

// dateByDate searches for each date alone. It returns the sum of their ranks, and those with no plan.
func dateByDate(t *testing.T, campus makeroom.Campus, room makeroom.Room, dates []makeroom.Meeting) (rank int, lost []makeroom.Meeting) {
	options := makeroom.DefaultOptions()
	options.MaxPlans = 1
	for _, date := range dates {
		result, err := makeroom.FindPlans(context.Background(), onlyIn{campus, room}, date, options)
		switch {
		case err != nil || len(result.Gaps) > 0:
			t.Fatalf("got %+v, %v", result, err)
		case len(result.Plans) == 0:
			lost = append(lost, date)
		default:
			rank += rankOf(result.Plans[0])
		}
	}
	return rank, lost
}

// askAlone returns one date's best plan in one room, if any, and whether that took few steps.
func askAlone(campus makeroom.Campus, room makeroom.Room, date makeroom.Meeting, depth int) (best []makeroom.Plan, isEasy bool) {
	options := makeroom.Options{MaxDepth: depth, MaxPlans: 1, MaxSteps: 1_000_000}
	result, _ := makeroom.FindPlans(context.Background(), onlyIn{campus, room}, date, options)
	return result.Plans, len(result.Gaps) == 0
}

// troubleDateByDate returns the trouble, and whether each room and date was easy to settle alone.
func troubleDateByDate(campus makeroom.Campus, dates []makeroom.Meeting, depth int) (all []makeroom.Trouble, isEasy bool) {
	rooms, _ := campus.SuitableRooms(context.Background(), dates[0])
	slices.SortFunc(rooms, func(a, b makeroom.Room) int { return strings.Compare(a.ID, b.ID) })
	for _, room := range rooms {
		listed := makeroom.Trouble{Room: room}
		for _, date := range dates {
			best, isEasy := askAlone(campus, room, date, depth)
			if !isEasy {
				return nil, false
			}
			if len(best) == 0 {
				listed.Dates = append(listed.Dates, date)
			}
		}
		all = append(all, listed)
	}
	return all, true
}
