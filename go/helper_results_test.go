// Ways to run a search, and to say what it should return.

package makeroom_test

import (
	"cmp"
	"context"
	"errors"
	"fmt"
	"reflect"
	"slices"
	"strings"
	"testing"
	"time"

	"makeroom"
)

// The searches that are given this long take a few seconds at most. Work that the steps don't count
// makes them take minutes.
const patience = 30 * time.Second

// option changes one of the default options.
type option func(*makeroom.Options)

func maxDepth(depth int) option { return func(o *makeroom.Options) { o.MaxDepth = depth } }
func maxPlans(count int) option { return func(o *makeroom.Options) { o.MaxPlans = count } }
func maxSteps(count int) option { return func(o *makeroom.Options) { o.MaxSteps = count } }

func preferring(building string) option {
	return func(o *makeroom.Options) { o.PreferredBuilding = building }
}

func defaultsWith(with ...option) makeroom.Options {
	options := makeroom.DefaultOptions()
	for _, change := range with {
		change(&options)
	}
	return options
}

// outcome is all that either kind of search returned.
type outcome struct {
	makeroom.SeriesResult
	err error
}

func ask(campus makeroom.Campus, request makeroom.Meeting, with ...option) outcome {
	result, err := makeroom.FindPlans(context.Background(), campus, request, defaultsWith(with...))
	return outcome{makeroom.SeriesResult{Result: result}, err}
}

func askSeries(campus makeroom.Campus, dates []makeroom.Meeting, with ...option) outcome {
	result, err := makeroom.FindSeriesPlans(context.Background(), campus, dates, defaultsWith(with...))
	return outcome{result, err}
}

// find asks for the new meeting of smallCampus.
func find(campus makeroom.Campus) (makeroom.Result, error) {
	got := ask(campus, meeting("new", 9, 10))
	return got.Result, got.err
}

// wanted is what a search should return. It comes from plans, describedAs, ranked or noPlan, which
// differ in how much they say of each plan.
type wanted struct {
	view    func([]makeroom.Plan) any
	plans   any // As view gives them.
	gaps    []error
	trouble []makeroom.Trouble
}

func plans(all ...makeroom.Plan) wanted {
	return wanted{view: func(got []makeroom.Plan) any { return got }, plans: all}
}

func describedAs(lines ...string) wanted {
	return wanted{view: func(got []makeroom.Plan) any { return described(got) }, plans: lines}
}

func ranked(ties ...[]roomRank) wanted {
	return wanted{view: func(got []makeroom.Plan) any { return roomRanks(got) }, plans: slices.Concat(ties...)}
}

func noPlan(all ...makeroom.Trouble) wanted {
	want := plans()
	want.trouble = all
	return want
}

func (w wanted) withGaps(gaps ...error) wanted {
	w.gaps = gaps
	return w
}

// expect expects just these plans, gaps and trouble, and no plan twice. It expects ErrInconclusive
// if there's a gap and no plan, and otherwise no error. It first puts each plan's moves in order of ID.
func expect(t *testing.T, got outcome, want wanted) {
	t.Helper()
	different := map[string]bool{}
	for _, plan := range got.Plans {
		slices.SortFunc(plan.Moves, func(a, b makeroom.Move) int { return strings.Compare(a.Meeting.ID, b.Meeting.ID) })
		different[fmt.Sprint(plan.Room, plan.Moves)] = true
	}
	if seen := want.view(got.Plans); !reflect.DeepEqual(seen, want.plans) || len(different) != len(got.Plans) {
		t.Errorf("got the plans %+v, of which %d differ\nwant %+v", seen, len(different), want.plans)
	}
	if !reflect.DeepEqual(got.Gaps, want.gaps) {
		t.Errorf("got the gaps %v, want %v", got.Gaps, want.gaps)
	}
	if !reflect.DeepEqual(got.Trouble, want.trouble) {
		t.Errorf("got the trouble %+v\nwant %+v", got.Trouble, want.trouble)
	}

	var wantErr error
	if len(got.Plans) == 0 && len(want.gaps) > 0 {
		wantErr = makeroom.ErrInconclusive
	}
	if !errors.Is(got.err, wantErr) {
		t.Errorf("got the error %v, want %v", got.err, wantErr)
	}
}

func move(moved makeroom.Meeting, from, to string) makeroom.Move {
	return makeroom.Move{Meeting: moved, From: room(from), To: room(to)}
}

// planFor returns a plan that frees a room with these moves.
func planFor(id string, moves ...makeroom.Move) makeroom.Plan {
	plan := makeroom.Plan{Room: room(id), Moves: moves, Versions: map[string]string{id: "v-" + id}}
	for _, each := range moves {
		plan.Versions[each.To.ID] = "v-" + each.To.ID
	}
	return plan
}

func gap(id string, cause error) error { return &makeroom.CalendarError{Room: id, Err: cause} }

func trouble(id string, dates ...makeroom.Meeting) makeroom.Trouble {
	return makeroom.Trouble{Room: room(id), Dates: dates}
}

// described gives each plan as its room and then its moves, as in "C Q>B".
func described(plans []makeroom.Plan) (lines []string) {
	for _, plan := range plans {
		line := plan.Room.ID
		for _, move := range plan.Moves {
			line += fmt.Sprintf(" %s>%s", move.Meeting.ID, move.To.ID)
		}
		lines = append(lines, line)
	}
	return lines
}

// rank is what orders plans if no building is preferred.
type rank struct{ moves, buildingChanges int }

func rankOf(plan makeroom.Plan) rank {
	r := rank{moves: len(plan.Moves)}
	for _, move := range plan.Moves {
		if move.From.Building != move.To.Building {
			r.buildingChanges++
		}
	}
	return r
}

func compareRanks(a, b rank) int {
	return cmp.Or(cmp.Compare(a.moves, b.moves), cmp.Compare(a.buildingChanges, b.buildingChanges))
}

type roomRank struct {
	room string
	rank
}

func roomRanks(all []makeroom.Plan) (ranks []roomRank) {
	for _, plan := range all {
		ranks = append(ranks, roomRank{plan.Room.ID, rankOf(plan)})
	}
	return ranks
}

// times stands for so many plans that tie, for one room.
func times(count int, room string, r rank) []roomRank {
	return slices.Repeat([]roomRank{{room, r}}, count)
}

// dateByDate works out what a series should get, by asking for each date alone in each room. That's
// right if no booking leaves its day. It returns the ranks of the rooms' best plans in order, or the
// trouble if there are none. It gives up, and isn't settled, if any of its searches has a gap.
func dateByDate(campus makeroom.Campus, dates []makeroom.Meeting, options makeroom.Options) (ranks []rank, all []makeroom.Trouble, isSettled bool) {
	options.MaxPlans = 1
	rooms, _ := campus.SuitableRooms(context.Background(), dates[0])
	slices.SortFunc(rooms, func(a, b makeroom.Room) int { return strings.Compare(a.ID, b.ID) })
	for _, room := range rooms {
		var sum rank
		var lost []makeroom.Meeting
		for _, date := range dates {
			result, err := makeroom.FindPlans(context.Background(), onlyIn{campus, room}, date, options)
			switch {
			case err != nil || len(result.Gaps) > 0:
				return nil, nil, false
			case len(result.Plans) == 0:
				lost = append(lost, date)
			default:
				best := rankOf(result.Plans[0])
				sum.moves += best.moves
				sum.buildingChanges += best.buildingChanges
			}
		}
		all = append(all, makeroom.Trouble{Room: room, Dates: lost})
		if len(lost) == 0 {
			ranks = append(ranks, sum)
		}
	}

	if len(ranks) == 0 {
		return nil, all, true
	}
	slices.SortFunc(ranks, compareRanks)
	return ranks, nil, true
}
