package makeroom_test

import (
	"context"
	"fmt"
	"math/rand"
	"slices"
	"strings"
	"testing"
	"time"

	"makeroom"
)

// In these tests, rooms that start with n are in one building, and those with s in another.

// eightHours returns allDay as a series of one-hour dates.
func eightHours() (dates []makeroom.Meeting) {
	for hour := 9; hour < 17; hour++ {
		dates = append(dates, meeting("new", hour, hour+1))
	}
	return dates
}

// fourSizes returns a campus on which each hour goes from A to a B, on to a C, and on to a D.
func fourSizes(count int) (campus *fakeCampus, b, c, d string) {
	campus = &fakeCampus{suitable: map[string]string{"new": "nA"}, meetings: bookings{}}
	b, c, d = numberedRooms("nB", count), numberedRooms("nC", count), numberedRooms("nD", 2*count)
	campus.fill("nA", "nA "+b)
	campus.fill(b, b+c)
	campus.fill(c, c+d)
	return campus, b, c, d
}

func TestEachHourStartsAChainOfThree(t *testing.T) {
	t.Parallel()
	for _, count := range []int{5, 10, 30} {
		campus, _, _, _ := fourSizes(count)
		expect(t, ask(campus, allDay), ranked(times(5, "nA", rank{moves: 24})))
		expect(t, ask(campus, allDay, maxDepth(2)), noPlan())
	}
}

func TestChainsAvoidARoomThatIsDown(t *testing.T) {
	t.Parallel()
	campus, _, _, _ := fourSizes(10)
	got := ask(spoilReads(campus, "nB1", isDown), allDay)
	expect(t, got, ranked(times(5, "nA", rank{moves: 24})).withGaps(gap("nB1", errDown)))
	for _, plan := range got.Plans {
		for _, move := range plan.Moves {
			if move.From.ID == "nB1" || move.To.ID == "nB1" {
				t.Errorf("got %+v", move)
			}
		}
	}
}

func TestOnePinnedHourIsTheTrouble(t *testing.T) {
	t.Parallel()
	campus, _, c, _ := fourSizes(10)
	for _, id := range strings.Fields(c) {
		campus.meetings[id][13-9].Pinned = true
	}
	expect(t, ask(campus, allDay), noPlan())
	expect(t, askSeries(campus, eightHours()), noPlan(trouble("nA", meeting("new", 13, 14))))
}

func TestHoursShareTheMoveOfOneLongMeeting(t *testing.T) {
	t.Parallel()
	campus, _, _, d := fourSizes(10)
	campus.fillFrom(0, 8*60, "nB10", d)
	got := ask(campus, allDay)
	expect(t, got, ranked(times(5, "nA", rank{moves: 9})))
	for _, plan := range got.Plans {
		for _, move := range plan.Moves {
			if route := move.From.ID + ">" + move.To.ID; route != "nA>nB10" && !strings.HasPrefix(route, "nB10>nD") {
				t.Errorf("got %+v", move)
			}
		}
	}
}

func TestAllDayMeetingWhateverShapeTheChainsHave(t *testing.T) {
	t.Parallel()
	for name, each := range map[string]struct {
		moves  int
		change func(campus *fakeCampus, b, c, d string)
	}{
		"a long meeting that's stuck":  {24, func(campus *fakeCampus, b, c, d string) { campus.fillFrom(0, 480, "nB1", "") }},
		"a long meeting that leads on": {17, func(campus *fakeCampus, b, c, d string) { campus.fillFrom(0, 480, "nB1", c) }},
		"a long meeting at the end":    {17, func(campus *fakeCampus, b, c, d string) { campus.fillFrom(0, 480, "nC1", d) }},
		"a room of two-hour meetings":  {20, func(campus *fakeCampus, b, c, d string) { campus.fillFrom(0, 120, "nC1", d) }},
		"meetings on the half hour":    {25, func(campus *fakeCampus, b, c, d string) { campus.fillFrom(-30, 60, b, b+c) }},
		"two rooms on the half hour":   {24, func(campus *fakeCampus, b, c, d string) { campus.fillFrom(-30, 60, "nB1 nB4", b+c) }},
		"meetings of a quarter hour":   {48, func(campus *fakeCampus, b, c, d string) { campus.fillFrom(0, 15, c, c+d) }},
		"one that's displaced, then all": {25, func(campus *fakeCampus, b, c, d string) {
			campus.fill("nZ", "nA "+b)
			campus.fillFrom(0, 480, "nA", "nZ")
		}},
	} {
		t.Run(name, func(t *testing.T) {
			campus, b, c, d := fourSizes(10)
			each.change(campus, b, c, d)
			expect(t, ask(campus, allDay, maxDepth(4)), ranked(times(5, "nA", rank{moves: each.moves})))
		})
	}
}

// newTimetable returns a campus of four sizes of room, of which only the largest are ever free.
// Its meetings last for an hour or half of one, and up to one in 20 runs on for a second hour.
func newTimetable(random *rand.Rand, buildings string) *fakeCampus {
	var sizes [4][]string
	for size, count := range []int{2, 8, 8, 6} {
		for i := range count {
			sizes[size] = append(sizes[size], fmt.Sprintf("%c%d-%d", buildings[random.Intn(len(buildings))], size, i))
		}
	}

	campus := &fakeCampus{suitable: map[string]string{"new": strings.Join(sizes[0], " ")}, meetings: bookings{}}
	halfPercent, longPercent := random.Intn(40), random.Intn(6)
	for size, rooms := range sizes {
		for _, id := range rooms {
			for start, end := 0, 0; start < 8*60; start = end {
				switch {
				case start%60 > 0 || random.Intn(100) < halfPercent:
					end = start + 30
				case random.Intn(100) < longPercent:
					end = start + 120
				default:
					end = start + 60
				}
				if size < 3 || random.Intn(100) < 30 {
					suits := slices.DeleteFunc(slices.Concat(sizes[size:min(size+2, 4)]...), func(string) bool { return random.Intn(100) < 35 })
					campus.bookMinutes(id, start, end, strings.Join(suits, " "))
				}
			}
		}
	}
	return campus
}

// expectSameAsHourByHour expects the same best rank from the day as one meeting, as a series of one
// date, and as a series of eight.
func expectSameAsHourByHour(t *testing.T, buildings string) {
	bestRank := func(result makeroom.Result) string {
		if len(result.Plans) == 0 {
			return fmt.Sprint("no plan ", result.Gaps)
		}
		return fmt.Sprintf("%+v %v", rankOf(result.Plans[0]), result.Gaps)
	}

	planCount := 0
	for seed := range 40 {
		campus := newTimetable(rand.New(rand.NewSource(int64(seed))), buildings)
		want, _ := makeroom.FindSeriesPlans(context.Background(), campus, eightHours(), makeroom.DefaultOptions())
		single, _ := makeroom.FindPlans(context.Background(), campus, allDay, makeroom.DefaultOptions())
		series, _ := makeroom.FindSeriesPlans(context.Background(), campus, []makeroom.Meeting{allDay}, makeroom.DefaultOptions())
		if len(want.Gaps) > 0 || bestRank(single) != bestRank(want.Result) || bestRank(series.Result) != bestRank(want.Result) {
			t.Errorf("seed %d: got %s and %s, want %s", seed, bestRank(single), bestRank(series.Result), bestRank(want.Result))
		}
		planCount += min(len(want.Plans), 1)
	}
	if planCount < 30 {
		t.Errorf("only %d campuses had a plan, so this shows little", planCount)
	}
}

func TestAllDayMeetingIsAsEasyAsItsHours(t *testing.T) {
	t.Parallel()
	expectSameAsHourByHour(t, "n")
}

// farEnd returns a campus on which each hour goes from A to a B, and on to D in another building.
func farEnd() *fakeCampus {
	campus := &fakeCampus{suitable: map[string]string{"new": "nA"}, meetings: bookings{}}
	b := numberedRooms("nB", 10)
	campus.fill("nA", "nA "+b)
	for _, id := range strings.Fields(b) {
		campus.fill(id, id+" sD")
	}
	return campus
}

func TestEveryChainEndsInAnotherBuilding(t *testing.T) {
	t.Parallel()
	expect(t, ask(farEnd(), allDay), ranked(times(5, "nA", rank{moves: 16, buildingChanges: 8})))
}

// nearAndFarEnd adds S to farEnd, from which each hour goes to T and on to D, all in one building.
func nearAndFarEnd() *fakeCampus {
	campus := farEnd()
	campus.fill("sS", "sS sT")
	campus.fill("sT", "sT sD")
	campus.suitable["new"] = "nA sS"
	return campus
}

func TestLaterRoomHasThePlanThatChangesNoBuilding(t *testing.T) {
	t.Parallel()
	campus := nearAndFarEnd()
	for _, building := range []string{"s", ""} {
		expect(t, ask(campus, allDay, preferring(building)),
			ranked(times(1, "sS", rank{moves: 16}), times(4, "nA", rank{moves: 16, buildingChanges: 8})))
	}
	expect(t, ask(campus, allDay, preferring("n")), ranked(times(5, "nA", rank{moves: 16, buildingChanges: 8})))
}

func TestOnePinnedHourRulesOutThePreferredBuilding(t *testing.T) {
	t.Parallel()
	campus := nearAndFarEnd()
	campus.meetings["sT"][12-9].Pinned = true
	best := rank{moves: 16, buildingChanges: 8}
	expect(t, ask(campus, allDay, preferring("s")), ranked(times(5, "nA", best)))
	expect(t, askSeries(campus, eightHours(), preferring("s")), ranked(times(1, "nA", best)))
}

func TestAllDayMeetingIsAsEasyToRankAsItsHours(t *testing.T) {
	t.Parallel()
	expectSameAsHourByHour(t, "ns")
}

// Only the last B leads to the last C, and only that leads to a room in the same building.
func TestOneChainOfThousandsStaysInTheBuilding(t *testing.T) {
	t.Parallel()
	campus, b, c, d := fourSizes(30)
	campus.fill(b, b+numberedRooms("nC", 29))
	campus.fill(c, c+numberedRooms("sD", 20))
	campus.fill("nB30", b+c)
	campus.fill("nC30", d)
	expect(t, ask(campus, allDay), ranked(times(5, "nA", rank{moves: 24})))
}

func TestTermOfAllDayMeetings(t *testing.T) {
	t.Parallel()
	campus, _, c, _ := fourSizes(10)
	campus.fill(c, c+numberedRooms("sD", 20))
	dates := campus.everyWeek(12)
	result, err := makeroom.FindSeriesPlans(context.Background(), campus, dates, makeroom.DefaultOptions())
	if err != nil || len(result.Gaps) > 0 || rankOf(result.Plans[0]) != (rank{moves: 12 * 24, buildingChanges: 12 * 8}) {
		t.Fatalf("got %d plans, %v, %v", len(result.Plans), result.Gaps, err)
	}

	// In the last hour of the last week, the Ds are taken.
	lastHour := pin(dates[11])
	lastHour.Start = lastHour.End.Add(-time.Hour)
	for _, id := range strings.Fields(numberedRooms("sD", 20)) {
		campus.meetings[id] = []makeroom.Meeting{lastHour}
	}
	expect(t, askSeries(campus, dates), noPlan(trouble("nA", dates[11])))
}
