package makeroom_test

import (
	"context"
	"slices"
	"testing"
	"time"

	"makeroom"
)

// A search mustn't run out of steps if asking it another way gets the answer quickly.

// newLongTerm is newTerm with dates of so many hours.
func newLongTerm(seed, weeks, roomCount, busyPercent, hours int) (*largeCampus, []makeroom.Meeting) {
	campus, dates := newTerm(seed, weeks, roomCount, busyPercent)
	for at := range dates {
		dates[at].End = dates[at].Start.Add(time.Duration(hours) * time.Hour)
	}
	return campus, dates
}

func (c *largeCampus) closeFor(date makeroom.Meeting) {
	for id := range c.meetings {
		c.meetings[id] = append(c.meetings[id], pin(date))
	}
}

func TestTroubleIsListedForLongDatesAndDeepChains(t *testing.T) {
	for _, each := range []struct{ seed, hours, depth, want int }{{1, 8, 3, 75}, {1, 2, 5, 39}, {2, 2, 5, 38}, {3, 2, 5, 33}} {
		campus, dates := newLongTerm(each.seed, 12, 60, 85, each.hours)
		campus.closeFor(dates[7])
		options := makeroom.DefaultOptions()
		options.MaxDepth = each.depth
		result, err := makeroom.FindSeriesPlans(context.Background(), campus, dates, options)

		count := 0
		for _, listed := range result.Trouble {
			count += len(listed.Dates)
			if !slices.Contains(listed.Dates, dates[7]) {
				t.Errorf("%+v: got %+v", each, listed)
			}
		}
		if err != nil || len(result.Plans) > 0 || len(result.Trouble) != 20 || count != each.want {
			t.Errorf("%+v: got %d rooms and %d dates, %v", each, len(result.Trouble), count, err)
		}
	}
}
