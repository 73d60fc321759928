// The demo asks a small campus for a room when none is free, and carries out the best plan. It does
// that for one meeting, and then for a weekly class. Last, it books a meeting that prefers a building.
package main

import (
	"context"
	"fmt"
	"log"
	"time"

	"makeroom"
)

func meeting(id string, startHour, endHour int) makeroom.Meeting {
	at := func(hour int) time.Time { return time.Date(2027, time.March, 1, hour, 0, 0, 0, time.UTC) }
	return makeroom.Meeting{ID: id, Start: at(startHour), End: at(endHour)}
}

// weekly returns a meeting and its repeats in the following weeks.
func weekly(first makeroom.Meeting, weeks int) (dates []makeroom.Meeting) {
	for week := range weeks {
		date := first
		date.Start, date.End = first.Start.AddDate(0, 0, 7*week), first.End.AddDate(0, 0, 7*week)
		dates = append(dates, date)
	}
	return dates
}

func newRoom(id, building string, seats int, meetings ...makeroom.Meeting) *room {
	return &room{Room: makeroom.Room{ID: id, Building: building}, seats: seats, meetings: meetings}
}

func sampleCampus() *service {
	exam := meeting("Exam", 9, 12)
	exam.Pinned = true
	annex := newRoom("Annex", "South", 120)
	annex.isOffline = true

	return &service{
		rooms: []*room{
			newRoom("Great Hall", "North", 200, append(weekly(meeting("Choir", 14, 16), 2), exam)...),
			newRoom("Theater", "North", 120, meeting("Workshop", 9, 12)),
			newRoom("Studio", "North", 40, meeting("Tutorial", 9, 10), meeting("Interview", 11, 12)),
			newRoom("Office", "North", 8),
			newRoom("Lab", "South", 40),
			annex,
		},
		people: map[string]int{
			"Guest lecture": 100, "Exam": 150, "Workshop": 30, "Tutorial": 6, "Interview": 3,
			"Choir": 35, "Biology": 160, "Study group": 12,
		},
	}
}

func main() {
	campus := sampleCampus()
	options := makeroom.DefaultOptions()
	options.MaxPlans = 3

	lecture := meeting("Guest lecture", 10, 11)
	result, err := makeroom.FindPlans(context.Background(), campus, lecture, options)
	if err != nil {
		log.Fatal(err)
	}
	bookBest(campus, result, lecture)

	fmt.Println()
	dates := weekly(meeting("Biology", 15, 17), 12)
	series, err := makeroom.FindSeriesPlans(context.Background(), campus, dates, options)
	if err != nil {
		log.Fatal(err)
	}
	bookBest(campus, series.Result, dates...)
	for _, trouble := range series.Trouble {
		for _, date := range trouble.Dates {
			fmt.Printf("  %s can't be had on %s\n", trouble.Room.ID, date.Start.Format("2 January"))
		}
	}

	fmt.Println()
	group := meeting("Study group", 13, 14)
	options.PreferredBuilding = "South"
	fmt.Printf("%s would like to be in %s.\n", group.ID, options.PreferredBuilding)
	result, err = makeroom.FindPlans(context.Background(), campus, group, options)
	if err != nil {
		log.Fatal(err)
	}
	bookBest(campus, result, group)
}

// bookBest prints what a search found, and carries out its best plan.
func bookBest(campus *service, result makeroom.Result, dates ...makeroom.Meeting) {
	for _, gap := range result.Gaps {
		fmt.Println("Left out:", gap)
	}
	if len(result.Plans) == 0 {
		fmt.Println("No room can be freed.")
		return
	}

	name := dates[0].ID
	if len(dates) > 1 {
		name = fmt.Sprintf("%d dates of %s", len(dates), name)
	}
	for i, plan := range result.Plans {
		fmt.Printf("Plan %d: %s in %s, given versions %v\n", i+1, name, plan.Room.ID, plan.Versions)
		for _, move := range plan.Moves {
			fmt.Printf("  move %s from %s to %s (%s)", move.Meeting.ID, move.From.ID, move.To.ID, move.To.Building)
			if len(dates) > 1 {
				fmt.Print(" on ", move.Meeting.Start.Format("2 January"))
			}
			fmt.Println()
		}
	}
	if err := campus.apply(result.Plans[0], dates...); err != nil {
		log.Fatal(err)
	}
	fmt.Println("Booked with plan 1.")
}
