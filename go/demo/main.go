// The demo asks a small campus for a room when none is free, and carries out the best plan.
package main

import (
	"context"
	"fmt"
	"log"
	"time"

	"makeroom"
)

func meeting(id string, startHour, endHour int) makeroom.Meeting {
	at := func(hour int) time.Time { return time.Date(2027, time.March, 1, hour, 0, 0, 0, time.UTC) }
	return makeroom.Meeting{ID: id, Start: at(startHour), End: at(endHour)}
}

func newRoom(id, building string, seats int, meetings ...makeroom.Meeting) *room {
	return &room{Room: makeroom.Room{ID: id, Building: building}, seats: seats, meetings: meetings}
}

func sampleCampus() *service {
	exam := meeting("Exam", 9, 12)
	exam.Pinned = true
	annex := newRoom("Annex", "South", 120)
	annex.isOffline = true

	return &service{
		rooms: []*room{
			newRoom("Great Hall", "North", 200, exam),
			newRoom("Theater", "North", 120, meeting("Workshop", 9, 12)),
			newRoom("Studio", "North", 40, meeting("Tutorial", 9, 10), meeting("Interview", 11, 12)),
			newRoom("Office", "North", 8),
			newRoom("Lab", "South", 40),
			annex,
		},
		people: map[string]int{"Guest lecture": 100, "Exam": 150, "Workshop": 30, "Tutorial": 6, "Interview": 3},
	}
}

func main() {
	campus, lecture := sampleCampus(), meeting("Guest lecture", 10, 11)
	options := makeroom.DefaultOptions()
	options.MaxPlans = 3

	result, err := makeroom.FindPlans(context.Background(), campus, lecture, options)
	if err != nil {
		log.Fatal(err)
	}
	for _, gap := range result.Gaps {
		fmt.Println("Left out:", gap)
	}
	if len(result.Plans) == 0 {
		fmt.Println("No room can be freed.")
		return
	}

	for i, plan := range result.Plans {
		fmt.Printf("Plan %d: %s in %s, given versions %v\n", i+1, lecture.ID, plan.Room.ID, plan.Versions)
		for _, move := range plan.Moves {
			fmt.Printf("  move %s from %s to %s (%s)\n", move.Meeting.ID, move.From.ID, move.To.ID, move.To.Building)
		}
	}
	if err := campus.apply(lecture, result.Plans[0]); err != nil {
		log.Fatal(err)
	}
	fmt.Println("Booked with plan 1.")
}
