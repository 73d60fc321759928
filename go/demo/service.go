package main

import (
	"context"
	"errors"
	"fmt"
	"slices"
	"strconv"
	"sync"
	"time"

	"makeroom"
)

// service is a small booking service that keeps its calendars in memory.
type service struct {
	rooms  []*room
	people map[string]int // How many are coming, by meeting ID.

	lock sync.Mutex // Guards each room's meetings and version.
}

type room struct {
	makeroom.Room
	seats     int
	isOffline bool
	meetings  []makeroom.Meeting
	version   int
}

var errStale = errors.New("a calendar has changed since the plan was made")

func (s *service) room(id string) *room {
	return s.rooms[slices.IndexFunc(s.rooms, func(r *room) bool { return r.ID == id })]
}

func (s *service) SuitableRooms(_ context.Context, meeting makeroom.Meeting) ([]makeroom.Room, error) {
	people, ok := s.people[meeting.ID]
	if !ok {
		return nil, fmt.Errorf("no head count for %q", meeting.ID)
	}

	var suitable []makeroom.Room
	for _, r := range s.rooms {
		if r.seats >= people {
			suitable = append(suitable, r.Room)
		}
	}
	return suitable, nil
}

func (s *service) Calendar(_ context.Context, id string, start, end time.Time) (makeroom.Calendar, error) {
	s.lock.Lock()
	defer s.lock.Unlock()

	r := s.room(id)
	if r.isOffline {
		return makeroom.Calendar{}, errors.New("its server isn't responding")
	}
	calendar := makeroom.Calendar{Version: strconv.Itoa(r.version)}
	for _, meeting := range r.meetings {
		if meeting.Start.Before(end) && start.Before(meeting.End) {
			calendar.Meetings = append(calendar.Meetings, meeting)
		}
	}
	return calendar, nil
}

// apply makes all of a plan's moves and books the meetings, or does nothing if the plan is stale.
func (s *service) apply(plan makeroom.Plan, meetings ...makeroom.Meeting) error {
	s.lock.Lock()
	defer s.lock.Unlock()

	for id, version := range plan.Versions {
		if strconv.Itoa(s.room(id).version) != version {
			return errStale
		}
	}

	for _, move := range plan.Moves {
		from := s.room(move.From.ID)
		from.meetings = slices.DeleteFunc(from.meetings, func(m makeroom.Meeting) bool {
			return m.ID == move.Meeting.ID && m.Start.Equal(move.Meeting.Start) && m.End.Equal(move.Meeting.End)
		})
		from.version++
	}
	for _, move := range plan.Moves {
		s.room(move.To.ID).add(move.Meeting)
	}
	for _, meeting := range meetings {
		s.room(plan.Room.ID).add(meeting)
	}
	return nil
}

func (r *room) add(meeting makeroom.Meeting) {
	r.meetings = append(r.meetings, meeting)
	r.version++
}
