package makeroom

// #include "library.h"
import "C"

import (
	"context"
	"runtime"
	"runtime/cgo"
	"slices"
	"time"
	"unicode/utf8"
)

// search is the Go side of one call of FindPlans or FindSeriesPlans.
type search struct {
	ctx      context.Context
	campus   Campus
	location *time.Location

	// The library only learns that a question had no answer. These keep why, for the gaps.
	calendarErrors    map[string]error
	suitabilityErrors map[Meeting]error

	// A callback's panic, which waits here until the library has returned.
	panicked any

	// Holds the latest answer in place, until the library has copied it.
	answerPins runtime.Pinner
}

func newSearch(ctx context.Context, campus Campus, location *time.Location) *search {
	return &search{
		ctx:               ctx,
		campus:            campus,
		location:          location,
		calendarErrors:    map[string]error{},
		suitabilityErrors: map[Meeting]error{},
	}
}

func searchOf(caller C.uint64_t) *search { return cgo.Handle(caller).Value().(*search) }

// holdPanic keeps a panic from unwinding through the library. The callback then gives no answer.
func (s *search) holdPanic() {
	if value := recover(); value != nil {
		s.panicked = value
	}
}

//export makeroomSuitableRooms
func makeroomSuitableRooms(caller C.uint64_t, asked C.makeroom_Meeting) (answer C.makeroom_RoomListOrNone) {
	s := searchOf(caller)
	defer s.holdPanic()
	s.answerPins.Unpin()

	meeting := s.goMeeting(asked)
	rooms, err := s.campus.SuitableRooms(s.ctx, meeting)
	if err == nil && slices.ContainsFunc(rooms, Room.hasInvalidText) {
		err = ErrMalformed
	}
	if err != nil {
		s.suitabilityErrors[meeting] = err
		return answer
	}
	return C.makeroom_RoomListOrNone{is_some: true, value: cRooms(&s.answerPins, rooms)}
}

//export makeroomCalendar
func makeroomCalendar(caller C.uint64_t, asked C.makeroom_Str, window C.makeroom_Span) (answer C.makeroom_CalendarOrNone) {
	s := searchOf(caller)
	defer s.holdPanic()
	s.answerPins.Unpin()

	room := goString(asked.data, asked.size)
	calendar, err := s.campus.Calendar(s.ctx, room, s.goTime(window.start), s.goTime(window.end))
	if err != nil {
		s.calendarErrors[room] = err
		return answer
	}
	if calendar.hasInvalidText() {
		return C.makeroom_CalendarOrNone{is_some: true, value: C.makeroom_Calendar{is_garbled: true}}
	}
	return C.makeroom_CalendarOrNone{is_some: true, value: cCalendar(&s.answerPins, calendar)}
}

//export makeroomIsCanceled
func makeroomIsCanceled(caller C.uint64_t) C.bool {
	s := searchOf(caller)
	return s.panicked != nil || s.ctx.Err() != nil
}

// The library would stop the whole search at a string that isn't UTF-8, so it's refused here.
func (r Room) hasInvalidText() bool { return !utf8.ValidString(r.ID) || !utf8.ValidString(r.Building) }

func (m Meeting) hasInvalidText() bool { return !utf8.ValidString(m.ID) }

func (c Calendar) hasInvalidText() bool {
	return !utf8.ValidString(c.Version) || slices.ContainsFunc(c.Meetings, Meeting.hasInvalidText)
}
