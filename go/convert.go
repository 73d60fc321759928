package makeroom

// #include "library.h"
import "C"

import (
	"fmt"
	"math/bits"
	"runtime"
	"time"
	"unsafe"
)

// The library counts nanoseconds in 128 signed bits, and math/bits is unsigned. So the seconds are
// shifted up by 2^63 for the arithmetic, which shifts the high word by 2^63 * 10^9 / 2^64.
const (
	nanosPerSecond = 1_000_000_000
	secondsShift   = 1 << 63
	highWordShift  = nanosPerSecond / 2
)

// The count starts at Go's zero time, as Go's own does. One from 1970 would wrap around at another
// place, and so would put some times in a different order than the service does.
var epoch = time.Time{}.Unix()

func cTime(t time.Time) C.makeroom_I128 {
	high, low := bits.Mul64(uint64(t.Unix()-epoch)+secondsShift, nanosPerSecond)
	low, carry := bits.Add64(low, uint64(t.Nanosecond()), 0)
	return C.makeroom_I128{low: C.uint64_t(low), high: C.uint64_t(high + carry - highWordShift)}
}

func (s *search) goTime(t C.makeroom_I128) time.Time {
	seconds, nanos := bits.Div64(uint64(t.high)+highWordShift, uint64(t.low), nanosPerSecond)
	return time.Unix(int64(seconds-secondsShift)+epoch, int64(nanos)).In(s.location)
}

// The values that go to the library point at Go's memory, which pins keeps in place.

func cText(pins *runtime.Pinner, text string) C.makeroom_Text {
	if text == "" {
		return C.makeroom_Text{}
	}
	data := unsafe.StringData(text)
	pins.Pin(data)
	return C.makeroom_Text{data: (*C.char)(unsafe.Pointer(data)), size: C.size_t(len(text))}
}

func cItems[From, To any](pins *runtime.Pinner, items []From, convert func(*runtime.Pinner, From) To) *To {
	if len(items) == 0 {
		return nil
	}
	converted := make([]To, len(items))
	for i, item := range items {
		converted[i] = convert(pins, item)
	}
	pins.Pin(&converted[0])
	return &converted[0]
}

func cMeeting(pins *runtime.Pinner, meeting Meeting) C.makeroom_Meeting {
	return C.makeroom_Meeting{
		id:        cText(pins, meeting.ID),
		span:      C.makeroom_Span{start: cTime(meeting.Start), end: cTime(meeting.End)},
		is_pinned: C.bool(meeting.Pinned),
	}
}

func cRoom(pins *runtime.Pinner, room Room) C.makeroom_Room {
	return C.makeroom_Room{id: cText(pins, room.ID), building: cText(pins, room.Building)}
}

func cRooms(pins *runtime.Pinner, rooms []Room) C.makeroom_RoomList {
	return C.makeroom_RoomList{data: cItems(pins, rooms, cRoom), size: C.size_t(len(rooms))}
}

func cCalendar(pins *runtime.Pinner, calendar Calendar) C.makeroom_Calendar {
	meetings := C.makeroom_MeetingList{
		data: cItems(pins, calendar.Meetings, cMeeting),
		size: C.size_t(len(calendar.Meetings)),
	}
	return C.makeroom_Calendar{version: cText(pins, calendar.Version), meetings: meetings}
}

// The values that come from the library are copied, since its heap is freed when the call ends.

func goString(data *C.char, size C.size_t) string {
	return string(unsafe.Slice((*byte)(unsafe.Pointer(data)), size))
}

func goText(text C.makeroom_Text) string { return goString(text.data, text.size) }

func goRoom(room C.makeroom_Room) Room {
	return Room{ID: goText(room.id), Building: goText(room.building)}
}

func (s *search) goMeeting(meeting C.makeroom_Meeting) Meeting {
	return Meeting{
		ID:     goText(meeting.id),
		Start:  s.goTime(meeting.span.start),
		End:    s.goTime(meeting.span.end),
		Pinned: bool(meeting.is_pinned),
	}
}

func (s *search) goPlan(found C.makeroom_Plan) Plan {
	plan := Plan{Room: goRoom(found.room), Versions: map[string]string{}}
	for _, move := range unsafe.Slice(found.moves.data, found.moves.size) {
		plan.Moves = append(plan.Moves, Move{s.goMeeting(move.meeting), goRoom(move.from), goRoom(move.to)})
	}
	for _, named := range unsafe.Slice(found.versions.data, found.versions.size) {
		plan.Versions[goText(named.room)] = goText(named.version)
	}
	return plan
}

func (s *search) goGap(gap *C.makeroom_Gap) error {
	payload := unsafe.Pointer(&gap.anon0)
	room := func() string { return goText(*(*C.makeroom_Text)(payload)) }
	switch gap.kind {
	case C.makeroom_Gap_unreadable_calendar:
		return &CalendarError{room(), s.calendarErrors[room()]}
	case C.makeroom_Gap_malformed_calendar:
		return &CalendarError{room(), ErrMalformed}
	case C.makeroom_Gap_changed_calendar:
		return &CalendarError{room(), ErrChanged}
	case C.makeroom_Gap_unknown_rooms:
		meeting := s.goMeeting(*(*C.makeroom_Meeting)(payload))
		return &SuitabilityError{meeting, s.suitabilityErrors[meeting]}
	case C.makeroom_Gap_out_of_steps:
		return ErrOutOfSteps
	default:
		panic(fmt.Sprintf("makeroom: unknown gap %d", gap.kind))
	}
}

func (s *search) goTrouble(listed C.makeroom_Trouble) Trouble {
	trouble := Trouble{Room: goRoom(listed.room)}
	for _, date := range unsafe.Slice(listed.dates.data, listed.dates.size) {
		trouble.Dates = append(trouble.Dates, s.goMeeting(date))
	}
	return trouble
}

func (s *search) goResult(outcome *C.makeroom_Outcome) SeriesResult {
	var result SeriesResult
	for _, listed := range unsafe.Slice(outcome.trouble.data, outcome.trouble.size) {
		result.Trouble = append(result.Trouble, s.goTrouble(listed))
	}
	for _, plan := range unsafe.Slice(outcome.plans.data, outcome.plans.size) {
		result.Plans = append(result.Plans, s.goPlan(plan))
	}
	gaps := unsafe.Slice(outcome.gaps.data, outcome.gaps.size)
	byRoom := map[string]*CalendarError{}
	for i := range gaps {
		gap := s.goGap(&gaps[i])

		// A room that had an error, and then proved malformed or changed, is still one gap.
		if later, ok := gap.(*CalendarError); ok {
			if earlier := byRoom[later.Room]; earlier != nil {
				earlier.Err = fmt.Errorf("%w, and then %w", earlier.Err, later.Err)
				continue
			}
			byRoom[later.Room] = later
		}
		result.Gaps = append(result.Gaps, gap)
	}
	return result
}
