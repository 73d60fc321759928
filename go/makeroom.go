// Package makeroom finds a short chain of room changes that frees space for a new meeting.
package makeroom

// #cgo LDFLAGS: ${SRCDIR}/lib/libmakeroom.a
// #include <stdlib.h>
// #include "library.h"
import "C"

import (
	"context"
	"embed"
	"errors"
	"fmt"
	"runtime"
	"runtime/cgo"
	"slices"
	"time"
	"unicode/utf8"
	"unsafe"
)

// Go only knows that these files belong to the package if they're embedded. Otherwise its build
// cache would ignore a new build of the library, and `go mod vendor` would leave them out.
//
//go:embed lib
var _ embed.FS

// DefaultOptions returns limits that suit a person who's waiting for an answer.
func DefaultOptions() Options {
	return Options{
		MaxDepth: C.makeroom_default_max_depth,
		MaxPlans: C.makeroom_default_max_plans,
		MaxSteps: C.makeroom_default_max_steps,
	}
}

// FindPlans returns the best ways to give a new meeting a room. It books nothing and moves nothing.
//
// No plans and no error means that there's no way within options.MaxDepth. If there might be one
// that the search couldn't see, the error is ErrInconclusive, and also wraps each of the gaps. If
// ctx ends first, the error is ctx's.
//
// Times in the callbacks and the plans are in meeting.Start's location. Any number of goroutines
// may search at once.
func FindPlans(ctx context.Context, campus Campus, meeting Meeting, options Options) (Result, error) {
	result, err := newSearch(ctx, campus, meeting.Start.Location()).find(forMeeting, []Meeting{meeting}, options)
	return result.Result, err
}

// FindSeriesPlans returns the best rooms to give all the dates of a series, with the best plan for
// each. It books nothing and moves nothing. The dates may be in any order, and may not overlap.
//
// Its errors are those of FindPlans. With no plans and no error, the result's Trouble says which
// dates each room can't have. Times are in the location of the earliest date's Start.
func FindSeriesPlans(ctx context.Context, campus Campus, dates []Meeting, options Options) (SeriesResult, error) {
	location := time.UTC // With no dates, no time comes back.
	if len(dates) > 0 {
		location = slices.MinFunc(dates, func(a, b Meeting) int { return a.Start.Compare(b.Start) }).Start.Location()
	}
	return newSearch(ctx, campus, location).find(forSeries, dates, options)
}

// export calls one of the library's functions.
type export func(*C.makeroom_Heap, C.uint64_t, C.makeroom_MeetingSlice, *C.makeroom_Options, *C.makeroom_OutcomeOrProblem) bool

func forMeeting(heap *C.makeroom_Heap, caller C.uint64_t, requests C.makeroom_MeetingSlice, limits *C.makeroom_Options, answer *C.makeroom_OutcomeOrProblem) bool {
	return C.makeroom_try_find_plans(heap, caller, requests.data, limits, answer) == C.makeroom_RETURNED
}

func forSeries(heap *C.makeroom_Heap, caller C.uint64_t, requests C.makeroom_MeetingSlice, limits *C.makeroom_Options, answer *C.makeroom_OutcomeOrProblem) bool {
	return C.makeroom_try_find_series_plans(heap, caller, requests, limits, answer) == C.makeroom_RETURNED
}

func (s *search) find(call export, meetings []Meeting, options Options) (SeriesResult, error) {
	if options.MaxDepth < 0 || options.MaxPlans < 1 || options.MaxSteps < 1 {
		return SeriesResult{}, fmt.Errorf("%w: %+v is out of range", ErrInvalid, options)
	}
	if slices.ContainsFunc(meetings, Meeting.hasInvalidText) {
		return SeriesResult{}, fmt.Errorf("%w: the meeting's ID isn't UTF-8", ErrInvalid)
	}
	if !utf8.ValidString(options.PreferredBuilding) {
		return SeriesResult{}, fmt.Errorf("%w: the preferred building isn't UTF-8", ErrInvalid)
	}

	result, err := s.run(call, meetings, options)
	switch {
	case s.panicked != nil:
		panic(s.panicked)
	case s.ctx.Err() != nil:
		// A callback that failed because of this would otherwise look like a gap.
		return SeriesResult{}, s.ctx.Err()
	case len(result.Plans) == 0 && len(result.Gaps) > 0:
		return result, fmt.Errorf("%w: %w", ErrInconclusive, errors.Join(result.Gaps...))
	}
	return result, err
}

func (s *search) run(call export, meetings []Meeting, options Options) (SeriesResult, error) {
	handle := cgo.NewHandle(s)
	defer handle.Delete()
	defer s.answerPins.Unpin()

	// The library points into its heap, so that can't be Go's memory. It owns the outcome too.
	heap := (*C.makeroom_Heap)(C.calloc(1, C.sizeof_makeroom_Heap))
	defer C.free(unsafe.Pointer(heap))
	defer C.makeroom_free_heap(heap)

	var pins runtime.Pinner
	defer pins.Unpin()
	requests := C.makeroom_MeetingSlice{data: cItems(&pins, meetings, cMeeting), size: C.size_t(len(meetings))}
	limits := C.makeroom_Options{
		max_depth:          C.int64_t(options.MaxDepth),
		max_plans:          C.int64_t(options.MaxPlans),
		max_steps:          C.int64_t(options.MaxSteps),
		preferred_building: cText(&pins, options.PreferredBuilding),
	}

	// The reason for a stop is kept by thread. The unlock isn't deferred, so that if a callback
	// calls runtime.Goexit, the thread ends and its half-finished call goes with it.
	runtime.LockOSThread()
	var answer C.makeroom_OutcomeOrProblem
	var err error
	if !call(heap, C.uint64_t(handle), requests, &limits, &answer) {
		err = fmt.Errorf("makeroom: the search stopped: %s", C.GoString(C.makeroom_stopped()))
	}
	runtime.UnlockOSThread()
	if err != nil {
		return SeriesResult{}, err
	}

	payload := unsafe.Pointer(&answer.anon0)
	if answer.kind == C.makeroom_OutcomeOrProblem_ok {
		return s.goResult((*C.makeroom_Outcome)(payload)), nil
	}
	switch problem := *(*C.makeroom_Problem)(payload); problem {
	case C.makeroom_Problem_empty_meeting:
		return SeriesResult{}, fmt.Errorf("%w: the meeting doesn't end after it starts", ErrInvalid)
	case C.makeroom_Problem_no_dates:
		return SeriesResult{}, fmt.Errorf("%w: the series has no dates", ErrInvalid)
	case C.makeroom_Problem_overlapping_dates:
		return SeriesResult{}, fmt.Errorf("%w: two dates overlap", ErrInvalid)
	case C.makeroom_Problem_canceled:
		return SeriesResult{}, context.Canceled
	default:
		panic(fmt.Sprintf("makeroom: unknown problem %d", problem))
	}
}
