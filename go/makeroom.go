// Package makeroom finds a short chain of room changes that frees space for a new meeting.
package makeroom

// #cgo LDFLAGS: ${SRCDIR}/lib/libmakeroom.a
// #include <stdlib.h>
// #include "library.h"
import "C"

import (
	"context"
	_ "embed"
	"errors"
	"fmt"
	"runtime"
	"runtime/cgo"
	"unicode/utf8"
	"unsafe"
)

// Go's build cache ignores an archive in LDFLAGS. Embedding it makes a new one count as a change.
//
//go:embed lib/libmakeroom.a
var _ string

// DefaultOptions returns limits that suit a person who's waiting for an answer.
func DefaultOptions() Options {
	return Options{
		MaxDepth: C.makeroom_default_max_depth,
		MaxPlans: C.makeroom_default_max_plans,
		MaxSteps: C.makeroom_default_max_steps,
	}
}

// FindPlans returns the best ways to give a new meeting a room. It books nothing and moves nothing.
//
// No plans and no error means that there's no way within options.MaxDepth. If there might be one
// that the search couldn't see, the error is ErrInconclusive, and also wraps each of the gaps. If
// ctx ends first, the error is ctx's.
//
// Times in the callbacks and the plans are in meeting.Start's location. Any number of goroutines
// may search at once.
func FindPlans(ctx context.Context, campus Campus, meeting Meeting, options Options) (Result, error) {
	if options.MaxDepth < 0 || options.MaxPlans < 1 || options.MaxSteps < 1 {
		return Result{}, fmt.Errorf("%w: %+v is out of range", ErrInvalid, options)
	}
	if !utf8.ValidString(meeting.ID) {
		return Result{}, fmt.Errorf("%w: the meeting's ID isn't UTF-8", ErrInvalid)
	}

	s := newSearch(ctx, campus, meeting.Start.Location())
	result, err := s.run(meeting, options)
	switch {
	case s.panicked != nil:
		panic(s.panicked)
	case ctx.Err() != nil:
		// A callback that failed because of this would otherwise look like a gap.
		return Result{}, ctx.Err()
	case len(result.Plans) == 0 && len(result.Gaps) > 0:
		return result, fmt.Errorf("%w: %w", ErrInconclusive, errors.Join(result.Gaps...))
	}
	return result, err
}

func (s *search) run(meeting Meeting, options Options) (Result, error) {
	handle := cgo.NewHandle(s)
	defer handle.Delete()
	defer s.answerPins.Unpin()

	// The library points into its heap, so that can't be Go's memory. It owns the outcome too.
	heap := (*C.makeroom_Heap)(C.calloc(1, C.sizeof_makeroom_Heap))
	defer C.free(unsafe.Pointer(heap))
	defer C.makeroom_free_heap(heap)

	var pins runtime.Pinner
	defer pins.Unpin()
	request := cMeeting(&pins, meeting)
	limits := C.makeroom_Options{
		max_depth: C.int64_t(options.MaxDepth),
		max_plans: C.int64_t(options.MaxPlans),
		max_steps: C.int64_t(options.MaxSteps),
	}

	// The reason for a stop is kept by thread. The unlock isn't deferred, so that if a callback
	// calls runtime.Goexit, the thread ends and its half-finished call goes with it.
	runtime.LockOSThread()
	var answer C.makeroom_OutcomeOrProblem
	var err error
	if C.makeroom_try_find_plans(heap, C.uint64_t(handle), &request, &limits, &answer) != C.makeroom_RETURNED {
		err = fmt.Errorf("makeroom: the search stopped: %s", C.GoString(C.makeroom_stopped()))
	}
	runtime.UnlockOSThread()
	if err != nil {
		return Result{}, err
	}

	payload := unsafe.Pointer(&answer.anon0)
	if answer.kind == C.makeroom_OutcomeOrProblem_ok {
		return s.goResult((*C.makeroom_Outcome)(payload)), nil
	}
	switch problem := *(*C.makeroom_Problem)(payload); problem {
	case C.makeroom_Problem_empty_meeting:
		return Result{}, fmt.Errorf("%w: the meeting doesn't end after it starts", ErrInvalid)
	case C.makeroom_Problem_canceled:
		return Result{}, context.Canceled
	default:
		panic(fmt.Sprintf("makeroom: unknown problem %d", problem))
	}
}
