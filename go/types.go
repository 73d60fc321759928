package makeroom

import (
	"context"
	"errors"
	"fmt"
	"time"
)

// Campus is what the booking service knows. A search calls it one question at a time, on the
// goroutine that started the search. All strings have to be UTF-8.
//
// The methods are called from C, so they mustn't use an iter.Pull iterator that was made outside the
// search. Go ends the process if they do.
type Campus interface {
	// SuitableRooms returns the rooms that suit a meeting, whether or not they're free.
	SuitableRooms(ctx context.Context, meeting Meeting) ([]Room, error)

	// Calendar returns at least the meetings in a room that overlap the time from start to end,
	// each with its own whole time, and the version that they were read at.
	Calendar(ctx context.Context, room string, start, end time.Time) (Calendar, error)
}

// Room is a room, whose ID is unique across the campus.
type Room struct{ ID, Building string }

// Meeting lasts from Start up to but not including End. No plan moves one that's Pinned.
type Meeting struct {
	ID         string
	Start, End time.Time
	Pinned     bool
}

// Calendar is a room's meetings. Version belongs to the room and not to the time that was asked
// about, and has to change whenever a meeting in the room is added, removed, retimed or pinned.
type Calendar struct {
	Version  string
	Meetings []Meeting
}

// Move takes a meeting to another room, at the same time.
type Move struct {
	Meeting  Meeting
	From, To Room
}

// Plan frees Room for the new meeting, or for every date of a series. Carry it out in one
// transaction, which first checks that each calendar in Versions still has that version. Meetings
// may trade rooms, so take them all out of their old rooms before putting any in a new one.
type Plan struct {
	Room     Room
	Moves    []Move
	Versions map[string]string // By room ID.
}

// Result is what a search found.
type Result struct {
	// Plans are in order of fewest moves. Among as many moves, those in Options.PreferredBuilding
	// come first, and then those with the fewest moves between buildings.
	Plans []Plan

	// Gaps are what the search couldn't find out, each a *CalendarError, a *SuitabilityError or
	// ErrOutOfSteps. The plans are safe regardless, but better ones may have been missed.
	Gaps []error
}

// SeriesResult is what a search for a series found. No two of its plans have the same room.
type SeriesResult struct {
	Result

	// Trouble has each room that suits at least one date, in order of ID. It's empty if there are
	// any plans or any gaps.
	Trouble []Trouble
}

// Trouble is a room that a series can't have.
type Trouble struct {
	Room Room

	// Dates are those that the room couldn't have even if asked for alone, in order of time. There
	// are none if the dates only fail together.
	Dates []Meeting
}

// Options limit a search, and say which plans it should favor. Start from DefaultOptions.
type Options struct {
	// MaxDepth is the longest chain of displacements. At 0 nothing moves, and at 1 meetings only
	// move to rooms that are free.
	MaxDepth int

	// MaxPlans is the most plans to return, and at least 1.
	MaxPlans int

	// MaxSteps is the most work to do in finding plans, and again in checking them. It's at least
	// 1. A step is one look at a room or a booking, and each plan costs a hundred for each meeting
	// that it gives a room. A search that needs more returns the best plans that it has found and
	// checked, which may be fewer than MaxPlans.
	MaxSteps int

	// PreferredBuilding is where the new meeting or the series would like to be, if it isn't empty.
	// It has to match a Room's Building exactly. Of plans with as many moves, those whose Room is
	// there come first. A meeting that has to move still prefers the building that it's in.
	PreferredBuilding string
}

var (
	// ErrInvalid means that the new meeting, the series or the options make no sense.
	ErrInvalid = errors.New("makeroom: invalid request")

	// ErrInconclusive means that no plan was found, but the search had gaps, so there may be one.
	ErrInconclusive = errors.New("makeroom: found no plan, but couldn't search everything")

	// ErrOutOfSteps is the gap that's left when a search stops at Options.MaxSteps.
	ErrOutOfSteps = errors.New("the search used up its MaxSteps")

	// ErrMalformed is the cause of a gap where an answer had a string that isn't UTF-8, or a
	// meeting that doesn't end after it starts.
	ErrMalformed = errors.New("the answer is malformed")

	// ErrChanged is the cause of a gap where a calendar changed between two reads.
	ErrChanged = errors.New("it changed during the search")
)

// CalendarError is a room whose calendar gave trouble. If it's malformed or has changed, the room is
// in no plan. If a read returned an error, plans may still use the times that other reads covered.
type CalendarError struct {
	Room string
	Err  error
}

func (e *CalendarError) Error() string { return fmt.Sprintf("calendar of %q: %v", e.Room, e.Err) }
func (e *CalendarError) Unwrap() error { return e.Err }

// SuitabilityError is a meeting that no plan could give a room to.
type SuitabilityError struct {
	Meeting Meeting
	Err     error
}

func (e *SuitabilityError) Error() string {
	return fmt.Sprintf("rooms for %q: %v", e.Meeting.ID, e.Err)
}
func (e *SuitabilityError) Unwrap() error { return e.Err }
