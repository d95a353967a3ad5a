// Package typhoon compiles weather-based insurance terms, and works out what an event or a whole
// season pays a member.
//
// The rules are in the Stet library, which this package only wraps. A Terms, an Event or a Season
// never changes, so any number of goroutines may share one, and none has to be closed.
package typhoon

// #include "library.h"
import "C"

import (
	"fmt"
	"unicode/utf8"
)

// A TermsError says why terms don't compile. Line is 0 if the problem isn't on any one line.
type TermsError struct {
	Line    int
	Message string
}

func (e *TermsError) Error() string {
	if e.Line == 0 {
		return e.Message
	}
	return fmt.Sprintf("line %d: %s", e.Line, e.Message)
}

// An EventError says that an event's records are incomplete, or contradict each other.
type EventError struct{ Message string }

func (e *EventError) Error() string { return e.Message }

// A StoppedError says that the library gave up on a call, usually because an argument was out of
// its range, such as a negative amount or a date that doesn't exist. Reason then gives the record,
// its value and what's allowed. Other calls aren't affected.
type StoppedError struct{ Reason string }

func (e *StoppedError) Error() string { return e.Reason }

// Terms are a season's compiled terms.
type Terms struct{ handle *C.typhoon_Terms }

// Compile reads terms from their text.
func Compile(text string) (*Terms, error) {
	if !utf8.ValidString(text) {
		return nil, &TermsError{Message: "the terms have to be saved as UTF-8"}
	}

	var result C.typhoon_TermsOrTermsError
	handle, err := forHandle(call[*C.typhoon_Terms]{
		export: func(h *C.typhoon_Heap, l *loan) C.typhoon_TryStatus {
			return C.typhoon_try_Terms_compile(h, l.str(text), &result)
		},
		read: func() (*C.typhoon_Terms, error) {
			if result.kind != C.typhoon_TermsOrTermsError_ok {
				return nil, termsErrorFromC(member[C.typhoon_TermsError](&result.anon0))
			}
			return member[C.typhoon_Terms](&result.anon0), nil
		},
		blame: func() error { return nil }, // Any UTF-8 is in range.
	})
	if err != nil {
		return nil, err
	}
	return &Terms{handle}, nil
}

// An Event is one spell of severe weather, for all the markets. It pays a member only once.
type Event struct{ handle *C.typhoon_Event }

// NewEvent checks and copies an event's records, which may be in any order. Weather outside days
// doesn't count. The track is empty if there was no storm. Fixes that follow each other in time may
// be 24 hours apart at most, and if they're over 150 km apart, the storm may move at 150 km/h at most.
func NewEvent(id string, days Days, track []Fix, rain []Reading) (*Event, error) {
	checked, err := trackToC(track)
	if err != nil {
		return nil, &EventError{Message: err.Error()}
	}

	var result C.typhoon_EventOrEventError
	handle, err := forHandle(call[*C.typhoon_Event]{
		export: func(h *C.typhoon_Heap, l *loan) C.typhoon_TryStatus {
			var fixes C.typhoon_FixSlice
			var readings C.typhoon_ReadingSlice
			fixes.data, fixes.size = lend(l, checked)
			readings.data, readings.size = lend(l, convert(rain, l.reading))
			period := days.toC()
			return C.typhoon_try_Event_new(h, l.str(id), &period, fixes, readings, &result)
		},
		read: func() (*C.typhoon_Event, error) {
			if result.kind != C.typhoon_EventOrEventError_ok {
				return nil, &EventError{Message: textFromC(member[C.typhoon_EventError](&result.anon0).message)}
			}
			return member[C.typhoon_Event](&result.anon0), nil
		},
		blame: func() error { return blameEvent(id, days, track, rain) },
	})
	if err != nil {
		return nil, err
	}
	return &Event{handle}, nil
}
