package typhoon

// #include "library.h"
import "C"

import "runtime"

// A Statement is what a whole season pays a member, and why.
type Statement struct {
	Entries    []Entry      // One for each event, in date order.
	Total      Money        // What to send now.
	CoverLeft  Money        // What is left once the total has been sent.
	Undecided  Money        // The events' undecided amounts, up to the cover that's left.
	Payments   []Payment    // What to record: one for each payout above zero.
	Overlooked []Overlooked // In the order of the triggers. It changes no amount.
}

// An Entry is one event of a statement. It has a Refusal in place of a Settlement if the cover's
// payments disagree with the event about its id or its days.
type Entry struct {
	Event      string
	Days       Days
	Settlement *Settlement
	Refusal    *CoverError
}

// Overlooked is weather that meets a higher tier than its events did, as they were drawn. It has
// either StormName and Storm, or Days and Rain.
type Overlooked struct {
	Trigger   string
	Tier      Tier // The highest tier that it meets.
	StormName string
	Storm     *Approach
	Days      *Days // The run's first and last days, which may have no reading.
	Rain      *RainTotal
}

// Statement settles all of a season's events on a cover. It remembers nothing, so add the statement's
// Payments to the cover's before settling anything else for that member.
func (t *Terms) Statement(season *Season, cover Cover) (Statement, error) {
	if t.handle == nil || season.handle == nil {
		panic("typhoon: Terms have to come from Compile, and a Season from NewSeason")
	}
	defer runtime.KeepAlive(t)
	defer runtime.KeepAlive(season)

	var result C.typhoon_StatementOrCoverError
	return forValue(call[Statement]{
		export: func(h *C.typhoon_Heap, l *loan) C.typhoon_TryStatus {
			return C.typhoon_try_Statement_new(h, t.handle, season.handle, l.cover(cover), &result)
		},
		read: func() (Statement, error) {
			if result.kind != C.typhoon_StatementOrCoverError_ok {
				return Statement{}, coverErrorFromC(member[C.typhoon_CoverError](&result.anon0))
			}
			return statementFromC(member[C.typhoon_Statement](&result.anon0)), nil
		},
		blame: func() error { return blameCover(cover) },
	})
}
