package typhoon

// #include "library.h"
import "C"

import (
	"runtime"
	"time"
)

// A Cover is one member's insurance for one season.
type Cover struct {
	Market string `json:"market"`
	Amount Money  `json:"amount"`
	// Starts is the day that the waiting periods count from.
	Starts Date `json:"starts"`
	// Payments has to list everything that this cover has paid, and a zero with each event's latest days.
	Payments []Payment `json:"payments"`
}

// A Payment is an earlier payout, with the id and the days of its event. An id with any payment above
// zero holds all the days that are listed under it, with zeros too, against every other event.
type Payment struct {
	Event  string `json:"event"`
	Days   Days   `json:"days"`
	Amount Money  `json:"amount"`
}

// A Settlement is what an event pays a member, and why.
type Settlement struct {
	Payout    Money     // What to send now.
	Earned    Money     // What the highest tier is worth, with any rounding, before payments and the cover limit it.
	Undecided Money     // The most that missing rainfall could add to the payout.
	CoverLeft Money     // What is left once the payout has been sent.
	Findings  []Finding // One for each trigger, in the order of the terms.
	Deciding  *Finding  // The finding with the highest tier, or nil if no tier was met.
}

// A Status says where a trigger stands.
type Status string

const (
	NotCovered Status = "not covered" // The event was outside the season, or before the wait ended.
	NotMet     Status = "not met"
	Met        Status = "met"
	Undecided  Status = "undecided" // Missing rainfall could still raise what the trigger pays.
)

// A Finding is the verdict on one trigger. Storm or Rain is the measurement that met its tier, or
// else the nearest that the weather came. Both are nil if there was nothing to measure.
type Finding struct {
	Trigger     string
	Status      Status
	Days        *Days  // The days of the event that counted, if any did.
	Tier        *Tier  // The highest tier that was met, if any was.
	StormName   string `json:",omitempty"` // In a statement, the storm that was measured.
	Storm       *Approach
	Rain        *RainTotal
	MissingDays []Date // The days that neither gauge has a reading for.
}

// A Tier is one `pay` line of the terms.
type Tier struct {
	Share Share
	Line  int
	Text  string
}

// An Approach is a storm as seen from a market, at one second between two of its fixes.
type Approach struct {
	At       time.Time
	Distance Distance
	Wind     Wind
	From, To Fix
}

// A RainTotal is the rain that was measured in a run of days. Days leaves out those that are missing.
type RainTotal struct {
	Total Rainfall
	Days  []DailyRain
}

// A DailyRain is a reading from a market's main gauge, or from its backup.
type DailyRain struct {
	Reading  Reading
	IsBackup bool
}

// A CoverError says that a cover's market isn't in the terms, or that its payments don't fit the
// cover, the season or the event.
type CoverError struct{ Message string }

func (e *CoverError) Error() string { return e.Message }

// Settle works out what an event pays on a cover. It remembers nothing, so add the payout to the
// cover's Payments before settling anything else for that member.
func (t *Terms) Settle(event *Event, cover Cover) (Settlement, error) {
	if t.handle == nil || event.handle == nil {
		panic("typhoon: Terms have to come from Compile, and an Event from NewEvent")
	}
	defer runtime.KeepAlive(t)
	defer runtime.KeepAlive(event)

	var result C.typhoon_SettlementOrCoverError
	return forValue(call[Settlement]{
		export: func(h *C.typhoon_Heap, l *loan) C.typhoon_TryStatus {
			return C.typhoon_try_settle(h, t.handle, event.handle, l.cover(cover), &result)
		},
		read: func() (Settlement, error) {
			if result.kind != C.typhoon_SettlementOrCoverError_ok {
				return Settlement{}, coverErrorFromC(member[C.typhoon_CoverError](&result.anon0))
			}
			return settlementFromC(member[C.typhoon_Settlement](&result.anon0)), nil
		},
		blame: func() error { return blameCover(cover) },
	})
}
