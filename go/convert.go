package typhoon

// #include "library.h"
import "C"

import (
	"fmt"
	"time"
	"unsafe"
)

// These turn Go's values into the library's.

func (d Date) toC() C.typhoon_Date {
	return C.typhoon_Date{year: C.int64_t(d.Year), month: C.int64_t(d.Month), day: C.int64_t(d.Day)}
}

func (d Days) toC() C.typhoon_Days {
	return C.typhoon_Days{first: d.First.toC(), last: d.Last.toC()}
}

// trackToC is the only way that fixes reach the library. It refuses Go's zero time, which the library would
// take for a real one, in the year 1.
func trackToC(track []Fix) ([]C.typhoon_Fix, error) {
	fixes := make([]C.typhoon_Fix, len(track))
	for i, f := range track {
		if f.At.IsZero() {
			return nil, fmt.Errorf("track[%d] has no time", i)
		}
		fixes[i] = C.typhoon_Fix{
			at:     C.int64_t(f.At.Unix()),
			center: C.typhoon_Point{east: C.int64_t(f.East), north: C.int64_t(f.North)},
			wind:   C.int64_t(f.Wind),
		}
	}
	return fixes, nil
}

// A checkedStorm is a Storm whose track has been through trackToC.
type checkedStorm struct {
	name  string
	fixes []C.typhoon_Fix
}

func checkStorms(storms []Storm) ([]checkedStorm, error) {
	checked := make([]checkedStorm, len(storms))
	for i, storm := range storms {
		fixes, err := trackToC(storm.Track)
		if err != nil {
			return nil, fmt.Errorf("storm %s: %w", storm.Name, err)
		}
		checked[i] = checkedStorm{storm.Name, fixes}
	}
	return checked, nil
}

func (l *loan) reading(r Reading) C.typhoon_Reading {
	return C.typhoon_Reading{gauge: l.text(r.Gauge), day: r.Day.toC(), rain: C.int64_t(r.Rain)}
}

func (l *loan) storm(s checkedStorm) C.typhoon_NamedTrack {
	var fixes C.typhoon_FixList
	fixes.data, fixes.size = lend(l, s.fixes)
	return C.typhoon_NamedTrack{name: l.text(s.name), fixes: fixes}
}

func (l *loan) declaredEvent(e DeclaredEvent) C.typhoon_DeclaredEvent {
	var storms C.typhoon_TextList
	storms.data, storms.size = lend(l, convert(e.Storms, l.text))
	return C.typhoon_DeclaredEvent{id: l.text(e.ID), days: e.Days.toC(), storms: storms}
}

func (l *loan) payment(p Payment) C.typhoon_Payment {
	return C.typhoon_Payment{event: l.text(p.Event), days: p.Days.toC(), amount: C.int64_t(p.Amount)}
}

func (l *loan) cover(c Cover) *C.typhoon_Cover {
	var payments C.typhoon_PaymentList
	payments.data, payments.size = lend(l, convert(c.Payments, l.payment))
	return &C.typhoon_Cover{
		market:   l.text(c.Market),
		amount:   C.int64_t(c.Amount),
		starts:   c.Starts.toC(),
		payments: payments,
	}
}

// These copy the library's values into Go's memory.

// listFromC reads each item where it lies. An absent optional in one may hold any bits as a pointer,
// and Go's collector would kill the process if it found those in a copy.
func listFromC[From, To any](data *From, size C.size_t, one func(*From) To) []To {
	items, converted := unsafe.Slice(data, size), make([]To, size)
	for i := range items {
		converted[i] = one(&items[i])
	}
	return converted
}

func textFromC(t C.typhoon_Text) string {
	return string(unsafe.Slice((*byte)(unsafe.Pointer(t.data)), t.size))
}

func dateFromC(d *C.typhoon_Date) Date { return Date{int(d.year), time.Month(d.month), int(d.day)} }

func daysFromC(d C.typhoon_Days) *Days { return &Days{dateFromC(&d.first), dateFromC(&d.last)} }

func timeFromC(seconds C.int64_t) time.Time { return time.Unix(int64(seconds), 0).In(PhilippineTime) }

func fixFromC(f C.typhoon_Fix) Fix {
	return Fix{timeFromC(f.at), Distance(f.center.east), Distance(f.center.north), Wind(f.wind)}
}

func approachFromC(a *C.typhoon_Approach) *Approach {
	return &Approach{
		At:       timeFromC(a.at),
		Distance: Distance(a.distance),
		Wind:     Wind(a.wind),
		From:     fixFromC(a.leg.from),
		To:       fixFromC(a.leg.to),
	}
}

func dailyRainFromC(d *C.typhoon_DailyRain) DailyRain {
	reading := Reading{textFromC(d.reading.gauge), dateFromC(&d.reading.day), Rainfall(d.reading.rain)}
	return DailyRain{reading, bool(d.is_backup)}
}

func totalFromC(t *C.typhoon_Total) *RainTotal {
	return &RainTotal{Rainfall(t.rain), listFromC(t.days.data, t.days.size, dailyRainFromC)}
}

var statuses = [...]Status{
	C.typhoon_Status_not_covered: NotCovered,
	C.typhoon_Status_not_met:     NotMet,
	C.typhoon_Status_met:         Met,
	C.typhoon_Status_undecided:   Undecided,
}

func tierFromC(c C.typhoon_Clause) *Tier {
	return &Tier{Share(c.share), int(c.line), textFromC(c.text)}
}

func measurementFromC(m *C.typhoon_Measurement) (*Approach, *RainTotal) {
	if m.kind == C.typhoon_Measurement_storm {
		return approachFromC(member[C.typhoon_Approach](&m.anon0)), nil
	}
	return nil, totalFromC(member[C.typhoon_Total](&m.anon0))
}

func findingFromC(f *C.typhoon_Finding) Finding {
	finding := Finding{Trigger: textFromC(f.trigger), Status: statuses[f.status]}
	if f.days.is_some {
		finding.Days = daysFromC(f.days.value)
	}
	if f.outcome.tier.is_some {
		finding.Tier = tierFromC(f.outcome.tier.value)
	}
	if f.outcome.measurement.is_some {
		finding.Storm, finding.Rain = measurementFromC(&f.outcome.measurement.value)
	}
	if f.outcome.storm.is_some {
		finding.StormName = textFromC(f.outcome.storm.value)
	}
	if missing := f.outcome.missing_days; missing.size > 0 {
		finding.MissingDays = listFromC(missing.data, missing.size, dateFromC)
	}
	return finding
}

func settlementFromC(s *C.typhoon_Settlement) Settlement {
	settlement := Settlement{
		Payout:    Money(s.payout),
		Earned:    Money(s.earned),
		Undecided: Money(s.undecided),
		CoverLeft: Money(s.cover_left),
		Findings:  listFromC(s.findings.data, s.findings.size, findingFromC),
	}
	if s.deciding.is_some {
		settlement.Deciding = &settlement.Findings[s.deciding.value]
	}
	return settlement
}

func termsErrorFromC(e *C.typhoon_TermsError) *TermsError {
	problem := &TermsError{Message: textFromC(e.message)}
	if e.line.is_some {
		problem.Line = int(e.line.value)
	}
	return problem
}

func coverErrorFromC(e *C.typhoon_CoverError) *CoverError { return &CoverError{textFromC(e.message)} }

func entryFromC(e *C.typhoon_Entry) Entry {
	entry := Entry{Event: textFromC(e.event), Days: *daysFromC(e.days)}
	if e.verdict.kind == C.typhoon_Verdict_settled {
		settlement := settlementFromC(member[C.typhoon_Settlement](&e.verdict.anon0))
		entry.Settlement = &settlement
	} else {
		entry.Refusal = coverErrorFromC(member[C.typhoon_CoverError](&e.verdict.anon0))
	}
	return entry
}

func paymentFromC(p *C.typhoon_Payment) Payment {
	return Payment{textFromC(p.event), *daysFromC(p.days), Money(p.amount)}
}

func overlookedFromC(o *C.typhoon_Overlooked) Overlooked {
	overlooked := Overlooked{Trigger: textFromC(o.trigger), Tier: *tierFromC(o.tier)}
	overlooked.Storm, overlooked.Rain = measurementFromC(&o.measurement)
	if o.storm.is_some {
		overlooked.StormName = textFromC(o.storm.value)
	}
	if o.days.is_some {
		overlooked.Days = daysFromC(o.days.value)
	}
	return overlooked
}

func statementFromC(s *C.typhoon_Statement) Statement {
	return Statement{
		Entries:    listFromC(s.entries.data, s.entries.size, entryFromC),
		Total:      Money(s.total),
		CoverLeft:  Money(s.cover_left),
		Undecided:  Money(s.undecided),
		Payments:   listFromC(s.payments.data, s.payments.size, paymentFromC),
		Overlooked: listFromC(s.overlooked.data, s.overlooked.size, overlookedFromC),
	}
}
