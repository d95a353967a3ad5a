package typhoon

import (
	"cmp"
	"fmt"
	"time"
	"unicode/utf8"
)

// The library stops at an argument that's out of its range, but doesn't say which. These find it once
// a call has stopped, so they only word the refusal, and the library alone decides what's refused.

// blameEvent returns an error that names the first bad record, or nil if there is none.
func blameEvent(id string, days Days, track []Fix, rain []Reading) error {
	if problem := cmp.Or(nameProblem(id), days.problem()); problem != "" {
		return stopped("the event %q: %s", id, problem)
	}
	return cmp.Or(blameTrack(track), blameRain(rain))
}

// blameSeason does the same for a season.
func blameSeason(storms []Storm, rain []Reading, events []DeclaredEvent) error {
	for i, storm := range storms {
		if problem := nameProblem(storm.Name); problem != "" {
			return stopped("storms[%d]: %s", i, problem)
		}
		if err := blameTrack(storm.Track); err != nil {
			return stopped("storm %s: %v", storm.Name, err)
		}
	}
	if err := blameRain(rain); err != nil {
		return err
	}
	for i, event := range events {
		named := cmp.Or(convert(event.Storms, nameProblem)...)
		if problem := cmp.Or(nameProblem(event.ID), event.Days.problem(), named); problem != "" {
			return stopped("events[%d], the event %q: %s", i, event.ID, problem)
		}
	}
	return nil
}

func blameTrack(track []Fix) error {
	for i, fix := range track {
		if problem := fix.problem(); problem != "" {
			return stopped("track[%d], the fix at %s: %s", i, fix.At.Format(time.RFC3339), problem)
		}
	}
	return nil
}

func blameRain(rain []Reading) error {
	for i, reading := range rain {
		if problem := reading.problem(); problem != "" {
			return stopped("rain[%d], the reading of gauge %q for %v: %s", i, reading.Gauge, reading.Day, problem)
		}
	}
	return nil
}

// blameCover names the first bad record among a cover and its payments.
func blameCover(c Cover) error {
	if problem := cmp.Or(nameProblem(c.Market), c.Amount.problem(), c.Starts.problem()); problem != "" {
		return stopped("the cover in %q that starts on %v: %s", c.Market, c.Starts, problem)
	}
	for i, p := range c.Payments {
		if problem := cmp.Or(nameProblem(p.Event), p.Days.problem(), p.Amount.problem()); problem != "" {
			return stopped("payments[%d], the payment for %q (%v): %s", i, p.Event, p.Days, problem)
		}
	}
	return nil
}

func stopped(format string, values ...any) error {
	return &StoppedError{Reason: fmt.Sprintf(format, values...)}
}

// Each of the rest gives a bad value and what's allowed, or "" if nothing is wrong.

func (f Fix) problem() string {
	if year := f.At.UTC().Year(); year < 0 || year > 9999 {
		return "a time has to be in the years 0 to 9999, in UTC"
	}
	const edge = 10_000 * Kilometer
	return cmp.Or(
		rangeProblem("east", f.East, -edge, edge, Kilometer),
		rangeProblem("north", f.North, -edge, edge, Kilometer),
		rangeProblem("the wind", f.Wind, 0, 500*KPH, KPH),
	)
}

func (r Reading) problem() string {
	return cmp.Or(
		nameProblem(r.Gauge),
		r.Day.problem(),
		rangeProblem("the rain", r.Rain, 0, 5000*Millimeter, Millimeter),
	)
}

func rangeProblem[T ~int64](what string, value, low, high, unit T) string {
	if value < low || value > high {
		return fmt.Sprintf("%s is %v, and has to be %s to %v", what, value, shortDecimal(low, unit), high)
	}
	return ""
}

func (m Money) problem() string {
	if m < 0 {
		return fmt.Sprintf("the amount is %v, and can't be negative", m)
	}
	return ""
}

func (d Days) problem() string {
	if problem := cmp.Or(d.First.problem(), d.Last.problem()); problem != "" {
		return problem
	}
	if d.Last.midnight().Before(d.First.midnight()) {
		return fmt.Sprintf("the days are %v, and can't end before they start", d)
	}
	return ""
}

const allowedDate = "a date that exists, in the years 0 to 9999"

func (d Date) problem() string {
	// Go moves a date that doesn't exist to one that does.
	year, month, day := d.midnight().Date()
	if d != (Date{year, month, day}) || year < 0 || year > 9999 {
		return fmt.Sprintf("%v has to be %s", d, allowedDate)
	}
	return ""
}

func (d Date) midnight() time.Time {
	return time.Date(d.Year, d.Month, d.Day, 0, 0, 0, 0, PhilippineTime)
}

func nameProblem(name string) string {
	if !utf8.ValidString(name) {
		return fmt.Sprintf("%q isn't UTF-8", name)
	}
	return ""
}
