package main

import (
	"fmt"
	"io"
	"math/big"
	"strings"
	"time"

	"typhoon"
)

func printSettlement(out io.Writer, title string, s typhoon.Settlement) {
	fmt.Fprintf(out, "%s: pay %v (earned %v, cover left %v)\n", title, s.Payout, s.Earned, s.CoverLeft)
	if s.Deciding != nil {
		fmt.Fprintf(out, "  Decided by %s\n", s.Deciding.Trigger)
	}
	if s.Undecided > 0 {
		fmt.Fprintf(out, "  Up to %v more depends on missing rainfall\n", s.Undecided)
	}
	for _, finding := range s.Findings {
		printFinding(out, finding)
	}
}

func printFinding(out io.Writer, f typhoon.Finding) {
	fmt.Fprintf(out, "  %s: %s\n", f.Trigger, f.Status)
	printEvidence(out, f.Tier, f.StormName, f.Storm, f.Rain)
	for _, day := range f.MissingDays {
		fmt.Fprintf(out, "    no reading for %v\n", day)
	}
}

func printEvidence(out io.Writer, tier *typhoon.Tier, stormName string, storm *typhoon.Approach, rain *typhoon.RainTotal) {
	if tier != nil {
		fmt.Fprintf(out, "    line %d: %s\n", tier.Line, tier.Text)
	}
	if stormName != "" {
		fmt.Fprintf(out, "    storm %s\n", stormName)
	}
	if storm != nil {
		fmt.Fprintf(out, "    %v away with winds of %v, at %s\n",
			storm.Distance, storm.Wind, storm.At.Format(time.DateTime))
	}
	if rain != nil {
		fmt.Fprintf(out, "    %v in all\n", rain.Total)
		for _, day := range rain.Days {
			gauge := day.Reading.Gauge
			if day.IsBackup {
				gauge += " (backup)"
			}
			fmt.Fprintf(out, "      %v: %v at %s\n", day.Reading.Day, day.Reading.Rain, gauge)
		}
	}
}

func printStatement(out io.Writer, m member, s typhoon.Statement) {
	var details strings.Builder
	if s.Undecided > 0 {
		fmt.Fprintf(&details, "Up to %v more depends on missing rainfall\n", s.Undecided)
	}
	for _, entry := range s.Entries {
		title := fmt.Sprintf("%s, %v", entry.Event, entry.Days)
		if entry.Refusal != nil {
			fmt.Fprintf(&details, "%s: refused: %v\n", title, entry.Refusal)
		} else {
			printSettlement(&details, title, *entry.Settlement)
		}
	}
	printOverlooked(&details, s.Overlooked)
	for _, p := range s.Payments {
		fmt.Fprintf(&details, "Record %v for %s, %v\n", p.Amount, p.Event, p.Days)
	}

	fmt.Fprintf(out, "%s, %s: send %v (cover left %v)\n", m.Name, m.Cover.Market, s.Total, s.CoverLeft)
	for line := range strings.Lines(details.String()) {
		fmt.Fprint(out, "  ", line)
	}
}

func printOverlooked(out io.Writer, overlooked []typhoon.Overlooked) {
	if len(overlooked) > 0 {
		fmt.Fprintln(out, "Overlooked weather")
	}
	for _, o := range overlooked {
		title := o.Trigger
		if o.Days != nil {
			title += ", " + o.Days.String()
		}
		fmt.Fprintf(out, "  %s\n", title)
		printEvidence(out, &o.Tier, o.StormName, o.Storm, o.Rain)
	}
}

func printTotal(out io.Writer, pesos *big.Rat) {
	fmt.Fprintf(out, "Total to send: PHP %s\n", pesos.FloatString(2))
}
