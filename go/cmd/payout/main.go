// Payout prints what an event or a whole season pays each member, and why. It stands in for the
// association's service, but sends no money and saves nothing.
package main

import (
	"bufio"
	"errors"
	"fmt"
	"io"
	"os"
	"time"

	"typhoon"
)

func main() {
	args, command := os.Args[1:], run
	if len(args) > 0 && args[0] == "-season" {
		args, command = args[1:], runSeason
	}
	if len(args) != 3 {
		fmt.Fprintln(os.Stderr, "usage: payout TERMS EVENT.json MEMBERS.json")
		fmt.Fprintln(os.Stderr, "       payout -season TERMS SEASON.json MEMBERS.json")
		os.Exit(2)
	}
	if err := command(os.Stdout, args[0], args[1], args[2]); err != nil {
		fmt.Fprintln(os.Stderr, err)
		os.Exit(1)
	}
}

func run(out io.Writer, termsFile, eventFile, membersFile string) error {
	terms, err := load(termsFile, readTerms)
	if err != nil {
		return err
	}
	event, err := load(eventFile, typhoon.ParseEvent)
	if err != nil {
		return err
	}
	members, err := load(membersFile, readMembers)
	if err != nil {
		return err
	}

	// The buffer keeps the first error in writing, and Flush returns it.
	buffer := bufio.NewWriter(out)

	// A cover that's refused doesn't hold up the others.
	var refusals []error
	for _, m := range members {
		settlement, err := terms.Settle(event, m.Cover)
		if err != nil {
			refusals = append(refusals, fmt.Errorf("%s: %w", m.Name, err))
			continue
		}
		printSettlement(buffer, m.Name+", "+m.Cover.Market, settlement)
	}
	return errors.Join(errors.Join(refusals...), buffer.Flush())
}

func load[T any](file string, read func([]byte) (T, error)) (value T, err error) {
	data, err := os.ReadFile(file)
	if err != nil {
		return value, err
	}
	if value, err = read(data); err != nil {
		return value, fmt.Errorf("%s: %w", file, err)
	}
	return value, nil
}

func readTerms(data []byte) (*typhoon.Terms, error) { return typhoon.Compile(string(data)) }

func printSettlement(out io.Writer, title string, s typhoon.Settlement) {
	fmt.Fprintf(out, "%s: pay %v (earned %v, cover left %v)\n", title, s.Payout, s.Earned, s.CoverLeft)
	if s.Deciding != nil {
		fmt.Fprintf(out, "  Decided by %s\n", s.Deciding.Trigger)
	}
	if s.Undecided > 0 {
		fmt.Fprintf(out, "  Up to %v more depends on missing rainfall\n", s.Undecided)
	}
	for _, finding := range s.Findings {
		printFinding(out, finding)
	}
}

func printFinding(out io.Writer, f typhoon.Finding) {
	fmt.Fprintf(out, "  %s: %s\n", f.Trigger, f.Status)
	printEvidence(out, f.Tier, f.StormName, f.Storm, f.Rain)
	for _, day := range f.MissingDays {
		fmt.Fprintf(out, "    no reading for %v\n", day)
	}
}

func printEvidence(out io.Writer, tier *typhoon.Tier, stormName string, storm *typhoon.Approach, rain *typhoon.RainTotal) {
	if tier != nil {
		fmt.Fprintf(out, "    line %d: %s\n", tier.Line, tier.Text)
	}
	if stormName != "" {
		fmt.Fprintf(out, "    storm %s\n", stormName)
	}
	if storm != nil {
		fmt.Fprintf(out, "    %v away with winds of %v, at %s\n",
			storm.Distance, storm.Wind, storm.At.Format(time.DateTime))
	}
	if rain != nil {
		fmt.Fprintf(out, "    %v in all\n", rain.Total)
		for _, day := range rain.Days {
			gauge := day.Reading.Gauge
			if day.IsBackup {
				gauge += " (backup)"
			}
			fmt.Fprintf(out, "      %v: %v at %s\n", day.Reading.Day, day.Reading.Rain, gauge)
		}
	}
}
