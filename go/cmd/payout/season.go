package main

import (
	"bufio"
	"errors"
	"fmt"
	"io"
	"math/big"
	"strings"

	"typhoon"
)

func runSeason(out io.Writer, termsFile, seasonFile, membersFile string) error {
	terms, err := load(termsFile, readTerms)
	if err != nil {
		return err
	}
	season, err := load(seasonFile, typhoon.ParseSeason)
	if err != nil {
		return err
	}
	members, err := load(membersFile, readMembers)
	if err != nil {
		return err
	}

	buffer := bufio.NewWriter(out)
	var refusals []error
	var pesos big.Rat // Each member's total fits in a Money, but their sum needn't.
	for _, m := range members {
		statement, err := terms.Statement(season, m.Cover)
		if err != nil {
			refusals = append(refusals, fmt.Errorf("%s: %w", m.Name, err))
			continue
		}
		for _, entry := range statement.Entries {
			if entry.Refusal != nil {
				refusals = append(refusals, fmt.Errorf("%s: event %s: %w", m.Name, entry.Event, entry.Refusal))
			}
		}
		printStatement(buffer, m, statement)
		pesos.Add(&pesos, big.NewRat(int64(statement.Total), int64(typhoon.Peso)))
	}
	fmt.Fprintf(buffer, "Total to send: PHP %s\n", pesos.FloatString(2))
	return errors.Join(errors.Join(refusals...), buffer.Flush())
}

func printStatement(out io.Writer, m member, s typhoon.Statement) {
	var details strings.Builder
	if s.Undecided > 0 {
		fmt.Fprintf(&details, "Up to %v more depends on missing rainfall\n", s.Undecided)
	}
	for _, entry := range s.Entries {
		title := fmt.Sprintf("%s, %v", entry.Event, entry.Days)
		if entry.Refusal != nil {
			fmt.Fprintf(&details, "%s: refused: %v\n", title, entry.Refusal)
		} else {
			printSettlement(&details, title, *entry.Settlement)
		}
	}
	printOverlooked(&details, s.Overlooked)
	for _, p := range s.Payments {
		fmt.Fprintf(&details, "Record %v for %s, %v\n", p.Amount, p.Event, p.Days)
	}

	fmt.Fprintf(out, "%s, %s: send %v (cover left %v)\n", m.Name, m.Cover.Market, s.Total, s.CoverLeft)
	for line := range strings.Lines(details.String()) {
		fmt.Fprint(out, "  ", line)
	}
}

func printOverlooked(out io.Writer, overlooked []typhoon.Overlooked) {
	if len(overlooked) > 0 {
		fmt.Fprintln(out, "Overlooked weather")
	}
	for _, o := range overlooked {
		title := o.Trigger
		if o.Days != nil {
			title += ", " + o.Days.String()
		}
		fmt.Fprintf(out, "  %s\n", title)
		printEvidence(out, &o.Tier, o.StormName, o.Storm, o.Rain)
	}
}
