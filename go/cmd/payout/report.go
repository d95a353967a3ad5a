package main

import (
	"fmt"
	"io"
	"math/big"

	"typhoon"
)

// A report settles each member and prints the result. A cover that's refused doesn't hold up the others.

func reportEvent(out io.Writer, terms *typhoon.Terms, event *typhoon.Event, members []member) (refusals []error) {
	for _, m := range members {
		settlement, err := terms.Settle(event, m.Cover)
		if err != nil {
			refusals = append(refusals, m.refusal(err))
			continue
		}
		printSettlement(out, m.Name+", "+m.Cover.Market, settlement)
	}
	return refusals
}

func reportSeason(out io.Writer, terms *typhoon.Terms, season *typhoon.Season, members []member) (refusals []error) {
	var pesos big.Rat // Each member's total fits in a Money, but their sum needn't.
	for _, m := range members {
		statement, err := terms.Statement(season, m.Cover)
		if err != nil {
			refusals = append(refusals, m.refusal(err))
			continue
		}
		for _, entry := range statement.Entries {
			if entry.Refusal != nil {
				refusals = append(refusals, m.refusal(fmt.Errorf("event %s: %w", entry.Event, entry.Refusal)))
			}
		}
		printStatement(out, m, statement)
		pesos.Add(&pesos, big.NewRat(int64(statement.Total), int64(typhoon.Peso)))
	}
	printTotal(out, &pesos)
	return refusals
}

func (m member) refusal(err error) error { return fmt.Errorf("%s: %w", m.Name, err) }
