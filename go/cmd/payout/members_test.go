package main

import (
	"io"
	"strings"
	"testing"
)

const luz = `{"name": "Luz", "cover": {"market": "Tacloban", "amount": 10000, "starts": "2027-06-01", "payments": []}}`

// Each command, with its sample weather.
var commands = map[string]func(io.Writer, string, string, string) error{event: run, season: runSeason}

func TestAFaultyMemberRefusesTheWholeList(t *testing.T) {
	for _, slip := range []struct{ from, to, want string }{
		{"[]}},\n  {", "[]},", `member 1: "name" is repeated`},
		{luz, luz + ", " + luz, "member 2: Luz of Tacloban is already listed, as member 1"},
		{"\n]", ", " + strings.Replace(luz, "10000", "5", 1) + "]", "member 5: Luz of Tacloban is already listed, as member 1"},
		{`"name": "Cora", `, "", `member 3: "name" is missing`},
		{`"Cora"`, "null", `member 3: "name" is missing`},
		{`"Cora"`, `""`, "member 3: the name is blank"},
		{`"Cora"`, `" \t\u00a0"`, "member 3: the name is blank"},
		{`"Cora"`, `"Cora", "Cover": {}`, `member 3: "cover" is repeated`},
		{luz, `{"name": "Luz"}`, `member 1: "cover" is missing`},
		{luz, `{"name": "Luz", "cover": null}`, `member 1: "cover" is missing`},
		{luz, "null", `member 1: "name" is missing`},
	} {
		for weather, command := range commands {
			var out strings.Builder
			err := command(&out, terms, weather, changed(t, members, slip.from, slip.to))
			if err == nil || !strings.HasSuffix(err.Error(), "members.json: "+slip.want) || out.Len() > 0 {
				t.Errorf("want %q and no payout, got error %v and %d bytes", slip.want, err, out.Len())
			}
		}
	}
}

func TestMembersMayShareANameOrAMarket(t *testing.T) {
	for from, to := range map[string]string{`"Cora"`: `"Luz"`, `"Dodong"`: `"luz"`, `"Ben"`: `"Ben", "stall": 7`} {
		var out strings.Builder
		err := runSeason(&out, terms, season, changed(t, members, from, to))
		if err != nil || !strings.HasSuffix(out.String(), "Total to send: PHP 11875.13\n") {
			t.Errorf("with %s, got error %v, and:\n%s", to, err, &out)
		}
	}
}
