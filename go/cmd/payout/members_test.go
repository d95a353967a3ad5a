package main

import (
	"encoding/json"
	"regexp"
	"slices"
	"strings"
	"testing"
)

func TestAFaultyMemberRefusesTheWholeList(t *testing.T) {
	for _, slip := range []struct{ from, to, want string }{
		{"[]}},\n  {", "[]},", `member 1: "name" is repeated`},
		{luz, luz + ", " + luz, "member 2: Luz of Tacloban is already listed, as member 1"},
		{"\n]", ", " + strings.Replace(luz, "10000", "5", 1) + "]", "member 5: Luz of Tacloban is already listed, as member 1"},
		{`"name": "Cora", `, "", `member 3: "name" is missing`},
		{`"Cora"`, "null", `member 3: "name" is missing`},
		{`"Cora"`, `""`, "member 3: the name is blank"},
		{`"Cora"`, `" \t\u00a0"`, "member 3: the name is blank"},
		{`"Cora"`, `"Cora", "Cover": {}`, `member 3: "cover" is repeated`},
		{luz, `{"name": "Luz"}`, `member 1: "cover" is missing`},
		{luz, `{"name": "Luz", "cover": null}`, `member 1: "cover" is missing`},
		{luz, "null", `member 1: "name" is missing`},
	} {
		for weather, run := range commands {
			var out strings.Builder
			err := run(&out, terms, weather, changed(t, members, slip.from, slip.to))
			if err == nil || !strings.HasSuffix(err.Error(), "members.json: "+slip.want) || out.Len() > 0 {
				t.Errorf("want %q and no payout, got error %v and %d bytes", slip.want, err, out.Len())
			}
		}
	}
}

func TestMembersMayShareANameOrAMarket(t *testing.T) {
	for from, to := range map[string]string{`"Cora"`: `"Luz"`, `"Dodong"`: `"luz"`, `"Ben"`: `"Ben", "stall": 7`} {
		var out strings.Builder
		err := seasonCommand(&out, terms, season, changed(t, members, from, to))
		if err != nil || !strings.HasSuffix(out.String(), "Total to send: PHP 11875.13\n") {
			t.Errorf("with %s, got error %v, and:\n%s", to, err, &out)
		}
	}
}

func TestAnEmptyListPaysNobody(t *testing.T) {
	nobody := changed(t, members, contents(t, members), "[]")
	for weather, want := range map[string]string{event: "", season: "Total to send: PHP 0.00\n"} {
		var out strings.Builder
		if err := commands[weather](&out, terms, weather, nobody); err != nil || out.String() != want {
			t.Errorf("want %q, got error %v, and %q", want, err, &out)
		}
	}
}

// Any stretch of the list is cut out or repeated, as a slip in editing might.
func TestAnAcceptedListSettlesEachOfItsMembersOnce(t *testing.T) {
	text := contents(t, members)
	marks := regexp.MustCompile(`[][{},]`).FindAllStringIndex(text, -1)
	edges := slices.Compact(slices.Concat(marks...))
	heading := regexp.MustCompile(`(?m)^(\w*, \w+): (?:pay|send) `)
	for _, end := range edges {
		for _, start := range edges {
			for _, glue := range []string{"", ","} {
				edited := text[:end] + glue + text[start:]
				if !json.Valid([]byte(edited)) {
					continue
				}
				for weather, run := range commands {
					var out strings.Builder
					if run(&out, terms, weather, changed(t, members, text, edited)) != nil {
						continue
					}
					settled := map[string]bool{}
					for _, match := range heading.FindAllStringSubmatch(out.String(), -1) {
						settled[match[1]] = true
					}
					if len(settled) != strings.Count(edited, `"name"`) || len(settled) != strings.Count(edited, `"cover"`) {
						t.Fatalf("only %v were settled, from:\n%s", settled, edited)
					}
				}
			}
		}
	}
}
