package main

import (
	"encoding/json"
	"errors"
	"regexp"
	"strings"
	"syscall"
	"testing"
	"unicode/utf8"
)

func TestTheExample(t *testing.T) {
	var out strings.Builder
	err := eventCommand(&out, terms, event, members)
	if err != nil || out.String() != contents(t, "testdata/amihan.txt") {
		t.Errorf("got error %v, and:\n%s", err, &out)
	}
}

func TestOneBadCoverDoesNotHoldUpTheRest(t *testing.T) {
	var out strings.Builder
	err := eventCommand(&out, terms, event, changed(t, members, "Ormoc", "Cebu"))
	if err == nil || err.Error() != "Ben: the terms have no market called Cebu" {
		t.Errorf("got error %v", err)
	}
	if strings.Contains(out.String(), "Ben") || !strings.Contains(out.String(), "Cora") {
		t.Errorf("got:\n%s", &out)
	}
}

func TestABadFileIsNamedAndNobodyIsPaid(t *testing.T) {
	for want, files := range map[string][3]string{
		"leyte.terms: line 20:":    {changed(t, terms, "25%", "125%"), event, members},
		"amihan.json: gauge Ormoc": {terms, changed(t, event, `21", "rain_mm": 96`, `19", "rain_mm": 96`), members},
		"members.json: 7500.505":   {terms, event, changed(t, members, "7500.50", "7500.505")},
		"nowhere.json":             {terms, "nowhere.json", members},
	} {
		var out strings.Builder
		err := eventCommand(&out, files[0], files[1], files[2])
		if err == nil || !strings.Contains(err.Error(), want) || out.Len() > 0 {
			t.Errorf("want an error with %q, got %v, and:\n%s", want, err, &out)
		}
	}
}

func TestOnlyTheFirstBadFileIsReported(t *testing.T) {
	badTerms, badMembers := changed(t, terms, "25%", "125%"), changed(t, members, `"Cora"`, `""`)
	for weather, run := range commands {
		badWeather := changed(t, weather, "188.4", "9999")
		for termsFile, want := range map[string]string{
			badTerms: badTerms + ": line 20: a share has to be over 0% and at most 100%",
			terms: badWeather + `: rain[1], the reading of gauge "Tacloban Airport" for 2027-11-20: ` +
				"the rain is 9999 mm, and has to be 0 to 5000 mm",
		} {
			var out strings.Builder
			err := run(&out, termsFile, badWeather, badMembers)
			if err == nil || err.Error() != want || out.Len() > 0 {
				t.Errorf("want %q and no payout, got error %v, and:\n%s", want, err, &out)
			}
		}
	}
}

func TestAMisspelledTrackIsNotACalmDay(t *testing.T) {
	var out strings.Builder
	err := eventCommand(&out, terms, changed(t, event, `"track"`, `"tracks"`), members)
	if err == nil || !strings.Contains(err.Error(), `"track" is missing`) || out.Len() > 0 {
		t.Errorf("got error %v, and:\n%s", err, &out)
	}
}

// slips returns the ways to get one field wrong that would make its meaning a guess.
func slips(key, value string) []string {
	field := func(key, value string) string { return `"` + key + `": ` + value }
	wrong := []string{
		field(key+"x", value),
		field(key, value) + ", " + field(key, value),
		field(key, value) + ", " + field(strings.ToUpper(key), value),
	}
	if value[0] != '[' { // Go writes an empty list as null.
		wrong = append(wrong, field(key, "null"))
	}
	if value[0] == '"' {
		wrong = append(wrong, field(key, "\"\xf1"+value[1:]))
	}
	return wrong
}

func TestNobodyIsPaidAfterASlipInAnyField(t *testing.T) {
	trySlips(t, eventCommand, event)
	trySlips(t, seasonCommand, season)
}

func trySlips(t *testing.T, run command, weather string) {
	for which, file := range []string{weather, members} {
		text := contents(t, file)
		for _, at := range regexp.MustCompile(`"(\w+)": `).FindAllStringSubmatchIndex(text, -1) {
			key := text[at[2]:at[3]]
			var value json.RawMessage
			if err := json.NewDecoder(strings.NewReader(text[at[1]:])).Decode(&value); err != nil {
				t.Fatal(err)
			}

			for _, slip := range slips(key, string(value)) {
				if file == members && key == "name" && !utf8.ValidString(slip) {
					continue // A member's name is only printed, and needn't match anything in the terms.
				}
				files := []string{weather, members}
				files[which] = changed(t, file, text, text[:at[0]]+slip+text[at[1]+len(value):])
				var out strings.Builder
				if err := run(&out, terms, files[0], files[1]); err == nil || out.Len() > 0 {
					t.Errorf("members were settled with %.60q at byte %d of %s", slip, at[0], file)
				}
			}
		}
	}
}

func TestAListThatIsCutShortIsAnError(t *testing.T) {
	size := len(contents(t, "testdata/amihan.txt"))
	for _, room := range []int{0, size / 2, size - 1} {
		if err := eventCommand(&disk{room}, terms, event, members); !errors.Is(err, syscall.ENOSPC) {
			t.Errorf("with room for %d of %d bytes, got error %v", room, size, err)
		}
	}
}
