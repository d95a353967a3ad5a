package main

import (
	"errors"
	"fmt"
	"io"
	"slices"
	"strings"
	"syscall"
	"testing"
)

func TestTheExampleSeason(t *testing.T) {
	var out strings.Builder
	err := seasonCommand(&out, terms, season, members)
	if err != nil || out.String() != contents(t, "testdata/season.txt") {
		t.Errorf("got error %v, and:\n%s", err, &out)
	}
	if err := seasonCommand(&disk{out.Len() - 1}, terms, season, members); !errors.Is(err, syscall.ENOSPC) {
		t.Errorf("with no room for the last byte, got error %v", err)
	}
}

func TestABadCoverIsLeftOutOfTheTotal(t *testing.T) {
	var out strings.Builder
	err := seasonCommand(&out, terms, season, changed(t, members, "Ormoc", "Cebu"))
	if err == nil || err.Error() != "Ben: the terms have no market called Cebu" {
		t.Errorf("got error %v", err)
	}
	if strings.Contains(out.String(), "Ben") || !strings.HasSuffix(out.String(), "Total to send: PHP 10000.00\n") {
		t.Errorf("got:\n%s", &out)
	}
}

func TestARefusedEventIsShownInItsStatement(t *testing.T) {
	var out strings.Builder
	err := seasonCommand(&out, terms, season, changed(t, members, "August monsoon", "Amihan"))
	const want = "\n  Amihan, 2027-11-19 to 2027-11-22: refused: Amihan was paid for other days"
	if err == nil || !strings.HasPrefix(err.Error(), "Ben: event Amihan: ") || !strings.Contains(out.String(), want) {
		t.Errorf("got error %v, and:\n%s", err, &out)
	}
}

func TestARefusedEventIsReportedAndTheRestIsSent(t *testing.T) {
	const old = `[{"event": "Old", "days": {"first": "2027-11-19", "last": "2027-11-20"}, "amount": 100}]`
	var out strings.Builder
	err := seasonCommand(&out, terms, season, changed(t, members, "[]", old))
	const want = "Luz: event Amihan: Amihan shares a day with Old (2027-11-19 to 2027-11-20), which was already paid"
	if err == nil || err.Error() != want {
		t.Errorf("got error %v", err)
	}
	if !strings.HasPrefix(out.String(), "Luz, Tacloban: send PHP 2000.00 ") ||
		!strings.HasSuffix(out.String(), "Total to send: PHP 5875.13\n") {
		t.Errorf("got:\n%s", &out)
	}
}

func TestTheAssociationsTotalDoesNotOverflow(t *testing.T) {
	const rich = `{"name": "Nena", "cover": {"market": "Tacloban", "amount": 9e16, "starts": "2027-06-01", "payments": []}},`
	var out strings.Builder
	err := seasonCommand(&out, terms, season, changed(t, members, "[", "["+rich+strings.Replace(rich, "Nena", "Inday", 1)))
	if err != nil || !strings.HasSuffix(out.String(), "Total to send: PHP 144000000000011875.13\n") {
		t.Errorf("got error %v, and:\n%s", err, &out)
	}
}

// Three members have every mix of payments that refuse nothing, one event, both, or the whole cover.
func TestEachRefusalIsReportedInOrder(t *testing.T) {
	slips := []struct {
		first, last string
		reports     []string
	}{
		{"2027-08-01", "2027-08-02", nil},
		{"2027-11-22", "2027-11-23", []string{"event Amihan: "}},
		{"2027-12-06", "2027-12-06", []string{"event December rains: "}},
		{"2027-11-01", "2027-12-31", []string{"event Amihan: ", "event December rains: "}},
		{"2026-11-01", "2026-11-02", []string{"the payment for Old"}},
	}
	for n := range len(slips) * len(slips) * len(slips) {
		var records, want, got []string
		for _, name := range []string{"Luz", "Ben", "Cora"} {
			slip := slips[n%len(slips)]
			n /= len(slips)
			old := fmt.Sprintf(`[{"event": "Old", "days": {"first": %q, "last": %q}, "amount": 1}]`, slip.first, slip.last)
			records = append(records, strings.NewReplacer("Luz", name, "[]", old).Replace(luz))
			for _, report := range slip.reports {
				want = append(want, name+": "+report)
			}
		}

		list := changed(t, members, contents(t, members), "["+strings.Join(records, ",")+"]")
		if err := seasonCommand(io.Discard, terms, season, list); err != nil {
			got = strings.Split(err.Error(), "\n")
		}
		if !slices.EqualFunc(got, want, strings.HasPrefix) {
			t.Fatalf("got reports %q, want %q", got, want)
		}
	}
}
