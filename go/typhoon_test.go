package typhoon

import (
	"strings"
	"testing"
)

func TestCompileSaysWhichLineIsWrong(t *testing.T) {
	must(Compile(leyteText()))

	_, err := Compile(strings.Replace(leyteText(), "25%", "25", 1))
	expectError[*TermsError](t, err, "line 20: `25` isn't a share")
	_, err = Compile("")
	expectEqual[error](t, err, &TermsError{Message: "the terms have no season"})
	_, err = Compile("market Para\xf1aque")
	expectError[*TermsError](t, err, "UTF-8")
}

func TestBadRecordsAreRefused(t *testing.T) {
	track := func(fixes ...Fix) error {
		_, err := NewEvent("Amihan", amihanDays, fixes, nil)
		return err
	}
	rain := func(readings ...Reading) error {
		_, err := NewEvent("Amihan", amihanDays, nil, readings)
		return err
	}
	noon, day := hour(20, 12), november(20)

	expectEqual(t, track(Fix{noon, 10_000 * Kilometer, -10_000 * Kilometer, 500 * KPH}), nil)
	expectError[*EventError](t, track(Fix{}), "track[0] has no time")
	expectError[*EventError](t, track(Fix{At: noon}, Fix{At: noon, East: Meter}), "two different fixes")
	expectError[*EventError](t, track(Fix{At: noon}, Fix{At: hour(20, 13), East: 151 * Kilometer}), "150 km/h")
	expectError[*StoppedError](t, track(Fix{At: noon, Wind: 999 * KPH}), "0 to 500 km/h")
	expectError[*StoppedError](t, track(Fix{At: noon, East: 10_001 * Kilometer}), "-10000 to 10000 km")
	expectError[*StoppedError](t, track(Fix{At: noon.AddDate(8000, 0, 0)}), "a time has to be in the years")

	expectEqual(t, rain(Reading{"Palo", day, 5000 * Millimeter}), nil)
	expectError[*EventError](t, rain(Reading{"Palo", day, 0}, Reading{"Palo", day, 1}), "gauge Palo")
	expectError[*StoppedError](t, rain(Reading{"Palo", day, -999 * Millimeter}), "0 to 5000 mm")
	expectError[*StoppedError](t, rain(Reading{"Palo", day, 9999 * Millimeter}), "0 to 5000 mm")
	expectError[*StoppedError](t, rain(Reading{"Palo", november(31), 0}), "a date that exists")
	expectError[*StoppedError](t, rain(Reading{"Para\xf1aque", day, 0}), "isn't UTF-8")

	_, err := NewEvent("Amihan", Days{november(21), november(19)}, nil, nil)
	expectError[*StoppedError](t, err, "can't end before")
}

func TestQuantitiesPrintExactly(t *testing.T) {
	expectEqual(t, (2500*Peso + 5*Centavo).String(), "PHP 2500.05")
	expectEqual(t, (-500 * Meter).String(), "-0.5 km")
	expectEqual(t, (100 * KPH).String(), "100 km/h")
	expectEqual(t, Rainfall(0).String(), "0 mm")
	expectEqual(t, Share(1250).String(), "12.5%")
}

func TestANameThatIsNotUTF8IsQuoted(t *testing.T) {
	const name, want = "Para\xf1aque", `"Para\xf1aque" isn't UTF-8`
	_, err := NewEvent(name, amihanDays, nil, nil)
	expectError[*StoppedError](t, err, want)
	_, err = NewEvent("Amihan", amihanDays, nil, []Reading{{"Palo", november(20), 0}, {name, november(20), 0}})
	expectError[*StoppedError](t, err, want)
	_, err = leyte().Settle(amihan(nil), Cover{Market: name, Starts: november(1)})
	expectError[*StoppedError](t, err, want)
	_, err = leyte().Settle(amihan(nil), novemberCover(Payment{name, amihanDays, Peso}))
	expectError[*StoppedError](t, err, want)
}
