package typhoon

import (
	"encoding/json"
	"strings"
	"testing"
)

func TestJSONKeepsEveryCentavo(t *testing.T) {
	expectEqual(t, must(decode[Money]("92233720368547758.07")), 1<<63-1)
	expectEqual(t, must(decode[Money]("0.29")), 29*Centavo)
	expectError[error](t, decodeError[Money]("92233720368547758.08"), "too large")
	expectError[error](t, decodeError[Money]("0.295"), "steps of 0.01")
}

func TestRecordsReadBack(t *testing.T) {
	expectEqual(t, encode(amihanRain[1]), `{"gauge":"Palo","day":"2027-11-20","rain_mm":300.25}`)
	for _, cover := range []Cover{novemberCover(), novemberCover(Payment{"Amihan", amihanDays, 1234_56})} {
		expectEqual(t, must(decode[Cover](encode(cover))), cover)
	}

	saved := encode(must(leyte().Settle(amihan(amihanRain), novemberCover())))
	expectEqual(t, encode(must(decode[Settlement](saved))), saved)
}

func TestAnAbsentValueIsNotZero(t *testing.T) {
	expectError[error](t, decodeError[Reading](`{"gauge":"Palo","day":"2027-11-20"}`), `"rain_mm" is missing`)
	expectError[error](t, decodeError[Reading](`{"gauge":"Palo","rain_mm":null}`), "null isn't a number")
	expectError[error](t, decodeError[Fix](`{"east_km":1,"north_km":2}`), `"wind_kph" is missing`)
	expectError[error](t, decodeError[Cover](`{"amount":1,"payment":[]}`), `"payments" is missing`)
	expectError[error](t, decodeError[Payment](`{"event":"Amihan"}`), `"amount" is missing`)
}

func TestARepeatedKeyDoesNotHideAPayment(t *testing.T) {
	paid := encode(novemberCover(Payment{"Habagat", amihanDays, 10_000 * Peso}))
	merged := strings.TrimSuffix(paid, "}") + `,"payments":[]}`
	expectError[error](t, decodeError[Cover](merged), `"payments" is repeated`)
}

func TestAReadingKeepsItsGauge(t *testing.T) {
	for gauge, want := range map[string]string{"null": `"gauge" is null`, "\"Para\xf1aque\"": "UTF-8"} {
		expectError[error](t, decodeError[Reading](`{"gauge":`+gauge+`,"day":"2027-11-20","rain_mm":500}`), want)
	}
}

// A service that reads its members in a loop may use one variable for all of them.
func TestACoverTakesNothingFromTheOneBefore(t *testing.T) {
	paid := func(amount Money) Cover { return novemberCover(Payment{"Amihan", amihanDays, amount}) }
	cover := paid(6000 * Peso)
	first := cover
	expectEqual(t, json.Unmarshal([]byte(encode(paid(Peso))), &cover), nil)
	expectEqual(t, []Cover{first, cover}, []Cover{paid(6000 * Peso), paid(Peso)})

	noStart := `{"market":"Tacloban","amount":10000,"payments":[]}`
	expectError[error](t, json.Unmarshal([]byte(noStart), &cover), `"starts" is missing`)
}

func TestAnEventMayHaveNoStormAndOtherKeys(t *testing.T) {
	const start = `{"source": "a feed", "ID": "Habagat", "days": {"first": "2027-11-20", "last": "2027-11-20"},
		"rain": [{"gauge": "Palo", "day": "2027-11-20", "rain_mm": 200, "checked": null}], "track": `
	for _, end := range []string{"[]}", "null}\n"} {
		expectEqual(t, must(leyte().Settle(must(ParseEvent([]byte(start+end))), novemberCover())).Payout, 2000*Peso)
	}
	for _, text := range []string{start + "[]", start + "[]} {}", start + "[null]}", "", "null", "[]"} {
		_, err := ParseEvent([]byte(text))
		expectError[error](t, err, "")
	}
}

func seasonJSON(storms []Storm, rain []Reading, events []DeclaredEvent) string {
	return encode(map[string]any{"storms": storms, "rain": rain, "events": events})
}

func TestASeasonAndItsStatementReadBack(t *testing.T) {
	want := must(leyte().Statement(must(NewSeason(heavySeason())), juneCover()))
	got := must(leyte().Statement(must(ParseSeason([]byte(seasonJSON(heavySeason())))), juneCover()))
	expectEqual(t, got, want)
	expectEqual(t, encode(must(decode[Statement](encode(got)))), encode(want))
	must(ParseSeason([]byte(seasonJSON(nil, nil, nil))))
}

func TestASeasonsJSONSaysWhatIsWrong(t *testing.T) {
	for _, slip := range []struct{ good, bad, want string }{
		{`"wind_kph":150`, `"wind_kph":999`, "storm Bagwis: track[0]"},
		{`"wind_kph":150`, `"wind_kph":150.05`, "storm Bagwis: 150.05 isn't a number"},
		{`"wind_kph":150`, `"wind":150`, `storm Bagwis: "wind_kph" is missing`},
		{`["Bagwis"]`, "[\"Bagwis\xf1\"]", "UTF-8"},
		{`["Bagwis"]`, `[null]`, `B names an unknown storm, ""`},
		{`"storms":[{`, `"storms":[null,{`, `"name" is missing`},
		{`"events":[{`, `"events":[null,{`, `"id" is missing`},
	} {
		_, err := ParseSeason([]byte(strings.Replace(seasonJSON(busySeason()), slip.good, slip.bad, 1)))
		expectError[error](t, err, slip.want)
	}
}
