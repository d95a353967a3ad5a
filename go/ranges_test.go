package typhoon

import (
	"strings"
	"testing"
)

// expectStopped wants a StoppedError that has each of these parts, and nothing of the source code.
func expectStopped(t *testing.T, err error, parts ...string) {
	t.Helper()
	for _, part := range parts {
		expectError[*StoppedError](t, err, part)
	}
	if err != nil && strings.Contains(err.Error(), ".stet") {
		t.Errorf("%q names a source file", err)
	}
}

func TestARefusalSaysWhichRecordIsWrong(t *testing.T) {
	_, err := NewEvent("Amihan", amihanDays, nil, []Reading{{"Guiuan", november(19), 9999 * Millimeter}})
	expectStopped(t, err, "Guiuan", "2027-11-19", "9999 mm", "0 to 5000 mm")
	_, err = NewEvent("Amihan", amihanDays, []Fix{{At: hour(20, 6), Wind: 999 * KPH}}, nil)
	expectStopped(t, err, "2027-11-20T06:00:00+08:00", "999 km/h", "0 to 500 km/h")
	_, err = NewEvent("Amihan", Days{november(22), november(19)}, nil, nil)
	expectStopped(t, err, "2027-11-22", "2027-11-19")
	_, err = leyte().Settle(amihan(nil), vendor(Payment{"Amihan", amihanDays, -Peso}))
	expectStopped(t, err, "Amihan", "-1.00")
}
