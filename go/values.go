package typhoon

import (
	"fmt"
	"math/big"
	"strings"
	"time"
)

// Each quantity is a whole number of a small unit, as a time.Duration is, so nothing is lost to
// floating point. Write one with its unit, as in 10_000 * typhoon.Peso.
type (
	Money    int64 // centavos
	Distance int64 // meters
	Wind     int64 // tenths of a km/h
	Rainfall int64 // hundredths of a millimeter
	Share    int64 // hundredths of a percent
)

const (
	Centavo    Money    = 1
	Peso       Money    = 100
	Meter      Distance = 1
	Kilometer  Distance = 1000
	KPH        Wind     = 10
	Millimeter Rainfall = 100
	Percent    Share    = 100
)

func (m Money) String() string    { return "PHP " + decimal(m, Peso) }
func (d Distance) String() string { return shortDecimal(d, Kilometer) + " km" }
func (w Wind) String() string     { return shortDecimal(w, KPH) + " km/h" }
func (r Rainfall) String() string { return shortDecimal(r, Millimeter) + " mm" }
func (s Share) String() string    { return shortDecimal(s, Percent) + "%" }

// decimal writes a value exactly, in a unit that is a power of ten.
func decimal[T ~int64](value, unit T) string {
	places := len(fmt.Sprint(int64(unit))) - 1
	return big.NewRat(int64(value), int64(unit)).FloatString(places)
}

func shortDecimal[T ~int64](value, unit T) string {
	return strings.TrimSuffix(strings.TrimRight(decimal(value, unit), "0"), ".")
}

// PhilippineTime is the zone whose midnights begin and end a Date.
var PhilippineTime = time.FixedZone("PHT", 8*60*60)

// A Date is a calendar day in the Philippines.
type Date struct {
	Year  int
	Month time.Month
	Day   int
}

func (d Date) String() string { return fmt.Sprintf("%04d-%02d-%02d", d.Year, d.Month, d.Day) }

// Days is a run of days that includes both of its ends.
type Days struct {
	First Date `json:"first"`
	Last  Date `json:"last"`
}

func (d Days) String() string { return d.First.String() + " to " + d.Last.String() }

// A Fix is a recorded position of a storm's center, on the same flat map as the markets, with the
// storm's sustained wind. A fraction of a second in At is dropped.
type Fix struct {
	At    time.Time `json:"at"`
	East  Distance  `json:"east_km"`
	North Distance  `json:"north_km"`
	Wind  Wind      `json:"wind_kph"`
}

// A Reading is what one gauge caught in one day. Zero means a dry day. If a gauge missed a day,
// leave that Reading out.
type Reading struct {
	Gauge string   `json:"gauge"`
	Day   Date     `json:"day"`
	Rain  Rainfall `json:"rain_mm"`
}
