package typhoon

import (
	"math"
	"strings"
	"testing"
)

func TestPayoutsAreRoundedUpWithinTheCover(t *testing.T) {
	terms, cover := must(Compile(leyteWith("round up to 20 pesos"))), juneCover()
	cover.Amount = 7500_50
	expectEqual(t, must(terms.Settle(amihan(nil), cover)).Payout, 4520*Peso)

	storms, rain, events := busySeason()
	got := must(terms.Statement(must(NewSeason(storms, rain, events)), cover))
	expectEqual(t, got.Payments, []Payment{{"A", events[1].Days, 4520 * Peso}, {"B", events[0].Days, 2980_50}})
	expectEqual(t, got.Total, cover.Amount)
}

func TestTheLargestCoverIsSettledWithRounding(t *testing.T) {
	text := strings.Replace(leyteWith("round up to 1000 pesos"), "75%", "100%", 1)
	cover := juneCover()
	cover.Amount = math.MaxInt64 - Centavo
	flood := amihan([]Reading{{"Palo", november(20), 450 * Millimeter}})
	got := must(must(Compile(text)).Settle(flood, cover))
	expectEqual(t, got.Earned, math.MaxInt64)
	expectEqual(t, got.Payout, cover.Amount)
}

func TestABadStepIsRefusedWithItsLine(t *testing.T) {
	_, err := Compile(leyteWith("round up to 20.00 pesos"))
	expectError[*TermsError](t, err, "line 3: the step has to be a whole number")
}
