package typhoon

import (
	"fmt"
	"math"
	"math/big"
	"math/rand/v2"
	"strings"
	"testing"
)

// The proofs are about the payments that reach the library. These tests are about those that the
// service passed to Settle.

func eventEarning(percent int, id string, days Days) *Event {
	return must(NewEvent(id, days, nil, []Reading{{"Main", days.Last, Rainfall(percent) * Millimeter}}))
}

func percentOf(amount Money, percent int) Money {
	share := big.NewInt(int64(amount))
	share.Mul(share, big.NewInt(int64(percent)))
	return Money(share.Div(share, big.NewInt(100)).Int64())
}

func TestEveryPaymentCounts(t *testing.T) {
	terms, event := percentTerms(), eventEarning(100, "Amihan", seasonDays(5, 6))
	centavo := Payment{"Habagat", seasonDays(0, 4), Centavo}
	for _, count := range []int{1, 2, 3, 300, 70_000} {
		cover := plazaCover(Money(count) + Centavo)
		for range count {
			cover.Payments = append(cover.Payments, centavo)
		}
		expectEqual(t, must(terms.Settle(event, cover)).Payout, Centavo)

		last := &cover.Payments[count-1]
		last.Amount += Centavo
		expectEqual(t, must(terms.Settle(event, cover)).Payout, 0)

		last.Amount += Centavo
		_, err := terms.Settle(event, cover)
		expectError[*CoverError](t, err, "more than the cover")

		for _, days := range []Days{seasonDays(0, 5), seasonDays(6, 9)} {
			*last = Payment{"Habagat", days, Centavo}
			_, err = terms.Settle(event, cover)
			expectError[*CoverError](t, err, "shares a day")
		}
	}
}

func TestOnePaidIDAmongManyZerosHoldsItsDays(t *testing.T) {
	terms, event := percentTerms(), eventEarning(1, "Rains", seasonDays(5, 6))
	cover := plazaCover(10_000 * Peso)
	for n := range 35_000 {
		cover.Payments = append(cover.Payments,
			Payment{fmt.Sprint("Unpaid ", n), seasonDays(0, 5), 0},
			Payment{fmt.Sprint("Paid ", n), seasonDays(0, 4), Centavo})
	}
	expectEqual(t, must(terms.Settle(event, cover)).Payout, 100*Peso)

	cover.Payments = append(cover.Payments, Payment{"Paid 34999", seasonDays(0, 5), 0})
	_, err := terms.Settle(event, cover)
	expectError[*CoverError](t, err, "Rains shares a day with Paid 34999")
}

// Events are settled again and again, in any order, as their records are corrected up and down.
// Between calls the cover is kept as JSON, as a service might keep it.
func TestEventsPayWhatALedgerDoes(t *testing.T) {
	terms := percentTerms()
	amounts := []Money{0, 7, 7500_50, 1<<32 + 1, 1<<53 + 1, math.MaxInt64}
	for seed := range 60 {
		random := rand.New(rand.NewPCG(uint64(seed), 0))
		amount := amounts[seed%len(amounts)]
		cover, left := plazaCover(amount), amount
		var paid [20]Money
		for step := range 60 {
			n, percent := random.IntN(len(paid)), random.IntN(2+seed/2)
			earned := percentOf(amount, percent)
			due := min(max(earned-paid[n], 0), left)
			paid[n] += due
			left -= due

			// The ids differ only at their ends, so that none can be cut short.
			id, days := fmt.Sprint(strings.Repeat("Niño ", 60), n), seasonDays(18*n, 18*n+17)
			got := must(terms.Settle(eventEarning(percent, id, days), cover))
			if got.Payout != due || got.Earned != earned || got.CoverLeft != left {
				t.Fatalf("seed %d, step %d: got %+v, want %v of %v with %v left", seed, step, got, due, earned, left)
			}

			// The event's other days are missing, so it could yet earn the whole cover.
			expectEqual(t, got.Undecided, left)
			cover.Payments = append(cover.Payments, Payment{id, days, got.Payout})
			cover = must(decode[Cover](encode(cover)))
		}
	}
}
