// Turns the share of a cover that an event earned into the amount to send.

pub type Pesos = Decimal(2)
pub type Amount = Pesos where it >= 0

// What an event earns is rounded up to a multiple of this. A step of one centavo changes nothing.
pub type Step = Pesos where 0 < it <= 1000
pub const centavo: Step = 0.01

pub type Percent = Decimal(2)
pub type Share = Percent where 0 <= it <= 100

// Where a member stands before an event is settled. The season's payments include the event's.
pub data Account { cover: Amount, paid_in_season: Amount, paid_for_event: Amount }
  where paid_for_event <= paid_in_season <= cover

// Returns a share of the cover, rounded down to the centavo.
fn Account.share_of_cover(self, share: Share) -> Amount {
  claim result.units * 10_000 <= @cover.units * share.units < (result.units + 1) * 10_000
  claim result <= @cover

  @cover.mul_div(share.units, 10_000, :floor) else never
}

// Returns what a share is worth. Rounding can make that more than the cover.
pub fn Account.earned(self, share: Share, step: Step) -> Amount {
  round_up(@share_of_cover(share), step)
}

// The least multiple of the step that's this many centavos or more, up to the largest amount.
pub spec fn rounded_up(centavos: Int, step: Step) -> Int {
  min(centavos.ceil_div(step.units) * step.units, Int.max_value())
}

// A multiple that's too large to hold becomes the largest amount, so that every cover is settled.
// That's still the whole cover or more, so it changes no payout.
fn round_up(amount: Amount, step: Step) -> Amount {
  claim result.units == rounded_up(amount.units, step)

  past_multiple = Pesos.units(amount.units % step.units)
  if past_multiple == 0 { return amount }
  amount.checked_add(step - past_multiple) else Pesos.units(Int.max_value())
}

// Returns what is still owed for an event that earned `share`. That's a multiple of the step,
// unless rounding it up would pass the cover, or what the event earned.
pub fn Account.due(self, share: Share, step: Step) -> Amount {
  // Nobody is overpaid, for the season or for the event.
  claim @paid_in_season + result <= @cover
  claim result == 0 or @paid_for_event + result <= @earned(share, step)

  // Nobody is underpaid: the event is paid in full, or else the cover is used up.
  claim @paid_for_event + result >= @earned(share, step) or @paid_in_season + result == @cover

  earned = @earned(share, step)
  if earned <= @paid_for_event { return 0 }
  min(earned - @paid_for_event, @cover - @paid_in_season)
}
