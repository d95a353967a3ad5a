// Turns the share of a cover that an event earned into the amount to send.

pub type Pesos = Decimal(2)
pub type Amount = Pesos where it >= 0

// What an event earns is rounded up to a multiple of this. A step of one centavo changes nothing.
pub type Step = Pesos where 0 < it <= 1000
pub const centavo: Step = 0.01

pub type Percent = Decimal(2)
pub type Share = Percent where 0 <= it <= 100

// Where a member stands before an event is settled. The season's payments include the event's.
pub data Account { cover: Amount, paid_in_season: Amount, paid_for_event: Amount }
  where paid_for_event <= paid_in_season <= cover

// Returns a share of the cover, rounded down to the centavo.
pub fn Account.earned(self, share: Share) -> Amount {
  claim result.units * 10_000 <= @cover.units * share.units < (result.units + 1) * 10_000
  claim result <= @cover

  @cover.mul_div(share.units, 10_000, :floor) else never
}

// Returns what is still owed for an event that earned `share`.
pub fn Account.due(self, share: Share) -> Amount {
  // Nobody is overpaid, for the season or for the event.
  claim @paid_in_season + result <= @cover
  claim result == 0 or @paid_for_event + result <= @earned(share)

  // Nobody is underpaid: the event is paid in full, or else the cover is used up.
  claim @paid_for_event + result >= @earned(share) or @paid_in_season + result == @cover

  earned = @earned(share)
  if earned <= @paid_for_event { return 0 }
  min(earned - @paid_for_event, @cover - @paid_in_season)
}
