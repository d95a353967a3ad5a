// Helpers that the tests of several modules share.

import time { Date }
import ./calendar { Days }

pub fn november(day: Int) -> Date { Date.of(2027, 11, day) else panic("November has 30 days") }

pub fn november_days(first: Int, last: Int) -> Days {
  Days { first: november(first), last: november(last) }
}
