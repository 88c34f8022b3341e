import time { Date }
import ./period { Period }

// A day in January 2025, which keeps the tests' dates short.
pub fn jan(day: Int) -> Date { Date.of(2025, 1, day) else panic("January has 31 days") }

pub fn days(first: Int, last: Int) -> Period { Period { first: jan(first), last: jan(last) } }
