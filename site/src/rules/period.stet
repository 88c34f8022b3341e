// A run of days, such as a term of office or a leave.
import json { Json }
import time { Date }

// Both ends are included. A period with no last day is still running.
pub data Period { first: Date, last: Date? = none }
  where first <= (last else first), "can't end before it begins"

pub Period is Json

// Returns none if the period would end before it begins.
pub fn Period.between(first: Date, last: Date?) -> Period? {
  if last is some(day) and day < first { return none }
  Period { first, last }
}

pub fn Period.covers(self, day: Date) -> Bool {
  claim result == (not (day < @first) and not (@last is some(last) and last < day))

  @first <= day <= (@last else day)
}

pub fn Period.overlaps(self, other: Period) -> Bool {
  claim result == any day: Date { @covers(day) and other.covers(day) }

  @covers(other.first) or other.covers(@first)
}

// Returns none if the period is still running, or ends on the last day that there is.
pub fn Period.day_after(self) -> Date? {
  claim every day: Date {
    (result is some(next) and next <= day) == (@last is some(last) and last < day)
  }

  (try @last).plus_days(1)
}
