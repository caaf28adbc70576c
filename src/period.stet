// How long something is kept. Days are calendar days in UTC.

import json { Json }
import time { Date }

pub type Count = Int where 0 <= it <= 99_999
pub data Period is Json { years: Count = 0, months: Count = 0, days: Count = 0 }

// The last day of a period that an event on `start` sets off. Returns none if that's after the
// year 9999.
pub fn Period.last_day(self, start: Date) -> Date? {
  start.plus_months(@years * 12 + @months)?.plus_days(@days)
}

// The last day is kept whole, since the event may have come at the very end of its own day.
pub fn Period.has_run(self, start: Date, today: Date) -> Bool {
  @last_day(start) is some(last) and last < today
}
