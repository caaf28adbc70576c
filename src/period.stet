// How long something is kept. Days are calendar days in UTC.

import json { Json }
import time { Date }

pub type Count = Int where 0 <= it <= 99_999
pub data Period is Json { years: Count = 0, months: Count = 0, days: Count = 0 }

// The last day of a period that an event on `start` sets off. Returns none if that's after the
// year 9999.
pub fn Period.last_day(self, start: Date) -> Date? {
  start.plus_months(@years * 12 + @months)?.plus_days(@days)
}

// The last day is kept whole, since the event may have come at the very end of its own day.
pub fn Period.has_run(self, start: Date, today: Date) -> Bool {
  // Take the anniversary of `start`, or the month's last day if it has no such day. The period has
  // run once more than `days` days have passed since then.
  spec months = start.year * 12 + start.month - 1 + @years * 12 + @months
  spec year = months / 12
  spec month = months % 12 + 1
  spec anniversary = Date.of(year, month, min(start.day, time.month_length(year, month)))
  claim result == (anniversary is some(day) and time.epoch_day(today) - time.epoch_day(day) > @days)

  // However the calendar falls, nothing goes on or before the day of its event, or in a year
  // before the one that its rule names.
  claim if result { start < today and today.year >= start.year + @years }

  @last_day(start) is some(last) and last < today
}
