fn day(text: Str) -> Date { Date.parse(text) else panic("that's a date") }

test "a period has run on the day after its last" {
  (start, period, last) = each(
    ("2020-03-15", Period { years: 7 }, "2027-03-15"),
    ("2020-03-15", Period {}, "2020-03-15"),
    ("2024-02-29", Period { years: 1 }, "2025-02-28"),
    ("2024-02-29", Period { years: 4 }, "2028-02-29"),
    ("2026-01-31", Period { months: 1 }, "2026-02-28"),
    ("2026-11-30", Period { years: 1, months: 2, days: 2 }, "2028-02-01"),
  )

  next = day(last).plus_days(1) else panic("there's a next day")
  expect not period.has_run(day(start), day(last))
  expect period.has_run(day(start), next)
}

test "a period that ends after the calendar does never runs" {
  period = each(Period { years: 99_999 }, Period { years: 7_972, days: 99_999 })
  expect not period.has_run(day("2027-01-01"), day("9999-12-31"))
}
