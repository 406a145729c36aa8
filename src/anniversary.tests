fn date(text: Str) -> time.Date { time.Date.parse(text) else panic("that's a date") }

test "every date comes round exactly once a year" {
  year = each(2027, 2028, 2100)
  days = date("{year}-01-01").through(date("{year}-12-31"))
  for first in date("2020-01-01").through(date("2020-12-31")) {
    expect days.count(day => falls_on(first, day)) == 1
  }
}

expect falls_on(date("2020-02-29"), date("2027-02-28"))
expect falls_on(date("2020-02-29"), date("2028-02-29"))
expect not falls_on(date("2030-06-14"), date("2027-06-14"))
