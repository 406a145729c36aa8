// When a date comes round again.
import time

// A date comes round every year from its own on. February 29 falls on the 28th if it has to.
pub fn falls_on(first: time.Date, day: time.Date) -> Bool {
  spec is_same_day = day.month == first.month and day.day == first.day
  spec stands_in = (first.month, first.day, day.month, day.day) == (2, 29, 2, 28)
    and time.days_in_month(day.year, 2) == 28
  claim result == (day.year >= first.year and (is_same_day or stands_in))

  day.year >= first.year
    and day.month == first.month
    and day.day == min(first.day, time.days_in_month(day.year, day.month))
}
