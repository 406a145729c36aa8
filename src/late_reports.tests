// A surprise or an anniversary gets about every other quarter, however its frame reports.
import ./habits { Habit, Household }

// Each checks in as a quarter begins on its own clock, or a second later.
const prompt = Habit { first_check_in: 1s }
const one_check_in_late = Habit { ..prompt, reports_after: 30m }
const dated_early = Habit { ..prompt, dates_ahead: -1s }
const clock_fast = Habit { first_check_in: 0s, clock_ahead: 2s, reports_after: 0s }
const clock_slow = Habit { ..clock_fast, clock_ahead: -2s }

test "a surprise gets half of a fortnight, though reports are late or the clock is out" {
  set_time_limit(5m)
  var home = Household(10)
  home.send_surprise("gift")
  home.pair("ann", each(prompt, one_check_in_late, dated_early, clock_fast, clock_slow))
  home.live(days: 14)

  anns = home.devices[0]
  expect anns.seen.size == 896 and 400 <= anns.seen.count(it => it.picture_id == "gift") <= 500
  for day in 0..14 {
    shown = anns.shown_on(day, day + 1)
    expect home.plain.all(id => shown.has(id))
  }
}

test "an anniversary gets half of its day, though reports are late or the clock is out" {
  var home = Household(10)
  home.send_anniversary("wedding", day: 1)
  home.pair("ann", each(prompt, one_check_in_late, dated_early, clock_fast, clock_slow))
  home.live(days: 2)

  shown = home.devices[0].shown_on(1, 2)
  expect shown.size == 64 and 28 <= shown.count(id => id == "wedding") <= 36
  expect home.plain.all(id => shown.has(id))
}
