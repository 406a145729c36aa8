// A surprise or an anniversary gets about every other quarter, however its frame reports.
import ./habits { Habit, Household, shown_on }

// Each checks in as a quarter begins on its own clock, or a second later.
const prompt = Habit { first_check_in: 1s }
const one_check_in_late = Habit { ..prompt, reports_after: 30m }
const dated_early = Habit { ..prompt, dates_ahead: -1s }
const clock_fast = Habit { first_check_in: 0s, clock_ahead: 2s, reports_after: 0s }
const clock_slow = Habit { ..clock_fast, clock_ahead: -2s }

test "a surprise gets half of a fortnight, though reports are late or the clock is out" {
  set_time_limit(5m)
  var home = Household(10)
  home.send_surprise("gift")
  home.pair("ann", each(prompt, one_check_in_late, dated_early, clock_fast, clock_slow))
  home.live(days: 14)

  anns = home.devices[0]
  expect anns.history.size == 896
    and 400 <= anns.history.count(it => it.picture_id == "gift") <= 500
  for day in 0..14 {
    shown = shown_on(anns, day, day + 1)
    expect home.plain.all(id => shown.has(id))
  }
}

test "an anniversary gets half of its day, though reports are late or the clock is out" {
  var home = Household(10)
  home.send_anniversary("wedding", day: 1)
  home.pair("ann", each(prompt, one_check_in_late, dated_early, clock_fast, clock_slow))
  home.live(days: 2)

  shown = shown_on(home.devices[0], 1, 2)
  expect shown.size == 64 and 28 <= shown.count(id => id == "wedding") <= 36
  expect home.plain.all(id => shown.has(id))
}

// ## The harm

type Featured = surprise | anniversary | both
type Seconds = Int where -5 <= it <= 5
type Quarters = Int where 0 <= it <= 8
type PictureCount = Int where 3 <= it <= 10

table Pace | check_in_every: Duration {
  eager    | 5m
  usual    | 15m
  hourly   | 1h
  rare     | 6h
}

type Drawn {
  pace: Pace,
  checks_in_late_by: Seconds,
  clock_ahead: Seconds,
  dates_ahead: Seconds,
  reports_after: Quarters?,  // or never
}

fn Drawn.habit(self) -> Habit {
  Habit {
    first_check_in: @checks_in_late_by * 1s,
    check_in_every: @pace.check_in_every,
    clock_ahead: @clock_ahead * 1s,
    dates_ahead: @dates_ahead * 1s,
    reports_after: @reports_after.map(it => it * 15m) else 1_000h,
  }
}

test "however a frame reports, what's featured gets its share and leaves the rest theirs" (
  drawn: Drawn,
  featured: Featured,
  picture_count: PictureCount,
  has_company: Bool,
) {
  set_time_limit(5m)
  var home = Household(picture_count)
  if featured != :anniversary { home.send_surprise("gift") }
  if featured != :surprise { home.send_anniversary("wedding", day: 1) }
  home.pair("ann", drawn.habit())
  if has_company { home.pair("bo", Habit {}) }
  home.live(days: 2)

  shown = shown_on(home.devices[0], 1, 2)
  (gifts, weddings) = (shown.count(id => id == "gift"), shown.count(id => id == "wedding"))
  match featured {
    :surprise => expect 28 <= gifts <= 36
    :anniversary => expect 28 <= weddings <= 36
    :both => expect 28 <= gifts <= 36 and 20 <= weddings <= 36
  }

  // Between them, the two leave one quarter in eight.
  others = Set.of(shown.filter(id => home.plain.has(id)))
  expect others.size >= if featured == :both { min(picture_count, 4) } else { picture_count }
}
