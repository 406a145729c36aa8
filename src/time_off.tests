// Every picture has to come round on a frame that's off for part of each day.
import ./device { Device }
import ./habits { Habit, Household, shown_on }
import ./helpers { shared_in }

fn Device.expect_all_come_round(self, pictures: [Text], every_days: Int) {
  for from in [0, every_days] {
    shown = Set.of(shown_on(self, from, from + every_days))
    expect pictures.count(id => not shown.has(id)) == 0
  }
}

// Wherever one frame showed a shared picture while the other was on, the other showed the same.
fn Household.expect_in_step(self) {
  bos = Map.of(@devices[1].history, it => (it.starts_at, it.picture_id))
  shared = shared_in(@devices[0].history)
  expect shared.all(it => bos.get(it.starts_at) == it.picture_id)
}

test "a frame that's on only in the evenings shows every picture" {
  set_time_limit(5m)
  var home = Household(each(32, 50))
  home.pair("ann", Habit {
    on_from: 18h,
    on_until: 23h,
    first_check_in: 18h + 1m,
    last_check_in: each(22h + 1m, 18h + 1m),
    check_in_every: 1h,
  })

  home.live(days: 120)
  home.devices[0].expect_all_come_round(home.plain, every_days: 60)
}

test "so does one that's on for part of the shared hours, and the frames stay in step" {
  set_time_limit(5m)
  var home = Household(each(32, 64))
  home.pair("ann", Habit {
    on_from: 7h,
    on_until: 10h,
    first_check_in: 7h + 1m,
    last_check_in: 10h + 1m,
  })

  home.pair("bo", Habit {})
  home.live(days: 120)

  for device in home.devices { device.expect_all_come_round(home.plain, every_days: 60) }
  expect home.devices[0].history.size == 120 * 12 and home.devices[0].history.all(it => it.shared)
  home.expect_in_step()
}

// ## The harm

// One that's `dark` goes on checking in while its screen is off.
type CheckIns = every_quarter | hourly | daily | dark
type StartHour = Int where 7 <= it <= 18
type HoursOn = Int where 2 <= it <= 5
type Eighths = Int where 0 <= it <= 7

// A waking day has 64 quarters, so it's mostly the even sizes that fall into step with it.
table Collection | size: Size {
  tiny           | 7
  small          | 16
  medium         | 32
  odd            | 45
  large          | 64
}

type Drawn { check_ins: CheckIns, start_hour: StartHour, hours_on: HoursOn }

fn Drawn.habit(self) -> Habit {
  (on_from, on_until) = (@start_hour * 1h, (@start_hour + @hours_on) * 1h)
  habit = Habit { on_from, on_until, first_check_in: on_from + 1m, last_check_in: on_until }
  match @check_ins {
    :every_quarter => habit
    :hourly => Habit { ..habit, check_in_every: 1h }
    :daily => Habit { ..habit, check_in_every: 24h }
    :dark => Habit { on_from, on_until, check_in_every: 1h }
  }
}

test "whenever a frame is on, it keeps showing every picture that it can display" (
  drawn: Drawn,
  collection: Collection,
  share_that_wont_display: Eighths?,
  has_company: Bool,
  has_surprise: Bool,
) {
  set_time_limit(5m)
  var home = Household(collection.size)
  broken = collection.size * (share_that_wont_display else 0) / 8
  if has_surprise { home.send_surprise("gift") }
  home.pair("ann", Habit { ..drawn.habit(), cannot_display: copy home.plain[..broken] })
  if has_company { home.pair("bo", Habit { check_in_every: 4h }) }

  // It may take a week, and four times as long as it would with no picture repeated.
  quarters_a_day = drawn.hours_on * if has_surprise { 2 } else { 4 }
  days = 7 + 4 * collection.size / quarters_a_day
  home.live(2 * days)
  home.devices[0].expect_all_come_round(home.plain[broken..], every_days: days)
  if has_company {
    home.devices[1].expect_all_come_round(home.plain, every_days: days)
    home.expect_in_step()
  }
}
