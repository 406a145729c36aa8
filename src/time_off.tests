// Every picture has to come round on a frame that's off for part of each day.
import ./habits { Device, Habit, Household }

fn Device.expect_all_come_round(self, pictures: [Text], every_days: Int) {
  for from in [0, every_days] {
    shown = Set.of(@shown_on(from, from + every_days))
    expect pictures.count(id => not shown.has(id)) == 0
  }
}

// Wherever one frame showed a shared picture while the other was on, the other showed the same.
fn Household.expect_in_step(self) {
  bos = Map.of(@devices[1].seen, it => (it.starts_at, it.picture_id))
  shared = @devices[0].seen.filter(it => it.shared)
  expect shared.all(it => bos.get(it.starts_at) == it.picture_id)
}

test "a frame that's on only in the evenings shows every picture" {
  set_time_limit(5m)
  var home = Household(each(32, 50))
  home.pair("ann", Habit {
    on_from: 18h,
    on_until: 23h,
    first_check_in: 18h + 1m,
    last_check_in: each(22h + 1m, 18h + 1m),
    check_in_every: 1h,
  })

  home.live(days: 120)
  home.devices[0].expect_all_come_round(home.plain, every_days: 60)
}

test "so does one that's on for part of the shared hours, and the frames stay in step" {
  set_time_limit(5m)
  var home = Household(each(32, 64))
  home.pair("ann", Habit {
    on_from: 7h,
    on_until: 10h,
    first_check_in: 7h + 1m,
    last_check_in: 10h + 1m,
  })

  home.pair("bo", Habit {})
  home.live(days: 120)

  for device in home.devices { device.expect_all_come_round(home.plain, every_days: 60) }
  expect home.devices[0].seen.size == 120 * 12 and home.devices[0].seen.all(it => it.shared)
  home.expect_in_step()
}
