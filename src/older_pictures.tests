// The older pictures have to keep coming round on Ann's frame, though fresh ones never stop.
import time
import server/scenarios { move_clock }
import ./device { Device }
import ./helpers { hours_in, new_home, with_server }

with scenarios

// Bo lives in London too, but sleeps until `wakes_at`. If his frame is stuck, it keeps checking in
// with its first picture and never downloads another.
type Life {
  wakes_at: Str,
  is_stuck: Bool,
  batch_size: Int,  // how many pictures he sends every third day
  has_surprise: Bool = false,
  has_anniversaries: Bool = false,
  reports_fresh: Bool = true,
}

// Reports the day that has passed, and downloads everything but the older pictures afresh.
fn start_day(edit device: Device, older: List<Text>, reports_fresh: Bool = true) {
  device.play(it => it.ends_at <= Clock.now() and (reports_fresh or it.reason != :new))
  device.held = older
  _ = device.sync(device.unreported)
  device.unreported.clear()
}

// Lives for two weeks, and expects every older picture to be shown in the second.
fn Life.check(self) {
  with_server(() => {
    home = new_home()
    hours = hours_in("Europe/London", "22:30", @wakes_at)
    expect home.bo.client.put("{home.path}/hours", hours).status() == 204
    expect home.ann.client.put("{home.path}/hours", hours_in("Europe/London", "22:30")).status()
      == 204
    older = List.filled_by(3, _ => home.upload(home.bo))
    var anns = Device { client: home.pair(home.ann) }
    var bos = Device { client: home.pair(home.bo), held: copy older[..1] }
    if @has_surprise { _ = home.leave_surprise(home.bo) }

    // The same picture is dated afresh each day.
    wedding = home.upload(home.ann)
    var seen = Set<Text>()
    move_clock(18h)
    for day in 0..14 {
      if day % 3 == 0 {
        for _ in 0..@batch_size { _ = home.upload(home.bo) }
      }

      if @has_anniversaries {
        body = "\{\"anniversary\":\"{time.date(Clock.now())}\"}"
        expect home.ann.client.patch("{home.path}/pictures/{wedding}", body).status() == 204
      }

      if @is_stuck { _ = bos.check_in() } else { start_day(edit bos, older) }
      start_day(edit anns, older, @reports_fresh)
      expect anns.to_show.any(it => it.reason == :new) or (@has_surprise and @has_anniversaries)
      if day >= 7 { seen.extend(anns.to_show.map(it => it.picture_id)) }
      move_clock(24h)
    }

    expect older.all(id => seen.has(id))
  })
}

test "older pictures keep coming round among fresh ones, reported or not" {
  set_time_limit(5m)
  (wakes_at, is_stuck) = each(("07:00", false), ("15:00", false), ("15:00", true))
  Life { wakes_at, is_stuck, batch_size: 40, reports_fresh: each(true, false) }.check()
}

test "fresh pictures don't take the only turn of those that the other frame lacks" {
  set_time_limit(5m)
  (wakes_at, has_surprise, has_anniversaries) = each(
    ("07:15", false, false),
    ("07:30", false, false),
    ("07:30", true, false),
    ("07:30", false, true),
    ("09:00", true, true),
  )

  Life { wakes_at, is_stuck: true, batch_size: 1, has_surprise, has_anniversaries }.check()
}
