// Frames with habits of their own, such as a wrong clock, late reports or hours when they're off.
// Months of check-ins would be slow in a scene, so these call the check-in on a plain State.
import time
import server/attachments
import server/scenarios { as_user }
import ./access
import ./check_ins { Report }
import ./couple { Couple, Person }
import ./device { Device, report_of }
import ./frame { Frame, FrameRow }
import ./hours_helpers { hours_of }
import ./picture { Details, Picture }
import ./state { State }
import ./surprise { Wish }
import ./times { utc }

// London's clocks show UTC from this day until March 26.
pub const first_day = utc("2027-11-01T00:00")

// Times of day are in UTC, on the frame's own clock.
pub data Habit {
  on_from: Duration = 0s,
  on_until: Duration = 24h,
  first_check_in: Duration = 1m,
  last_check_in: Duration = 24h,
  check_in_every: Duration = 15m,
  clock_ahead: Duration = 0s,
  reports_after: Duration = 15m,  // from a showing's start, at the least
  dates_ahead: Duration = 0s,
  cannot_display: List<Text> = [],
}

// Only a showing that's on the screen this long after its start counts as shown.
const noticed_after = 2m

fn Habit.play_until(self, edit device: Device, clock: Moment) {
  device.play(showing => {
    noticed_at = showing.starts_at + noticed_after
    noticed_at <= clock
      and @on_from <= (noticed_at.seconds() % 86_400) * 1s < @on_until
      and not @cannot_display.has(showing.picture_id)
  })
}

fn Habit.check_in(self, edit device: Device, edit state: State, now: Moment) {
  clock = now + @clock_ahead
  on_screen = device.to_show.first_where(it => it.starts_at <= clock < it.ends_at).map(report_of)
  @play_until(edit device, clock)
  var shown = device.unreported.filter(it => it.at + @reports_after <= clock)
  device.unreported.retain(it => it.at + @reports_after > clock)

  // A prompt frame reports a picture as soon as it has put that up.
  if @reports_after == 0s and on_screen is some(current) {
    shown.push(current)
    device.unreported.clear()
  }

  for edit showing in shown { showing.at += @dates_ahead }
  viewer = access.frame(state, device.client.name, now)
  device.obey(check_ins.check_in(edit state, viewer, Report { held: device.held, shown }))
  device.to_show.retain(it => it.starts_at + noticed_after > clock)
}

// The pictures that it showed on these days, counting from 0, with one entry for each showing.
pub fn shown_on(device: Device, from: Int, until: Int) -> List<Text> {
  device.history
    .filter(it => first_day + from * 24h <= it.starts_at < first_day + until * 24h)
    .map(it => it.picture_id)
}

// Ann is in London and Bo in Tokyo, and both are quiet from 23:00 to 07:00.
pub type Household {
  state: State = State {},
  pub readonly plain: List<Text> = [],
  pub readonly devices: List<Device> = [],
  habits: List<Habit> = [],  // one for each device
}

const day_before = first_day - 24h

// Bo sends this many plain pictures before any frame is paired.
pub fn Household.new(picture_count: Size) -> Household {
  var home = Household { plain: List.filled_by(picture_count, n => n.zero_pad(4)) }
  people = Map.of([("ann", "Europe/London"), ("bo", "Asia/Tokyo")], ((name, time_zone)) => {
    (copy name, Person { name, hours: hours_of(time_zone) })
  })

  home.state.couples.insert("us", Couple { people })
  for id in copy home.plain { home.send(id) }
  home
}

fn Household.send(edit self, id: Str, details: Details = Details {}, wish: Wish? = none) {
  bo = access.partner(@state, "us", "bo", day_before)
  @state.album.add(bo, id, Picture {
    file: attachments.fake_file(id),
    media_type: "image/png",
    sender_id: "bo",
    added_at: day_before,
    details,
    surprise: wish.map(it => it.surprise(bo.couple(@state), "bo", day_before)),
  })
}

// It's for Ann, who never taps it.
pub fn Household.send_surprise(edit self, id: Str) { @send(id, wish: Wish {}) }

pub fn Household.send_anniversary(edit self, id: Str, day: Int) {
  @send(id, Details { anniversary: time.date(first_day + day * 24h) })
}

// The frame has downloaded everything by the time that the first day begins.
pub fn Household.pair(edit self, owner: Str, habit: Habit) {
  paired_at = first_day - 1h
  caller_id = "{owner}'s frame"
  @state.frames.insert(("us", owner), FrameRow(Frame { caller_id, paired_at }))
  var device = Device { client: as_user(caller_id) }
  habit.check_in(edit device, edit @state, paired_at)
  @devices.push(device)
  @habits.push(habit)
}

pub fn Household.live(edit self, days: Int) {
  var check_ins_by_time = List<(Moment, Int)>()
  for i, habit in @habits {
    for day in 0..days {
      var clock = habit.first_check_in
      while clock <= habit.last_check_in and clock < 24h {
        check_ins_by_time.push((first_day + day * 24h + clock - habit.clock_ahead, i))
        clock += habit.check_in_every
      }
    }
  }

  for (now, i) in check_ins_by_time.sorted_by(it => it.0) {
    @habits[i].check_in(edit @devices[i], edit @state, now)
  }

  for i, habit in @habits { habit.play_until(edit @devices[i], first_day + days * 24h) }
}
