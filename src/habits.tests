// Frames with habits of their own, such as a wrong clock, late reports or hours when they're off.
// Months of check-ins would be slow in a scene, so these call the check-in on a plain State.
import time
import server/attachments
import ./access
import ./check_ins { Report, ShowingView }
import ./couple { Couple, Person }
import ./frame { Frame, FrameRow, PastShowing }
import ./hours_helpers { hours_of }
import ./picture { Details, Picture }
import ./state { State }
import ./surprise { Wish }
import ./times { utc }

// London's clocks show UTC from this day until March 26.
pub const first_day = utc("2027-11-01T00:00")

// Times of day are in UTC, on the frame's own clock.
pub data Habit {
  on_from: Duration = 0s,
  on_until: Duration = 24h,
  first_check_in: Duration = 1m,
  last_check_in: Duration = 24h,
  check_in_every: Duration = 15m,
  clock_ahead: Duration = 0s,
  reports_after: Duration = 15m,  // from a showing's start, at the least
  dates_ahead: Duration = 0s,
  cannot_display: List<Text> = [],
}

// Only a showing that's on the screen two minutes after its start counts as `seen`.
pub type Device {
  owner: Text,
  habit: Habit,
  held: List<Text> = [],
  playlist: List<ShowingView> = [],
  unreported: List<PastShowing> = [],
  pub readonly seen: List<ShowingView> = [],
}

fn Device.play_until(edit self, clock: Moment) {
  for showing in @playlist {
    watched_at = showing.starts_at + 2m
    if watched_at > clock { break }
    if @seen.last() is some(last) and showing.starts_at <= last.starts_at { continue }
    if not (@habit.on_from <= (watched_at.seconds() % 86_400) * 1s < @habit.on_until) { continue }
    if @habit.cannot_display.has(showing.picture_id) { continue }
    @seen.push(showing)
    @unreported.push(PastShowing { picture_id: showing.picture_id, at: showing.starts_at })
  }
}

fn Device.check_in(edit self, edit state: State, now: Moment) {
  clock = now + @habit.clock_ahead
  @play_until(clock)
  var shown = @unreported.filter(it => it.at + @habit.reports_after <= clock)
  @unreported.retain(it => it.at + @habit.reports_after > clock)

  // A prompt frame reports a picture as soon as it has put that up.
  if @habit.reports_after == 0s
      and @playlist.first_where(it => it.starts_at <= clock < it.ends_at) is some(current) {
    shown.push(PastShowing { picture_id: current.picture_id, at: current.starts_at })
    @unreported.clear()
  }

  for edit showing in shown { showing.at += @habit.dates_ahead }
  viewer = access.frame(state, "{@owner}'s frame", now)
  told = check_ins.check_in(edit state, viewer, Report { held: @held, shown })
  @held.append(told.download.map(it => it.id))
  @playlist = told.playlist.filter(it => it.starts_at + 2m > clock)
}

// The pictures that it showed on these days, counting from 0, with one entry for each showing.
pub fn Device.shown_on(self, from: Int, until: Int) -> List<Text> {
  @seen
    .filter(it => first_day + from * 24h <= it.starts_at < first_day + until * 24h)
    .map(it => it.picture_id)
}

// Ann is in London and Bo in Tokyo, and both are quiet from 23:00 to 07:00.
pub type Household {
  state: State = State {},
  pub readonly plain: List<Text> = [],
  pub readonly devices: List<Device> = [],
}

const day_before = first_day - 24h

// Bo sends this many plain pictures before any frame is paired.
pub fn Household.new(picture_count: Size) -> Household {
  var home = Household { plain: List.filled_by(picture_count, n => n.zero_pad(4)) }
  people = Map.of([("ann", "Europe/London"), ("bo", "Asia/Tokyo")], ((name, time_zone)) => {
    (copy name, Person { name, hours: hours_of(time_zone) })
  })

  home.state.couples.insert("us", Couple { people })
  for id in copy home.plain { home.send(id) }
  home
}

fn Household.send(edit self, id: Str, details: Details = Details {}, wish: Wish? = none) {
  bo = access.partner(@state, "us", "bo", day_before)
  @state.album.add(bo, id, Picture {
    file: attachments.fake_file(id),
    media_type: "image/png",
    sender_id: "bo",
    added_at: day_before,
    details,
    surprise: wish.map(it => it.surprise(bo.couple(@state), "bo", day_before)),
  })
}

// It's for Ann, who never taps it.
pub fn Household.send_surprise(edit self, id: Str) { @send(id, wish: Wish {}) }

pub fn Household.send_anniversary(edit self, id: Str, day: Int) {
  @send(id, Details { anniversary: time.date(first_day + day * 24h) })
}

// The frame has downloaded everything by the time that the first day begins.
pub fn Household.pair(edit self, owner: Str, habit: Habit) {
  paired_at = first_day - 1h
  @state.frames.insert(("us", owner), FrameRow(Frame { caller_id: "{owner}'s frame", paired_at }))
  var device = Device { owner, habit }
  device.check_in(edit @state, paired_at)
  @devices.push(device)
}

pub fn Household.live(edit self, days: Int) {
  var check_ins_by_time = List<(Moment, Int)>()
  for i, device in @devices {
    habit = device.habit
    for day in 0..days {
      var clock = habit.first_check_in
      while clock <= habit.last_check_in and clock < 24h {
        check_ins_by_time.push((first_day + day * 24h + clock - habit.clock_ahead, i))
        clock += habit.check_in_every
      }
    }
  }

  for (now, i) in check_ins_by_time.sorted_by(it => it.0) { @devices[i].check_in(edit @state, now) }
  for edit device in @devices { device.play_until(first_day + days * 24h) }
}
