// Where the partners in living.tests may live. Each clock is written out by hand, for March to
// September 2027, so that it shares nothing with the code that it checks.
import time
import ./helpers { hours_in }
import ./times { start_of_minute, utc }

// These include odd offsets, a half-hour change of clocks, and quiet hours that split a quarter.
// `before` and `after` are how far the clock is ahead of UTC, on each side of its change.
pub table Place | time_zone: Str | quiet_from: Str | quiet_until: Str | before: Duration
    | after: Duration {
  london    | "Europe/London"       | "23:00" | "07:00" | 0h   | 1h
  lisbon    | "Europe/Lisbon"       | "23:00" | "07:00" | 0h   | 1h
  tokyo     | "Asia/Tokyo"          | "23:00" | "07:00" | 9h   | 9h
  kathmandu | "Asia/Kathmandu"      | "21:50" | "05:20" | 345m | 345m
  lord_howe | "Australia/Lord_Howe" | "01:45" | "09:00" | 11h  | 630m
  honolulu  | "Pacific/Honolulu"    | "08:00" | "16:01" | -10h | -10h
}

// What a wall clock shows, written as the moment at which a clock in UTC shows the same.
pub data WallClock { in_utc: Moment }

pub fn WallClock.date(self) -> time.Date { time.date(@in_utc) }

// The hour and minute, as in "07:30".
pub fn WallClock.time(self) -> Text {
  text = time.format(@in_utc)
  text[11..16]
}

pub fn Place.clocks_change_at(self) -> Moment {
  utc(if self == :lord_howe { "2027-04-03T15:00" } else { "2027-03-28T01:00" })
}

// The body of a request to move here.
pub fn Place.hours(self) -> Text { hours_in(@time_zone, @quiet_from, @quiet_until) }

pub fn Place.clock_at(self, moment: Moment) -> WallClock {
  WallClock { in_utc: moment + if moment < @clocks_change_at() { @before } else { @after } }
}

// A time that the change skips or repeats is read on the clock as it was before.
pub fn Place.moment_at(self, clock: WallClock) -> Moment {
  (on_old_clock, on_new_clock) = (clock.in_utc - @before, clock.in_utc - @after)
  if min(on_old_clock, on_new_clock) < @clocks_change_at() { on_old_clock } else { on_new_clock }
}

fn Place.is_awake_at(self, moment: Moment) -> Bool {
  clock = @clock_at(moment).time()
  if @quiet_from < @quiet_until {
    clock < @quiet_from or clock >= @quiet_until
  } else {
    clock < @quiet_from and clock >= @quiet_until
  }
}

// This is for a stretch that's shorter than the quiet hours.
pub fn Place.is_awake_for(self, start: Moment, end: Moment) -> Bool {
  @is_awake_at(start) and @is_awake_at(end - 1ms)
}

pub fn Place.next_waking(self, now: Moment) -> Moment {
  var moment = start_of_minute(now)
  while @is_awake_at(moment) { moment += 1m }
  while not @is_awake_at(moment) { moment += 1m }
  moment
}
