// Where a partner lives, and when their frame has to stay dark.
import json { Json }
import time
import tzdata
import zone

pub type ClockTime = time.TimeOfDay where it.second == 0 and it.ms == 0, "must be a whole minute"

// Quiet hours begin at `quiet_from` and end at `quiet_until`, on the clock in `time_zone`. They may
// pass midnight.
pub data Hours { time_zone: Text, quiet_from: ClockTime, quiet_until: ClockTime }
  where quiet_from != quiet_until, "quiet hours must start and end at different times"

pub Hours is Json

// This isn't a `where`, so that saved hours stay readable whatever a later tz database holds.
pub fn Hours.has_known_zone(self) -> Bool { tzdata.load(@time_zone) is not none }

// Schedules are worked out in whole minutes since 1970 began in UTC.
pub type Minute = Int

pub fn minute_of(moment: Moment) -> Minute { moment.ms().floor_div(60_000) }
pub fn moment_of(minute: Minute) -> Moment { Moment.from_ms(minute * 60_000) }

// A partner's hours, with the rules of their time zone loaded.
pub type Routine { zone: zone.Zone, quiet_from: ClockTime, quiet_until: ClockTime }

pub fn Hours.routine(self) -> Routine {
  Routine {
    zone: tzdata.load(@time_zone) else panic("a zone is checked before it's saved"),
    quiet_from: @quiet_from,
    quiet_until: @quiet_until,
  }
}

// What this person's clock and calendar show.
pub fn Routine.clock_at(self, minute: Minute) -> zone.LocalTime {
  @zone.to_local(moment_of(minute))
}

// When this person's clock first shows a time. If the clocks jump over it, it's as late as it would
// have been without the jump.
pub fn Routine.moment_at(self, clock: zone.LocalTime) -> Moment {
  claim if 0 < clock.date.year < 9999 {
    every moment: Moment {
      if @zone.shows(moment, clock) { @zone.shows(result, clock) and result <= moment }
    }
  }

  match @zone.to_moment(clock) {
    :unique(moment) | :ambiguous(moment, _) | :skipped(_, moment) => moment
  }
}

pub fn Routine.is_quiet(self, minute: Minute) -> Bool {
  is_between(
    @clock_at(minute).time.ms_since_midnight(),
    @quiet_from.ms_since_midnight(),
    @quiet_until.ms_since_midnight(),
  )
}

// Whether a time of day is in the stretch that begins at `start` and ends just before `end`. All
// three are milliseconds since midnight.
fn is_between(time_of_day: Int, start: Int, end: Int) -> Bool {
  // Going forward from the start, a clock reaches this time before it reaches the end.
  spec day = 86_400_000
  claim if 0 <= time_of_day < day and 0 <= start < day and 0 <= end < day {
    result == ((time_of_day - start).floor_mod(day) < (end - start).floor_mod(day))
  }

  if start <= end { start <= time_of_day < end } else { time_of_day >= start or time_of_day < end }
}

// This looks at each minute, since quiet hours can be short and clocks can change in between.
pub fn Routine.is_awake_throughout(self, start: Minute, end: Minute) -> Bool {
  claim result == every minute in start..end { not @is_quiet(minute) }

  for minute in start..end {
    if @is_quiet(minute) { return false }
  }

  true
}

// The first minute after `now` at which this person's quiet hours end.
pub fn Routine.next_waking(self, now: Minute) -> Minute {
  claim result > now and @is_quiet(result - 1) and not @is_quiet(result)
  claim every minute in now + 1..result { @is_quiet(minute) or not @is_quiet(minute - 1) }

  var minute = now + 1
  while @is_quiet(minute) or not @is_quiet(minute - 1) { minute += 1 }
  minute
}
