// Times and routines, written as a person would read them.
import time
import ./hours { ClockTime, Hours, Minute, Routine, minute_of }
import ./times { utc }

pub fn utc_minute(text: Str) -> Minute { minute_of(utc(text)) }

pub fn hours_of(time_zone: Str, quiet_from: Str = "23:00", quiet_until: Str = "07:00") -> Hours {
  Hours { time_zone, quiet_from: clock_time(quiet_from), quiet_until: clock_time(quiet_until) }
}

pub fn routine_in(
  time_zone: Str,
  quiet_from: Str = "23:00",
  quiet_until: Str = "07:00",
) -> Routine {
  hours_of(time_zone, quiet_from, quiet_until).routine()
}

fn clock_time(text: Str) -> ClockTime { time.TimeOfDay.parse(text) else panic("that's a time") }
