// Where a partner lives, and when their frame has to stay dark.
import json { Json }
import time
import tzdata

pub type ClockTime = time.TimeOfDay where it.second == 0 and it.ms == 0, "must be a whole minute"

// Quiet hours begin at `quiet_from` and end at `quiet_until`, on the clock in `time_zone`. They may
// pass midnight.
pub data Hours { time_zone: Text, quiet_from: ClockTime, quiet_until: ClockTime }
  where quiet_from != quiet_until, "quiet hours must start and end at different times"

pub Hours is Json

// This isn't a `where`, so that saved hours stay readable whatever a later tz database holds.
pub fn Hours.has_known_zone(self) -> Bool { tzdata.load(@time_zone) is not none }
