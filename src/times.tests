// How every test writes a time. This shares nothing with the code that the tests check.
import time

// Reads a time such as "2027-03-01T09:00".
pub fn utc(text: Str) -> Moment { time.parse("{text}:00Z") else panic("that's a time") }

pub fn start_of_minute(moment: Moment) -> Moment { Moment.from_ms(moment.ms() / 60_000 * 60_000) }
