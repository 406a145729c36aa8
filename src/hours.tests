import ./hours_helpers { routine_in, utc_minute }

test "quiet hours include their start and not their end" {
  kathmandu = routine_in("Asia/Kathmandu")  // 5:45 ahead of UTC
  expect not kathmandu.is_quiet(utc_minute("2027-03-01T17:14"))
  expect kathmandu.is_quiet(utc_minute("2027-03-01T17:15"))
  expect kathmandu.is_quiet(utc_minute("2027-03-02T01:14"))
  expect not kathmandu.is_quiet(utc_minute("2027-03-02T01:15"))
}

test "a night worker is quiet by day" {
  nurse = routine_in("UTC", "08:00", "15:00")
  expect nurse.is_quiet(utc_minute("2027-03-01T12:00"))
    and not nurse.is_quiet(utc_minute("2027-03-01T02:00"))
  expect nurse.next_waking(utc_minute("2027-03-01T02:00")) == utc_minute("2027-03-01T15:00")
}

test "a few quiet minutes are noticed in the middle of a stretch" {
  napper = routine_in("UTC", "12:05", "12:07")
  expect not napper.is_awake_throughout(
    utc_minute("2027-03-01T12:00"),
    utc_minute("2027-03-01T12:15"),
  )
  expect napper.is_awake_throughout(utc_minute("2027-03-01T11:50"), utc_minute("2027-03-01T12:05"))
}

test "waking follows the clock when it changes" {
  london = routine_in("Europe/London")
  expect london.next_waking(utc_minute("2027-03-27T06:59")) == utc_minute("2027-03-27T07:00")
  expect london.next_waking(utc_minute("2027-03-27T07:00")) == utc_minute("2027-03-28T06:00")

  // London's clocks skip these quiet hours on March 28.
  skipped = routine_in("Europe/London", "01:10", "01:50")
  expect skipped.next_waking(utc_minute("2027-03-27T12:00")) == utc_minute("2027-03-29T00:50")
}

test "a skipped time comes late, and a repeated time comes the first time" {
  london = routine_in("Europe/London")
  (spring, fall) =
    (zone.LocalTime.read("2027-03-28T01:30"), zone.LocalTime.read("2027-10-31T01:30"))
  expect spring.map(it => minute_of(london.moment_at(it))) == utc_minute("2027-03-28T01:30")
  expect fall.map(it => minute_of(london.moment_at(it))) == utc_minute("2027-10-31T00:30")
}
