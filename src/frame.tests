// Times here are minutes since 1970, and the frame has one picture.
import ./hours { moment_of }

// Gives the frame a showing, has it check in as that ends, and returns when it was last shown.
fn Frame.play(edit self, start: Minute, end: Minute, reports: [Minute] = []) -> Minute {
  @playlist.showings = [Showing { start, end, picture_id: "a", reason: :rotation }]
  shown = reports.map(minute => PastShowing { picture_id: "a", at: moment_of(minute) })
  @record(["a"], shown, Set.of(["a"]), moment_of(end))
  @record_misses(end)
  @when_last_shown("a")
}

test "a new report earns another free miss, and a repeated one doesn't" {
  var frame = Frame { caller_id: "" }
  expect frame.play(15, 30, reports: [0]) == 0
  expect frame.play(30, 45, reports: [0]) == 30
  expect frame.play(45, 60, reports: [45]) == 45
  expect frame.play(60, 75) == 45
  expect frame.play(75, 90) == 75
}

test "a late report makes the miss after it the free one" {
  var frame = Frame { caller_id: "" }
  expect frame.play(0, 15) == never_shown
  expect frame.play(15, 30) == 15
  expect frame.play(15, 30, reports: [0]) == 0
  expect frame.play(30, 45) == 30
}

// A playlist that's collected during an aside begins with a showing that's already over.
test "a showing that had ended by the last check-in isn't missed" {
  checked_in_at = each(9, 10, 12)
  var frame = Frame { caller_id: "", checked_in_at }
  expect frame.play(0, 10) == never_shown
  expect frame.play(15, 30) == if checked_in_at < 10 { 15 } else { never_shown }
}

test "misses are forgiven only after a week, on a frame that reports others and has been off" {
  (start, other_report) = (each(15 + week_minutes - 15, 15 + week_minutes), each(0, 30))
  var frame = Frame { caller_id: "" }
  expect frame.play(0, 15) == never_shown and frame.play(15, 30) == 15
  expect frame.play(start, start + 15) == start

  frame.last_reported["b"] = other_report
  last_check_in = each(60, start + 1)
  frame.forgive_time_off(60, [PastShowing { picture_id: "b", at: moment_of(75) }])
  expect frame.when_last_shown("a") == start

  frame.forgive_time_off(last_check_in, [])
  is_forgiven = (start, other_report, last_check_in) == (15 + week_minutes, 30, 60)
  expect frame.when_last_shown("a") == if is_forgiven { never_shown } else { start }
}
