// Times here are minutes since 1970, and the frame has one picture.
import ./hours { moment_of }

// Gives the frame a showing, has it check in as that ends, and returns when it was last shown.
fn Frame.play(edit self, start: Minute, end: Minute, reports: [Minute] = []) -> Minute {
  @playlist.showings = [Showing { start, end, picture_id: "a", reason: :rotation }]
  shown = reports.map(minute => PastShowing { picture_id: "a", at: moment_of(minute) })
  @record(["a"], shown, Set.of(["a"]), moment_of(end))
  @record_misses(end)
  @when_last_shown("a")
}

test "a new report earns another free miss, and a repeated one doesn't" {
  var frame = Frame { caller_id: "" }
  expect frame.play(15, 30, reports: [0]) == 0
  expect frame.play(30, 45, reports: [0]) == 30
  expect frame.play(45, 60, reports: [45]) == 45
  expect frame.play(60, 75) == 45
  expect frame.play(75, 90) == 75
}

test "a late report makes the miss after it the free one" {
  var frame = Frame { caller_id: "" }
  expect frame.play(0, 15) == never_shown
  expect frame.play(15, 30) == 15
  expect frame.play(15, 30, reports: [0]) == 0
  expect frame.play(30, 45) == 30
}

// A playlist that's collected during an aside begins with a showing that's already over.
test "a showing that had ended by the last check-in isn't missed" {
  checked_in_at = each(9, 10, 12)
  var frame = Frame { caller_id: "", checked_in_at }
  expect frame.play(0, 10) == never_shown
  expect frame.play(15, 30) == if checked_in_at < 10 { 15 } else { never_shown }
}

test "a picture is overlooked a day after its misses begin to count, until it's reported" {
  var frame = Frame { caller_id: "" }
  expect frame.play(0, 15) == never_shown and not frame.is_overlooking("a", 10_000)
  expect frame.play(15, 30) == 15 and frame.play(600, 615) == 600
  expect not frame.is_overlooking("a", 15 + 1_439) and frame.is_overlooking("a", 15 + 1_440)
  expect frame.play(1_500, 1_515, reports: [1_500]) == 1_500
  expect not frame.is_overlooking("a", 10_000)
}
