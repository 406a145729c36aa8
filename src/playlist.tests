import ./hours_helpers { routine_in, utc_minute }

fn held(ids: [Str]) -> List<Candidate> { ids.map(id => Candidate { id }) }

fn Playlist.first_ids(self, count: Size) -> List<Text> {
  @showings.first_items(count).map(showing => showing.picture_id)
}

fn in_london(now: Str, candidates: List<Candidate>) -> Situation {
  Situation { now: utc_minute(now), routine: routine_in("Europe/London"), candidates }
}

test "a playlist fills the waking hours of the next day, starting with the quarter under way" {
  playlist = in_london("2027-03-01T09:07", held(["a", "b", "c"])).plan()
  expect playlist.showings[0].start == utc_minute("2027-03-01T09:00")
  expect playlist.until == utc_minute("2027-03-02T09:15")
  expect playlist.showings.sum(showing => showing.end - showing.start) == 16 * 60 + 15
  expect playlist.first_ids(5) == ["a", "b", "c", "a", "b"]
}

test "a frame that holds nothing shows nothing" {
  expect in_london("2027-03-01T09:07", []).plan().showings.is_empty()
}

test "a quarter that touches quiet hours is left dark" {
  routine = routine_in("UTC", "22:10", "06:50")
  playlist =
    Situation { now: utc_minute("2027-03-01T21:45"), routine, candidates: held(["a"]) }.plan()
  expect playlist.showings[0].end == utc_minute("2027-03-01T22:00")
  expect playlist.showings[1].start == utc_minute("2027-03-02T07:00")
}

test "the morning starts an hour sooner when the clocks go forward" {
  playlist = in_london("2027-03-27T23:30", held(["a"])).plan()
  expect playlist.showings[0].start == utc_minute("2027-03-28T06:00")
}

test "the picture that has waited longest comes first" {
  candidates: List<Candidate> = [
    Candidate { id: "today", last_shown: utc_minute("2027-03-01T08:00") },
    Candidate { id: "last year", last_shown: utc_minute("2026-03-01T08:00") },
    Candidate { id: "new" },
  ]

  expect in_london("2027-03-01T09:00", candidates).plan().first_ids(3)
    == ["new", "last year", "today"]
}

test "a check-in doesn't change the picture on the screen" {
  previous = in_london("2027-03-01T09:00", held(["a"])).plan()
  later = Situation { ..in_london("2027-03-01T09:05", held(["new", "a"])), previous }
  expect later.plan().first_ids(2) == ["a", "new"]
}

test "lots give overlooked pictures a turn each, but not ahead of one that has never been shown" {
  overlooked = List.filled_by(8, i => Candidate { id: "{i}", last_shown: 0, is_overlooked: true })
  ids = in_london("2027-03-01T09:00", overlooked + held(["new"])).plan().first_ids(10)
  expect ids[0] == "new" and overlooked.all(it => ids.has(it.id))
}

test "a full collection is shown through before any picture is repeated" {
  set_time_limit(5m)
  var situation = in_london("2027-03-01T00:00", List.filled_by(5_000, i => Candidate { id: "{i}" }))
  var order = List<Int>()
  while order.size <= 5_000 {
    situation.previous = situation.plan()
    expect not situation.previous.showings.is_empty()
    for showing in situation.previous.showings {
      position = showing.picture_id.to_int() else panic("an id is a position")
      situation.candidates[position].last_shown = showing.start
      order.push(position)
    }

    situation.now += 24 * 60
  }

  expect Set.of(order[..5_000]).size == 5_000
}

// ## Two frames
// In UTC, London and Tokyo are both awake from 07:00 to 14:00 and from 22:00 to 23:00.

fn on_both(ids: [Str]) -> List<Candidate> {
  ids.map(id => Candidate { id, is_on_other_frame: true })
}

fn Situation.with_tokyo(self, playlist: Playlist = Playlist {}) -> Situation {
  Situation { ..self, other: OtherFrame { routine: routine_in("Asia/Tokyo"), playlist } }
}

fn tokyo_after(london: Playlist, now: Str, candidates: List<Candidate>) -> Situation {
  other = OtherFrame { routine: routine_in("Europe/London"), playlist: london }
  Situation { now: utc_minute(now), routine: routine_in("Asia/Tokyo"), candidates, other }
}

fn Playlist.shared(self) -> List<Showing> { @showings.filter(showing => showing.is_shared) }

test "shared quarters use only what both frames hold, and the second frame follows the first" {
  london = in_london("2027-03-01T00:00", held(["mine"]) + on_both(["a", "b"])).with_tokyo().plan()
  expect london.shared().size == 8 * 4 and london.shared().all(it => it.picture_id != "mine")
  expect london.showings.any(it => it.picture_id == "mine")

  tokyo = tokyo_after(london, "2027-03-01T03:20", on_both(["b", "a"])).plan()
  expect tokyo.shared() == london.shared()
}

test "frames with no picture in common show their own" {
  london = in_london("2027-03-01T09:00", held(["mine"])).with_tokyo().plan()
  expect london.showings.size == 65 and london.shared().is_empty()
}

test "a quarter isn't called shared while the other frame has been told something else" {
  first = in_london("2027-03-01T00:00", held(["old"])).plan()
  tokyo = tokyo_after(first, "2027-03-01T00:01", on_both(["new"])).plan()
  expect tokyo.shared().is_empty()

  second = in_london("2027-03-01T00:02", held(["old"]) + on_both(["new"])).with_tokyo(tokyo).plan()
  expect second.shared().size == 8 * 4
}

test "a frame keeps its shared choices, in case it never gets its new playlist" {
  previous = in_london("2027-03-01T00:00", on_both(["a", "b"])).with_tokyo().plan()
  later = Situation { ..in_london("2027-03-01T00:05", on_both(["new", "b", "a"])), previous }
  expect later.with_tokyo().plan().shared() == previous.shared()
}

test "a shared quarter goes to a picture that either frame has neglected" {
  (lately, long_ago) = (utc_minute("2027-03-01T08:00"), utc_minute("2026-03-01T08:00"))
  candidates: List<Candidate> = [
    Candidate {
      id: "seen",
      is_on_other_frame: true,
      last_shown: lately - 60,
      last_shown_on_other_frame: lately,
    },
    Candidate {
      id: "missed",
      is_on_other_frame: true,
      last_shown: lately,
      last_shown_on_other_frame: long_ago,
    },
  ]

  expect in_london("2027-03-01T09:00", candidates).with_tokyo().plan().first_ids(1) == ["missed"]
}

// ## Anniversaries

fn wedding_on(date: Str) -> Candidate {
  Candidate { id: "wedding", anniversary: time.Date.parse(date), is_on_other_frame: true }
}

// So many that the ordinary rotation doesn't reach a picture behind them in a day.
fn many_on_both() -> List<Candidate> {
  List.filled_by(200, i => Candidate { id: "{i}", is_on_other_frame: true })
}

fn Playlist.for_reason(self, reason: Reason) -> List<Showing> {
  @showings.filter(it => it.reason == reason)
}

test "an anniversary gets every other quarter of its local day, and no more" {
  candidates = held(["a", "b", "c"]) + [wedding_on("2019-03-02")]
  routine = routine_in("Asia/Tokyo", "02:00", "07:00")
  playlist = Situation { now: utc_minute("2027-03-01T14:00"), routine, candidates }.plan()

  // March 2 begins in Tokyo at 15:00 UTC.
  featured = playlist.for_reason(:anniversary)
  expect featured.size == 4 + 33 and featured.all(it => it.picture_id == "wedding")
  expect featured[0].start == utc_minute("2027-03-01T15:15")
}

test "an anniversary is shared while it's that date for both, and is an aside while it isn't" {
  candidates = many_on_both() + [wedding_on("2019-03-02")]
  london = in_london("2027-03-01T21:00", candidates).with_tokyo().plan()
  tokyo = tokyo_after(london, "2027-03-01T21:00", candidates).plan()

  // At 22:00 UTC it's still March 1 in London.
  first = tokyo.for_reason(:anniversary)[0]
  expect (first.start, first.end, first.is_shared)
    == (utc_minute("2027-03-01T22:10"), utc_minute("2027-03-01T22:15"), false)
  expect london.for_reason(:anniversary)[0].start == utc_minute("2027-03-02T07:00")

  together = london.shared().filter(it => it.reason == :anniversary)
  expect together.size == 14 and together.all(it => tokyo.showings.has(it))
  expect tokyo.shared().map(it => (it.start, it.picture_id))
    == london.shared().map(it => (it.start, it.picture_id))
}

test "an anniversary that arrives once the day's shared quarters are chosen still comes up" {
  other = OtherFrame { routine: routine_in("Europe/Lisbon") }
  first = Situation {
    ..in_london("2027-03-01T00:00", many_on_both() + [wedding_on("2019-03-01")]),
    other,
  }

  (previous, cake) = (first.plan(), Candidate { ..wedding_on("2019-03-01"), id: "cake" })
  later = Situation { ..first, candidates: first.candidates + [cake], previous }.plan()
  expect later.showings.filter(it => it.picture_id == "cake").map(it => it.start)
    == [utc_minute("2027-03-01T07:10")]
  expect later.shared().map(it => (it.start, it.picture_id))
    == previous.shared().map(it => (it.start, it.picture_id))
}

test "an anniversary that was only missed gets another try once it's been passed over" {
  other = OtherFrame { routine: routine_in("Europe/Lisbon") }
  first = Situation {
    ..in_london("2027-03-01T09:00", many_on_both() + [wedding_on("2019-03-01")]),
    other,
  }

  (last_shown, was_reported) = (utc_minute("2027-03-01T08:40"), each(false, true))
  cake = Candidate {
    ..wedding_on("2019-03-01"),
    id: "cake",
    last_shown,
    last_reported: last_shown - if was_reported { 60 } else { 24 * 60 },
  }

  later = Situation { ..first, candidates: first.candidates + [cake], previous: first.plan() }
  starts = later.plan().showings.filter(it => it.picture_id == "cake").map(it => it.start)
  expect starts == if was_reported { [] } else { [utc_minute("2027-03-01T09:55")] }
}

test "an anniversary that the other frame lacks still comes up, and the rest are shared" {
  other = OtherFrame { routine: routine_in("Europe/Lisbon") }
  wedding = wedding_on("2019-03-01")
  (cake, mine) = (
    Candidate { ..wedding, id: "cake" },
    Candidate { ..wedding, id: "mine", is_on_other_frame: false },
  )
  playlist = Situation {
    ..in_london("2027-03-01T00:00", many_on_both() + [wedding, cake, mine]),
    other,
  }.plan()

  expect playlist.first_ids(6) == ["wedding", "mine", "0", "cake", "1", "wedding"]
}

// ## Surprises

fn surprise(id: Str) -> Candidate { Candidate { id, is_surprise: true } }

test "surprises greet their recipient, and then take every other quarter between them" {
  candidates = held(["a", "b", "c"]) + [surprise("x"), surprise("y")]
  expect in_london("2027-03-01T03:00", candidates).plan().first_ids(6)
    == ["x", "a", "y", "b", "x", "c"]
}

test "a surprise that has just arrived doesn't wait for the next quarter" {
  previous = in_london("2027-03-01T07:00", held(["a"])).plan()
  later = Situation { ..in_london("2027-03-01T07:01", held(["a"]) + [surprise("x")]), previous }
  expect later.plan().first_ids(2) == ["x", "a"]
}

test "a couple who are always awake together still get surprises, and stay in step" {
  other = OtherFrame { routine: routine_in("Europe/Lisbon") }
  plain = Situation { ..in_london("2027-03-01T00:00", on_both(["a", "b"])), other }
  playlist = Situation { ..plain, candidates: plain.candidates + [surprise("x")] }.plan()
  expect playlist.for_reason(:surprise).size == 32
  expect playlist.for_reason(:surprise).all(it => it.end - it.start == 5 and not it.is_shared)
  expect playlist.shared().map(it => (it.start, it.picture_id))
    == plain.plan().shared().map(it => (it.start, it.picture_id))
}

test "a check-in during an aside doesn't cut it short" {
  previous = in_london("2027-03-01T09:00", on_both(["a"]) + [surprise("x")]).with_tokyo().plan()
  reported = Candidate { ..surprise("x"), last_shown: utc_minute("2027-03-01T09:10") }
  later = Situation { ..in_london("2027-03-01T09:12", on_both(["a"]) + [reported]), previous }
  expect later.with_tokyo().plan().first_ids(2) == ["a", "x"]
}

test "a surprise doesn't crowd out an anniversary" {
  candidates = many_on_both() + [wedding_on("2019-03-01"), surprise("x")]
  expect in_london("2027-03-01T09:00", candidates).plan().first_ids(4)
    == ["x", "wedding", "x", "wedding"]
}

test "an anniversary doesn't interrupt a surprise that the frame has just reported" {
  wedding = wedding_on("2019-03-01")
  previous = in_london("2027-03-01T09:00", [wedding, surprise("x")]).plan()
  reported = Candidate { ..surprise("x"), last_shown: utc_minute("2027-03-01T09:00") }
  later = Situation { ..in_london("2027-03-01T09:01", [wedding, reported]), previous }
  expect later.plan().first_ids(2) == ["x", "wedding"]
}

test "a surprise that's dated today doesn't use up the anniversaries' quarters" {
  gift = Candidate { ..surprise("x"), anniversary: time.Date.parse("2019-03-01") }
  candidates = many_on_both() + [wedding_on("2019-03-01"), gift]
  expect in_london("2027-03-01T09:00", candidates).plan().first_ids(4)
    == ["x", "wedding", "x", "wedding"]
}

test "a surprise and an anniversary together leave one quarter in eight for the other pictures" {
  candidates = many_on_both() + [wedding_on("2019-03-01"), surprise("x")]
  expect in_london("2027-03-01T00:00", candidates).plan().first_ids(8)
    == ["x", "wedding", "x", "wedding", "x", "0", "x", "wedding"]
}

test "the quarters that surprises and anniversaries leave free are as far apart as is assumed" {
  var candidates = many_on_both()
  if each(false, true) { candidates.push(surprise("x")) }
  if each(false, true) { candidates.push(wedding_on("2019-03-01")) }
  situation = in_london("2027-03-01T00:00", candidates)
  free = situation.plan().for_reason(:rotation).map(it => it.start)
  expect free.size >= 8
  for i in 1..free.size {
    expect free[i] - free[i - 1] == situation.free_quarter_spacing(free[i])
  }
}

// ## Fresh pictures

fn fresh(id: Str, since: Str = "2027-03-01T08:00") -> Candidate {
  Candidate { id, freshness: Freshness { since: moment_of(utc_minute(since)) } }
}

test "a fresh picture is due if it hasn't been shown since it became so, and then after two hours" {
  (last_shown, expected) = each(("07:59", "09:15"), ("08:00", "10:00"), ("08:01", "10:15"))
  candidates =
    many_on_both() + [Candidate { ..fresh("x"), last_shown: utc_minute("2027-03-01T{last_shown}") }]
  expect in_london("2027-03-01T09:00", candidates).plan().for_reason(:new)[0].start
    == utc_minute("2027-03-01T{expected}")
}

test "those that haven't been shown go first, newest first, and then the longest waiting" {
  candidates = held(["a"]) + [
    Candidate { ..fresh("seen", "2027-03-01T04:00"), last_shown: utc_minute("2027-03-01T06:00") },
    Candidate { ..fresh("waited", "2027-03-01T03:00"), last_shown: utc_minute("2027-03-01T05:00") },
    fresh("older", "2027-03-01T01:00"),
    fresh("newer", "2027-03-01T02:00"),
    fresh("tied", "2027-03-01T02:00"),
  ]

  expect in_london("2027-03-01T09:00", candidates).plan().first_ids(10)
    == ["a", "newer", "a", "tied", "a", "older", "a", "waited", "a", "seen"]
}

test "fresh pictures take every quarter on a frame that has no ordinary one" {
  candidates: List<Candidate> = [fresh("x", "2027-03-01T01:00"), fresh("y", "2027-03-01T02:00")]
  expect in_london("2027-03-01T03:00", candidates).plan().first_ids(4) == ["y", "x", "y", "x"]
}

test "a fresh picture stays on the screen, unless a surprise or an anniversary arrives" {
  previous = in_london("2027-03-01T08:59", held(["a"]) + [fresh("x")]).plan()
  (arrival, expected) = each(
    (fresh("y", "2027-03-01T09:01"), "x"),
    (surprise("gift"), "gift"),
    (wedding_on("2019-03-01"), "wedding"),
  )

  later = in_london("2027-03-01T09:02", held(["a"]) + [fresh("x"), arrival])
  expect Situation { ..later, previous }.plan().first_ids(1) == [expected]
}

test "a fresh aside stays on the screen, unless a surprise or an anniversary arrives" {
  candidates = many_on_both() + [fresh("x")]
  previous = in_london("2027-03-01T09:00", candidates).with_tokyo().plan()
  (arrival, expected) = each(
    (fresh("y", "2027-03-01T09:11"), "x"),
    (surprise("gift"), "gift"),
    (wedding_on("2019-03-01"), "wedding"),
  )

  later = Situation { ..in_london("2027-03-01T09:12", candidates + [arrival]), previous }
  expect later.with_tokyo().plan().first_ids(2) == ["0", expected]
}

test "a fresh picture gets only an aside that's still to begin" {
  (now, expected) = each(("09:09", "09:10"), ("09:10", "09:25"))
  playlist = in_london("2027-03-01T{now}", many_on_both() + [fresh("x")]).with_tokyo().plan()
  expect playlist.for_reason(:new)[0].start == utc_minute("2027-03-01T{expected}")
}

test "a fresh picture leaves a lone quarter to one that the other frame lacks, and to no other" {
  (wakes_at, is_on_other_frame) = (each("07:15", "07:30"), each(false, true))
  other = OtherFrame { routine: routine_in("Europe/London", "23:00", wakes_at) }
  candidates = [Candidate { id: "old", is_on_other_frame }] + on_both(["a"]) + [fresh("x")]
  playlist = Situation { ..in_london("2027-03-02T03:00", candidates), other }.plan()
  expect playlist.first_ids(1)
    == if wakes_at == "07:15" and not is_on_other_frame { ["old"] } else { ["x"] }
  expect playlist.for_reason(:new)[0].start <= utc_minute("2027-03-02T07:25")
}
