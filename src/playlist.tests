import ./hours_helpers { routine_in, utc }

fn held(ids: [Str]) -> List<Candidate> { ids.map(id => Candidate { id }) }

fn Playlist.first_ids(self, count: Size) -> List<Text> {
  @showings.first_items(count).map(showing => showing.picture_id)
}

fn in_london(now: Str, candidates: List<Candidate>) -> Situation {
  Situation { now: utc(now), routine: routine_in("Europe/London"), candidates }
}

test "a playlist fills the waking hours of the next day, starting with the turn under way" {
  playlist = in_london("2027-03-01T09:07", held(["a", "b", "c"])).plan()
  expect playlist.showings[0].start == utc("2027-03-01T09:00")
  expect playlist.until == utc("2027-03-02T09:15")
  expect playlist.showings.sum(showing => showing.end - showing.start) == 16 * 60 + 15
  expect playlist.first_ids(5) == ["a", "b", "c", "a", "b"]
}

test "a frame that holds nothing shows nothing" {
  expect in_london("2027-03-01T09:07", []).plan().showings.is_empty()
}

test "a turn that touches quiet hours is left dark" {
  routine = routine_in("UTC", "22:10", "06:50")
  playlist = Situation { now: utc("2027-03-01T21:45"), routine, candidates: held(["a"]) }.plan()
  expect playlist.showings[0].end == utc("2027-03-01T22:00")
  expect playlist.showings[1].start == utc("2027-03-02T07:00")
}

test "the morning starts an hour sooner when the clocks go forward" {
  playlist = in_london("2027-03-27T23:30", held(["a"])).plan()
  expect playlist.showings[0].start == utc("2027-03-28T06:00")
}

test "the picture that has waited longest comes first" {
  candidates: List<Candidate> = [
    Candidate { id: "today", last_shown: utc("2027-03-01T08:00") },
    Candidate { id: "last year", last_shown: utc("2026-03-01T08:00") },
    Candidate { id: "new" },
  ]

  expect in_london("2027-03-01T09:00", candidates).plan().first_ids(3)
    == ["new", "last year", "today"]
}

test "a check-in doesn't change the picture on the screen" {
  previous = in_london("2027-03-01T09:00", held(["a"])).plan()
  later = Situation { ..in_london("2027-03-01T09:05", held(["new", "a"])), previous }
  expect later.plan().first_ids(2) == ["a", "new"]
}
