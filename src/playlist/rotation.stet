// The ordinary rotation, in which the picture that has waited longest comes next.
part of playlist

// ## Neglect

// When each candidate will last have been shown on this frame and on the other, as the plan goes
// forward. The lists are in the order of the candidates.
type Rotation { here: List<Minute>, there: List<Minute> }

type Screens = this_frame | either_frame

fn Rotation.last_shown(self, position: Size, on: Screens) -> Minute {
  match on {
    :this_frame => @here[position]
    :either_frame => min(@here[position], @there[position])
  }
}

spec fn Situation.is_tracked_by(self, rotation: Rotation) -> Bool {
  rotation.here.size == @candidates.size and rotation.there.size == @candidates.size
}

spec fn Candidate.starts_in(self, showings: [Showing], start: Minute) -> Bool {
  any showing in showings { showing.picture_id == @id and showing.start == start }
}

// What the other frame has been told to show counts as shown there, since it may not report that
// for a day.
fn Situation.rotation(self) -> Rotation {
  var planned = Map<Text, Minute>()
  if @other is some(other) {
    for showing in other.playlist.showings { planned[showing.picture_id] = showing.start }
  }

  Rotation {
    here: @candidates.map(it => it.last_shown),
    there: @candidates.map(
      it => max(it.last_shown_on_other_frame, planned.get(it.id) else never_shown)
    ),
  }
}

// Returns the position of the eligible candidate that has gone longest without being shown.
fn Situation.most_neglected(
  self,
  rotation: Rotation,
  on: Screens,
  is_eligible: pure fn(Candidate) -> Bool,
) -> Size? {
  proved require @is_tracked_by(rotation)
  claim (result is none) == every candidate in @candidates { not is_eligible(candidate) }
  claim if result is some(chosen) {
    chosen < @candidates.size and is_eligible(@candidates[chosen])
  }

  claim if result is some(chosen) {
    every i, candidate in @candidates {
      if is_eligible(candidate) {
        rotation.last_shown(chosen, on) <= rotation.last_shown(i, on)
      }
    }
  }

  var best: Size? = none
  for i, candidate in @candidates {
    if not is_eligible(candidate) { continue }
    if best is some(other) and rotation.last_shown(other, on) <= rotation.last_shown(i, on) {
      continue
    }

    best = i
  }

  best
}

// ## Lots
// On a frame that's off at the same time each day, the rotation can give some pictures only the
// quarters when it's off. Lots bring those round at every time of day. They come no more often than
// the rotation does, so it hardly matters if the picture is really a file that won't display.

// The position of the candidate that has the lot for the quarter at `start`, or one past the last.
fn Situation.lot(self, start: Minute) -> Int {
  // Each day starts 0.618 of the way on from the last. That's the golden ratio, which keeps the
  // starts evenly spread, however many days are looked at.
  places = @candidates.size / 2 * 2 + 1
  first = (start.floor_div(24 * 60) * 618_034).floor_mod(1_000_000) * places / 1_000_000

  // Each quarter goes just over half way round the odd number of places. So the lot moves on by one
  // in two quarters, and skips nobody if a surprise takes every other quarter.
  quarter = start.floor_mod(24 * 60) / quarter_minutes
  (first + quarter * (places / 2 + 1)) % places
}

// The eligible candidate that has gone longest without being shown, unless an ordinary one that's
// overlooked has the lot. Nothing goes ahead of one that has never been shown.
fn Situation.next_in_line(
  self,
  start: Minute,
  rotation: Rotation,
  on: Screens,
  is_eligible: pure fn(Candidate) -> Bool,
) -> Size? {
  proved require @is_tracked_by(rotation)

  longest = try @most_neglected(rotation, on, is_eligible)
  if rotation.last_shown(longest, on) == never_shown { return longest }

  position = @lot(start)
  candidate = @candidates.get(position) else return longest
  is_overlooked =
    candidate.is_overlooked or (on == :either_frame and candidate.is_overlooked_on_other_frame)
  if is_overlooked and is_eligible(candidate) and @reason(position, start) == :rotation {
    position
  } else {
    longest
  }
}
