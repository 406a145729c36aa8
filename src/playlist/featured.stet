// When surprises and anniversaries are featured, ahead of the other pictures. The waiting surprises
// are one group, and the day's anniversaries are another.
part of playlist

// A surprise has none until it's tapped, or its showings would use up the anniversaries' quarters.
fn Candidate.has_anniversary(self, today: time.Date) -> Bool {
  not @is_surprise and @anniversary is some(first) and anniversary.falls_on(first, today)
}

// The picture that's owed a place in the quarter at `start`, ahead of the ordinary rotation.
fn Situation.featured(self, start: Minute, rotation: Rotation) -> Size? {
  proved require @is_tracked_by(rotation)

  today = @routine.clock_at(start).date
  @due_among(start, rotation, it => it.is_surprise)
    else @due_among(start, rotation, it => it.has_anniversary(today))
}

// A group rests after each of its quarters, so that the other pictures aren't crowded out.
const rest_minutes = quarter_minutes
const featured_spacing = quarter_minutes + rest_minutes

// The group's picture that has waited longest, unless the group is resting. Even a free miss uses
// up the group's quarter, since its report may only be late.
fn Situation.due_among(
  self,
  start: Minute,
  rotation: Rotation,
  is_in_group: pure fn(Candidate) -> Bool,
) -> Size? {
  proved require @is_tracked_by(rotation)

  // A group is due exactly when it has a picture, and none of them had the quarter before.
  claim (result is not none)
    == ((any candidate in @candidates { is_in_group(candidate) })
      and every i, candidate in @candidates {
        if is_in_group(candidate) {
          max(rotation.here[i], candidate.last_missed) < start - quarter_minutes
        }
      })

  for i, candidate in @candidates {
    latest = max(rotation.here[i], candidate.last_missed)
    if latest >= start - rest_minutes and is_in_group(candidate) { return none }
  }

  @most_neglected(rotation, :this_frame, is_in_group)
}

// ## Outside shared hours

fn Situation.featured_alone(self, start: Minute, rotation: Rotation) -> Size? {
  proved require @is_tracked_by(rotation)

  if @do_anniversaries_give_way(start) {
    @due_among(start, rotation, it => it.is_surprise)
  } else {
    @featured(start, rotation)
  }
}

const give_way_minutes = 2 * 60

// Surprises and anniversaries would take every quarter between them. So while a surprise is
// waiting, anniversaries sit out the first half hour of every two hours.
fn Situation.do_anniversaries_give_way(self, start: Minute) -> Bool {
  start.floor_mod(give_way_minutes) < featured_spacing and @candidates.any(it => it.is_surprise)
}

// How far apart the quarters are that surprises and anniversaries leave free. This follows from
// `due_among` and `do_anniversaries_give_way`, so change it when they change.
fn Situation.free_quarter_spacing(self, start: Minute) -> Int {
  today = @routine.clock_at(start).date
  has_surprise = @candidates.any(it => it.is_surprise)
  has_anniversary = @candidates.any(it => it.has_anniversary(today))
  match (has_surprise, has_anniversary) {
    (false, false) => quarter_minutes
    (true, false) | (false, true) => featured_spacing
    (true, true) => give_way_minutes
  }
}

// ## Anniversaries in shared hours

// An anniversary can be the shared showing only while it's that date for both partners.
fn Situation.shared_anniversary(
  self,
  other: OtherFrame,
  start: Minute,
  rotation: Rotation,
) -> Size? {
  proved require @is_tracked_by(rotation)

  (our_date, their_date) = (@routine.clock_at(start).date, other.routine.clock_at(start).date)
  @due_among(start, rotation, it => {
    it.can_be_shared() and it.has_anniversary(our_date) and it.has_anniversary(their_date)
  })
}

// An anniversary that hasn't come up today and can't be chosen for the next shared quarter, as when
// that's chosen already. The other anniversaries would otherwise keep it from ever being due.
fn Situation.unshown_anniversary(
  self,
  other: OtherFrame,
  start: Minute,
  rotation: Rotation,
) -> Size? {
  proved require @is_tracked_by(rotation)

  (our_date, their_date) = (@routine.clock_at(start).date, other.routine.clock_at(start).date)
  is_next_quarter_open = start + quarter_minutes >= max(@previous.until, other.playlist.until)
  chosen = try @most_neglected(rotation, :this_frame, it => {
    it.has_anniversary(our_date)
      and not (is_next_quarter_open and it.can_be_shared() and it.has_anniversary(their_date))
  })

  if @is_same_day(rotation.here[chosen], start) { none } else { chosen }
}

// An anniversary that has only been missed today may never have been seen. So it gets another try
// once it has waited a full round of the day's anniversaries, as when the shared quarters are
// chosen already and all go to the others.
fn Situation.missed_anniversary(self, start: Minute, rotation: Rotation) -> Size? {
  proved require @is_tracked_by(rotation)

  today = @routine.clock_at(start).date
  chosen = try @most_neglected(rotation, :this_frame, it => {
    it.last_shown > it.last_reported
      and it.has_anniversary(today)
      and not @is_same_day(it.last_reported, start)
  })

  missed_at = @candidates[chosen].last_shown
  is_planned = rotation.here[chosen] != missed_at
  round = featured_spacing * @candidates.count(it => it.has_anniversary(today))
  if is_planned or missed_at >= start - round { none } else { chosen }
}

// `shown` may be `never_shown`, which has no date.
fn Situation.is_same_day(self, shown: Minute, start: Minute) -> Bool {
  shown > start - 48 * 60 and @routine.clock_at(shown).date == @routine.clock_at(start).date
}
