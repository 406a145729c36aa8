// Works out a day's playlist for one frame.
//
// Time is cut into quarters of an hour, which are the same everywhere in the world, and the planner
// fills them in order. A frame is dark in any quarter that touches its owner's quiet hours.
//
// The two frames check in at different times, and a playlist can't be recalled once it's collected.
// So whichever frame first reaches a shared quarter chooses its picture, and the other follows.
import time
import ./anniversary
import ./freshness { Freshness }
import ./hours { Minute, Routine, moment_of }

pub const quarter_minutes = 15

// A picture that's meant for just one frame can't replace a shared showing, so it gets the last few
// minutes of the quarter.
const aside_minutes = 5

// The quarter that's under way, and then a full day.
const playlist_quarters = 1 + 24 * 60 / quarter_minutes

pub const never_shown: Minute = Int.min_value()

pub type Reason = rotation | anniversary | surprise | new | heart

pub data Showing {
  start: Minute,
  end: Minute,
  picture_id: Text,
  reason: Reason,
  is_shared: Bool = false,
}

// A playlist says what a frame does up to `until`, and that's nothing where it has no showing.
pub data Playlist { until: Minute = 0, showings: List<Showing> = [] }

pub fn Playlist.picture_starting_at(self, start: Minute) -> Text? {
  claim (result is none) == every showing in @showings { showing.start != start }
  claim if result is some(id) {
    any showing in @showings { showing.start == start and showing.picture_id == id }
  }

  @showings.first_where(showing => showing.start == start)?.picture_id
}

// A picture that this frame holds and may show.
pub data Candidate {
  id: Text,
  is_surprise: Bool = false,  // revealed, and not yet tapped
  anniversary: time.Date? = none,
  freshness: Freshness? = none,
  last_shown: Minute = never_shown,  // reported, or missed and counted
  last_reported: Minute = never_shown,
  last_missed: Minute = never_shown,  // even if that miss was free
  is_overlooked: Bool = false,
  is_on_other_frame: Bool = false,
  last_shown_on_other_frame: Minute = never_shown,
  is_overlooked_on_other_frame: Bool = false,
}

fn Candidate.can_be_shared(self) -> Bool { @is_on_other_frame and not @is_surprise }

// A surprise has none until it's tapped, or its showings would use up the anniversaries' quarters.
fn Candidate.has_anniversary(self, today: time.Date) -> Bool {
  not @is_surprise and @anniversary is some(first) and anniversary.falls_on(first, today)
}

// What a picture is to this frame at a moment that falls on `today`.
fn Candidate.reason(self, moment: Moment, today: time.Date) -> Reason {
  if @is_surprise { return :surprise }
  if @has_anniversary(today) { return :anniversary }
  match @freshness {
    some(it) if it.lasts_at(moment) => if it.has_heart { :heart } else { :new }
    else => :rotation
  }
}

// When it last became fresh, if it's fresh at this moment.
pub fn Candidate.fresh_since(self, moment: Moment, today: time.Date) -> Moment? {
  if @reason(moment, today) is :new | :heart { @freshness?.since } else { none }
}

// The other partner's frame, with the last playlist that it collected.
pub data OtherFrame { routine: Routine, playlist: Playlist = Playlist {} }

// All that a playlist depends on. Earlier candidates win ties.
pub data Situation {
  now: Minute,
  routine: Routine,
  candidates: List<Candidate>,
  previous: Playlist = Playlist {},
  other: OtherFrame? = none,
}

// ## What a playlist promises

spec fn Situation.respects_quiet_hours(self, showing: Showing) -> Bool {
  every minute in showing.start..showing.end { not @routine.is_quiet(minute) }
}

spec fn Situation.is_held(self, showing: Showing) -> Bool {
  any candidate in @candidates { candidate.id == showing.picture_id }
}

// Both frames hold the picture and both partners are awake. The other frame starts it at the same
// instant, unless that's still to come and its playlist doesn't reach so far.
spec fn Situation.is_in_step(self, showing: Showing) -> Bool {
  @other is some(other)
    and @both_hold(showing.picture_id)
    and (every minute in showing.start..showing.end { not other.routine.is_quiet(minute) })
    and ((showing.start > @now and showing.start >= other.playlist.until)
      or any theirs in other.playlist.showings {
        theirs.start == showing.start and theirs.picture_id == showing.picture_id
      })
}

// A surprise isn't shared until it's tapped.
spec fn Situation.both_hold(self, picture_id: Str) -> Bool {
  any candidate in @candidates {
    candidate.id == picture_id and candidate.is_on_other_frame and not candidate.is_surprise
  }
}

// If both partners are awake for the quarter at `start`, and the other frame then shows a picture
// that both hold, these showings join it.
spec fn Situation.follows_other_frame(self, start: Minute, showings: [Showing]) -> Bool {
  if @other is some(other)
      and other.playlist.picture_starting_at(start) is some(id)
      and @both_hold(id)
      and every minute in start..start + quarter_minutes {
        not @routine.is_quiet(minute) and not other.routine.is_quiet(minute)
      } {
    any showing in showings {
      showing.start == start and showing.picture_id == id and showing.is_shared
    }
  }
}

// The frame isn't dark in the quarter at `start` if it has a picture and its owner is awake.
spec fn Situation.fills_quarter(self, start: Minute, showings: [Showing]) -> Bool {
  if not @candidates.is_empty()
      and every minute in start..start + quarter_minutes { not @routine.is_quiet(minute) } {
    any showing in showings { showing.start == start }
  }
}

// If the frame holds a surprise, then each waking quarter that's still to come shows one, unless
// the quarter before it did.
spec fn Situation.keeps_surprises_coming(self, start: Minute, showings: [Showing]) -> Bool {
  if @is_owed_surprise(start) {
    any candidate in @candidates {
      candidate.is_surprise
        and (max(candidate.last_shown, candidate.last_missed) >= start - quarter_minutes
          or any showing in showings {
            showing.picture_id == candidate.id
              and start - quarter_minutes <= showing.start < start + quarter_minutes
          })
    }
  }
}

spec fn Situation.is_owed_surprise(self, start: Minute) -> Bool {
  start > @now
    and (any candidate in @candidates { candidate.is_surprise })
    and every minute in start..start + quarter_minutes { not @routine.is_quiet(minute) }
}

// The showings follow one another without overlapping, between `start` and `end`.
spec fn are_in_order(showings: [Showing], start: Minute, end: Minute) -> Bool {
  (every showing in showings { start <= showing.start < showing.end <= end })
    and every i in 1..showings.size { showings[i - 1].end <= showings[i].start }
}

// ## Planning

fn Situation.quarter_start(self, quarter: Int) -> Minute {
  (@now.floor_div(quarter_minutes) + quarter) * quarter_minutes
}

pub fn Situation.plan(self) -> Playlist {
  claim every showing in result.showings { @respects_quiet_hours(showing) and @is_held(showing) }
  claim every showing in result.showings {
    if showing.is_shared { @is_in_step(showing) }
  }

  claim every quarter in 0..playlist_quarters {
    @follows_other_frame(@quarter_start(quarter), result.showings)
  }

  claim every quarter in 0..playlist_quarters {
    @fills_quarter(@quarter_start(quarter), result.showings)
  }

  claim every quarter in 0..playlist_quarters {
    @keeps_surprises_coming(@quarter_start(quarter), result.showings)
  }

  claim are_in_order(result.showings, @quarter_start(0), result.until)
  claim result.until > @now + 24 * 60

  var rotation = @rotation(), showings = List<Showing>()
  for quarter in 0..playlist_quarters {
    invariant are_in_order(showings, @quarter_start(0), @quarter_start(quarter))
    invariant every done in 0..quarter { @keeps_surprises_coming(@quarter_start(done), showings) }
    invariant every i, candidate in @candidates {
      rotation.here[i] == candidate.last_shown or candidate.starts_in(showings, rotation.here[i])
    }

    showings.append(@plan_quarter(@quarter_start(quarter), edit rotation))
  }

  Playlist { until: @quarter_start(playlist_quarters), showings }
}

fn Situation.plan_quarter(self, start: Minute, edit rotation: Rotation) -> List<Showing> {
  proved require @is_tracked_by(rotation)
  claim every showing in result { @respects_quiet_hours(showing) and @is_held(showing) }
  claim every showing in result {
    if showing.is_shared { @is_in_step(showing) }
  }

  claim @follows_other_frame(start, result) and @fills_quarter(start, result)
  claim are_in_order(result, start, start + quarter_minutes)
  claim @is_tracked_by(rotation)
  claim every i, candidate in @candidates {
    rotation.here[i] == (old rotation).here[i] or candidate.starts_in(result, rotation.here[i])
  }

  claim if @is_owed_surprise(start) {
    any i, candidate in @candidates {
      candidate.is_surprise
        and (max((old rotation).here[i], candidate.last_missed) >= start - quarter_minutes
          or any showing in result { showing.picture_id == candidate.id })
    }
  }

  end = start + quarter_minutes
  if not @routine.is_awake_throughout(start, end) { return [] }
  if @other is some(other)
      and other.routine.is_awake_throughout(start, end)
      and @choose_together(other, start, rotation) is some((chosen, is_shared)) {
    rotation.there[chosen] = max(rotation.there[chosen], start)
    joint = Showing { ..@show(chosen, start, end, edit rotation), is_shared }
    cut = end - aside_minutes
    aside = @choose_aside(other, start, chosen, rotation) else return [joint]
    return [Showing { ..joint, end: cut }, @show(aside, cut, end, edit rotation)]
  }

  chosen = @choose_alone(start, rotation) else return []
  [@show(chosen, start, end, edit rotation)]
}

// The picture for the last minutes of the shared quarter at `start`, which begins with `joint`.
fn Situation.choose_aside(
  self,
  other: OtherFrame,
  start: Minute,
  joint: Size,
  rotation: Rotation,
) -> Size? {
  proved require @is_tracked_by(rotation)

  cut = start + quarter_minutes - aside_minutes
  current = @on_screen(cut)
  if current is some(i) and @reason(i, cut) is not :new | :heart { return current }

  @featured(start, rotation)
    else @unshown_anniversary(other, start, rotation)
    else @missed_anniversary(start, rotation)
    else current
    else @due_fresh(cut, rotation, except: joint)
}

// A featured picture may interrupt any other kind, so that a surprise needn't wait once it's
// downloaded. Otherwise a check-in doesn't change the picture in the middle of a quarter.
fn Situation.choose_alone(self, start: Minute, rotation: Rotation) -> Size? {
  proved require @is_tracked_by(rotation)

  // In a quarter that the frame hasn't begun, only a featured picture goes ahead of one that has
  // waited longer, unless a fresh one is due or an overlooked one has the lot.
  claim if @on_screen(start) is none
      and @due_fresh(start, rotation) is none
      and result is some(chosen) {
    @candidates[chosen].is_surprise
      or @candidates[chosen].has_anniversary(@routine.clock_at(start).date)
      or (@candidates[chosen].is_overlooked and chosen == @lot(start))
      or every minute in rotation.here { rotation.here[chosen] <= minute }
  }

  current = @on_screen(start)
  if current is some(i) and @reason(i, start) == :surprise { return current }

  // A frame with a fast clock puts a picture up early, and a quarter that's still to come may be
  // owed to a surprise. So an anniversary is safe from that only once its quarter has begun.
  if current is some(i) and @reason(i, start) == :anniversary and start <= @now { return current }

  featured = if @do_anniversaries_give_way(start) {
    @due_among(start, rotation, it => it.is_surprise)
  } else {
    @featured(start, rotation)
  }

  featured
    else current
    else @fresh_or_older(start, rotation)
    else @next_in_line(start, rotation, :this_frame, _ => true)
}

// The picture that's owed a place in the quarter at `start`, ahead of the ordinary rotation.
fn Situation.featured(self, start: Minute, rotation: Rotation) -> Size? {
  proved require @is_tracked_by(rotation)

  today = @routine.clock_at(start).date
  @due_among(start, rotation, it => it.is_surprise)
    else @due_among(start, rotation, it => it.has_anniversary(today))
}

// A group rests after each of its quarters, so that the other pictures aren't crowded out.
const rest_minutes = quarter_minutes
const featured_spacing = quarter_minutes + rest_minutes

// The group's picture that has waited longest, unless the group is resting. Even a free miss uses
// up the group's quarter, since its report may only be late.
fn Situation.due_among(
  self,
  start: Minute,
  rotation: Rotation,
  is_in_group: pure fn(Candidate) -> Bool,
) -> Size? {
  proved require @is_tracked_by(rotation)

  // A group is due exactly when it has a picture, and none of them had the quarter before.
  claim (result is not none)
    == ((any candidate in @candidates { is_in_group(candidate) })
      and every i, candidate in @candidates {
        if is_in_group(candidate) {
          max(rotation.here[i], candidate.last_missed) < start - quarter_minutes
        }
      })

  for i, candidate in @candidates {
    latest = max(rotation.here[i], candidate.last_missed)
    if latest >= start - rest_minutes and is_in_group(candidate) { return none }
  }

  @most_neglected(rotation, :this_frame, is_in_group)
}

const give_way_minutes = 2 * 60

// Surprises and anniversaries would take every quarter between them. So while a surprise is
// waiting, anniversaries sit out the first half hour of every two hours.
fn Situation.do_anniversaries_give_way(self, start: Minute) -> Bool {
  start.floor_mod(give_way_minutes) < featured_spacing and @candidates.any(it => it.is_surprise)
}

// How far apart the quarters are that surprises and anniversaries leave free, outside shared hours.
// This follows from `due_among` and `do_anniversaries_give_way`, so change it when they change.
fn Situation.free_quarter_spacing(self, start: Minute) -> Int {
  today = @routine.clock_at(start).date
  has_surprise = @candidates.any(it => it.is_surprise)
  has_anniversary = @candidates.any(it => it.has_anniversary(today))
  match (has_surprise, has_anniversary) {
    (false, false) => quarter_minutes
    (true, false) | (false, true) => featured_spacing
    (true, true) => give_way_minutes
  }
}

// Chooses a picture that both frames hold, and says whether the other frame will show it too. It
// won't if it has already been told something else for this quarter, until it next checks in, or if
// the quarter has begun without it.
fn Situation.choose_together(
  self,
  other: OtherFrame,
  start: Minute,
  rotation: Rotation,
) -> (Size, Bool)? {
  proved require @is_tracked_by(rotation)

  if @shareable_in(other.playlist, start) is some(theirs) { return (theirs, true) }

  (our_date, their_date) = (@routine.clock_at(start).date, other.routine.clock_at(start).date)

  // If the reply to this check-in is lost, the frame goes on with its previous playlist, while the
  // other frame follows this one. So the two have to agree.
  chosen = try (@shareable_in(@previous, start)
    else @due_among(start, rotation, it => {
      it.can_be_shared() and it.has_anniversary(our_date) and it.has_anniversary(their_date)
    })
    else @next_in_line(start, rotation, :either_frame, it => it.can_be_shared()))
  (chosen, start > @now and start >= other.playlist.until)
}

// An anniversary that hasn't come up today and can't be chosen for the next shared quarter, as when
// that's chosen already. The other anniversaries would otherwise keep it from ever being due.
fn Situation.unshown_anniversary(
  self,
  other: OtherFrame,
  start: Minute,
  rotation: Rotation,
) -> Size? {
  proved require @is_tracked_by(rotation)

  (our_date, their_date) = (@routine.clock_at(start).date, other.routine.clock_at(start).date)
  is_next_quarter_open = start + quarter_minutes >= max(@previous.until, other.playlist.until)
  chosen = try @most_neglected(rotation, :this_frame, it => {
    it.has_anniversary(our_date)
      and not (is_next_quarter_open and it.can_be_shared() and it.has_anniversary(their_date))
  })

  if @is_same_day(rotation.here[chosen], start) { none } else { chosen }
}

// An anniversary that has only been missed today may never have been seen. So it gets another try
// once it has waited a full round of the day's anniversaries, as when the shared quarters are
// chosen already and all go to the others.
fn Situation.missed_anniversary(self, start: Minute, rotation: Rotation) -> Size? {
  proved require @is_tracked_by(rotation)

  today = @routine.clock_at(start).date
  chosen = try @most_neglected(rotation, :this_frame, it => {
    it.last_shown > it.last_reported
      and it.has_anniversary(today)
      and not @is_same_day(it.last_reported, start)
  })

  missed_at = @candidates[chosen].last_shown
  is_planned = rotation.here[chosen] != missed_at
  round = featured_spacing * @candidates.count(it => it.has_anniversary(today))
  if is_planned or missed_at >= start - round { none } else { chosen }
}

// `shown` may be `never_shown`, which has no date.
fn Situation.is_same_day(self, shown: Minute, start: Minute) -> Bool {
  shown > start - 48 * 60 and @routine.clock_at(shown).date == @routine.clock_at(start).date
}

// The candidate that `playlist` starts at `start`, if it can be shared.
fn Situation.shareable_in(self, playlist: Playlist, start: Minute) -> Size? {
  id = try playlist.picture_starting_at(start)
  @candidates.find_where(candidate => candidate.id == id and candidate.can_be_shared())
}

// The candidate that the frame has already begun to show from `start`. A frame whose clock is a
// little fast begins one, and reports it, in the minute before.
fn Situation.on_screen(self, start: Minute) -> Size? {
  if start > @now + 1 { return none }
  id = try @previous.picture_starting_at(start)
  @candidates.find_where(it => it.id == id and (start <= @now or it.last_reported >= @now))
}

fn Situation.show(
  self,
  chosen: Size,
  start: Minute,
  end: Minute,
  edit rotation: Rotation,
) -> Showing {
  rotation.here[chosen] = start
  Showing { start, end, picture_id: @candidates[chosen].id, reason: @reason(chosen, start) }
}

fn Situation.reason(self, position: Size, start: Minute) -> Reason {
  @candidates[position].reason(moment_of(start), @routine.clock_at(start).date)
}

// ## Fresh pictures

const fresh_gap_minutes = 2 * 60

// While a fresh picture is due, the fresh ones and the ordinary ones take turns.
fn Situation.fresh_or_older(self, start: Minute, rotation: Rotation) -> Size? {
  proved require @is_tracked_by(rotation)
  claim (result is none) == (@due_fresh(start, rotation) is none)

  // However many are fresh, one gets this quarter only if no fresh picture has been shown since the
  // last ordinary one, or the frame holds no ordinary one.
  claim if result is some(chosen) and @reason(chosen, start) != :rotation {
    (every i in 0..@candidates.size { @reason(i, start) != :rotation })
      or any i in 0..@candidates.size {
        @reason(i, start) == :rotation and every j in 0..@candidates.size {
          if @reason(j, start) is :new | :heart { rotation.here[j] <= rotation.here[i] }
        }
      }
  }

  due = try @due_fresh(start, rotation)
  (moment, today) = (moment_of(start), @routine.clock_at(start).date)
  older = @next_in_line(start, rotation, :this_frame, it => it.reason(moment, today) == :rotation)
    else return due

  var last_fresh = never_shown, last_ordinary = never_shown
  for i, candidate in @candidates {
    invariant every j in 0..i {
      if @candidates[j].reason(moment, today) is :new | :heart { rotation.here[j] <= last_fresh }
    }

    invariant last_ordinary == never_shown or any j in 0..i {
      @candidates[j].reason(moment, today) == :rotation and rotation.here[j] == last_ordinary
    }

    match candidate.reason(moment, today) {
      :new | :heart => last_fresh = max(last_fresh, rotation.here[i])
      :rotation => last_ordinary = max(last_ordinary, rotation.here[i])
      :surprise | :anniversary => {}
    }
  }

  if last_fresh > last_ordinary or @is_only_quarter_for(older, start) { older } else { due }
}

// A picture that the other frame lacks can't come round in shared hours. If this frame has so
// little time to itself that only one quarter is free, fresh pictures could take that every day.
fn Situation.is_only_quarter_for(self, older: Size, start: Minute) -> Bool {
  other = @other else return false
  if @candidates[older].is_on_other_frame or not @candidates.any(it => it.can_be_shared()) {
    return false
  }

  spacing = @free_quarter_spacing(start)
  [start - spacing, start + spacing].all(quarter => {
    not @routine.is_awake_throughout(quarter, quarter + quarter_minutes)
      or other.routine.is_awake_throughout(quarter, quarter + quarter_minutes)
  })
}

spec fn Situation.is_due(self, position: Size, start: Minute, rotation: Rotation) -> Bool {
  shown = rotation.here[position]
  start > @now
    and @reason(position, start) is :new | :heart
    and @candidates[position].freshness is some(it)
    and (shown * 60_000_000 < it.since.micros() or start - shown >= 120)
}

// The first fresh picture that's due for a showing at `start`, if that's still to come.
fn Situation.due_fresh(self, start: Minute, rotation: Rotation, except: Size? = none) -> Size? {
  proved require @is_tracked_by(rotation)
  claim if result is some(chosen) {
    chosen < @candidates.size and chosen != except and @is_due(chosen, start, rotation)
  }

  claim if result is none {
    every i in 0..@candidates.size { i == except or not @is_due(i, start, rotation) }
  }

  if start <= @now { return none }
  (moment, today) = (moment_of(start), @routine.clock_at(start).date)
  var newest: Size? = none, newest_since = Moment.epoch(), longest_waiting: Size? = none
  for i, candidate in @candidates {
    if i == except { continue }
    since = candidate.fresh_since(moment, today) else continue
    shown = rotation.here[i]
    if shown == never_shown or moment_of(shown) < since {
      if newest is none or since > newest_since { (newest, newest_since) = (i, since) }
    } else if shown <= start - fresh_gap_minutes {
      if longest_waiting is some(other) and rotation.here[other] <= shown { continue }
      longest_waiting = i
    }
  }

  newest else longest_waiting
}

// ## Lots
// On a frame that's off at the same time each day, the rotation can give some pictures only the
// quarters when it's off. Lots bring those round at every time of day. They come no more often than
// the rotation does, so it hardly matters if the picture is really a file that won't display.

// The position of the candidate that has the lot for the quarter at `start`, or one past the last.
fn Situation.lot(self, start: Minute) -> Int {
  // Each day starts 0.618 of the way on from the last. That's the golden ratio, which keeps the
  // starts evenly spread, however many days are looked at.
  places = @candidates.size / 2 * 2 + 1
  first = (start.floor_div(24 * 60) * 618_034).floor_mod(1_000_000) * places / 1_000_000

  // Each quarter goes just over half way round the odd number of places. So the lot moves on by one
  // in two quarters, and skips nobody if a surprise takes every other quarter.
  quarter = start.floor_mod(24 * 60) / quarter_minutes
  (first + quarter * (places / 2 + 1)) % places
}

// The eligible candidate that has gone longest without being shown, unless an ordinary one that's
// overlooked has the lot. Nothing goes ahead of one that has never been shown.
fn Situation.next_in_line(
  self,
  start: Minute,
  rotation: Rotation,
  on: Screens,
  is_eligible: pure fn(Candidate) -> Bool,
) -> Size? {
  proved require @is_tracked_by(rotation)

  longest = try @most_neglected(rotation, on, is_eligible)
  if rotation.last_shown(longest, on) == never_shown { return longest }

  position = @lot(start)
  candidate = @candidates.get(position) else return longest
  is_overlooked =
    candidate.is_overlooked or (on == :either_frame and candidate.is_overlooked_on_other_frame)
  if is_overlooked and is_eligible(candidate) and @reason(position, start) == :rotation {
    position
  } else {
    longest
  }
}

// ## Neglect

// When each candidate will last have been shown on this frame and on the other, as the plan goes
// forward. The lists are in the order of the candidates.
type Rotation { here: List<Minute>, there: List<Minute> }

type Screens = this_frame | either_frame

fn Rotation.last_shown(self, position: Size, on: Screens) -> Minute {
  match on {
    :this_frame => @here[position]
    :either_frame => min(@here[position], @there[position])
  }
}

spec fn Situation.is_tracked_by(self, rotation: Rotation) -> Bool {
  rotation.here.size == @candidates.size and rotation.there.size == @candidates.size
}

spec fn Candidate.starts_in(self, showings: [Showing], start: Minute) -> Bool {
  any showing in showings { showing.picture_id == @id and showing.start == start }
}

// What the other frame has been told to show counts as shown there, since it may not report that
// for a day.
fn Situation.rotation(self) -> Rotation {
  var planned = Map<Text, Minute>()
  if @other is some(other) {
    for showing in other.playlist.showings { planned[showing.picture_id] = showing.start }
  }

  Rotation {
    here: @candidates.map(it => it.last_shown),
    there: @candidates.map(
      it => max(it.last_shown_on_other_frame, planned.get(it.id) else never_shown)
    ),
  }
}

// Returns the position of the eligible candidate that has gone longest without being shown.
fn Situation.most_neglected(
  self,
  rotation: Rotation,
  on: Screens,
  is_eligible: pure fn(Candidate) -> Bool,
) -> Size? {
  proved require @is_tracked_by(rotation)
  claim (result is none) == every candidate in @candidates { not is_eligible(candidate) }
  claim if result is some(chosen) {
    chosen < @candidates.size and is_eligible(@candidates[chosen])
  }

  claim if result is some(chosen) {
    every i, candidate in @candidates {
      if is_eligible(candidate) {
        rotation.last_shown(chosen, on) <= rotation.last_shown(i, on)
      }
    }
  }

  var best: Size? = none
  for i, candidate in @candidates {
    if not is_eligible(candidate) { continue }
    if best is some(other) and rotation.last_shown(other, on) <= rotation.last_shown(i, on) {
      continue
    }

    best = i
  }

  best
}
