// Works out a day's playlist for one frame.
//
// Time is cut into quarters of an hour, which are the same everywhere in the world, and the planner
// fills them in order. A frame is dark in any quarter that touches its owner's quiet hours.
//
// The two frames check in at different times, and a playlist can't be recalled once it's collected.
// So whichever frame first reaches a shared quarter chooses its picture, and the other follows.
part playlist/featured, playlist/fresh, playlist/promises, playlist/rotation

import time
import ./anniversary
import ./freshness { Freshness }
import ./hours { Minute, Routine, moment_of }

pub const quarter_minutes = 15

// A picture that's meant for just one frame can't replace a shared showing, so it gets the last few
// minutes of the quarter.
const aside_minutes = 5

// The quarter that's under way, and then a full day.
const playlist_quarters = 1 + 24 * 60 / quarter_minutes

pub const never_shown: Minute = Int.min_value()

pub type Reason = rotation | anniversary | surprise | new | heart

pub data Showing {
  start: Minute,
  end: Minute,
  picture_id: Text,
  reason: Reason,
  is_shared: Bool = false,
}

// A playlist says what a frame does up to `until`, and that's nothing where it has no showing.
pub data Playlist { until: Minute = 0, showings: List<Showing> = [] }

pub fn Playlist.picture_starting_at(self, start: Minute) -> Text? {
  claim (result is none) == every showing in @showings { showing.start != start }
  claim if result is some(id) {
    any showing in @showings { showing.start == start and showing.picture_id == id }
  }

  @showings.first_where(showing => showing.start == start)?.picture_id
}

// A picture that this frame holds and may show.
pub data Candidate {
  id: Text,
  is_surprise: Bool = false,  // revealed, and not yet tapped
  anniversary: time.Date? = none,
  freshness: Freshness? = none,
  last_shown: Minute = never_shown,  // reported, or missed and counted
  last_reported: Minute = never_shown,
  last_missed: Minute = never_shown,  // even if that miss was free
  is_overlooked: Bool = false,
  is_on_other_frame: Bool = false,
  last_shown_on_other_frame: Minute = never_shown,
  is_overlooked_on_other_frame: Bool = false,
}

fn Candidate.can_be_shared(self) -> Bool { @is_on_other_frame and not @is_surprise }

// What a picture is to this frame at a moment that falls on `today`.
fn Candidate.reason(self, moment: Moment, today: time.Date) -> Reason {
  if @is_surprise { return :surprise }
  if @has_anniversary(today) { return :anniversary }
  match @freshness {
    some(it) if it.lasts_at(moment) => if it.has_heart { :heart } else { :new }
    else => :rotation
  }
}

// When it last became fresh, if it's fresh at this moment.
pub fn Candidate.fresh_since(self, moment: Moment, today: time.Date) -> Moment? {
  if @reason(moment, today) is :new | :heart { @freshness?.since } else { none }
}

// The other partner's frame, with the last playlist that it collected.
pub data OtherFrame { routine: Routine, playlist: Playlist = Playlist {} }

// All that a playlist depends on. Earlier candidates win ties.
pub data Situation {
  now: Minute,
  routine: Routine,
  candidates: List<Candidate>,
  previous: Playlist = Playlist {},
  other: OtherFrame? = none,
}

// ## Planning

fn Situation.quarter_start(self, quarter: Int) -> Minute {
  (@now.floor_div(quarter_minutes) + quarter) * quarter_minutes
}

pub fn Situation.plan(self) -> Playlist {
  claim every showing in result.showings { @respects_quiet_hours(showing) and @is_held(showing) }
  claim every showing in result.showings {
    if showing.is_shared { @is_in_step(showing) }
  }

  claim every quarter in 0..playlist_quarters {
    @follows_other_frame(@quarter_start(quarter), result.showings)
  }

  claim every quarter in 0..playlist_quarters {
    @fills_quarter(@quarter_start(quarter), result.showings)
  }

  claim every quarter in 0..playlist_quarters {
    @keeps_surprises_coming(@quarter_start(quarter), result.showings)
  }

  claim are_in_order(result.showings, @quarter_start(0), result.until)
  claim result.until > @now + 24 * 60

  var rotation = @rotation(), showings = List<Showing>()
  for quarter in 0..playlist_quarters {
    invariant are_in_order(showings, @quarter_start(0), @quarter_start(quarter))
    invariant every done in 0..quarter { @keeps_surprises_coming(@quarter_start(done), showings) }
    invariant every i, candidate in @candidates {
      rotation.here[i] == candidate.last_shown or candidate.starts_in(showings, rotation.here[i])
    }

    showings.append(@plan_quarter(@quarter_start(quarter), edit rotation))
  }

  Playlist { until: @quarter_start(playlist_quarters), showings }
}

fn Situation.plan_quarter(self, start: Minute, edit rotation: Rotation) -> List<Showing> {
  proved require @is_tracked_by(rotation)
  claim every showing in result { @respects_quiet_hours(showing) and @is_held(showing) }
  claim every showing in result {
    if showing.is_shared { @is_in_step(showing) }
  }

  claim @follows_other_frame(start, result) and @fills_quarter(start, result)
  claim are_in_order(result, start, start + quarter_minutes)
  claim @is_tracked_by(rotation)
  claim every i, candidate in @candidates {
    rotation.here[i] == (old rotation).here[i] or candidate.starts_in(result, rotation.here[i])
  }

  claim if @is_owed_surprise(start) {
    any i, candidate in @candidates {
      candidate.is_surprise
        and (max((old rotation).here[i], candidate.last_missed) >= start - quarter_minutes
          or any showing in result { showing.picture_id == candidate.id })
    }
  }

  end = start + quarter_minutes
  if not @routine.is_awake_throughout(start, end) { return [] }
  if @other is some(other)
      and other.routine.is_awake_throughout(start, end)
      and @choose_together(other, start, rotation) is some((chosen, is_shared)) {
    rotation.there[chosen] = max(rotation.there[chosen], start)
    joint = Showing { ..@show(chosen, start, end, edit rotation), is_shared }
    cut = end - aside_minutes
    aside = @choose_aside(other, start, chosen, rotation) else return [joint]
    return [Showing { ..joint, end: cut }, @show(aside, cut, end, edit rotation)]
  }

  chosen = @choose_alone(start, rotation) else return []
  [@show(chosen, start, end, edit rotation)]
}

// The picture for the last minutes of the shared quarter at `start`, which begins with `joint`.
fn Situation.choose_aside(
  self,
  other: OtherFrame,
  start: Minute,
  joint: Size,
  rotation: Rotation,
) -> Size? {
  proved require @is_tracked_by(rotation)
  claim @puts_due_surprise_first(start, rotation, result)

  cut = start + quarter_minutes - aside_minutes
  current = @on_screen(cut)
  if current is some(i) and @reason(i, cut) is not :new | :heart { return current }

  @featured(start, rotation)
    else @unshown_anniversary(other, start, rotation)
    else @missed_anniversary(start, rotation)
    else current
    else @due_fresh(cut, rotation, except: joint)
}

// A featured picture may interrupt any other kind, so that a surprise needn't wait once it's
// downloaded. Otherwise a check-in doesn't change the picture in the middle of a quarter.
fn Situation.choose_alone(self, start: Minute, rotation: Rotation) -> Size? {
  proved require @is_tracked_by(rotation)
  claim @puts_due_surprise_first(start, rotation, result)

  // In a quarter that the frame hasn't begun, only a featured picture goes ahead of one that has
  // waited longer, unless a fresh one is due or an overlooked one has the lot.
  claim if @on_screen(start) is none
      and @due_fresh(start, rotation) is none
      and result is some(chosen) {
    @candidates[chosen].is_surprise
      or @candidates[chosen].has_anniversary(@routine.clock_at(start).date)
      or (@candidates[chosen].is_overlooked and chosen == @lot(start))
      or every minute in rotation.here { rotation.here[chosen] <= minute }
  }

  current = @on_screen(start)
  if current is some(i) and @reason(i, start) == :surprise { return current }

  // A frame with a fast clock puts a picture up early, and a quarter that's still to come may be
  // owed to a surprise. So an anniversary is safe from that only once its quarter has begun.
  if current is some(i) and @reason(i, start) == :anniversary and start <= @now { return current }

  @featured_alone(start, rotation)
    else current
    else @fresh_or_older(start, rotation)
    else @next_in_line(start, rotation, :this_frame, _ => true)
}

// Chooses a picture that both frames hold, and says whether the other frame will show it too. It
// won't if it has already been told something else for this quarter, until it next checks in, or if
// the quarter has begun without it.
fn Situation.choose_together(
  self,
  other: OtherFrame,
  start: Minute,
  rotation: Rotation,
) -> (Size, Bool)? {
  proved require @is_tracked_by(rotation)
  claim if result is some((chosen, _)) {
    chosen < @candidates.size and @both_hold(@candidates[chosen].id)
  }

  if @shareable_in(other.playlist, start) is some(theirs) { return (theirs, true) }

  // If the reply to this check-in is lost, the frame goes on with its previous playlist, while the
  // other frame follows this one. So the two have to agree.
  chosen = try (@shareable_in(@previous, start)
    else @shared_anniversary(other, start, rotation)
    else @next_in_line(start, rotation, :either_frame, it => it.can_be_shared()))
  (chosen, start > @now and start >= other.playlist.until)
}

// The candidate that `playlist` starts at `start`, if it can be shared.
fn Situation.shareable_in(self, playlist: Playlist, start: Minute) -> Size? {
  id = try playlist.picture_starting_at(start)
  @candidates.find_where(candidate => candidate.id == id and candidate.can_be_shared())
}

// The candidate that the frame has already begun to show from `start`. A frame whose clock is a
// little fast begins one, and reports it, in the minute before.
fn Situation.on_screen(self, start: Minute) -> Size? {
  if start > @now + 1 { return none }
  id = try @previous.picture_starting_at(start)
  @candidates.find_where(it => it.id == id and (start <= @now or it.last_reported >= @now))
}

fn Situation.show(
  self,
  chosen: Size,
  start: Minute,
  end: Minute,
  edit rotation: Rotation,
) -> Showing {
  rotation.here[chosen] = start
  Showing { start, end, picture_id: @candidates[chosen].id, reason: @reason(chosen, start) }
}

fn Situation.reason(self, position: Size, start: Minute) -> Reason {
  @candidates[position].reason(moment_of(start), @routine.clock_at(start).date)
}
