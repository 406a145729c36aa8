// When a fresh picture is due, and how it takes turns with the older ones.
part of playlist

const fresh_gap_minutes = 2 * 60

// While a fresh picture is due, the fresh ones and the ordinary ones take turns.
fn Situation.fresh_or_older(self, start: Minute, rotation: Rotation) -> Size? {
  proved require @is_tracked_by(rotation)
  claim (result is none) == (@due_fresh(start, rotation) is none)

  // However many are fresh, one gets this quarter only if no fresh picture has been shown since the
  // last ordinary one, or the frame holds no ordinary one.
  claim if result is some(chosen) and @reason(chosen, start) != :rotation {
    (every i in 0..@candidates.size { @reason(i, start) != :rotation })
      or any i in 0..@candidates.size {
        @reason(i, start) == :rotation and every j in 0..@candidates.size {
          if @reason(j, start) is :new | :heart { rotation.here[j] <= rotation.here[i] }
        }
      }
  }

  due = try @due_fresh(start, rotation)
  (moment, today) = (moment_of(start), @routine.clock_at(start).date)
  older = @next_in_line(start, rotation, :this_frame, it => it.reason(moment, today) == :rotation)
    else return due

  var last_fresh = never_shown, last_ordinary = never_shown
  for i, candidate in @candidates {
    invariant every j in 0..i {
      if @candidates[j].reason(moment, today) is :new | :heart { rotation.here[j] <= last_fresh }
    }

    invariant last_ordinary == never_shown or any j in 0..i {
      @candidates[j].reason(moment, today) == :rotation and rotation.here[j] == last_ordinary
    }

    match candidate.reason(moment, today) {
      :new | :heart => last_fresh = max(last_fresh, rotation.here[i])
      :rotation => last_ordinary = max(last_ordinary, rotation.here[i])
      :surprise | :anniversary => {}
    }
  }

  if last_fresh > last_ordinary or @is_only_quarter_for(older, start) { older } else { due }
}

// A picture that the other frame lacks can't come round in shared hours. If this frame has so
// little time to itself that only one quarter is free, fresh pictures could take that every day.
fn Situation.is_only_quarter_for(self, older: Size, start: Minute) -> Bool {
  other = @other else return false
  if @candidates[older].is_on_other_frame or not @candidates.any(it => it.can_be_shared()) {
    return false
  }

  spacing = @free_quarter_spacing(start)
  [start - spacing, start + spacing].all(quarter => {
    not @routine.is_awake_throughout(quarter, quarter + quarter_minutes)
      or other.routine.is_awake_throughout(quarter, quarter + quarter_minutes)
  })
}

spec fn Situation.is_due(self, position: Size, start: Minute, rotation: Rotation) -> Bool {
  shown = rotation.here[position]
  start > @now
    and @reason(position, start) is :new | :heart
    and @candidates[position].freshness is some(it)
    and (shown * 60_000_000 < it.since.micros() or start - shown >= 120)
}

// The first fresh picture that's due for a showing at `start`, if that's still to come.
fn Situation.due_fresh(self, start: Minute, rotation: Rotation, except: Size? = none) -> Size? {
  proved require @is_tracked_by(rotation)
  claim if result is some(chosen) {
    chosen < @candidates.size and chosen != except and @is_due(chosen, start, rotation)
  }

  claim if result is none {
    every i in 0..@candidates.size { i == except or not @is_due(i, start, rotation) }
  }

  if start <= @now { return none }
  (moment, today) = (moment_of(start), @routine.clock_at(start).date)
  var newest: Size? = none, newest_since = Moment.epoch(), longest_waiting: Size? = none
  for i, candidate in @candidates {
    if i == except { continue }
    since = candidate.fresh_since(moment, today) else continue
    shown = rotation.here[i]
    if shown == never_shown or moment_of(shown) < since {
      if newest is none or since > newest_since { (newest, newest_since) = (i, since) }
    } else if shown <= start - fresh_gap_minutes {
      if longest_waiting is some(other) and rotation.here[other] <= shown { continue }
      longest_waiting = i
    }
  }

  newest else longest_waiting
}
