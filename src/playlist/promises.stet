// What a playlist promises. Only claims use these.
part of playlist

spec fn Situation.respects_quiet_hours(self, showing: Showing) -> Bool {
  every minute in showing.start..showing.end { not @routine.is_quiet(minute) }
}

spec fn Situation.is_held(self, showing: Showing) -> Bool {
  any candidate in @candidates { candidate.id == showing.picture_id }
}

// Both frames hold the picture and both partners are awake. The other frame starts it at the same
// instant, unless that's still to come and its playlist doesn't reach so far.
spec fn Situation.is_in_step(self, showing: Showing) -> Bool {
  @other is some(other)
    and @both_hold(showing.picture_id)
    and (every minute in showing.start..showing.end { not other.routine.is_quiet(minute) })
    and ((showing.start > @now and showing.start >= other.playlist.until)
      or any theirs in other.playlist.showings {
        theirs.start == showing.start and theirs.picture_id == showing.picture_id
      })
}

// A surprise isn't shared until it's tapped.
spec fn Situation.both_hold(self, picture_id: Str) -> Bool {
  any candidate in @candidates {
    candidate.id == picture_id and candidate.is_on_other_frame and not candidate.is_surprise
  }
}

// If both partners are awake for the quarter at `start`, and the other frame then shows a picture
// that both hold, these showings join it.
spec fn Situation.follows_other_frame(self, start: Minute, showings: [Showing]) -> Bool {
  if @other is some(other)
      and other.playlist.picture_starting_at(start) is some(id)
      and @both_hold(id)
      and every minute in start..start + quarter_minutes {
        not @routine.is_quiet(minute) and not other.routine.is_quiet(minute)
      } {
    any showing in showings {
      showing.start == start and showing.picture_id == id and showing.is_shared
    }
  }
}

// The frame isn't dark in the quarter at `start` if it has a picture and its owner is awake.
spec fn Situation.fills_quarter(self, start: Minute, showings: [Showing]) -> Bool {
  if not @candidates.is_empty()
      and every minute in start..start + quarter_minutes { not @routine.is_quiet(minute) } {
    any showing in showings { showing.start == start }
  }
}

// If the frame holds a surprise, then each waking quarter that's still to come shows one, unless
// the quarter before it did.
spec fn Situation.keeps_surprises_coming(self, start: Minute, showings: [Showing]) -> Bool {
  if @is_owed_surprise(start) {
    any candidate in @candidates {
      candidate.is_surprise
        and (max(candidate.last_shown, candidate.last_missed) >= start - quarter_minutes
          or any showing in showings {
            showing.picture_id == candidate.id
              and start - quarter_minutes <= showing.start < start + quarter_minutes
          })
    }
  }
}

spec fn Situation.is_owed_surprise(self, start: Minute) -> Bool {
  start > @now
    and (any candidate in @candidates { candidate.is_surprise })
    and every minute in start..start + quarter_minutes { not @routine.is_quiet(minute) }
}

// A choice for a quarter that's still to come is a surprise, unless one had the quarter before.
spec fn Situation.puts_due_surprise_first(
  self,
  start: Minute,
  rotation: Rotation,
  chosen: Size?,
) -> Bool {
  if start > @now and any candidate in @candidates { candidate.is_surprise } {
    any i, candidate in @candidates {
      candidate.is_surprise
        and (chosen == i or max(rotation.here[i], candidate.last_missed) >= start - quarter_minutes)
    }
  }
}

// The showings follow one another without overlapping, between `start` and `end`.
spec fn are_in_order(showings: [Showing], start: Minute, end: Minute) -> Bool {
  (every showing in showings { start <= showing.start < showing.end <= end })
    and every i in 1..showings.size { showings[i - 1].end <= showings[i].start }
}
