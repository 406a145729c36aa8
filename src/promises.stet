// What a check-in promises, in terms of the stored data. Only claims use these.
import ./access { Viewer }
import ./album { Album }
import ./frame { Frame }
import ./hours { Hours, Minute }
import ./playlist { Showing }
import ./state { State }

// A partner's hours and their frame, as they're stored.
pub data Station { hours: Hours, frame: Frame }

pub spec fn hours_of(state: State, couple_id: Text, member_id: Text) -> Hours? {
  state.couples.row(couple_id)?.people.get(member_id)?.hours
}

pub spec fn frame_of(state: State, key: (Text, Text)) -> Frame? {
  state.frames.row(key)?.frame.value
}

pub spec fn station_of(state: State, couple_id: Text, member_id: Text) -> Station? {
  Station {
    hours: try hours_of(state, couple_id, member_id),
    frame: try frame_of(state, (couple_id, member_id)),
  }
}

// The station of the couple's one other partner.
pub spec fn other_station(state: State, viewer: Viewer) -> Station? {
  couple = try state.couples.row(viewer.couple_id)
  station_of(state, viewer.couple_id, try couple.other_partner(viewer.member_id))
}

pub spec fn Station.is_awake(self, start: Minute, end: Minute) -> Bool {
  every minute in start..end { not @hours.routine().is_quiet(minute) }
}

// Its owner is awake for all of the showing, and its frame holds the picture.
pub spec fn Station.can_show(self, showing: Showing) -> Bool {
  @is_awake(showing.start, showing.end) and @frame.held.has(showing.picture_id)
}

// Its frame starts the same picture at the same instant, or can still be told to, since that time
// is to come and its playlist doesn't reach so far.
pub spec fn Station.agrees_with(self, showing: Showing, now: Moment) -> Bool {
  (showing.start * 60_000 > now.ms() and showing.start >= @frame.playlist.until)
    or any theirs in @frame.playlist.showings {
      theirs.start == showing.start and theirs.picture_id == showing.picture_id
    }
}

// When the quarter of an hour begins that's this many after the one under way.
pub spec fn quarter_start(now: Moment, quarter: Int) -> Minute {
  (now.ms().floor_div(60_000).floor_div(15) + quarter) * 15
}

// If its frame holds a picture and its owner is awake for the quarter at `start`, that isn't dark.
pub spec fn Station.fills(self, start: Minute) -> Bool {
  every id: Text {
    if @frame.held.has(id) and @is_awake(start, start + 15) {
      any showing in @frame.playlist.showings { showing.start == start }
    }
  }
}

// If both are awake for the quarter at `start`, and the other frame then shows a picture from the
// collection that both hold, this frame joins it.
pub spec fn Station.follows(
  self,
  theirs: Station,
  start: Minute,
  album: Album,
  couple_id: Text,
) -> Bool {
  if theirs.frame.playlist.picture_starting_at(start) is some(id)
      and @frame.held.has(id)
      and theirs.frame.held.has(id)
      and not album.has_surprise(couple_id, id)
      and @is_awake(start, start + 15)
      and theirs.is_awake(start, start + 15) {
    any showing in @frame.playlist.showings {
      showing.start == start and showing.picture_id == id and showing.is_shared
    }
  }
}

// If its frame holds a surprise and its owner is awake for the quarter at `start`, then that
// quarter or the one before has a surprise, or had one that the frame reported or missed.
pub spec fn Station.keeps_surprises_coming(
  self,
  start: Minute,
  album: Album,
  couple_id: Text,
) -> Bool {
  every waiting: Text {
    if @frame.held.has(waiting)
        and album.has_surprise(couple_id, waiting)
        and @is_awake(start, start + 15) {
      any id: Text {
        album.has_surprise(couple_id, id)
          and (max(@frame.when_last_shown(id), @frame.when_last_missed(id)) >= start - 15
            or any showing in @frame.playlist.showings {
              showing.picture_id == id and start - 15 <= showing.start < start + 15
            })
      }
    }
  }
}
