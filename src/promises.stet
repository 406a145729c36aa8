// What a check-in promises, in terms of the stored data. Only claims use these.
import ./access { Viewer }
import ./frame { Frame }
import ./hours { Hours, Minute }
import ./playlist { Showing }
import ./state { State }

// A partner's hours and their frame, as they're stored.
pub data Station { hours: Hours, frame: Frame }

pub spec fn hours_of(state: State, couple_id: Text, member_id: Text) -> Hours? {
  state.couples.row(couple_id)?.people.get(member_id)?.hours
}

pub spec fn station_of(state: State, couple_id: Text, member_id: Text) -> Station? {
  Station {
    hours: try hours_of(state, couple_id, member_id),
    frame: try state.frames.row((couple_id, member_id)),
  }
}

// The station of the couple's one other partner.
pub spec fn other_station(state: State, viewer: Viewer) -> Station? {
  couple = try state.couples.row(viewer.couple_id)
  station_of(state, viewer.couple_id, try couple.other_partner(viewer.member_id))
}

pub spec fn Station.is_awake(self, start: Minute, end: Minute) -> Bool {
  every minute in start..end { not @hours.routine().is_quiet(minute) }
}

// Its owner is awake for all of the showing, and its frame holds the picture.
pub spec fn Station.can_show(self, showing: Showing) -> Bool {
  @is_awake(showing.start, showing.end) and @frame.held.has(showing.picture_id)
}

// Its frame starts the same picture at the same instant, or hasn't been told about that time yet.
pub spec fn Station.agrees_with(self, showing: Showing) -> Bool {
  showing.start >= @frame.playlist.until or any theirs in @frame.playlist.showings {
    theirs.start == showing.start and theirs.picture_id == showing.picture_id
  }
}
