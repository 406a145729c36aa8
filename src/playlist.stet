// Works out a day's playlist for one frame.
//
// Time is cut into turns, which are the same everywhere in the world, and the planner fills them in
// order. A frame is dark in any turn that touches its partner's quiet hours.
import ./hours { Minute, Routine }

pub const turn_minutes = 15

// The turn that's under way, and then a full day.
const playlist_minutes = turn_minutes + 24 * 60

pub const never_shown: Minute = Int.min_value()

pub data Showing { start: Minute, end: Minute, picture_id: Text }

// A playlist says what a frame does up to `until`, and that's nothing where it has no showing.
pub data Playlist { until: Minute = 0, showings: List<Showing> = [] }

fn Playlist.picture_starting_at(self, start: Minute) -> Text? {
  @showings.first_where(showing => showing.start == start)?.picture_id
}

// A picture that the frame holds and may show.
pub data Candidate { id: Text, last_shown: Minute = never_shown }

// All that a playlist depends on. Earlier candidates win ties.
pub data Situation {
  now: Minute,
  routine: Routine,
  candidates: List<Candidate>,
  previous: Playlist = Playlist {},
}

// When each candidate will last have been shown, as the plan goes forward.
type Rotation { here: List<Minute> }

// Returns the position of the candidate that has gone longest without being shown.
fn Rotation.most_neglected(self) -> Size? { @here.find_min_by(minute => minute) }

pub fn Situation.plan(self) -> Playlist {
  claim every showing in result.showings { @respects_quiet_hours(showing) }

  first = @now - @now.floor_mod(turn_minutes)
  until = first + playlist_minutes
  var rotation = Rotation { here: @candidates.map(candidate => candidate.last_shown) }
  var showings = List<Showing>()
  for start in first..until by turn_minutes { showings.append(@plan_turn(start, edit rotation)) }

  Playlist { until, showings }
}

spec fn Situation.respects_quiet_hours(self, showing: Showing) -> Bool {
  every minute in showing.start..showing.end { not @routine.is_quiet(minute) }
}

fn Situation.plan_turn(self, start: Minute, edit rotation: Rotation) -> List<Showing> {
  claim every showing in result { @respects_quiet_hours(showing) }

  end = start + turn_minutes
  if not @routine.is_awake_throughout(start, end) { return [] }
  chosen = @on_screen(start) else rotation.most_neglected() else return []
  [@show(chosen, start, end, edit rotation)]
}

// The candidate that the frame has already begun to show from `start`. Keeping it means that a
// check-in doesn't change the picture in the middle of a turn.
fn Situation.on_screen(self, start: Minute) -> Size? {
  if start > @now { return none }
  id = try @previous.picture_starting_at(start)
  @candidates.find_where(candidate => candidate.id == id)
}

fn Situation.show(
  self,
  chosen: Size,
  start: Minute,
  end: Minute,
  edit rotation: Rotation,
) -> Showing {
  rotation.here[chosen] = start
  Showing { start, end, picture_id: @candidates[chosen].id }
}
