// A check-in, from what a frame reports to what it's told.
import json { Json }
import ./access { Viewer }
import ./album { Album }
import ./frame { Frame, FrameRow, PastShowing }
import ./freshness { freshness_of }
import ./hours { Routine, minute_of, moment_of }
import ./picture { Picture }
import ./playlist { Candidate, OtherFrame, Reason, Showing, Situation }
import ./promises { frame_of, hours_of, other_station, quarter_start, station_of }
import ./state { State }

// `held` is every picture that the frame has, and not just the new ones.
pub data Report { held: List<Text>, shown: List<PastShowing> = [], tapped: List<Text> = [] }
pub Report is Json

pub data Download { id: Text, media_type: Text, size: Int, sha256: Text }

pub data ShowingView {
  starts_at: Moment,
  ends_at: Moment,
  picture_id: Text,
  caption: Text,
  reason: Reason,
  shared: Bool,
}

spec fn ShowingView.describes(self, showing: Showing) -> Bool {
  @starts_at.ms() == showing.start * 60_000
    and @ends_at.ms() == showing.end * 60_000
    and @picture_id == showing.picture_id
    and @reason == showing.reason
    and @shared == showing.is_shared
}

// `now` lets a frame correct its clock.
pub data Instructions {
  now: Moment,
  download: List<Download>,
  discard: List<Text>,
  playlist: List<ShowingView>,
  playlist_ends_at: Moment,
}

pub Instructions is Json

pub fn check_in(edit state: State, viewer: Viewer, report: Report) -> Instructions {
  spec key = (viewer.couple_id, viewer.member_id)
  claim identical(state.couples, (old state).couples)
  claim state.frames.differs_only_at((old state).frames, key)
  claim state.album.has_tapped((old state).album, viewer, report.tapped)

  // The reply has the playlist that's saved for the other frame to follow.
  claim frame_of(state, key) is some(saved)
    and result.playlist_ends_at.ms() == saved.playlist.until * 60_000
    and result.playlist.size == saved.playlist.showings.size
    and every i, showing in saved.playlist.showings { result.playlist[i].describes(showing) }

  // The frame is taken to hold just what it reported and is entitled to.
  claim frame_of(state, key) is some(saved) and every id: Text {
    saved.held.has(id) == (report.held.has(id) and state.album.meant_for(viewer, id) is not none)
  }

  // It's offered all else that it's entitled to, and nothing more.
  claim every id: Text {
    (any download in result.download { download.id == id })
      == (state.album.meant_for(viewer, id) is not none and not report.held.has(id))
  }

  // Each showing suits this partner and their frame, and a shared one suits the other's too.
  claim station_of(state, viewer.couple_id, viewer.member_id) is some(ours)
    and every showing in ours.frame.playlist.showings { ours.can_show(showing) }
  claim frame_of(state, key) is some(saved) and every showing in saved.playlist.showings {
    if showing.is_shared {
      other_station(old state, viewer) is some(theirs)
        and theirs.can_show(showing)
        and theirs.agrees_with(showing, viewer.now)
        and not state.album.has_surprise(viewer.couple_id, showing.picture_id)
    }
  }

  // A day's quarters are filled, in step with the other frame, and with any waiting surprise.
  claim result.playlist_ends_at.ms() >= viewer.now.ms() + 86_400_000
  claim if station_of(state, viewer.couple_id, viewer.member_id) is some(ours) {
    every quarter in 0..97 { ours.fills(quarter_start(viewer.now, quarter)) }
  }

  claim if station_of(state, viewer.couple_id, viewer.member_id) is some(ours)
      and other_station(old state, viewer) is some(theirs)
      and theirs.frame.is_in_touch(minute_of(viewer.now)) {
    every quarter in 0..97 {
      ours.follows(theirs, quarter_start(viewer.now, quarter), state.album, viewer.couple_id)
    }
  }

  claim if station_of(state, viewer.couple_id, viewer.member_id) is some(ours) {
    every quarter in 1..97 {
      ours.keeps_surprises_coming(quarter_start(viewer.now, quarter), state.album, viewer.couple_id)
    }
  }

  for done, id in report.tapped {
    invariant state.album.has_tapped((old state).album, viewer, report.tapped[..done])

    state.album.tap(viewer, id)
  }

  pictures = pictures_for(state.album, viewer)
  var frame = copy state.frames.get(viewer.frame_key())?.frame.value
    else panic("this frame has just signed in")
  frame.record(report.held, report.shown, Set.of(pictures.keys()), viewer.now)
  frame.record_misses(minute_of(viewer.now))
  frame.playlist = situation_of(state, viewer, frame, pictures).plan()
  state.frames.put(viewer.frame_key(), FrameRow(frame))

  Instructions {
    now: viewer.now,
    download: downloads_for(state, viewer, frame, pictures),
    discard: report.held.filter(id => not pictures.has(id)),
    playlist: frame.playlist.showings.map(showing => view(showing, pictures)),
    playlist_ends_at: moment_of(frame.playlist.until),
  }
}

fn pictures_for(album: Album, viewer: Viewer) -> Map<Text, Picture> {
  claim every id: Text { identical(result.get(id), album.meant_for(viewer, id)) }

  Map.of_pairs(album.list(viewer))
}

fn situation_of(
  state: State,
  viewer: Viewer,
  frame: Frame,
  pictures: Map<Text, Picture>,
) -> Situation {
  claim result.now == minute_of(viewer.now) and result.previous == frame.playlist
  claim hours_of(state, viewer.couple_id, viewer.member_id) is some(hours)
    and identical(result.routine, hours.routine())
  claim every candidate in result.candidates {
    frame.held.has(candidate.id)
      and pictures.get(candidate.id) is some(picture)
      and candidate.is_surprise == (picture.surprise is not none)
      and candidate.anniversary == picture.details.anniversary
      and candidate.freshness == freshness_of(picture, viewer.member_id, frame.paired_at)
      and candidate.last_shown == frame.when_last_shown(candidate.id)
      and candidate.last_missed == frame.when_last_missed(candidate.id)
  }

  claim if result.other is some(other) {
    other_station(state, viewer) is some(theirs)
      and identical(other.routine, theirs.hours.routine())
      and other.playlist == theirs.frame.playlist
      and every candidate in result.candidates {
        candidate.is_on_other_frame == theirs.frame.held.has(candidate.id)
      }
  }

  claim every id: Text {
    if pictures.has(id) and frame.held.has(id) {
      any candidate in result.candidates { candidate.id == id }
    }
  }

  claim if other_station(state, viewer) is some(theirs) and theirs.frame.is_in_touch(result.now) {
    result.other is not none
  }

  other = other_frame(state, viewer)
  var candidates = List<Candidate>()
  for id, picture in pictures {
    if not frame.held.has(id) { continue }
    var candidate = candidate_for(viewer, frame, id, picture)
    if other is some((theirs, _)) {
      candidate.is_on_other_frame = theirs.held.has(id)
      candidate.last_shown_on_other_frame = theirs.when_last_shown(id)
      candidate.is_overlooked_on_other_frame = theirs.is_overlooking(id, minute_of(viewer.now))
    }

    candidates.push(candidate)
  }

  Situation {
    now: minute_of(viewer.now),
    routine: viewer.couple(state).routine_of(viewer.member_id),
    candidates,
    previous: frame.playlist,
    other: other.map(((theirs, routine)) => OtherFrame { routine, playlist: theirs.playlist }),
  }
}

fn candidate_for(viewer: Viewer, frame: Frame, id: Str, picture: Picture) -> Candidate {
  Candidate {
    id,
    is_surprise: picture.surprise is not none,
    anniversary: picture.details.anniversary,
    freshness: freshness_of(picture, viewer.member_id, frame.paired_at),
    last_shown: frame.when_last_shown(id),
    last_reported: frame.when_last_reported(id),
    last_missed: frame.when_last_missed(id),
    is_overlooked: frame.is_overlooking(id, minute_of(viewer.now)),
  }
}

// The other partner's frame and routine, if there's a frame to keep in step with.
fn other_frame(state: State, viewer: Viewer) -> (Frozen<Frame>, Routine)? {
  couple = viewer.couple(state)
  partner_id = try couple.other_partner(viewer.member_id)
  frame = try state.frames.get((viewer.couple_id, partner_id))?.frame
  if frame.is_in_touch(minute_of(viewer.now)) {
    (frame, couple.routine_of(partner_id))
  } else {
    none
  }
}

// Surprises come first, since someone is waiting for them, and then the most recently fresh.
fn downloads_for(
  state: State,
  viewer: Viewer,
  frame: Frame,
  pictures: Map<Text, Picture>,
) -> List<Download> {
  claim every id: Text {
    (any download in result { download.id == id }) == (pictures.has(id) and not frame.held.has(id))
  }

  var downloads = List<Download>()
  for id, picture in pictures {
    if frame.held.has(id) { continue }
    downloads.push(Download {
      id,
      media_type: picture.media_type,
      size: picture.file.blob.size,
      sha256: picture.file.sha256,
    })
  }

  today = viewer.couple(state).routine_of(viewer.member_id).clock_at(minute_of(viewer.now)).date
  downloads.sorted_by(download => {
    candidate = candidate_for(viewer, frame, download.id, pictures[download.id])
    age = candidate.fresh_since(viewer.now, today).map(since => viewer.now - since)
    (not candidate.is_surprise, age else forever)
  })
}

fn view(showing: Showing, pictures: Map<Text, Picture>) -> ShowingView {
  picture = pictures.get(showing.picture_id) else panic("only a candidate is shown")
  ShowingView {
    starts_at: moment_of(showing.start),
    ends_at: moment_of(showing.end),
    picture_id: showing.picture_id,
    caption: picture.details.caption,
    reason: showing.reason,
    shared: showing.is_shared,
  }
}
