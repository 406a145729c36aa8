// What the service remembers about a frame.
import json { Json }
import server/store
import ./hours { Minute, minute_of }
import ./playlist { Playlist, Showing, never_shown }

// When a picture's last two missed showings were to start, and the first that counted since its
// latest report. Until one has, `counted_from` is `latest`.
pub data Misses {
  previous: Minute = never_shown,
  latest: Minute = never_shown,
  counted_from: Minute = never_shown,
} where previous <= latest

// A picture's first miss since its latest reported showing is free, since a reply may have been
// lost. Each further one counts as a showing, so that a file that won't display gives up its place.
fn Misses.are_counting(self, last_reported: Minute) -> Bool { @previous > last_reported }

fn Misses.followed_by(self, start: Minute, last_reported: Minute) -> Misses {
  latest = max(@latest, start)
  counted_from = if @are_counting(last_reported) { @counted_from } else { latest }
  Misses { previous: @latest, latest, counted_from }
}

pub data Frame {
  caller_id: Text,                           // who the frame's key signs in as
  held: Set<Text> = Set(),                   // the pictures that it had at its last check-in
  last_reported: Map<Text, Minute> = Map(),  // by picture id
  misses: Map<Text, Misses> = Map(),         // by picture id
  playlist: Playlist = Playlist {},          // the last one that it was given
  checked_in_at: Minute = 0,                 // when it was given that
  paired_at: Moment = Moment.epoch(),
}

// Saved frames keep this field under the name that it had before misses could count as showings.
pub Frame is store.Row { last_reported as "last_shown" }

// A frame with a full collection takes over 1 MB. The rules copy each row that a change removes,
// which a full server has no room for, so the row shares its frame instead.
pub data FrameRow { frame: Frozen<Frame> }

pub fn FrameRow.new(take frame: Frame) -> FrameRow { FrameRow { frame: Frozen.of(frame) } }

pub FrameRow is store.Row {
  version = 2
  fn upgrade(take old: Frame) -> FrameRow { FrameRow(old) }
}

pub fn Frame.when_last_reported(self, picture_id: Str) -> Minute {
  @last_reported.get(picture_id) else never_shown
}

fn Frame.misses_of(self, picture_id: Str) -> Misses { @misses.get(picture_id) else Misses {} }

pub fn Frame.when_last_missed(self, picture_id: Str) -> Minute { @misses_of(picture_id).latest }

// The latest showing that was reported, or was missed and counts.
pub fn Frame.when_last_shown(self, picture_id: Str) -> Minute {
  claim result >= @when_last_reported(picture_id)

  (reported, misses) = (@when_last_reported(picture_id), @misses_of(picture_id))
  if misses.are_counting(reported) { misses.latest } else { reported }
}

// Either the picture won't display, or it keeps coming up while the frame is off. A report that's
// merely late doesn't take a day.
pub fn Frame.is_overlooking(self, picture_id: Str, now: Minute) -> Bool {
  misses = @misses_of(picture_id)
  misses.are_counting(@when_last_reported(picture_id)) and misses.counted_from <= now - 24 * 60
}

// A frame whose playlist ran out over a day ago is taken to be unplugged. The other frame would
// otherwise be limited to its old pictures for good.
pub fn Frame.is_in_touch(self, now: Minute) -> Bool { now < @playlist.until + 24 * 60 }

pub data PastShowing { picture_id: Text, at: Moment }
pub PastShowing is Json

spec fn PastShowing.may_count_at(self, minute: Minute, now: Moment) -> Bool {
  minute <= minute_of(now) and minute_of(@at) - 24 * 60 <= minute <= minute_of(@at)
}

// Notes what the frame holds and has shown, and forgets any picture that isn't `known`. A showing
// may be reported twice, or out of order.
pub fn Frame.record(edit self, held: [Text], shown: [PastShowing], known: Set<Text>, now: Moment) {
  claim every id: Text { @held.has(id) == (held.has(id) and known.has(id)) }

  // Every past showing counts, and none is forgotten.
  claim every showing in shown {
    if known.has(showing.picture_id) and showing.at <= now {
      @when_last_reported(showing.picture_id) >= minute_of(showing.at)
    }
  }

  claim every id: Text {
    if known.has(id) { @when_last_reported(id) >= (old self).when_last_reported(id) }
  }

  // A report moves a picture no further back in line than the time at which it counts.
  claim every id: Text {
    @when_last_shown(id) <= max((old self).when_last_shown(id), @when_last_reported(id))
  }

  // That's no later than now, and within a day of its own date. So repeating a report can't keep a
  // picture off the screen for good.
  claim every id: Text {
    @when_last_reported(id) <= (old self).when_last_reported(id) or any showing in shown {
      showing.picture_id == id and showing.may_count_at(@when_last_reported(id), now)
    }
  }

  @held = Set.of(held.filter(id => known.has(id)))
  for showing in shown {
    invariant every id: Text { @when_last_reported(id) >= (old self).when_last_reported(id) }
    invariant every id: Text {
      @when_last_reported(id) <= (old self).when_last_reported(id) or any it in shown {
        it.picture_id == id and it.may_count_at(@when_last_reported(id), now)
      }
    }

    // A clock that's fast or in the wrong zone is less than a day ahead. A showing that's dated
    // later would count as new each time that it's reported, and keep its picture out of rotation.
    if showing.at > now + 24h { continue }
    minute = minute_of(min(showing.at, now))
    @last_reported[showing.picture_id] = max(@when_last_reported(showing.picture_id), minute)
  }

  @last_reported.retain((id, _) => known.has(id))
  @misses.retain((id, _) => known.has(id))
}

// Whether a check-in at `now` finds that this showing from the playlist was missed.
spec fn Frame.has_missed(self, showing: Showing, now: Minute) -> Bool {
  showing.end > @checked_in_at
    and showing.end <= now
    and showing.start > @when_last_reported(showing.picture_id)
}

// Whether the playlist's showing at `position` is a miss, and not its picture's first since the
// latest report.
spec fn Frame.has_missed_again(self, position: Int, now: Minute) -> Bool {
  showing = @playlist.showings.get(position) else return false
  id = showing.picture_id
  @has_missed(showing, now)
    and (@misses_of(id).latest > @when_last_reported(id) or any i in 0..position {
      @playlist.showings[i].picture_id == id and @has_missed(@playlist.showings[i], now)
    })
}

// Notes the showings that have ended unreported since the last check-in. Call this once the new
// reports are recorded, and before the playlist is replaced.
pub fn Frame.record_misses(edit self, now: Minute) {
  // Each further miss counts as a showing, and nothing else moves a picture back in line.
  claim every i, showing in @playlist.showings {
    if (old self).has_missed_again(i, now) { @when_last_shown(showing.picture_id) >= showing.start }
  }

  claim every id: Text {
    @when_last_shown(id) == (old self).when_last_shown(id) or any i, showing in @playlist.showings {
      showing.picture_id == id and (old self).has_missed_again(i, now)
    }
  }

  for done, showing in @playlist.showings {
    invariant every id: Text {
      (@misses_of(id).latest > @when_last_reported(id))
        == ((old self).misses_of(id).latest > @when_last_reported(id) or any i in 0..done {
          @playlist.showings[i].picture_id == id
            and (old self).has_missed(@playlist.showings[i], now)
        })
    }

    id = showing.picture_id
    if @checked_in_at < showing.end <= now and @when_last_reported(id) < showing.start {
      @misses[id] = @misses_of(id).followed_by(showing.start, @when_last_reported(id))
    }
  }

  @checked_in_at = now
}
