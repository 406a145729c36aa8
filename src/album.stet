// Every couple's pictures. The table is private, so other modules get a picture only by saying who
// is asking.
import json { Json }
import time
import server/attachments
import server/store
import ./access { Viewer }
import ./hours { Routine }
import ./surprise { Surprise }

pub type Caption = Text where it.char_count() <= 200, "must be at most 200 characters"

// What people may say about a picture, and change later.
pub data Details { caption: Caption = "", anniversary: time.Date? = none }
pub Details is Json

fn Details.completed_by(self, offered: Details) -> Details {
  takes_caption = @caption.is_blank() and not offered.caption.is_blank()
  Details {
    caption: if takes_caption { offered.caption } else { @caption },
    anniversary: @anniversary else offered.anniversary,
  }
}

// A picture is in the couple's collection unless it's a surprise that hasn't been tapped.
pub data Picture {
  file: attachments.File,
  media_type: Text,
  sender_id: Text,
  added_at: Moment,
  details: Details,
  surprise: Surprise? = none,
  hearts: Map<Text, Moment> = Map(),  // when each was given, by partner id
}

// A person who can see a picture may also edit or delete it.
fn Picture.is_visible_to(self, viewer: Viewer) -> Bool {
  is_sender = viewer.standing != :frame and viewer.member_id == @sender_id
  surprise = @surprise else return is_sender or viewer.standing != :relative
  if viewer.member_id == surprise.recipient_id {
    viewer.standing != :relative and surprise.is_revealed(viewer.now)
  } else {
    is_sender
  }
}

// Who is entitled to a picture, as NOTES.md has it.
pub spec fn Picture.is_meant_for(self, viewer: Viewer) -> Bool {
  match (@surprise, viewer.standing) {
    (none, :partner | :frame) => true
    (none, :relative) => viewer.member_id == @sender_id
    (some(surprise), :partner | :frame) if viewer.member_id == surprise.recipient_id =>
      viewer.now >= surprise.reveal_at
    (some(surprise), :partner | :relative) =>
      viewer.member_id == @sender_id and viewer.member_id != surprise.recipient_id
    (some(_), :frame) => false
  }
}

// The harm that must never be done, whatever the rule above says.
spec fn Picture.must_be_kept_from(self, viewer: Viewer) -> Bool {
  @would_spoil_surprise(viewer)
    or (viewer.standing == :relative and @sender_id != viewer.member_id)
    or (viewer.standing == :frame and @surprise is some(it) and it.recipient_id != viewer.member_id)
}

spec fn Picture.would_spoil_surprise(self, viewer: Viewer) -> Bool {
  @surprise is some(surprise)
    and surprise.recipient_id == viewer.member_id
    and viewer.now < surprise.reveal_at
}

// Surprises are counted apart from the collection, and by sender, so that a limit can't give one
// away.
data PictureIndexes {
  collection: store.Index<Text>,
  surprises_from: store.Index<(Text, Text)>,
  sha256: store.Index<(Text, Text)>,
}

PictureIndexes is store.Indexes<(Text, Text), Picture> {
  fn add_keys(edit self, key: (Text, Text), picture: Picture) {
    (couple_id, _) = key
    @sha256.add((couple_id, picture.file.sha256))
    if picture.surprise is none {
      @collection.add(couple_id)
    } else {
      @surprises_from.add((couple_id, picture.sender_id))
    }
  }
}

// Pictures are keyed by their couple and their own id.
pub type Album {
  pictures: store.Table<(Text, Text), Picture, store.InMemory, PictureIndexes> = store.Table(),
}

pub Album is store.Tables

pub fn Album.new() -> Album { Album {} }

pub spec fn Album.stored(self, couple_id: Text, id: Text) -> Picture? {
  @pictures.row((couple_id, id))
}

pub spec fn Album.has_surprise(self, couple_id: Text, id: Text) -> Bool {
  @stored(couple_id, id)?.surprise is not none
}

// The picture that has this id in the viewer's own couple, if they're entitled to it.
pub spec fn Album.meant_for(self, viewer: Viewer, id: Text) -> Picture? {
  picture = try @stored(viewer.couple_id, id)
  if picture.is_meant_for(viewer) { picture } else { none }
}

// Returns none both if there's no such picture and if the viewer may not see it.
pub fn Album.find(self, viewer: Viewer, id: Str) -> Picture? {
  claim identical(result, @meant_for(viewer, id))
  claim if result is some(picture) { not picture.must_be_kept_from(viewer) }

  picture = try @pictures.get((viewer.couple_id, id))
  if picture.is_visible_to(viewer) { picture } else { none }
}

// The pictures that the viewer may see, with their ids, oldest first.
pub fn Album.list(self, viewer: Viewer) -> List<(Text, Picture)> {
  claim every entry in result { identical(some(entry.1), @meant_for(viewer, entry.0)) }
  claim every id: Text {
    if @meant_for(viewer, id) is not none {
      any entry in result { entry.0 == id }
    }
  }

  claim every entry in result { not entry.1.must_be_kept_from(viewer) }

  var visible = List<(Text, Picture)>()
  rows = @pictures.all().under(viewer.couple_id).to_list()
  prove every row in rows { row.0.0 == viewer.couple_id }
  prove every id: Text {
    if @stored(viewer.couple_id, id) is not none {
      any row in rows { row.0.1 == id }
    }
  }

  for done, ((_, id), picture) in rows {
    invariant every entry in visible { identical(some(entry.1), @meant_for(viewer, entry.0)) }
    invariant every i in 0..done {
      if rows[i].1.is_meant_for(viewer) {
        any entry in visible { entry.0 == rows[i].0.1 }
      }
    }

    if picture.is_visible_to(viewer) { visible.push((id, picture)) }
  }

  visible.sort_by(((_, picture)) => picture.added_at)
  visible
}

// The couple's pictures whose files have this hash, with their keys.
fn Album.copies(self, couple_id: Str, sha256: Str) -> List<((Text, Text), Picture)> {
  claim every row in result {
    row.0.0 == couple_id
      and row.1.file.sha256 == sha256
      and identical(some(row.1), @pictures.row(row.0))
  }

  claim every id: Text {
    if @stored(couple_id, id)?.file.sha256 == sha256 {
      any row in result { row.0.1 == id }
    }
  }

  @pictures.all_with_key(it => it.sha256, (couple_id, sha256)).to_list()
}

// Whether an upload of its file to the collection repeats this picture. A surprise that the sender
// can't see doesn't count, since the reply would give it away, and their photo would go with it.
fn Picture.is_repeated_by(self, sender: Viewer) -> Bool {
  @surprise is none or @is_visible_to(sender)
}

// Whether sending the file with this hash to the collection would be a repeat.
pub fn Album.is_repeat(self, sender: Viewer, sha256: Str) -> Bool {
  claim result == any id: Text {
    @stored(sender.couple_id, id) is some(picture)
      and picture.file.sha256 == sha256
      and (picture.surprise is none or picture.is_meant_for(sender))
  }

  @copies(sender.couple_id, sha256).any(((_, picture)) => picture.is_repeated_by(sender))
}

// The oldest picture that the viewer may see whose file has this hash, with its id.
pub fn Album.oldest_copy(self, viewer: Viewer, sha256: Str) -> (Text, Picture)? {
  claim if result is some((id, found)) {
    found.file.sha256 == sha256
      and identical(some(found), @meant_for(viewer, id))
      and not found.must_be_kept_from(viewer)
  }

  claim every other_id: Text {
    if @meant_for(viewer, other_id) is some(other) and other.file.sha256 == sha256 {
      result is some((id, found)) and (found.added_at, id) <= (other.added_at, other_id)
    }
  }

  visible = @copies(viewer.couple_id, sha256).filter(((_, it)) => it.is_visible_to(viewer))
  ((_, id), picture) = try visible.min_by(((key, it)) => (it.added_at, key.1))
  (id, picture)
}

pub const max_pictures = 5_000  // in one couple's collection
pub const max_surprises = 50    // from one sender, waiting to be tapped
pub const max_gib = 10          // from one sender, since a shared quota could give a surprise away

pub fn Album.has_room(self, viewer: Viewer) -> Bool {
  @pictures.count_by(it => it.collection, viewer.couple_id) < max_pictures
}

pub fn Album.has_room_for_surprise(self, viewer: Viewer) -> Bool {
  @pictures.count_by(it => it.surprises_from, (viewer.couple_id, viewer.member_id)) < max_surprises
}

// A picture counts against whoever first sent it, and not whoever has repeated it since.
pub fn Album.has_room_for_bytes(self, viewer: Viewer, size: Size) -> Bool {
  var total: Int = size
  for row in @pictures.all().under(viewer.couple_id) {
    total += row.read(it => if it.sender_id == viewer.member_id { it.file.blob.size } else { 0 })
  }

  total <= max_gib << 30
}

pub fn Album.add(edit self, viewer: Viewer, id: Str, take picture: Picture) {
  @pictures.insert((viewer.couple_id, id), picture)
}

// This and `remove` do nothing to a picture that the viewer may not see.
pub fn Album.set_details(edit self, viewer: Viewer, id: Str, details: Details) {
  claim @pictures.differs_only_at(old @pictures, (viewer.couple_id, id))
  claim identical(
    @stored(viewer.couple_id, id),
    (old self).meant_for(viewer, id).map(was => Picture { ..was, details })
      else (old self).stored(viewer.couple_id, id),
  )

  picture = @find(viewer, id) else return
  @pictures.put((viewer.couple_id, id), Picture { ..picture, details })
}

pub fn Album.remove(edit self, viewer: Viewer, id: Str) {
  claim @pictures.differs_only_at(old @pictures, (viewer.couple_id, id))
  claim identical(
    @stored(viewer.couple_id, id),
    if (old self).meant_for(viewer, id) is none {
      (old self).stored(viewer.couple_id, id)
    } else {
      none
    },
  )

  if @find(viewer, id) is not none { @pictures.remove((viewer.couple_id, id)) }
}

// Gives a repeat's file to each picture that it matches, in case the stored one is lost or damaged.
pub fn Album.renew_files(edit self, sender: Viewer, file: attachments.File) {
  claim every key: (Text, Text) { @has_renewed(old self, key, sender, file) }

  copies = @copies(sender.couple_id, file.sha256)
  for done, (key, picture) in copies {
    invariant every other: (Text, Text) {
      identical(@pictures.row(other), (old @pictures).row(other))
        or @has_renewed(old self, other, sender, file)
    }

    invariant every i in 0..done { @has_renewed(old self, copies[i].0, sender, file) }

    if picture.is_repeated_by(sender) { @pictures.put(key, Picture { ..picture, file }) }
  }
}

// The row has the new file if the upload repeats it, and nothing else about it has changed.
spec fn Album.has_renewed(
  self,
  before: Album,
  key: (Text, Text),
  sender: Viewer,
  file: attachments.File,
) -> Bool {
  was = before.pictures.row(key) else return @pictures.row(key) is none
  is_match =
    key.0 == sender.couple_id and was.file.sha256 == file.sha256 and was.is_repeated_by(sender)
  identical(@pictures.row(key), some(if is_match { Picture { ..was, file } } else { was }))
}

// Gives the oldest copy that the sender may see any details that it lacks, and returns it.
pub fn Album.repeat(edit self, sender: Viewer, sha256: Str, offered: Details) -> (Text, Picture)? {
  claim match (old self).oldest_copy(sender, sha256) {
    none => result is none and identical(self, old self)
    some((id, was)) => result is some((same_id, repeated))
      and same_id == id
      and identical(repeated, Picture { ..was, details: was.details.completed_by(offered) })
      and identical(@stored(sender.couple_id, id), some(repeated))
      and @pictures.differs_only_at(old @pictures, (sender.couple_id, id))
  }

  // Nobody loses a picture or what they've said about one, and no picture is added.
  claim every key: (Text, Text) {
    only_gains_details(@pictures.row(key), (old @pictures).row(key))
  }

  (id, picture) = try @oldest_copy(sender, sha256)
  details = picture.details.completed_by(offered)
  if details != picture.details { @set_details(sender, id, details) }
  (id, Picture { ..picture, details })
}

spec fn only_gains_details(row: Picture?, old_row: Picture?) -> Bool {
  was = old_row else return row is none
  picture = row else return false
  identical(picture, Picture { ..was, details: picture.details })
    and (was.details.caption.is_blank() or picture.details.caption == was.details.caption)
    and (was.details.anniversary is none or picture.details.anniversary == was.details.anniversary)
}

// A tap on a picture that a frame may see gives it that partner's heart, and moves a surprise to
// the collection. Any other tap is ignored, so guessing at ids tells a frame nothing. It's safe to
// report one twice.
pub fn Album.tap(edit self, viewer: Viewer, id: Str) {
  spec key = (viewer.couple_id, id)
  claim @pictures.differs_only_at(old @pictures, key)
  claim is_after_tap(@pictures.row(key), (old @pictures).row(key), viewer)

  if viewer.standing != :frame { return }
  var picture = @find(viewer, id) else return
  if picture.surprise is none and picture.hearts.has(viewer.member_id) { return }
  picture.surprise = none
  _ = picture.hearts.get_or_insert(viewer.member_id, viewer.now)
  @pictures.put((viewer.couple_id, id), picture)
}

// Whether `row` is what a tap makes of the row that was there.
spec fn is_after_tap(row: Picture?, old_row: Picture?, tapper: Viewer) -> Bool {
  was = old_row else return row is none
  picture = row else return false
  if tapper.standing != :frame or not was.is_meant_for(tapper) { return identical(picture, was) }
  identical(picture, Picture { ..was, surprise: none, hearts: picture.hearts })
    and picture.hearts.get(tapper.member_id) == (was.hearts.get(tapper.member_id) else tapper.now)
    and every id: Text {
      id == tapper.member_id or picture.hearts.get(id) == was.hearts.get(id)
    }
}

// This album is `before` with these pictures tapped, and nothing else changed in any couple.
pub spec fn Album.has_tapped(self, before: Album, tapper: Viewer, tapped: [Text]) -> Bool {
  every key: (Text, Text) {
    if key.0 == tapper.couple_id and tapped.has(key.1) {
      is_after_tap(@pictures.row(key), before.pictures.row(key), tapper)
    } else {
      identical(@pictures.row(key), before.pictures.row(key))
    }
  }
}

// Moves the viewer's surprises to their new time zone.
pub fn Album.follow_recipient(edit self, viewer: Viewer, routine: Routine) {
  claim every id: Text {
    @has_followed(old self, (viewer.couple_id, id), viewer, routine)
  }

  rows = @pictures.all().under(viewer.couple_id).to_list()
  prove every id: Text {
    if @stored(viewer.couple_id, id) is not none {
      any row in rows { row.0 == (viewer.couple_id, id) }
    }
  }

  for done, (key, picture) in rows {
    invariant every other: (Text, Text) {
      identical(@pictures.row(other), (old @pictures).row(other))
        or @has_followed(old self, other, viewer, routine)
    }

    invariant every i in 0..done { @has_followed(old self, rows[i].0, viewer, routine) }
    invariant every other: (Text, Text) {
      identical(@pictures.row(other)?.hearts, (old @pictures).row(other)?.hearts)
    }

    var surprise = picture.surprise else continue
    if surprise.recipient_id != viewer.member_id { continue }
    surprise.follow_recipient(routine, viewer.now)
    @pictures.put(key, Picture { ..picture, surprise })
  }
}

spec fn Album.has_followed(
  self,
  before: Album,
  key: (Text, Text),
  mover: Viewer,
  routine: Routine,
) -> Bool {
  was = before.pictures.row(key)?.surprise else return true
  surprise = @pictures.row(key)?.surprise else return false
  if was.recipient_id == mover.member_id {
    surprise.has_followed(was, routine, mover.now)
  } else {
    surprise == was
  }
}

// When someone leaves, any surprises from them that are still hidden go.
pub fn Album.withdraw_hidden_surprises(edit self, couple_id: Str, sender_id: Str, now: Moment) {
  claim every key: (Text, Text) {
    @pictures.row(key) is none or identical(@pictures.row(key), (old @pictures).row(key))
  }

  for key in @pictures.all_with_key(it => it.surprises_from, (couple_id, sender_id)).keys() {
    if @pictures.get(key)?.surprise is some(it) and not it.is_revealed(now) {
      @pictures.remove(key)
    }
  }
}

fn Picture.has_trace_of(self, partner_id: Str) -> Bool {
  @hearts.has(partner_id) or @surprise?.recipient_id == partner_id
}

// A partner's hearts go when they leave, and so do the surprises for them. This does that for up to
// `limit` pictures, and returns whether that was all of them.
pub fn Album.withdraw_partner(edit self, couple_id: Str, partner_id: Str, limit: Int) -> Bool {
  claim if result {
    every id: Text { @stored(couple_id, id)?.has_trace_of(partner_id) != true }
  }

  claim every key: (Text, Text) {
    is_after_leaving(@pictures.row(key), (old @pictures).row(key), key.0 == couple_id, partner_id)
  }

  for key in @first_traces(couple_id, partner_id, limit) {
    invariant every it: (Text, Text) {
      is_after_leaving(@pictures.row(it), (old @pictures).row(it), it.0 == couple_id, partner_id)
    }

    var picture = @pictures.get(key) else panic("each key is found once")
    if picture.surprise?.recipient_id == partner_id {
      @pictures.remove(key)
    } else {
      _ = picture.hearts.swap_remove(partner_id)
      @pictures.put(key, picture)
    }
  }

  @first_traces(couple_id, partner_id, 1).is_empty()
}

// This copies no pictures, since a full server hasn't the memory for that.
fn Album.first_traces(self, couple_id: Str, partner_id: Str, limit: Int) -> List<(Text, Text)> {
  claim every key in result { key.0 == couple_id }
  claim if result.size < limit {
    every id: Text {
      if @stored(couple_id, id)?.has_trace_of(partner_id) == true { result.has((couple_id, id)) }
    }
  }

  var keys = List<(Text, Text)>()
  for row in @pictures.all().under(couple_id) {
    invariant every id: Text {
      if @stored(couple_id, id)?.has_trace_of(partner_id) == true {
        keys.has((couple_id, id)) or _rest.rows_left().has((couple_id, id))
      }
    }

    if keys.size >= limit { break }
    if row.read(it => it.has_trace_of(partner_id)) { keys.push(row.key()) }
  }

  keys
}

// Whether `row` is the row that was there. In the leaver's couple, it may have lost their heart, or
// have gone if it was a surprise for them.
spec fn is_after_leaving(
  row: Picture?,
  old_row: Picture?,
  is_theirs: Bool,
  leaver_id: Text,
) -> Bool {
  was = old_row else return row is none
  picture = row else return is_theirs and was.surprise?.recipient_id == leaver_id
  identical(picture, Picture { ..was, hearts: picture.hearts }) and every id: Text {
    picture.hearts.get(id) == was.hearts.get(id)
      or (is_theirs and id == leaver_id and not picture.hearts.has(id))
  }
}

// Removes up to `limit` of a couple's pictures, and returns whether that was all of them.
pub fn Album.remove_some(edit self, couple_id: Str, limit: Int) -> Bool {
  _ = @pictures.remove_range(:under(couple_id), limit)
  @pictures.count_under(couple_id) == 0
}

// Whether every couple whose pictures have changed since `before` passes the test.
pub fn Album.changes_only_couples(self, before: Album, is_allowed: fn(Str) -> Bool) -> Bool {
  @pictures.all_changes(before.pictures, ((couple_id, _), _, _) => is_allowed(couple_id))
}

// Whether every picture that has been sent to a collection since `before` is the only one there
// with its file.
pub fn Album.adds_no_copies(self, before: Album) -> Bool {
  @pictures.all_changes(before.pictures, (key, old_picture, new_picture) => {
    picture = new_picture else return true
    if old_picture is not none or picture.surprise is not none { return true }
    @copies(key.0, picture.file.sha256)
      .all(((other_key, other)) => { other_key == key or other.surprise is not none })
  })
}

// Whether every surprise that has joined a collection since `before` passes the test, which is
// given its couple's id.
pub fn Album.opens_only(self, before: Album, is_allowed: fn(Str, Surprise) -> Bool) -> Bool {
  @pictures.all_changes(before.pictures, ((couple_id, _), old_picture, new_picture) => {
    surprise = old_picture?.surprise else return true
    if new_picture is some(picture) and picture.surprise is none {
      is_allowed(couple_id, surprise)
    } else {
      true
    }
  })
}

// Whether every surprise is new since `before`, or has the terms that it had then. Only its
// recipient moves its reveal time, by changing zones, and only while it's hidden.
pub fn Album.keeps_surprise_terms(self, before: Album, editor_id: Str, now: Moment) -> Bool {
  @pictures.all_changes(before.pictures, (_, old_picture, new_picture) => {
    surprise = new_picture?.surprise else return true
    was = old_picture?.surprise else return old_picture is none
    may_move = editor_id == was.recipient_id and now < was.reveal_at
    surprise.recipient_id == was.recipient_id
      and surprise.local_time == was.local_time
      and surprise.earliest == was.earliest
      and (may_move or surprise.reveal_at == was.reveal_at)
  })
}

// Whether every heart that's new since `before` is dated now, and is from the frame with this key,
// on a picture that it could see.
pub fn Album.has_new_hearts_only_from(
  self,
  before: Album,
  frame_key: (Text, Text)?,
  now: Moment,
) -> Bool {
  @pictures.all_changes(before.pictures, ((couple_id, _), old_picture, new_picture) => {
    picture = new_picture else return true
    was = old_picture else return picture.hearts.is_empty()
    giver_id = if frame_key?.0 == couple_id { frame_key?.1 } else { none }
    picture.has_new_hearts_only_from(was, giver_id, now)
  })
}

fn Picture.has_new_hearts_only_from(self, was: Picture, giver_id: Text?, now: Moment) -> Bool {
  claim if every id: Text { was.hearts.has(id) or not @hearts.has(id) } { result }

  is_in_sight =
    not (was.surprise is some(it) and (it.recipient_id != giver_id or now < it.reveal_at))
  for id, at in @hearts {
    if not (was.hearts.has(id) or (id == giver_id and at == now and is_in_sight)) { return false }
  }

  true
}

// Whether every picture that remains has the hearts that it had `before`, with the same dates,
// apart from those that pass the test. That's given the couple's id and the partner's.
pub fn Album.keeps_hearts(self, before: Album, may_go: fn(Str, Str) -> Bool) -> Bool {
  @pictures.all_changes(before.pictures, ((couple_id, _), old_picture, new_picture) => {
    was = old_picture else return true
    picture = new_picture else return true
    was.hearts.all((partner_id, at) => {
      picture.hearts.get(partner_id) == at or may_go(couple_id, partner_id)
    })
  })
}
