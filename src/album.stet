// Every couple's pictures. The table is private, so other modules get a picture only by saying who
// is asking.
part album/leaving, album/repeats, album/rules

import server/attachments
import server/store
import ./access { Viewer }
import ./hours { Routine }
import ./picture { Details, Picture }
import ./surprise { Surprise }

// Surprises are counted apart from the collection, and by sender, so that a limit can't give one
// away.
data PictureIndexes {
  collection: store.Index<Text>,
  surprises_from: store.Index<(Text, Text)>,
  sha256: store.Index<(Text, Text)>,
}

PictureIndexes is store.Indexes<(Text, Text), Picture> {
  fn add_keys(edit self, key: (Text, Text), picture: Picture) {
    (couple_id, _) = key
    @sha256.add((couple_id, picture.file.sha256))
    if picture.surprise is none {
      @collection.add(couple_id)
    } else {
      @surprises_from.add((couple_id, picture.sender_id))
    }
  }
}

// Pictures are keyed by their couple and their own id.
pub type Album {
  pictures: store.Table<(Text, Text), Picture, store.InMemory, PictureIndexes> = store.Table(),
}

pub Album is store.Tables

pub fn Album.new() -> Album { Album {} }

// ## Finding pictures

pub spec fn Album.stored(self, couple_id: Text, id: Text) -> Picture? {
  @pictures.row((couple_id, id))
}

pub spec fn Album.has_surprise(self, couple_id: Text, id: Text) -> Bool {
  @stored(couple_id, id)?.surprise is not none
}

// The picture that has this id in the viewer's own couple, if they're entitled to it.
pub spec fn Album.meant_for(self, viewer: Viewer, id: Text) -> Picture? {
  picture = try @stored(viewer.couple_id, id)
  if picture.is_meant_for(viewer) { picture } else { none }
}

// Returns none both if there's no such picture and if the viewer may not see it.
pub fn Album.find(self, viewer: Viewer, id: Str) -> Picture? {
  claim identical(result, @meant_for(viewer, id))
  claim if result is some(picture) { not picture.must_be_kept_from(viewer) }

  picture = try @pictures.get((viewer.couple_id, id))
  if picture.is_visible_to(viewer) { picture } else { none }
}

// The pictures that the viewer may see, with their ids, oldest first.
pub fn Album.list(self, viewer: Viewer) -> List<(Text, Picture)> {
  claim every entry in result { identical(some(entry.1), @meant_for(viewer, entry.0)) }
  claim every id: Text {
    if @meant_for(viewer, id) is not none {
      any entry in result { entry.0 == id }
    }
  }

  claim every entry in result { not entry.1.must_be_kept_from(viewer) }

  var visible = List<(Text, Picture)>()
  rows = @pictures.all().under(viewer.couple_id).to_list()
  prove every row in rows { row.0.0 == viewer.couple_id }
  prove every id: Text {
    if @stored(viewer.couple_id, id) is not none {
      any row in rows { row.0.1 == id }
    }
  }

  for done, ((_, id), picture) in rows {
    invariant every entry in visible { identical(some(entry.1), @meant_for(viewer, entry.0)) }
    invariant every i in 0..done {
      if rows[i].1.is_meant_for(viewer) {
        any entry in visible { entry.0 == rows[i].0.1 }
      }
    }

    if picture.is_visible_to(viewer) { visible.push((id, picture)) }
  }

  visible.sort_by(((_, picture)) => picture.added_at)
  visible
}

// ## Limits

pub const max_pictures = 5_000  // in one couple's collection
pub const max_surprises = 50    // from one sender, waiting to be tapped
pub const max_gib = 10          // from one sender, since a shared quota could give a surprise away

pub fn Album.has_room(self, viewer: Viewer) -> Bool {
  @pictures.count_by(it => it.collection, viewer.couple_id) < max_pictures
}

pub fn Album.has_room_for_surprise(self, viewer: Viewer) -> Bool {
  @pictures.count_by(it => it.surprises_from, (viewer.couple_id, viewer.member_id)) < max_surprises
}

// A picture counts against whoever first sent it, and not whoever has repeated it since.
pub fn Album.has_room_for_bytes(self, viewer: Viewer, size: Size) -> Bool {
  var total: Int = size
  for row in @pictures.all().under(viewer.couple_id) {
    total += row.read(it => if it.sender_id == viewer.member_id { it.file.blob.size } else { 0 })
  }

  total <= max_gib << 30
}

// ## Adding, editing and deleting

pub fn Album.add(edit self, viewer: Viewer, id: Str, take picture: Picture) {
  @pictures.insert((viewer.couple_id, id), picture)
}

// This and `remove` do nothing to a picture that the viewer may not see.
pub fn Album.set_details(edit self, viewer: Viewer, id: Str, details: Details) {
  claim @pictures.differs_only_at(old @pictures, (viewer.couple_id, id))
  claim identical(
    @stored(viewer.couple_id, id),
    (old self).meant_for(viewer, id).map(was => Picture { ..was, details })
      else (old self).stored(viewer.couple_id, id),
  )

  picture = @find(viewer, id) else return
  @pictures.put((viewer.couple_id, id), Picture { ..picture, details })
}

pub fn Album.remove(edit self, viewer: Viewer, id: Str) {
  claim @pictures.differs_only_at(old @pictures, (viewer.couple_id, id))
  claim identical(
    @stored(viewer.couple_id, id),
    if (old self).meant_for(viewer, id) is none {
      (old self).stored(viewer.couple_id, id)
    } else {
      none
    },
  )

  if @find(viewer, id) is not none { @pictures.remove((viewer.couple_id, id)) }
}

// ## Taps

// A tap on a picture that a frame may see gives it that partner's heart, and moves a surprise to
// the collection. Any other tap is ignored, so guessing at ids tells a frame nothing. It's safe to
// report one twice.
pub fn Album.tap(edit self, viewer: Viewer, id: Str) {
  spec key = (viewer.couple_id, id)
  claim @pictures.differs_only_at(old @pictures, key)
  claim is_after_tap(@pictures.row(key), (old @pictures).row(key), viewer)

  if viewer.standing != :frame { return }
  var picture = @find(viewer, id) else return
  if picture.surprise is none and picture.hearts.has(viewer.member_id) { return }
  picture.surprise = none
  _ = picture.hearts.get_or_insert(viewer.member_id, viewer.now)
  @pictures.put((viewer.couple_id, id), picture)
}

// Whether `row` is what a tap makes of the row that was there.
spec fn is_after_tap(row: Picture?, old_row: Picture?, tapper: Viewer) -> Bool {
  was = old_row else return row is none
  picture = row else return false
  if tapper.standing != :frame or not was.is_meant_for(tapper) { return identical(picture, was) }
  identical(picture, Picture { ..was, surprise: none, hearts: picture.hearts })
    and picture.hearts.get(tapper.member_id) == (was.hearts.get(tapper.member_id) else tapper.now)
    and every id: Text {
      id == tapper.member_id or picture.hearts.get(id) == was.hearts.get(id)
    }
}

// This album is `before` with these pictures tapped, and nothing else changed in any couple.
pub spec fn Album.has_tapped(self, before: Album, tapper: Viewer, tapped: [Text]) -> Bool {
  every key: (Text, Text) {
    if key.0 == tapper.couple_id and tapped.has(key.1) {
      is_after_tap(@pictures.row(key), before.pictures.row(key), tapper)
    } else {
      identical(@pictures.row(key), before.pictures.row(key))
    }
  }
}

// ## Changing time zones

// Moves the viewer's surprises to their new time zone.
pub fn Album.follow_recipient(edit self, viewer: Viewer, routine: Routine) {
  claim every id: Text {
    @has_followed(old self, (viewer.couple_id, id), viewer, routine)
  }

  rows = @pictures.all().under(viewer.couple_id).to_list()
  prove every id: Text {
    if @stored(viewer.couple_id, id) is not none {
      any row in rows { row.0 == (viewer.couple_id, id) }
    }
  }

  for done, (key, picture) in rows {
    invariant every other: (Text, Text) {
      identical(@pictures.row(other), (old @pictures).row(other))
        or @has_followed(old self, other, viewer, routine)
    }

    invariant every i in 0..done { @has_followed(old self, rows[i].0, viewer, routine) }
    invariant every other: (Text, Text) {
      identical(@pictures.row(other)?.hearts, (old @pictures).row(other)?.hearts)
    }

    var surprise = picture.surprise else continue
    if surprise.recipient_id != viewer.member_id { continue }
    surprise.follow_recipient(routine, viewer.now)
    @pictures.put(key, Picture { ..picture, surprise })
  }
}

spec fn Album.has_followed(
  self,
  before: Album,
  key: (Text, Text),
  mover: Viewer,
  routine: Routine,
) -> Bool {
  was = before.pictures.row(key)?.surprise else return true
  surprise = @pictures.row(key)?.surprise else return false
  if was.recipient_id == mover.member_id {
    surprise.has_followed(was, routine, mover.now)
  } else {
    surprise == was
  }
}
