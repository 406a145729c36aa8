// Every couple's pictures. The table is private, so other modules get a picture only by saying who
// is asking.
import json { Json }
import time
import server/attachments
import server/store
import ./access { Standing, Viewer }

pub type Caption = Text where it.char_count() <= 200, "must be at most 200 characters"

// What people may say about a picture, and change later.
pub data Details { caption: Caption = "", anniversary: time.Date? = none }
pub Details is Json

pub data Picture {
  file: attachments.File,
  media_type: Text,
  sender_id: Text,
  added_at: Moment,
  details: Details,
}

// A person who can see a picture may also edit or delete it.
fn Picture.is_visible_to(self, viewer: Viewer) -> Bool {
  match viewer.standing {
    :partner | :frame => true
    :relative => @sender_id == viewer.member_id
  }
}

// Pictures are keyed by their couple and their own id.
pub type Album { pictures: store.Table<(Text, Text), Picture> = store.Table() }
pub Album is store.Tables

pub fn Album.new() -> Album { Album {} }

// Returns none both if there's no such picture and if the viewer may not see it.
pub fn Album.find(self, viewer: Viewer, id: Str) -> Picture? {
  picture = try @pictures.get((viewer.couple_id, id))
  if picture.is_visible_to(viewer) { picture } else { none }
}

// The pictures that the viewer may see, with their ids, oldest first.
pub fn Album.list(self, viewer: Viewer) -> List<(Text, Picture)> {
  var visible = List<(Text, Picture)>()
  for ((_, id), picture) in @pictures.all().under(viewer.couple_id).to_list() {
    if picture.is_visible_to(viewer) { visible.push((id, picture)) }
  }

  visible.sort_by(((_, picture)) => picture.added_at)
  visible
}

pub const max_pictures = 5_000  // in one couple's collection

pub fn Album.has_room(self, viewer: Viewer) -> Bool {
  @pictures.count_under(viewer.couple_id) < max_pictures
}

pub fn Album.add(edit self, viewer: Viewer, id: Str, take picture: Picture) {
  @pictures.insert((viewer.couple_id, id), picture)
}

// This and `remove` do nothing to a picture that the viewer may not see.
pub fn Album.set_details(edit self, viewer: Viewer, id: Str, details: Details) {
  picture = @find(viewer, id) else return
  @pictures.put((viewer.couple_id, id), Picture { ..picture, details })
}

pub fn Album.remove(edit self, viewer: Viewer, id: Str) {
  if @find(viewer, id) is not none { @pictures.remove((viewer.couple_id, id)) }
}

pub fn Album.remove_couple(edit self, couple_id: Str) {
  _ = @pictures.remove_range(:under(couple_id))
}

// Whether every couple whose pictures have changed since `before` passes the test.
pub fn Album.changes_only_couples(self, before: Album, is_allowed: fn(Str) -> Bool) -> Bool {
  @pictures.all_changes(before.pictures, ((couple_id, _), _, _) => is_allowed(couple_id))
}
