// Uploads of a file that the couple already has.
part of album

// The couple's pictures whose files have this hash, with their keys.
fn Album.copies(self, couple_id: Str, sha256: Str) -> List<((Text, Text), Picture)> {
  claim every row in result {
    row.0.0 == couple_id
      and row.1.file.sha256 == sha256
      and identical(some(row.1), @pictures.row(row.0))
  }

  claim every id: Text {
    if @stored(couple_id, id)?.file.sha256 == sha256 {
      any row in result { row.0.1 == id }
    }
  }

  @pictures.all_with_key(it => it.sha256, (couple_id, sha256)).to_list()
}

// Whether an upload of its file to the collection repeats this picture. A surprise that the sender
// can't see doesn't count, since the reply would give it away, and their photo would go with it.
fn is_repeated_by(picture: Picture, sender: Viewer) -> Bool {
  picture.surprise is none or picture.is_visible_to(sender)
}

// Whether sending the file with this hash to the collection would be a repeat.
pub fn Album.is_repeat(self, sender: Viewer, sha256: Str) -> Bool {
  claim result == any id: Text {
    @stored(sender.couple_id, id) is some(picture)
      and picture.file.sha256 == sha256
      and (picture.surprise is none or picture.is_meant_for(sender))
  }

  @copies(sender.couple_id, sha256).any(((_, picture)) => is_repeated_by(picture, sender))
}

// The oldest picture that the viewer may see whose file has this hash, with its id.
pub fn Album.oldest_copy(self, viewer: Viewer, sha256: Str) -> (Text, Picture)? {
  claim if result is some((id, found)) {
    found.file.sha256 == sha256
      and identical(some(found), @meant_for(viewer, id))
      and not found.must_be_kept_from(viewer)
  }

  claim every other_id: Text {
    if @meant_for(viewer, other_id) is some(other) and other.file.sha256 == sha256 {
      result is some((id, found)) and (found.added_at, id) <= (other.added_at, other_id)
    }
  }

  visible = @copies(viewer.couple_id, sha256).filter(((_, it)) => it.is_visible_to(viewer))
  ((_, id), picture) = try visible.min_by(((key, it)) => (it.added_at, key.1))
  (id, picture)
}

// Does all that a repeat does, and returns the picture that's repeated, if the sender may see one.
pub fn Album.accept_repeat(
  edit self,
  sender: Viewer,
  file: attachments.File,
  offered: Details,
) -> (Text, Picture)? {
  claim every key: (Text, Text) {
    only_gains_details(@pictures.row(key), (old self).renewed_row(key, sender, file))
  }

  @renew_files(sender, file)
  @fill_in_details(sender, file.sha256, offered)
}

// Gives a repeat's file to each picture that it matches. A change can't read the stored file to see
// whether it's lost or damaged, so this always replaces it, and the library deletes the old one.
fn Album.renew_files(edit self, sender: Viewer, file: attachments.File) {
  claim every key: (Text, Text) { @has_renewed(old self, key, sender, file) }

  copies = @copies(sender.couple_id, file.sha256)
  for done, (key, picture) in copies {
    invariant every other: (Text, Text) {
      identical(@pictures.row(other), (old @pictures).row(other))
        or @has_renewed(old self, other, sender, file)
    }

    invariant every i in 0..done { @has_renewed(old self, copies[i].0, sender, file) }

    if is_repeated_by(picture, sender) { @pictures.put(key, Picture { ..picture, file }) }
  }
}

spec fn Album.has_renewed(
  self,
  before: Album,
  key: (Text, Text),
  sender: Viewer,
  file: attachments.File,
) -> Bool {
  identical(@pictures.row(key), before.renewed_row(key, sender, file))
}

// The row with the new file if the upload repeats it, and with nothing else changed.
spec fn Album.renewed_row(
  self,
  key: (Text, Text),
  sender: Viewer,
  file: attachments.File,
) -> Picture? {
  was = try @pictures.row(key)
  is_match =
    key.0 == sender.couple_id and was.file.sha256 == file.sha256 and is_repeated_by(was, sender)
  if is_match { Picture { ..was, file } } else { was }
}

// Gives the oldest copy that the sender may see any details that it lacks, and returns it.
fn Album.fill_in_details(
  edit self,
  sender: Viewer,
  sha256: Str,
  offered: Details,
) -> (Text, Picture)? {
  claim match (old self).oldest_copy(sender, sha256) {
    none => result is none and identical(self, old self)
    some((id, was)) => result is some((same_id, repeated))
      and same_id == id
      and identical(repeated, Picture { ..was, details: was.details.completed_by(offered) })
      and identical(@stored(sender.couple_id, id), some(repeated))
      and @pictures.differs_only_at(old @pictures, (sender.couple_id, id))
  }

  // Nobody loses a picture or what they've said about one, and no picture is added.
  claim every key: (Text, Text) {
    only_gains_details(@pictures.row(key), (old @pictures).row(key))
  }

  (id, picture) = try @oldest_copy(sender, sha256)
  details = picture.details.completed_by(offered)
  if details != picture.details { @set_details(sender, id, details) }
  (id, Picture { ..picture, details })
}

spec fn only_gains_details(row: Picture?, old_row: Picture?) -> Bool {
  was = old_row else return row is none
  picture = row else return false
  identical(picture, Picture { ..was, details: picture.details })
    and (was.details.caption.is_blank() or picture.details.caption == was.details.caption)
    and (was.details.anniversary is none or picture.details.anniversary == was.details.anniversary)
}
