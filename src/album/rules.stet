// Checks of how a change has altered the album. Only `State.rules` calls these.
part of album

// Whether every change since `before` is in a couple that `is_own`, or else is just clearing up.
// Each test is given the couple's id, and `has_departed` a partner's too.
pub fn Album.changes_only_own_couples(
  self,
  before: Album,
  is_own: fn(Str) -> Bool,
  is_closed: fn(Str) -> Bool,
  has_departed: fn(Str, Str) -> Bool,
) -> Bool {
  @pictures.all_changes(before.pictures, ((couple_id, _), old_picture, new_picture) => {
    (new_picture is none and is_closed(couple_id))
      or only_withdraws(old_picture, new_picture, id => has_departed(couple_id, id))
      or is_own(couple_id)
  })
}

// Whether a change just deletes a surprise for a partner who has departed, or takes their heart.
fn only_withdraws(
  old_picture: Picture?,
  new_picture: Picture?,
  has_departed: fn(Str) -> Bool,
) -> Bool {
  was = old_picture else return false
  picture = new_picture else return was.surprise is some(it) and has_departed(it.recipient_id)
  picture.hearts.size < was.hearts.size
    and picture == Picture {
      ..was,
      hearts: was.hearts.filter((id, _) => picture.hearts.has(id) or not has_departed(id)),
    }
}

// Whether every picture that has been sent to a collection since `before` is the only one there
// with its file.
pub fn Album.adds_no_copies(self, before: Album) -> Bool {
  @pictures.all_changes(before.pictures, (key, old_picture, new_picture) => {
    picture = new_picture else return true
    if old_picture is not none or picture.surprise is not none { return true }
    @copies(key.0, picture.file.sha256)
      .all(((other_key, other)) => { other_key == key or other.surprise is not none })
  })
}

// Whether every surprise that has joined a collection since `before` passes the test, which is
// given its couple's id.
pub fn Album.opens_only(self, before: Album, is_allowed: fn(Str, Surprise) -> Bool) -> Bool {
  @pictures.all_changes(before.pictures, ((couple_id, _), old_picture, new_picture) => {
    surprise = old_picture?.surprise else return true
    if new_picture is some(picture) and picture.surprise is none {
      is_allowed(couple_id, surprise)
    } else {
      true
    }
  })
}

// Whether every surprise is new since `before`, or has the terms that it had then. Only its
// recipient moves its reveal time, by changing zones, and only while it's hidden.
pub fn Album.keeps_surprise_terms(self, before: Album, editor_id: Str, now: Moment) -> Bool {
  @pictures.all_changes(before.pictures, (_, old_picture, new_picture) => {
    surprise = new_picture?.surprise else return true
    was = old_picture?.surprise else return old_picture is none
    may_move = editor_id == was.recipient_id and now < was.reveal_at
    surprise.recipient_id == was.recipient_id
      and surprise.local_time == was.local_time
      and surprise.earliest == was.earliest
      and (may_move or surprise.reveal_at == was.reveal_at)
  })
}

// Whether every heart that's new since `before` is dated now, and is from the frame with this key,
// on a picture that it could see.
pub fn Album.has_new_hearts_only_from(
  self,
  before: Album,
  frame_key: (Text, Text)?,
  now: Moment,
) -> Bool {
  @pictures.all_changes(before.pictures, ((couple_id, _), old_picture, new_picture) => {
    picture = new_picture else return true
    was = old_picture else return picture.hearts.is_empty()
    giver_id = if frame_key?.0 == couple_id { frame_key?.1 } else { none }
    gains_hearts_only_from(picture, was, giver_id, now)
  })
}

fn gains_hearts_only_from(picture: Picture, was: Picture, giver_id: Text?, now: Moment) -> Bool {
  claim if every id: Text { was.hearts.has(id) or not picture.hearts.has(id) } { result }

  is_in_sight =
    not (was.surprise is some(it) and (it.recipient_id != giver_id or now < it.reveal_at))
  for id, at in picture.hearts {
    if not (was.hearts.has(id) or (id == giver_id and at == now and is_in_sight)) { return false }
  }

  true
}

// Whether every picture that remains has the hearts that it had `before`, with the same dates,
// apart from those that pass the test. That's given the couple's id and the partner's.
pub fn Album.keeps_hearts(self, before: Album, may_go: fn(Str, Str) -> Bool) -> Bool {
  @pictures.all_changes(before.pictures, ((couple_id, _), old_picture, new_picture) => {
    was = old_picture else return true
    picture = new_picture else return true
    was.hearts.all((partner_id, at) => {
      picture.hearts.get(partner_id) == at or may_go(couple_id, partner_id)
    })
  })
}
