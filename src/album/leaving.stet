// What goes from the album when someone leaves, or a couple ends.
part of album

// When someone leaves, any surprises from them that are still hidden go.
pub fn Album.withdraw_hidden_surprises(edit self, couple_id: Str, sender_id: Str, now: Moment) {
  claim every key: (Text, Text) {
    @pictures.row(key) is none or identical(@pictures.row(key), (old @pictures).row(key))
  }

  for key in @pictures.all_with_key(it => it.surprises_from, (couple_id, sender_id)).keys() {
    if @pictures.get(key)?.surprise is some(it) and not it.is_revealed(now) {
      @pictures.remove(key)
    }
  }
}

fn has_trace_of(picture: Picture, partner_id: Str) -> Bool {
  picture.hearts.has(partner_id) or picture.surprise?.recipient_id == partner_id
}

spec fn Album.holds_trace(self, couple_id: Text, id: Text, partner_id: Text) -> Bool {
  @stored(couple_id, id) is some(picture) and has_trace_of(picture, partner_id)
}

// A partner's hearts go when they leave, and so do the surprises for them. This does that for up to
// `limit` pictures, and returns whether that was all of them.
pub fn Album.withdraw_partner(edit self, couple_id: Str, partner_id: Str, limit: Int) -> Bool {
  claim if result {
    every id: Text { not @holds_trace(couple_id, id, partner_id) }
  }

  claim every key: (Text, Text) {
    is_after_leaving(@pictures.row(key), (old @pictures).row(key), key.0 == couple_id, partner_id)
  }

  for key in @first_traces(couple_id, partner_id, limit) {
    invariant every it: (Text, Text) {
      is_after_leaving(@pictures.row(it), (old @pictures).row(it), it.0 == couple_id, partner_id)
    }

    var picture = @pictures.get(key) else panic("each key is found once")
    if picture.surprise?.recipient_id == partner_id {
      @pictures.remove(key)
    } else {
      _ = picture.hearts.swap_remove(partner_id)
      @pictures.put(key, picture)
    }
  }

  @first_traces(couple_id, partner_id, 1).is_empty()
}

// This copies no pictures, since a full server hasn't the memory for that.
fn Album.first_traces(self, couple_id: Str, partner_id: Str, limit: Int) -> List<(Text, Text)> {
  claim every key in result { key.0 == couple_id }
  claim if result.size < limit {
    every id: Text {
      if @holds_trace(couple_id, id, partner_id) { result.has((couple_id, id)) }
    }
  }

  var keys = List<(Text, Text)>()
  for row in @pictures.all().under(couple_id) {
    invariant every id: Text {
      if @holds_trace(couple_id, id, partner_id) {
        keys.has((couple_id, id)) or _rest.rows_left().has((couple_id, id))
      }
    }

    if keys.size >= limit { break }
    if row.read(it => has_trace_of(it, partner_id)) { keys.push(row.key()) }
  }

  keys
}

// Whether `row` is the row that was there. In the leaver's couple, it may have lost their heart, or
// have gone if it was a surprise for them.
spec fn is_after_leaving(
  row: Picture?,
  old_row: Picture?,
  is_theirs: Bool,
  leaver_id: Text,
) -> Bool {
  was = old_row else return row is none
  picture = row else return is_theirs and was.surprise?.recipient_id == leaver_id
  identical(picture, Picture { ..was, hearts: picture.hearts }) and every id: Text {
    picture.hearts.get(id) == was.hearts.get(id)
      or (is_theirs and id == leaver_id and not picture.hearts.has(id))
  }
}

// Removes up to `limit` of a couple's pictures, and returns whether that was all of them.
pub fn Album.remove_some(edit self, couple_id: Str, limit: Int) -> Bool {
  _ = @pictures.remove_range(:under(couple_id), limit)
  @pictures.count_under(couple_id) == 0
}
