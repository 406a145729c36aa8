// When a picture is news to a partner's frame.
import ./picture { Picture }

const fresh_for = 72h

// `since` is when the picture last became fresh, and `has_heart` is whether the other partner has
// given it one.
pub data Freshness { since: Moment, has_heart: Bool = false }

// Only the showing that's under way can start before `since`, and that one counts as fresh too.
pub fn Freshness.lasts_at(self, moment: Moment) -> Bool { moment < @since + fresh_for }

// Whether someone other than this partner sent the picture or gave it a heart at this moment.
spec fn is_news(picture: Picture, partner_id: Str, moment: Moment) -> Bool {
  (picture.sender_id != partner_id and picture.added_at == moment)
    or any id, at in picture.hearts { id != partner_id and at == moment }
}

// Returns none if the picture hasn't become fresh on this partner's frame, or never can be again.
pub fn freshness_of(picture: Picture, partner_id: Str, paired_at: Moment) -> Freshness? {
  claim (result is not none)
    == (picture.surprise is none
      and not picture.hearts.has(partner_id)
      and any moment: Moment { moment > paired_at and is_news(picture, partner_id, moment) })
  claim if result is some(it) {
    is_news(picture, partner_id, it.since)
      and (every moment: Moment {
        if is_news(picture, partner_id, moment) { moment <= it.since }
      })
      and it.has_heart == any id, _ in picture.hearts { id != partner_id }
  }

  if picture.surprise is not none or picture.hearts.has(partner_id) { return none }

  // A heart that isn't this partner's is the other's.
  var events = picture.hearts.values()
  if picture.sender_id != partner_id { events.push(picture.added_at) }
  since = try events.max()
  if since > paired_at {
    Freshness { since, has_heart: not picture.hearts.is_empty() }
  } else {
    none
  }
}
