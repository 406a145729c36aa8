// When a picture is news to a partner's frame.
import ./album { Picture }

const fresh_for = 72h

// `since` is when the picture last became fresh, and `has_heart` is whether the other partner has
// given it one.
pub data Freshness { since: Moment, has_heart: Bool = false }

// Only the showing that's under way can start before `since`, and that one counts as fresh too.
pub fn Freshness.lasts_at(self, moment: Moment) -> Bool { moment < @since + fresh_for }

// Returns none if the picture hasn't become fresh on this partner's frame, or never can be again.
pub fn freshness_of(picture: Picture, partner_id: Str, paired_at: Moment) -> Freshness? {
  if picture.surprise is not none or picture.hearts.has(partner_id) { return none }

  // A heart that isn't this partner's is the other's.
  var events = picture.hearts.values()
  if picture.sender_id != partner_id { events.push(picture.added_at) }
  since = try events.max()
  if since > paired_at {
    Freshness { since, has_heart: not picture.hearts.is_empty() }
  } else {
    none
  }
}
