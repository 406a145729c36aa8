// Who a surprise is for, and when they may see it.
import error
import zone
import ./couple { Couple }
import ./hours { Routine, minute_of, moment_of }

// `local_time` is on the recipient's clock, and `earliest` is when that was going to be, in the
// zone that they were in when the surprise was sent.
pub data Surprise {
  recipient_id: Text,
  local_time: zone.LocalTime,
  earliest: Moment,
  reveal_at: Moment,
} where reveal_at >= earliest

pub fn Surprise.is_revealed(self, now: Moment) -> Bool { now >= @reveal_at }

// Keeps the surprise hidden until its local time in the recipient's new zone. It's never brought
// forward from what the sender chose, and never hidden again.
pub fn Surprise.follow_recipient(edit self, routine: Routine, now: Moment) {
  if not @is_revealed(now) { @reveal_at = max(@earliest, routine.moment_at(@local_time)) }
}

// What a sender asks for. By default a surprise is for whoever wakes next, when they do.
pub data Wish { recipient_id: Text? = none, local_time: zone.LocalTime? = none }

pub fn Wish.surprise(self, couple: Couple, sender_id: Str, now: Moment) -> Surprise {
  recipient_id = @recipient(couple, sender_id, now)
  routine = couple.routine_of(recipient_id)
  waking = routine.next_waking(minute_of(now))
  local_time = @local_time else routine.clock_at(waking)
  reveal_at = if @local_time is none { moment_of(waking) } else { routine.moment_at(local_time) }

  // A mistyped year would otherwise spoil the surprise.
  error.check(reveal_at > now, "that time has passed for the recipient", code: "reveal_in_past")
  Surprise { recipient_id, local_time, earliest: reveal_at, reveal_at }
}

fn Wish.recipient(self, couple: Couple, sender_id: Str, now: Moment) -> Text {
  partner_ids = couple.partners_other_than(sender_id)
  if @recipient_id is some(id) {
    error.check(
      partner_ids.has(id),
      "the recipient must be a partner other than you",
      code: "bad_recipient",
    )
    return id
  }

  error.check(
    @local_time is none or partner_ids.size <= 1,
    "say whose clock that time is on",
    code: "recipient_needed",
  )
  partner_ids.min_by(id => couple.routine_of(id).next_waking(minute_of(now)))
    else fail error.conflict("there's nobody to surprise yet", code: "no_partner")
}
