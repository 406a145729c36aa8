// Who a surprise is for, and when they may see it.
import zone
import ./couple { Couple }
import ./hours { Routine, minute_of, moment_of }
import ./refusal

// `local_time` is on the recipient's clock, and `earliest` is when that was going to be, in the
// zone that they were in when the surprise was sent.
pub data Surprise {
  recipient_id: Text,
  local_time: zone.LocalTime,
  earliest: Moment,
  reveal_at: Moment,
} where reveal_at >= earliest

pub fn Surprise.is_revealed(self, now: Moment) -> Bool { now >= @reveal_at }

// Keeps the surprise hidden until its local time in the recipient's new zone. It's never brought
// forward from what the sender chose, and never hidden again.
pub fn Surprise.follow_recipient(edit self, routine: Routine, now: Moment) {
  claim @has_followed(old self, routine, now)

  // Moving back and forth neither shows a surprise before the sender's instant nor takes it away.
  claim if now < (old self).earliest { now < @reveal_at }
  claim if now >= (old self).reveal_at { now >= @reveal_at }

  if not @is_revealed(now) { @reveal_at = max(@earliest, routine.moment_at(@local_time)) }
}

pub spec fn Surprise.has_followed(self, was: Surprise, routine: Routine, now: Moment) -> Bool {
  (@recipient_id, @local_time, @earliest) == (was.recipient_id, was.local_time, was.earliest)
    and @reveal_at
      == if now >= was.reveal_at {
        was.reveal_at
      } else {
        max(was.earliest, routine.moment_at(was.local_time))
      }
}

// A later time could fall in the year 10000 in UTC, which RFC 3339 can't write.
const last_reveal_year = 9998

// What a sender asks for. By default a surprise is for whoever wakes next, when they do.
pub data Wish { recipient_id: Text? = none, local_time: zone.LocalTime? = none }

pub fn Wish.surprise(self, couple: Couple, sender_id: Str, now: Moment) -> Surprise {
  claim if succeeds {
    couple.has_partner(result.recipient_id)
      and result.recipient_id != sender_id
      and (@recipient_id is none or @recipient_id == result.recipient_id)
  }

  claim if succeeds {
    result.reveal_at > now and result.earliest == result.reveal_at
  }

  claim if succeeds {
    @is_timed_by(result, couple.routine_of(result.recipient_id), now)
  }

  // One that names a partner and a time that's still to come, up to the year 9998, is accepted.
  claim if @recipient_id is some(id)
      and id != sender_id
      and couple.has_partner(id)
      and @local_time is some(clock)
      and clock.date.year <= 9998
      and couple.routine_of(id).moment_at(clock) > now {
    succeeds
  }

  recipient_id = @recipient(couple, sender_id, now)
  routine = couple.routine_of(recipient_id)
  waking = routine.next_waking(minute_of(now))
  local_time = @local_time else routine.clock_at(waking)
  refusal.check(
    local_time.date.year <= last_reveal_year,
    "that's too far ahead",
    code: "reveal_too_far",
  )
  reveal_at = if @local_time is none { moment_of(waking) } else { routine.moment_at(local_time) }

  // A mistyped year would otherwise spoil the surprise.
  refusal.check(reveal_at > now, "that time has passed for the recipient", code: "reveal_in_past")
  Surprise { recipient_id, local_time, earliest: reveal_at, reveal_at }
}

spec fn Wish.is_timed_by(self, surprise: Surprise, routine: Routine, now: Moment) -> Bool {
  if @local_time is some(clock) {
    surprise.local_time == clock and surprise.reveal_at == routine.moment_at(clock)
  } else {
    waking = routine.next_waking(minute_of(now))
    surprise.local_time == routine.clock_at(waking) and surprise.reveal_at.ms() == waking * 60_000
  }
}

fn Wish.recipient(self, couple: Couple, sender_id: Str, now: Moment) -> Text {
  partner_ids = couple.partners_other_than(sender_id)
  if @recipient_id is some(id) {
    refusal.check(
      partner_ids.has(id),
      "the recipient must be a partner other than you",
      code: "bad_recipient",
    )
    return id
  }

  refusal.check(
    @local_time is none or partner_ids.size <= 1,
    "say whose clock that time is on",
    code: "recipient_needed",
  )
  partner_ids.min_by(id => couple.routine_of(id).next_waking(minute_of(now)))
    else fail refusal.conflict("there's nobody to surprise yet", code: "no_partner")
}
