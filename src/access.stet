// Who is asking, and what they may do in a couple. src/picture.stet says which pictures they see.
import error
import ./couple { Couple }
import ./refusal
import ./state { State }

pub type Standing = partner | relative | frame

// Someone who belongs to a couple, or a partner's frame, whose `member_id` is that partner's. Only
// this module can make one.
pub check Viewer {
  pub readonly couple_id: Text,
  pub readonly member_id: Text,
  pub readonly standing: Standing,
  pub readonly now: Moment,
}

// Someone else's couple gets 404, as if it didn't exist.
pub fn member(state: State, couple_id: Str, member_id: Str, now: Moment) -> Viewer {
  couple = error.found(state.couples.get(couple_id))
  standing: Standing = match error.found(couple.people.get(member_id)).role() {
    :partner => :partner
    :relative => :relative
  }

  Viewer { couple_id, member_id, standing, now }
}

pub fn partner(state: State, couple_id: Str, member_id: Str, now: Moment) -> Viewer {
  viewer = member(state, couple_id, member_id, now)
  if viewer.standing != :partner {
    fail refusal.forbidden("only a partner may do that", code: "partners_only")
  }

  viewer
}

pub fn frame(state: State, caller_id: Str, now: Moment) -> Viewer {
  ((couple_id, member_id), _) = error.found(state.frames.find(it => it.caller, caller_id))
  Viewer { couple_id, member_id, standing: :frame, now }
}

pub fn Viewer.frame_key(self) -> (Text, Text) { (@couple_id, @member_id) }

pub fn Viewer.couple(self, state: State) -> Couple {
  state.couples.get(@couple_id) else panic("a viewer's couple exists")
}

// Anyone may leave, and a partner may remove a relative or an invitation, but not the other
// partner.
pub fn Viewer.may_remove(self, couple: Couple, member_id: Str) -> Bool {
  member_id == @member_id
    or (@standing == :partner and couple.people.get(member_id)?.role() != :partner)
}
