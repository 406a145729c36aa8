// A couple, and the people who belong to it.
import ./hours { Hours, Routine }

pub type Role = partner | relative

// Only partners have hours, since only they have frames.
pub data Person { name: Text, hours: Hours? }

pub fn Person.role(self) -> Role {
  if @hours is none { :relative } else { :partner }
}

pub data Invitation { name: Text, role: Role, invited_by: Text }

// People and invitations are keyed by member id.
pub data Couple { people: Map<Text, Person>, invitations: Map<Text, Invitation> = Map() }

pub fn Couple.partner_count(self) -> Int { @people.count((_, person) => person.role() == :partner) }

pub spec fn Couple.has_partner(self, id: Text) -> Bool { @people.get(id)?.hours is not none }

pub fn Couple.partners_other_than(self, member_id: Str) -> List<Text> {
  claim every id: Text { result.has(id) == (id != member_id and @has_partner(id)) }
  claim result.all_distinct(id => id)

  @people.filter_map((id, person) => if id != member_id and person.role() == :partner {
    id
  } else {
    none
  })
}

// Returns none unless there's exactly one.
pub fn Couple.other_partner(self, member_id: Str) -> Text? {
  claim if result is some(id) { id != member_id and @has_partner(id) }
  claim every id: Text {
    if id != member_id and @has_partner(id) and result != id {
      any third: Text { third != id and third != member_id and @has_partner(third) }
    }
  }

  [id] = @partners_other_than(member_id) else return none
  id
}

pub fn Couple.routine_of(self, partner_id: Str) -> Routine {
  claim @people.get(partner_id)?.hours is some(theirs) and identical(result, theirs.routine())

  hours = @people.get(partner_id)?.hours else panic("the caller knows that they're a partner")
  hours.routine()
}

// An open invitation holds a partner's place, so that accepting one never makes a third partner.
pub fn Couple.has_room_for_partner(self) -> Bool {
  @partner_count() + @invitations.count((_, invitation) => invitation.role == :partner) < 2
}

// Removes a person or their invitation, along with any invitations that they sent.
pub fn Couple.remove(edit self, member_id: Str) {
  @people.retain((id, _) => id != member_id)
  @invitations.retain((id, invitation) => id != member_id and invitation.invited_by != member_id)
}
