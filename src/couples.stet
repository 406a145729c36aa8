// The routes for making a couple and saying who belongs to it.
import codec
import error
import json { Json }
import tasks
import server/http { Created, Reply, Request, Response, SignedIn }
import server/saved_state { Tx }
import server/verbs { Verbs }
import ./access
import ./couple { Couple, Invitation, Person, Role }
import ./hours { Hours }
import ./refusal
import ./state { database }

pub fn add_routes(edit router: http.Router<Text>) {
  router.read("GET /couples", list)
  router.write("POST /couples", create)
  router.read("GET /couples/:couple_id", show)
  router.write("POST /couples/:couple_id/invitations", invite)
  router.write("POST /couples/:couple_id/accept", accept)
  router.write("PUT /couples/:couple_id/hours", set_hours)
  router.write("DELETE /couples/:couple_id/people/:member_id", remove)
}

const max_people = 100  // in one couple, counting invitations

data PersonView is Json { id: Text, name: Text, role: Role, hours: Hours? }
data InvitationView is Json { id: Text, name: Text, role: Role }
data CoupleView is Json { id: Text, people: List<PersonView>, invitations: List<InvitationView> }
data CoupleList is Json { couples: List<CoupleView> }

fn view(couple_id: Str, couple: Couple) -> CoupleView {
  people = couple.people.map((id, person) => {
    PersonView { id, name: person.name, role: person.role(), hours: person.hours }
  })

  invitations = couple.invitations.map((id, invitation) => {
    InvitationView { id, name: invitation.name, role: invitation.role }
  })

  CoupleView { id: couple_id, people, invitations }
}

fn list(caller: SignedIn<Text>, request: Request) -> CoupleList {
  database.read(request, state => {
    rows = state.couples.all_with_key(it => it.member, caller.id)
    CoupleList { couples: rows.map(row => view(row.key(), row.value())) }
  })
}

fn show(caller: SignedIn<Text>, request: Request, couple_id: Str) -> CoupleView {
  now = Clock.now()
  database.read(request, state => {
    view(couple_id, access.member(state, couple_id, caller.id, now).couple(state))
  })
}

fn check_zone(hours: Hours) {
  refusal.check(hours.has_known_zone(), "time_zone isn't an IANA name", code: "unknown_zone")
}

fn caller_name(tx: Tx) -> Text {
  tx.members.get(tx.user_id)?.name else panic("whoever is signed in is a member")
}

data NewHours is Json { hours: Hours }

fn create(caller: SignedIn<Text>, request: Request, new: NewHours) -> Response {
  check_zone(new.hours)
  id = codec.hex(Random.bytes(16))
  database.write(request, caller, (state, tx) => {
    founder = Person { name: caller_name(tx), hours: new.hours }
    couple = Couple { people: Map.of_pairs([(tx.user_id, founder)]) }
    state.couples.insert(id, couple)
    Created(view(id, couple)).respond()
  })
}

fn set_hours(caller: SignedIn<Text>, request: Request, couple_id: Str, new: NewHours) -> Response {
  check_zone(new.hours)
  database.write(request, caller, (state, tx) => {
    viewer = access.partner(state, couple_id, tx.user_id, tx.now)
    var couple = viewer.couple(state)
    couple.people[tx.user_id] = Person { name: caller_name(tx), hours: new.hours }
    state.couples.put(couple_id, couple)
    state.album.follow_recipient(viewer, new.hours.routine())
    http.empty(204)
  })
}

data NewInvitation is Json { name: Text, role: Role }

// Inviting someone again replaces their invitation, so nobody has a spare.
fn invite(
  caller: SignedIn<Text>,
  request: Request,
  couple_id: Str,
  new: NewInvitation,
) -> Response {
  database.write(request, caller, (state, tx) => {
    var couple = access.partner(state, couple_id, tx.user_id, tx.now).couple(state)
    invitee = tx.members.by_name(new.name)
      else fail refusal.bad_request("no member has that name", code: "unknown_member")
    if couple.people.has(invitee.id) {
      fail refusal.conflict("they already belong to this couple", code: "already_joined")
    }

    couple.remove(invitee.id)
    if new.role == :partner and not couple.has_room_for_partner() {
      fail refusal.conflict(
        "the couple has two partners, counting any who's invited",
        code: "two_partners_already",
      )
    }

    if couple.people.size + couple.invitations.size >= max_people {
      fail refusal.conflict(
        "the couple is full at {max_people} people and invitations",
        code: "too_many_people",
      )
    }

    couple.invitations[invitee.id] = Invitation {
      name: invitee.name,
      role: new.role,
      invited_by: tx.user_id,
    }

    state.couples.put(couple_id, couple)
    Created(InvitationView { id: invitee.id, name: invitee.name, role: new.role }).respond()
  })
}

data Acceptance is Json { hours: Hours? }

fn accept(caller: SignedIn<Text>, request: Request, couple_id: Str, sent: Acceptance) -> Response {
  if sent.hours is some(hours) { check_zone(hours) }
  database.write(request, caller, (state, tx) => {
    var couple = error.found(state.couples.get(couple_id))
    invitation = error.found(couple.invitations.get(tx.user_id))

    // A deleted account's invitations aren't removed until a moment later.
    _ = error.found(tx.members.get(invitation.invited_by))
    if state.departed.has((couple_id, tx.user_id)) {
      fail error.unavailable("their earlier hearts and surprises are still being removed")
    }

    person = Person { name: invitation.name, hours: sent.hours }
    refusal.check(person.role() == invitation.role, "a partner sends hours, and a relative doesn't")
    couple.remove(tx.user_id)
    couple.people[tx.user_id] = person
    state.couples.put(couple_id, couple)
    http.json_of(200, view(couple_id, couple))
  })
}

fn remove(caller: SignedIn<Text>, request: Request, couple_id: Str, member_id: Str) -> Response {
  response = database.write(request, caller, (state, tx) => {
    viewer = access.member(state, couple_id, tx.user_id, tx.now)
    couple = viewer.couple(state)
    if not viewer.may_remove(couple, member_id) {
      fail refusal.forbidden(
        "you may remove only yourself, or as a partner, a relative or an invitation",
        code: "not_allowed",
      )
    }

    if not (couple.people.has(member_id) or couple.invitations.has(member_id)) {
      fail error.not_found()
    }

    state.remove_person(edit tx, couple_id, member_id)

    // This covers their writes in every couple, and anyone can be invited without being asked.
    if couple.people.has(member_id) { tx.withhold_stored_responses(member_id) }
    http.empty(204)
  })

  // Many hearts take several changes, and they should all have gone by the reply.
  while database.state().departed.has((couple_id, member_id)) and not tasks.is_canceled() {
    _ = tasks.sleep(10ms)
  }

  response
}
