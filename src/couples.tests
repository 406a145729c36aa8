import tasks
import server/scenarios { becomes_true, kill, start }
import ./helpers { Home, Member, hours_in, send_invitation, new_home, png, sign_up, with_server }

with scenarios

test "a new couple has its founder as a partner, and survives a crash" {
  with_server(() => {
    ann = sign_up("ann")
    expect ann.post("/couples", hours_in("Europe/London")).status() == 201

    kill()
    start([])
    listed = ann.get("/couples")
    expect listed.text_at("couples.0.people.0.role") == "partner"
    expect listed.text_at("couples.0.people.0.hours.time_zone") == "Europe/London"
    expect sign_up("bo").get("/couples").int_at("couples.size") == 0
  })
}

test "hours have to make sense" {
  with_server(() => {
    ann = sign_up("ann")
    for bad in [
      hours_in("Mars/Olympus"),
      hours_in("UTC", "07:00", "07:00"),
      hours_in("UTC", "23:00:30", "07:00"),
      hours_in("UTC", "25:00", "07:00"),
    ] {
      expect ann.post("/couples", bad).status() == 400
    }
  })
}

test "a member is in at most 50 couples" {
  with_server(() => {
    ann = sign_up("ann")
    for _ in 0..50 { expect ann.post("/couples", hours_in("UTC")).status() == 201 }
    expect ann.post("/couples", hours_in("UTC")).status() == 409
  })
}

test "only an invited member can join, and only in the role that they were offered" {
  with_server(() => {
    (home, cy) = (new_home(), sign_up("cy"))
    expect cy.post("{home.path}/accept", `{}`).status() == 404
    expect send_invitation(home.bo.client, home.path, "cy", "partner").status() == 409
    expect send_invitation(home.bo.client, home.path, "ann", "relative").status() == 409
    expect send_invitation(home.bo.client, home.path, "nobody", "relative").status() == 400
    expect send_invitation(home.bo.client, home.path, "cy", "relative").status() == 201
    expect cy.get(home.path).status() == 404
    expect cy.post("{home.path}/accept", hours_in("UTC")).status() == 400
    expect cy.post("{home.path}/accept", `{}`).text_at("people.2.role") == "relative"
  })
}

test "two invitations at once can't make three partners" {
  with_server(() => {
    (ann, _, _) = (sign_up("ann"), sign_up("guest0"), sign_up("guest1"))
    path = "/couples/{ann.post("/couples", hours_in("UTC")).text_at("id")}"
    statuses = simulate(only: [], () => {
      tasks.map_index(2, i => send_invitation(ann, path, "guest{i}", "partner").status())
    })

    expect statuses.has(201) and statuses.has(409)
  })
}

test "a partner can remove a relative, who can't come back, but not the other partner" {
  with_server(() => {
    home = new_home()
    (aunt, uncle) = (home.add_relative("aunt"), home.add_relative("uncle"))
    expect home.remove(by: home.ann, whom: home.bo) == 403
    expect home.remove(by: aunt, whom: uncle) == 403
    expect home.remove(by: uncle, whom: uncle) == 204
    expect home.remove(by: home.bo, whom: aunt) == 204
    expect aunt.client.post("{home.path}/accept", `{}`).status() == 404
    expect home.ann.client.get(home.path).int_at("people.size") == 2
  })
}

test "an invitation ends when its sender leaves, and a couple when its last partner does" {
  with_server(() => {
    (home, cy) = (new_home(), sign_up("cy"))
    aunt = home.add_relative("aunt")
    expect send_invitation(home.bo.client, home.path, "cy", "relative").status() == 201
    expect home.remove(by: home.bo, whom: home.bo) == 204
    expect cy.post("{home.path}/accept", `{}`).status() == 404

    expect home.ann.client.delete("/me").status() == 204
    expect becomes_true(10s, () => aunt.client.get(home.path).status() == 404)
  })
}

test "a deleted account's invitations are withdrawn" {
  with_server(() => {
    (home, cy) = (new_home(), sign_up("cy"))
    expect send_invitation(home.ann.client, home.path, "cy", "relative").status() == 201
    expect cy.delete("/me").status() == 204
    expect becomes_true(10s, () => home.ann.client.get(home.path).int_at("invitations.size") == 0)
  })
}

test "an invitation ends as soon as its sender's account is deleted" {
  with_server(() => {
    (home, cy) = (new_home(), sign_up("cy"))
    expect send_invitation(home.bo.client, home.path, "cy", "relative").status() == 201
    expect home.bo.delete_busy_account() == 204
    expect cy.post("{home.path}/accept", `{}`).status() == 404
  })
}

test "a partner changes their own hours, and a relative has none to change" {
  with_server(() => {
    home = new_home()
    aunt = home.add_relative("aunt")
    expect aunt.client.put("{home.path}/hours", hours_in("UTC")).status() == 403
    expect home.bo.client.put("{home.path}/hours", hours_in("Mars/Olympus")).status() == 400
    expect home.bo.client.put("{home.path}/hours", hours_in("Asia/Seoul")).status() == 204

    shown = aunt.client.get(home.path)
    expect shown.text_at("people.0.hours.time_zone") == "Europe/London"
    expect shown.text_at("people.1.hours.time_zone") == "Asia/Seoul"
  })
}

test "only a partner invites, and an invitation is good for nobody else" {
  with_server(() => {
    (home, other, cy) = (new_home(), new_home("other-"), sign_up("cy"))
    aunt = home.add_relative("aunt")
    expect send_invitation(aunt.client, home.path, "cy", "relative").status() == 403
    expect send_invitation(other.ann.client, home.path, "cy", "relative").status() == 404

    id = send_invitation(home.ann.client, home.path, "cy", "relative").text_at("id")
    expect other.ann.client.post("{home.path}/accept", `{}`).status() == 404
    expect cy.post("{other.path}/accept", `{}`).status() == 404
    expect home.bo.client.delete("{home.path}/people/{id}").status() == 204
    expect cy.post("{home.path}/accept", `{}`).status() == 404
  })
}

test "a couple has at most 100 people and invitations, and inviting someone again adds none" {
  set_time_limit(5m)
  with_server(() => {
    home = new_home()
    (ann, _) = (home.ann.client, home.add_relative("cy"))
    for n in 1..=98 { _ = sign_up("guest{n}") }
    for n in 1..=97 {
      expect send_invitation(ann, home.path, "guest{n}", "relative").status() == 201
    }

    refused = send_invitation(ann, home.path, "guest98", "relative")
    expect refused.status() == 409 and refused.text_at("error") == "too_many_people"
    expect refused.text_at("message") == "the couple is full at 100 people and invitations"

    again = send_invitation(ann, home.path, "guest1", "relative")
    expect again.status() == 201
    expect ann.delete("{home.path}/people/{again.text_at("id")}").status() == 204
    expect send_invitation(ann, home.path, "guest98", "relative").status() == 201
  })
}

test "a new invitation replaces a member's earlier one, whatever its role" {
  with_server(() => {
    (home, di) = (new_home(), sign_up("di"))
    expect home.remove(by: home.bo, whom: home.bo) == 204
    for role in ["relative", "partner", "partner"] {
      expect send_invitation(home.ann.client, home.path, "di", role).status() == 201
    }

    shown = home.ann.client.get(home.path)
    expect shown.int_at("invitations.size") == 1 and shown.text_at("invitations.0.name") == "di"
    expect shown.text_at("invitations.0.role") == "partner"
    expect di.post("{home.path}/accept", `{}`).status() == 400
    expect di.post("{home.path}/accept", hours_in("UTC")).status() == 200
  })
}

// ## Retries

// The server answers this client's retry of a request with its first reply.
fn Member.retrying(self) -> Member {
  Member { ..self, client: @client.with_header("idempotency-key", "key") }
}

test "a stranger who invites Ann and thinks better of it doesn't spoil her retry" {
  with_server(() => {
    (home, other) = (new_home(), new_home("other-"))
    id = home.send(home.ann.retrying(), png()).text_at("id")
    expect send_invitation(other.ann.client, other.path, "ann", "relative").status() == 201
    expect other.remove(by: other.ann, whom: home.ann) == 204
    retried = home.send(home.ann.retrying(), png())
    expect retried.status() == 201 and retried.text_at("id") == id
  })
}

type Target = ann | bo

// All that a stranger can do in a couple of their own that could concern Ann or Bo.
type Meddling =
  | invite(Target, Role)
  | remove(Target)
  | leave_surprise(Target)
  | leave
  | delete_account

fn Home.member(self, target: Target) -> Member {
  match target {
    :ann => @ann
    :bo => @bo
  }
}

// What a couple's partners are told when they send the same writes again, and look at the couple.
fn Home.replies(self) -> List<Text> {
  [
    @ann.retrying().client.post("/couples", hours_in("UTC")).body,
    @leave_surprise(@bo.retrying()).body,
    @ann.client.get("/couples").body,
    @bo.client.get("{@path}/pictures").body,
  ]
}

test "nothing that a stranger does changes what a couple's partners are told" (
  steps: List<Meddling>,
) {
  set_time_limit(5m)
  with_server(() => {
    (home, stranger) = (new_home(), sign_up("stranger"))
    created = stranger.post("/couples", hours_in("UTC"))
    path = "/couples/{created.text_at("id")}"
    founder = Member { id: created.text_at("people.0.id"), client: stranger }
    first = home.replies()
    for step in steps {
      _ = match step {
        :invite(target, role) => send_invitation(stranger, path, target.name, role.name)
        :remove(target) => stranger.delete("{path}/people/{home.member(target).id}")
        :leave_surprise(target) => {
          query = "recipient_id={home.member(target).id}"
          Home { ..home, path }.leave_surprise(founder, query)
        }
        :leave => stranger.delete("{path}/people/{founder.id}")
        :delete_account => stranger.delete("/me")
      }
    }

    expect home.replies() == first
  })
}

test "someone who has been removed can't see the couple again by retrying a request" {
  with_server(() => {
    (home, client) = (new_home(), sign_up("cy"))
    id = send_invitation(home.ann.client, home.path, "cy", "relative").text_at("id")
    cy = Member { id, client }
    for _ in 0..2 {
      expect cy.retrying().client.post("{home.path}/accept", `{}`).status() == 200
    }

    expect home.remove(by: home.ann, whom: cy) == 204
    expect cy.retrying().client.post("{home.path}/accept", `{}`).text_at("error") == "already_done"
  })
}
