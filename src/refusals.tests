// A refusal has a code for programs, and a sentence for people.
import server/scenarios { Reply, anonymous }
import ./helpers { hours_in, new_home, send_invitation, sign_up, with_server }

with scenarios

fn expect_refusal(reply: Reply, status: Int, code: Str, words: Str) {
  expect reply.status() == status and reply.text_at("error") == code
  expect reply.text_at("message").contains(words) and not reply.text_at("message").contains(code)
}

test "a refusal says in a sentence what's wrong" {
  set_time_limit(5m)
  with_server(() => {
    home = new_home()
    (ann, cy, _) = (home.ann.client, home.add_relative("cy").client, sign_up("di"))
    expect_refusal(cy.put("{home.path}/hours", hours_in("UTC")), 403, "partners_only", "partner")
    expect_refusal(ann.delete("{home.path}/people/{home.bo.id}"), 403, "not_allowed", "remove")
    for (name, role, status, code, words) in [
      ("nobody", "relative", 400, "unknown_member", "that name"),
      ("bo", "relative", 409, "already_joined", "already"),
      ("di", "partner", 409, "two_partners_already", "two partners"),
    ] {
      expect_refusal(send_invitation(ann, home.path, name, role), status, code, words)
    }

    for _ in 0..50 { expect home.leave_surprise(home.ann).status() == 201 }
    expect_refusal(home.leave_surprise(home.ann), 409, "too_many_surprises", "50 surprises")

    for path in ["/join", "/login"] {
      expect_refusal(
        anonymous().post(path, `{"password":"a password"}`),
        400,
        "bad_name",
        "missing",
      )
    }
  })
}
