// Tests that find every route by themselves.
import server/access_test { Customer }
import server/request_search
import server/scenarios { day, wait }
import ./helpers { new_home, png, sign_up, sync, with_server }

fn set_up_customer(name: Str) -> Customer {
  home = new_home("{name}-")
  (aunt, former) = (home.add_relative("{name}-aunt"), home.add_relative("{name}-former"))

  // The access test has others send the first photo to their own couples. If only this one had it,
  // the test would take its hash for an id, and their copies for this couple's rows.
  for (sender, subject) in [
    (home.ann, "a lake"),
    (aunt, "{name} asleep"),
    (former, "{name} awake"),
  ] {
    expect home.send(sender, png(subject), "caption={name}+at+home").status() == 201
  }

  _ = home.leave_surprise(home.ann, "caption={name}+in+secret")
  frame = home.pair(home.bo)
  _ = sync(frame)
  Customer {
    people: [home.ann.client, home.bo.client, aunt.client, frame],
    refused: [
      (aunt.client, "POST /couples/:couple_id/invitations"),
      (aunt.client, "PUT /couples/:couple_id/hours"),
      (aunt.client, "POST DELETE /couples/:couple_id/frame"),
    ],
    leavers: [
      (former.client, home.ann.client.new_request("DELETE", "{home.path}/people/{former.id}", "")),
    ],
  }
}

// An invitation works only once, so this can't try all of its cases. couples.tests has the rest.
test "each route keeps couples apart" with scenarios {
  set_time_limit(5m)

  // Any member may be invited, by the name that they signed up with.
  access_test.run(with_server, set_up_customer, [
    :shared_input("POST /couples/:couple_id/invitations", "name"),
  ])
}

// This fails if a generated request breaks a rule in state.stet, causes a panic or gets a 500.
test "no sequence of requests breaks a rule" (seed: request_search.Seed) with scenarios {
  request_search.run(with_server, seed, set_up_customer)
}

test "an old session needs the password to delete the account" with scenarios {
  with_server(() => {
    ann = sign_up("ann")
    wait(day)
    expect ann.delete("/me").status() == 403
    expect ann.call("DELETE", "/me", `{"password":"ann password"}`).status() == 204
  })
}
