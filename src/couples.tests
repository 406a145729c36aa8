import server/scenarios { kill, start }
import ./helpers { hours_in, sign_up, with_server }

with scenarios

test "a new couple has its founder as a partner, and survives a crash" {
  with_server(() => {
    ann = sign_up("ann")
    expect ann.post("/couples", hours_in("Europe/London")).status() == 201

    kill()
    start([])
    listed = ann.get("/couples")
    expect listed.text_at("couples.0.people.0.role") == "partner"
    expect listed.text_at("couples.0.people.0.hours.time_zone") == "Europe/London"
    expect sign_up("bo").get("/couples").int_at("couples.size") == 0
  })
}

test "hours have to make sense" {
  with_server(() => {
    ann = sign_up("ann")
    for bad in [
      hours_in("Mars/Olympus"),
      hours_in("UTC", "07:00", "07:00"),
      hours_in("UTC", "23:00:30", "07:00"),
      hours_in("UTC", "25:00", "07:00"),
    ] {
      expect ann.post("/couples", bad).status() == 400
    }
  })
}

test "a member is in at most 50 couples" {
  with_server(() => {
    ann = sign_up("ann")
    for _ in 0..50 { expect ann.post("/couples", hours_in("UTC")).status() == 201 }
    expect ann.post("/couples", hours_in("UTC")).status() == 409
  })
}
