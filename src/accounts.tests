import json
import server/scenarios { Reply, anonymous, start, start_command }
import ./helpers { new_home, with_server }
import ./main

with scenarios

// ## Joining

const lanterns = "lanterns-over-the-lake"

fn join_with(name: Str, code: Str? = none) -> Reply {
  var body = json.object().put("name", name).put("password", "{name} password")
  if code is some(text) { body = body.put("join_code", text) }
  anonymous().post("/join", body.finish())
}

fn can_log_in(name: Str) -> Bool {
  anonymous().post("/login", "name={name}&password={name}+password", :form).status() == 200
}

fn expect_kept_out(reply: Reply) {
  expect reply.status() == 403 and reply.text_at("error") == "bad_join_code"
}

test "a join code keeps strangers out, and those who have joined don't need it" {
  with_server(() => {
    home = new_home()
    frame = home.pair(home.ann)
    start(["JOIN_CODE={lanterns}"])
    expect can_log_in("ann") and frame.post("/frame/check-in", `{"held":[]}`).status() == 200

    expect_kept_out(join_with("cy"))
    expect_kept_out(join_with("cy", "Lanterns-over-the-lake"))
    expect_kept_out(join_with("ann"))
    expect not can_log_in("cy")

    expect join_with("cy", lanterns).status() == 200 and can_log_in("cy")
  })
}

test "the server doesn't start with a join code of under 16 characters" {
  code = each("", "short", "fifteen-letters", "ééééééééééééééé")
  scenarios.run(main.main, autostart: false, settings: ["JOIN_CODE={code}"], () => {
    server = start_command("")
    expect server.wait_for_exit(10s) == 2
    expect server.stderr().contains("JOIN_CODE")
    expect code.is_empty() or not server.stderr().contains(code)
  })
}
