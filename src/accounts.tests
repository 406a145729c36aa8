import json
import server/scenarios { Reply, anonymous, checkpoint, start, start_command }
import ./helpers { new_home, with_server }
import ./main

with scenarios

// ## Joining

const lanterns = "lanterns-over-the-lake"

fn join_with(name: Str, code: Str? = none) -> Reply {
  var body = json.object().put("name", name).put("password", "{name} password")
  if code is some(text) { body = body.put("join_code", text) }
  anonymous().post("/join", body.finish())
}

fn can_log_in(name: Str) -> Bool {
  anonymous().post("/login", "name={name}&password={name}+password", :form).status() == 200
}

fn expect_kept_out(reply: Reply) {
  expect reply.status() == 403 and reply.text_at("error") == "bad_join_code"
}

test "a join code keeps strangers out, and those who have joined don't need it" {
  with_server(() => {
    home = new_home()
    frame = home.pair(home.ann)
    start(["JOIN_CODE={lanterns}"])
    expect can_log_in("ann") and frame.post("/frame/check-in", `{"held":[]}`).status() == 200

    expect_kept_out(join_with("cy"))
    expect_kept_out(join_with("cy", "Lanterns-over-the-lake"))
    expect_kept_out(join_with("ann"))
    expect not can_log_in("cy")

    expect join_with("cy", lanterns).status() == 200 and can_log_in("cy")
  })
}

test "the server doesn't start with a join code of under 16 characters" {
  code = each("", "short", "fifteen-letters", "ééééééééééééééé")
  scenarios.run(main.main, autostart: false, () => {
    server = start_command("JOIN_CODE={code}")  // A scene's `settings` would drop an empty one.
    expect server.wait_for_exit(10s) == 2
    expect server.stderr().contains("JOIN_CODE")
    expect code.is_empty() or not server.stderr().contains(code)
  })
}

test "a join code may have just 16 characters, and be sent in a form" {
  scenarios.run(main.main, settings: ["JOIN_CODE=sixteen letters!"], () => {
    form = "name=cy&password=cy+password"
    expect_kept_out(anonymous().post("/join", form, :form))
    expect anonymous().post("/join", "{form}&join_code=sixteen+letters!", :form).status() == 200
  })
}

test "without the setting, anyone may join, whatever code they send" {
  with_server(() => {
    expect join_with("cy").status() == 200 and join_with("di", lanterns).status() == 200
  })
}

// What someone may send as their `join_code`.
type Guess =
  | right
  | left_out
  | in_query
  | start_of_it(u8)
  | followed_by(Char)
  | after(Char)
  | in_a_list
  | number(Int)
  | null

fn Guess.json(self) -> Text? {
  match self {
    :right => json.quote(lanterns)
    :left_out | :in_query => none
    :start_of_it(n) => json.quote(lanterns[..n % lanterns.size])
    :followed_by(extra) => json.quote("{lanterns}{extra}")
    :after(extra) => json.quote("{extra}{lanterns}")
    :in_a_list => "[{json.quote(lanterns)}]"
    :number(n) => "{n}"
    :null => "null"
  }
}

type Name = cy | di

test "only the exact code makes an account, and no reply or log has it" (
  attempts: List<(Name, Guess)>,
) {
  set_time_limit(5m)
  with_server(() => {
    since = checkpoint()
    start(["JOIN_CODE={lanterns}"])
    var joined = Set<Name>()
    for (who, guess) in attempts {
      code = if guess.json() is some(value) { ",\"join_code\":{value}" } else { "" }
      body = "\{\"name\":\"{who}\",\"password\":\"{who} password\"{code}}"
      reply = anonymous()
        .post(if guess is :in_query { "/join?join_code={lanterns}" } else { "/join" }, body)
      expect not reply.contains(lanterns)
      if guess is :right {
        expect reply.status() == if joined.has(who) { 409 } else { 200 }
        joined.add(who)
      } else {
        expect_kept_out(reply)
      }
    }

    for who in Name.all { expect can_log_in(who.name) == joined.has(who) }
    expect since.places_reached(lanterns).is_empty()
  })
}
