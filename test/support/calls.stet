// How the scripts start the built server and call it. Each runs in an empty folder, with the
// program's path in PROGRAM and its address in URL.
import exec
import json { Json }
import settings
import time
import web

pub data Login is Json { name: Text, password: Text }
pub data Joined is Json { token: Text }
pub data Paired is Json { key: Text }
pub data Row is Json { id: Text }
pub data Mark is Json { partner_id: Text, at: Moment }
pub data Picture is Json { hearts: List<Mark>, last_shown: List<Mark> }
pub data Pictures is Json { pictures: List<Picture> }
pub data Shown is Json { picture_id: Text, at: Moment }
pub data Report is Json { held: List<Text>, shown: List<Shown>, tapped: List<Text> }
pub data Showing is Json { starts_at: Moment, picture_id: Text, shared: Bool, reason: Text }
pub data Instructions is Json { download: List<Row>, playlist: List<Showing> }

pub const full_collection = 5_000

// The two are awake together for 22 hours a day, which is the most work for the planner.
const hours = `{"hours":{"time_zone":"Asia/Tokyo","quiet_from":"03:00","quiet_until":"05:00"}}`

pub fn check(holds: Bool, problem: Str) {
  if holds { return }
  Log.line("{problem}")  // A built program's panic leaves out its values.
  panic("a check failed")
}

// Starts the server, and waits until it says that it's ready.
pub fn start(settings_to_add: List<exec.EnvVar> = []) -> exec.Child {
  program = settings.program("PROGRAM") else panic("PROGRAM isn't set")
  options = exec.Start {
    output: :pipe,
    settings: settings_to_add,
    overrides: exec.any_environment(),
  }

  :started(server) = exec.start(program, options) else panic("the server didn't start")
  if Exec.stream(server, :output)?.next() is none { panic("the server didn't start") }
  server
}

pub fn client(token: Text? = none) -> web.Client {
  url = settings.url("URL") else panic("URL isn't set")
  web.Client { site: web.site(url), auth: token.map(it => web.bearer_from_secret(copy it, url)) }
}

pub fn sign_up(name: Str) -> web.Client {
  login = Login { name, password: "a long password" }
  client(client().post_json<Joined>("/join", json.encode(login)).token)
}

// Each number makes a different photo.
pub fn png(number: Int, size: Size = 100) -> List<u8> {
  var file = concat([[0x89], "PNG\r\n", [0x1a], "\n{number}"])
  file.grow_to(size, 0)
  file
}

// Every picture has the longest caption. With today's anniversary, it isn't fresh.
pub fn upload(
  sender: web.Client,
  couple_id: Str,
  file: [u8],
  has_anniversary: Bool = true,
) -> Text {
  anniversary: Text = if has_anniversary { "{time.date(Clock.now() + 9h)}" } else { "" }
  caption = "🌅".repeat(200)
  sender.post(
    "/couples/{couple_id}/pictures?anniversary={anniversary}&caption={caption}",
    :bytes("image/png", file),
  ).parse_json<Row>().id
}

pub fn check_in(frame: web.Client, held: List<Text>, tapped: List<Text> = []) -> Instructions {
  shown = held.map(picture_id => Shown { picture_id, at: Clock.now() - 24h })
  began = Clock.monotonic()
  told =
    frame.post_json<Instructions>("/frame/check-in", json.encode(Report { held, shown, tapped }))
  took = Clock.monotonic() - began
  Log.line("a check-in with {held.size} pictures and {tapped.size} taps took {took}")
  told
}

pub fn list(member: web.Client, couple_id: Str) -> List<Picture> {
  began = Clock.monotonic()
  pictures = member.get_json<Pictures>("/couples/{couple_id}/pictures").pictures
  Log.line("a listing of {pictures.size} pictures took {Clock.monotonic() - began}")
  pictures
}

pub fn new_couple(founder: web.Client) -> Text { founder.post_json<Row>("/couples", hours).id }

// Returns the member's id.
pub fn add_person(
  by: web.Client,
  couple_id: Str,
  name: Str,
  member: web.Client,
  role: Str,
) -> Text {
  invitation = json.object().put("name", name).put("role", role).finish()
  id = by.post_json<Row>("/couples/{couple_id}/invitations", invitation).id
  _ = member.post(
    "/couples/{couple_id}/accept",
    :json(if role == "partner" { hours } else { `{}` }),
  )
  id
}

pub fn pair(partner: web.Client, couple_id: Str) -> web.Client {
  client(partner.post_json<Paired>("/couples/{couple_id}/frame", `{}`).key)
}

// Returns the couple's id, and each partner's frame.
pub fn couple_with_frames(ann: web.Client, bo: web.Client) -> (Text, web.Client, web.Client) {
  id = new_couple(ann)
  _ = add_person(ann, id, "bo", bo, "partner")
  (id, pair(ann, id), pair(bo, id))
}

pub fn send(sender: web.Client, couple_id: Str, route: Str, file: [u8]) -> web.Response {
  request = web.Request { method: "POST", body: :bytes("image/png", file) }
  :response(response) =
    sender.send("/couples/{couple_id}/{route}", request) else panic("an upload got no reply")
  response
}
