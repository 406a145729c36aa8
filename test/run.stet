// Tries the built server on real sockets and files, with the largest picture and a full collection.
// It runs in an empty folder, with the program's path in PROGRAM and its address in URL.
import exec
import json { Json }
import settings
import tasks
import time
import web

data Login is Json { name: Text, password: Text }
data Joined is Json { token: Text }
data Paired is Json { key: Text }
data Row is Json { id: Text }
data Mark is Json { partner_id: Text, at: Moment }
data Picture is Json { hearts: List<Mark>, last_shown: List<Mark> }
data Pictures is Json { pictures: List<Picture> }
data Shown is Json { picture_id: Text, at: Moment }
data Report is Json { held: List<Text>, shown: List<Shown>, tapped: List<Text> }
data Showing is Json { starts_at: Moment, picture_id: Text, shared: Bool, reason: Text }
data Instructions is Json { download: List<Row>, playlist: List<Showing> }

const largest_picture = 20 << 20
const full_collection = 5_000
const uploads_at_once = 8

// The two are awake together for 22 hours a day, which is the most work for the planner.
const hours = `{"hours":{"time_zone":"Asia/Tokyo","quiet_from":"03:00","quiet_until":"05:00"}}`

fn check(holds: Bool, problem: Str) {
  if not holds { panic("{problem}") }
}

// Starts the server, and waits until it says that it's ready.
fn start() -> exec.Child {
  program = settings.program("PROGRAM") else panic("PROGRAM isn't set")
  options = exec.Start { output: :pipe, overrides: exec.any_environment() }
  :started(server) = exec.start(program, options) else panic("the server didn't start")
  if Exec.stream(server, :output)?.next() is none { panic("the server didn't start") }
  server
}

fn client(token: Text? = none) -> web.Client {
  url = settings.url("URL") else panic("URL isn't set")
  web.Client { site: web.site(url), auth: token.map(it => web.bearer_from_secret(copy it, url)) }
}

fn sign_up(name: Str) -> web.Client {
  login = Login { name, password: "a long password" }
  client(client().post_json<Joined>("/join", json.encode(login)).token)
}

// Each number makes a different photo.
fn png(number: Int, size: Size = 100) -> List<u8> {
  var file = concat([[0x89], "PNG\r\n", [0x1a], "\n{number}"])
  file.grow_to(size, 0)
  file
}

// Every picture has the longest caption. With today's anniversary, it isn't fresh.
fn upload(sender: web.Client, couple_id: Str, file: [u8], has_anniversary: Bool = true) -> Text {
  anniversary: Text = if has_anniversary { "{time.date(Clock.now() + 9h)}" } else { "" }
  caption = "🌅".repeat(200)
  sender.post(
    "/couples/{couple_id}/pictures?anniversary={anniversary}&caption={caption}",
    :bytes("image/png", file),
  ).parse_json<Row>().id
}

fn check_in(frame: web.Client, held: List<Text>, tapped: List<Text> = []) -> Instructions {
  shown = held.map(picture_id => Shown { picture_id, at: Clock.now() - 24h })
  began = Clock.monotonic()
  told =
    frame.post_json<Instructions>("/frame/check-in", json.encode(Report { held, shown, tapped }))
  took = Clock.monotonic() - began
  Log.line("a check-in with {held.size} pictures and {tapped.size} taps took {took}")
  told
}

// These have no reason, since a picture can be fresh on just one frame.
fn shared_showings(told: Instructions) -> List<(Moment, Text)> {
  told.playlist.filter(it => it.shared).map(it => (it.starts_at, it.picture_id))
}

fn list(member: web.Client, couple_id: Str) -> List<Picture> {
  began = Clock.monotonic()
  pictures = member.get_json<Pictures>("/couples/{couple_id}/pictures").pictures
  Log.line("a listing of {pictures.size} pictures took {Clock.monotonic() - began}")
  pictures
}

// Returns the couple's id, and each partner's frame.
fn make_couple(ann: web.Client, bo: web.Client) -> (Text, web.Client, web.Client) {
  id = ann.post_json<Row>("/couples", hours).id
  _ = ann.post("/couples/{id}/invitations", :json(`{"name":"bo","role":"partner"}`))
  _ = bo.post("/couples/{id}/accept", :json(hours))
  anns = client(ann.post_json<Paired>("/couples/{id}/frame", `{}`).key)
  bos = client(bo.post_json<Paired>("/couples/{id}/frame", `{}`).key)
  (id, anns, bos)
}

// A full collection is fresh on Ann's frame. Then it all gets both hearts, and Bo takes his away.
fn try_fresh_collection(ann: web.Client, bo: web.Client) {
  (id, anns, bos) = make_couple(ann, bo)
  _ = tasks.map_index(uploads_at_once, first => {
    for n in first..full_collection by uploads_at_once {
      _ = upload(bo, id, png(n), has_anniversary: false)
    }
  })

  held = check_in(anns, []).download.map(row => row.id)
  check(check_in(anns, held).playlist.all(it => it.reason == "new"), "a picture isn't new")
  _ = check_in(bos, held, tapped: held)
  check(check_in(anns, held).playlist.all(it => it.reason == "heart"), "a heart isn't shown")
  _ = check_in(anns, held, tapped: held)
  check(
    list(ann, id).count(it => it.hearts.size == 2 and it.last_shown.size == 2) == full_collection,
    "a heart or a showing isn't listed",
  )

  bo_id = list(ann, id)[0].hearts[0].partner_id
  began = Clock.monotonic()
  _ = bo.request("/couples/{id}/people/{bo_id}", web.Request { method: "DELETE" })
  Log.line("leaving took {Clock.monotonic() - began}")
  check(list(ann, id).all(it => it.hearts.size == 1), "a heart outlasts its partner")
}

fn send(sender: web.Client, couple_id: Str, route: Str, file: [u8]) -> web.Response {
  request = web.Request { method: "POST", body: :bytes("image/png", file) }
  :response(response) =
    sender.send("/couples/{couple_id}/{route}", request) else panic("an upload got no reply")
  response
}

// A full collection takes all of its photos again, and nothing else.
fn try_repeats(ann: web.Client, couple_id: Str, large_id: Str) {
  for (route, file) in [
    ("pictures", png(full_collection)),
    ("pictures", copy "<svg></svg>".bytes),
    ("surprises", png(1)),
  ] {
    refused = send(ann, couple_id, route, file)
    check(
      refused.status == 409
        and refused.body.contains("too_many_pictures")
        and refused.body.contains("the collection is full at 5,000 pictures"),
      "a full collection doesn't say so",
    )
  }

  large = send(ann, couple_id, "pictures", png(0, largest_picture))
  check(
    large.status == 200 and large.parse_json<Row>().id == large_id,
    "the large picture isn't a repeat",
  )

  began = Clock.monotonic()
  _ = tasks.map_index(uploads_at_once, first => {
    for n in first + 1..full_collection by uploads_at_once {
      check(send(ann, couple_id, "pictures", png(n)).status == 200, "a repeat is refused")
    }
  })

  Log.line("sending a full collection again took {Clock.monotonic() - began}")
}

fn main() {
  var server = start()
  (ann, bo) = (sign_up("ann"), sign_up("bo"))
  try_fresh_collection(ann, bo)

  (id, anns, bos) = make_couple(ann, bo)
  large = upload(ann, id, png(0, largest_picture))
  _ = tasks.map_index(uploads_at_once, first => {
    for n in first + 1..full_collection by uploads_at_once { _ = upload(bo, id, png(n)) }
  })

  held = check_in(anns, []).download.map(row => row.id)
  check(held.size == full_collection, "a picture isn't offered")
  check(list(ann, id).size == held.size, "a picture isn't listed")
  _ = check_in(bos, held)
  promised = shared_showings(check_in(anns, held))

  // The pictures and the playlists are really on the disk.
  _ = exec.stop(server, :kill, 0s)
  server = start()
  fetched = bos.request("/frame/pictures/{large}", web.Request { max_body: largest_picture })
  check(fetched.body == png(0, largest_picture), "the large picture is damaged")

  // A turn may have ended since the promise.
  kept = shared_showings(check_in(bos, held))
  check(
    promised.size >= 87 and promised[2..].all(showing => kept.has(showing)),
    "the frames are out of step",
  )

  try_repeats(ann, id, large)
  check(list(ann, id).size == full_collection, "a repeat has added a picture")

  check(ann.request("/me", web.Request { method: "DELETE" }).ok(), "Ann can't leave")
  check(exec.stop(server, :term, 10s) is :exited(0), "the server didn't stop cleanly")
}
