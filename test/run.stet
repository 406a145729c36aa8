// Tries the built server on real sockets and files, with the largest picture and a full collection.
// It runs in an empty folder, with the program's path in PROGRAM and its address in URL.
import exec
import json { Json }
import settings
import tasks
import time
import web

data Login is Json { name: Text, password: Text }
data Joined is Json { token: Text }
data Paired is Json { key: Text }
data Row is Json { id: Text }
data Pictures is Json { pictures: List<Row> }
data Shown is Json { picture_id: Text, at: Moment }
data Report is Json { held: List<Text>, shown: List<Shown> }
data Showing is Json { starts_at: Moment, picture_id: Text, shared: Bool }
data Instructions is Json { download: List<Row>, playlist: List<Showing> }

const largest_picture = 20 << 20
const full_collection = 5_000
const uploads_at_once = 8

// The two are awake together for 22 hours a day, which is the most work for the planner.
const hours = `{"hours":{"time_zone":"Asia/Tokyo","quiet_from":"03:00","quiet_until":"05:00"}}`

fn check(holds: Bool, problem: Str) {
  if not holds { panic("{problem}") }
}

// Starts the server, and waits until it says that it's ready.
fn start() -> exec.Child {
  program = settings.program("PROGRAM") else panic("PROGRAM isn't set")
  options = exec.Start { output: :pipe, overrides: exec.any_environment() }
  :started(server) = exec.start(program, options) else panic("the server didn't start")
  if Exec.stream(server, :output)?.next() is none { panic("the server didn't start") }
  server
}

fn client(token: Text? = none) -> web.Client {
  url = settings.url("URL") else panic("URL isn't set")
  web.Client { site: web.site(url), auth: token.map(it => web.bearer_from_secret(copy it, url)) }
}

fn sign_up(name: Str) -> web.Client {
  login = Login { name, password: "a long password" }
  client(client().post_json<Joined>("/join", json.encode(login)).token)
}

fn png(size: Size) -> List<u8> {
  var file = concat([[0x89], "PNG\r\n", [0x1a], "\n"])
  file.grow_to(size, 0)
  file
}

// Every picture has today's anniversary and the longest caption.
fn upload(sender: web.Client, couple_id: Str, size: Size) -> Text {
  (today, caption) = (time.date(Clock.now() + 9h), "🌅".repeat(200))
  sender.post(
    "/couples/{couple_id}/pictures?anniversary={today}&caption={caption}",
    :bytes("image/png", png(size)),
  ).parse_json<Row>().id
}

fn check_in(frame: web.Client, held: List<Text>) -> Instructions {
  shown = held.map(picture_id => Shown { picture_id, at: Clock.now() - 24h })
  began = Clock.monotonic()
  told = frame.post_json<Instructions>("/frame/check-in", json.encode(Report { held, shown }))
  Log.line("a check-in with {held.size} pictures took {Clock.monotonic() - began}")
  told
}

fn main() {
  var server = start()
  (ann, bo) = (sign_up("ann"), sign_up("bo"))
  id = ann.post_json<Row>("/couples", hours).id
  _ = ann.post("/couples/{id}/invitations", :json(`{"name":"bo","role":"partner"}`))
  _ = bo.post("/couples/{id}/accept", :json(hours))
  anns = client(ann.post_json<Paired>("/couples/{id}/frame", `{}`).key)
  bos = client(bo.post_json<Paired>("/couples/{id}/frame", `{}`).key)

  large = upload(ann, id, largest_picture)
  _ = tasks.map_index(uploads_at_once, first => {
    for _ in first + 1..full_collection by uploads_at_once { _ = upload(bo, id, 100) }
  })

  held = check_in(anns, []).download.map(row => row.id)
  check(held.size == full_collection, "a picture isn't offered")
  check(
    ann.get_json<Pictures>("/couples/{id}/pictures").pictures.size == held.size,
    "a picture isn't listed",
  )
  _ = check_in(bos, held)
  promised = check_in(anns, held).playlist.filter(showing => showing.shared)

  // The pictures and the playlists are really on the disk.
  _ = exec.stop(server, :kill, 0s)
  server = start()
  fetched = bos.request("/frame/pictures/{large}", web.Request { max_body: largest_picture })
  check(fetched.body == png(largest_picture), "the large picture is damaged")

  // A turn may have ended since the promise.
  kept = check_in(bos, held).playlist
  check(
    promised.size >= 87 and promised[2..].all(showing => kept.has(showing)),
    "the frames are out of step",
  )

  check(ann.request("/me", web.Request { method: "DELETE" }).ok(), "Ann can't leave")
  check(exec.stop(server, :term, 10s) is :exited(0), "the server didn't stop cleanly")
}
