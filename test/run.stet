// Tries the built server on real sockets and files, with the largest picture and a full collection.
import exec
import streams
import tasks
import web
import ./support/calls {
  Instructions, Row, check, check_in, couple_with_frames, full_collection, list, png, send, sign_up,
  start, upload,
}

const largest_picture = 20 << 20
const uploads_at_once = 8

// These have no reason, since a picture can be fresh on just one frame.
fn shared_showings(told: Instructions) -> List<(Moment, Text)> {
  told.playlist.filter(it => it.shared).map(it => (it.starts_at, it.picture_id))
}

// A full collection is fresh on Ann's frame. Then it all gets both hearts, and Bo takes his away.
fn try_fresh_collection(ann: web.Client, bo: web.Client) {
  (id, anns, bos) = couple_with_frames(ann, bo)
  _ = tasks.map_index(uploads_at_once, first => {
    for n in first..full_collection by uploads_at_once {
      _ = upload(bo, id, png(n), has_anniversary: false)
    }
  })

  held = check_in(anns, []).download.map(row => row.id)
  check(check_in(anns, held).playlist.all(it => it.reason == "new"), "a picture isn't new")
  _ = check_in(bos, held, tapped: held)
  check(check_in(anns, held).playlist.all(it => it.reason == "heart"), "a heart isn't shown")
  _ = check_in(anns, held, tapped: held)
  check(
    list(ann, id).count(it => it.hearts.size == 2 and it.last_shown.size == 2) == full_collection,
    "a heart or a showing isn't listed",
  )

  bo_id = list(ann, id)[0].hearts[0].partner_id
  began = Clock.monotonic()
  _ = bo.request("/couples/{id}/people/{bo_id}", web.Request { method: "DELETE" })
  Log.line("leaving took {Clock.monotonic() - began}")
  check(list(ann, id).all(it => it.hearts.size == 1), "a heart outlasts its partner")
}

// A full collection takes all of its photos again, and nothing else.
fn try_repeats(ann: web.Client, couple_id: Str, large_id: Str) {
  for (route, file) in [
    ("pictures", png(full_collection)),
    ("pictures", copy "<svg></svg>".bytes),
    ("surprises", png(1)),
  ] {
    refused = send(ann, couple_id, route, file)
    check(
      refused.status == 409
        and refused.body.contains("too_many_pictures")
        and refused.body.contains("the collection is full at 5,000 pictures"),
      "a full collection doesn't say so",
    )
  }

  large = send(ann, couple_id, "pictures", png(0, largest_picture))
  check(
    large.status == 200 and large.parse_json<Row>().id == large_id,
    "the large picture isn't a repeat",
  )

  began = Clock.monotonic()
  _ = tasks.map_index(uploads_at_once, first => {
    for n in first + 1..full_collection by uploads_at_once {
      check(send(ann, couple_id, "pictures", png(n)).status == 200, "a repeat is refused")
    }
  })

  Log.line("sending a full collection again took {Clock.monotonic() - began}")
}

// A full collection refuses a file that's too large by its length, or else for want of room.
fn try_too_large(ann: web.Client, couple_id: Str) {
  file = png(0, largest_picture + 1)
  for (has_length, status, code) in [(true, 413, "too_large"), (false, 409, "too_many_pictures")] {
    sent = ann.upload(
      "/couples/{couple_id}/pictures",
      web.Request { method: "POST" },
      if has_length { file.size } else { none },
      1m,
      (edit at) => streams.next_from(file, edit at),
    )

    check(
      sent is :response(refused) and refused.status == status and refused.body.contains(code),
      "a file that's too large doesn't get {status}",
    )
  }
}

fn main() {
  var server = start()
  (ann, bo) = (sign_up("ann"), sign_up("bo"))
  try_fresh_collection(ann, bo)

  (id, anns, bos) = couple_with_frames(ann, bo)
  large = upload(ann, id, png(0, largest_picture))
  _ = tasks.map_index(uploads_at_once, first => {
    for n in first + 1..full_collection by uploads_at_once { _ = upload(bo, id, png(n)) }
  })

  held = check_in(anns, []).download.map(row => row.id)
  check(held.size == full_collection, "a picture isn't offered")
  check(list(ann, id).size == held.size, "a picture isn't listed")
  _ = check_in(bos, held)
  promised = shared_showings(check_in(anns, held))

  // The pictures and the playlists are really on the disk.
  _ = exec.stop(server, :kill, 0s)
  server = start()
  fetched = bos.request("/frame/pictures/{large}", web.Request { max_body: largest_picture })
  check(fetched.body == png(0, largest_picture), "the large picture is damaged")

  // A quarter may have ended since the promise.
  kept = shared_showings(check_in(bos, held))
  check(
    promised.size >= 87 and promised[2..].all(showing => kept.has(showing)),
    "the frames are out of step",
  )

  try_too_large(ann, id)
  try_repeats(ann, id, large)
  check(list(ann, id).size == full_collection, "a repeat has added a picture")

  check(ann.request("/me", web.Request { method: "DELETE" }).ok(), "Ann can't leave")
  check(exec.stop(server, :term, 10s) is :exited(0), "the server didn't stop cleanly")
}
