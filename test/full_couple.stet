// Every kind of deletion on a full server, from a couple that has a full collection with both
// hearts on each picture, frames that have reported them all, and 250 surprises for Bo.
import error
import exec
import web
import ./support/calls {
  add_person, check, check_in, full_collection, list, new_couple, pair, png, sign_up,
}
import ./support/filling { Couple, Crowd, delete, send_pictures, start_small, wait_for_files }

// The store compacts itself inside other changes, and reads back each row as it does. A frame with
// a full collection is too large for that here, which stops two changes before the store gives up.
fn delete_beside_large_frames(by: web.Client, path: Url) {
  for _ in 0..2 {
    delete(by, path) catch error.Error { status: 507, .. } { continue }
    return
  }

  delete(by, path)
}

fn main() {
  var server = start_small()
  (ann, bo) = (sign_up("ann"), sign_up("bo"))
  id = new_couple(ann)
  bo_id = add_person(ann, id, "bo", bo, "partner")
  relatives = List.filled_by(5, i => {
    relative = sign_up("relative{i}")
    relative_id = add_person(ann, id, "relative{i}", relative, "relative")
    for n in 0..50 {
      _ = relative.post("/couples/{id}/surprises?recipient_id={bo_id}", :bytes("image/png", png(n)))
    }

    (relative, relative_id)
  })

  _ = send_pictures(ann, id, full_collection)
  frames = [pair(ann, id), pair(bo, id)]
  held = check_in(frames[0], []).download.map(row => row.id)
  for frame in frames { _ = check_in(frame, held, tapped: held) }

  var crowd = Crowd("other", bo)
  crowd.fill_server()
  delete_beside_large_frames(ann, "/couples/{id}/pictures/{held[0]}")
  crowd.fill_server()
  delete_beside_large_frames(ann, "/couples/{id}/people/{relatives[0].1}")
  delete_beside_large_frames(relatives[1].0, "/me")
  crowd.fill_server()
  delete_beside_large_frames(bo, "/couples/{id}/people/{bo_id}")
  crowd.fill_server()
  delete_beside_large_frames(ann, "/couples/{id}/frame")

  // The server is still full when it's killed, and finishes these when it's started.
  for member in crowd.members { delete_beside_large_frames(member, "/me") }
  _ = exec.stop(server, :kill, 0s)
  server = start_small()
  wait_for_files(full_collection - 1)
  pictures = list(ann, id)
  check(pictures.size == full_collection - 1, "a picture has gone")
  check(pictures.all(it => it.hearts.size == 1), "a heart outlasts its partner")
  check(ann.get_json<Couple>("/couples/{id}").people.size == 4, "someone hasn't left")
  check(exec.stop(server, :term, 10s) is :exited(0), "the server didn't stop cleanly")
}
