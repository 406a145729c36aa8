// Fills the built server's memory, and then deletes things. A change may use under 1 MB by then.
import error
import exec
import io
import json { Json }
import tasks
import web
import ./support/calls { Paired, Row, check, check_in, hours, list, png, send, sign_up, start }

const full_collection = 5_000
const uploads_at_once = 2

fn start_small() -> exec.Child { start([exec.EnvVar { name: "STET_MEMORY", value: "64M" }]) }

fn delete(by: web.Client, path: Url) { _ = by.request(path, web.Request { method: "DELETE" }) }

// The store compacts itself inside other changes, and reads back each row as it does. A frame with
// a full collection is too large for that here, which stops two changes before the store gives up.
fn delete_beside_large_frames(by: web.Client, path: Url) {
  for _ in 0..2 {
    delete(by, path) catch error.Error { status: 507, .. } { continue }
    return
  }

  delete(by, path)
}

fn new_couple(founder: web.Client) -> Text { founder.post_json<Row>("/couples", hours).id }

// Returns the member's id.
fn add_person(by: web.Client, couple_id: Str, name: Str, member: web.Client, role: Str) -> Text {
  invitation = json.object().put("name", name).put("role", role).finish()
  id = by.post_json<Row>("/couples/{couple_id}/invitations", invitation).id
  _ = member.post(
    "/couples/{couple_id}/accept",
    :json(if role == "partner" { hours } else { `{}` }),
  )
  id
}

fn pair(partner: web.Client, couple_id: Str) -> web.Client {
  calls.client(partner.post_json<Paired>("/couples/{couple_id}/frame", `{}`).key)
}

// Sends tiny, different pictures, and returns false if the server fills up first.
fn send_pictures(sender: web.Client, couple_id: Str, count: Int, from: Int = 0) -> Bool {
  fitted = tasks.map_index(uploads_at_once, first => {
    for n in first..count by uploads_at_once {
      if send(sender, couple_id, "pictures", png(from + n)).status == 507 { return false }
    }

    true
  })

  not fitted.has(false)
}

fn count_files() -> Int {
  io.list_names("data/blobs").count(name => not name.starts_with("-"))
}

fn wait_for_files(count: Int) {
  began = Clock.monotonic()
  while count_files() > count and Clock.monotonic() - began < 5m { _ = tasks.sleep(200ms) }
  check(count_files() == count, "{count_files()} files remain, and not {count}")
  Log.line("deleting down to {count} files took {Clock.monotonic() - began}")
}

// Six members, who each have Bo as a partner, and couples of their own to fill the server with.
type Crowd { members: List<web.Client>, couple_ids: List<List<Text>>, round: Int = 0 }

fn Crowd.new(name: Str, bo: web.Client) -> Crowd {
  members = List.filled_by(6, i => sign_up("{name}{i}"))
  for member in members {
    _ = add_person(member, new_couple(member), "bo", bo, "partner")
  }

  Crowd { members, couple_ids: members.map(member => List.filled_by(2, _ => new_couple(member))) }
}

// Each time sends photos that it hasn't before, since repeats would add nothing.
fn Crowd.fill_server(edit self) {
  @round += 1
  is_full = tasks.map_index(12, i => {
    not send_pictures(
      @members[i / 2],
      @couple_ids[i / 2][i % 2],
      full_collection,
      from: @round * full_collection,
    )
  })

  check(not is_full.has(false), "the server didn't fill up")
}

data Person is Json { name: Text }
data Couple is Json { people: List<Person> }
data Couples is Json { couples: List<Couple> }

fn is_always_alone(member: web.Client) -> Bool {
  member.get_json<Couples>("/couples").couples.all(it => it.people.size == 1)
}

fn try_deleting_accounts(ann: web.Client, bo: web.Client) {
  id = new_couple(ann)
  _ = send_pictures(ann, id, 20)
  anns = pair(ann, id)
  var crowd = Crowd("member", bo)
  crowd.fill_server()
  _ = tasks.sleep(15s)

  for member in crowd.members { delete(member, "/me") }
  wait_for_files(20)
  check(is_always_alone(bo), "a deleted account is still a partner")
  check(check_in(anns, []).download.size == 20, "Ann's pictures have changed")
  check(send(ann, id, "pictures", png(20)).status == 201, "there's no room again")
}

// Every kind of deletion, from a couple that has a full collection with both hearts on each
// picture, frames that have reported them all, and 250 surprises for Bo.
fn try_largest_couple(edit server: exec.Child, ann: web.Client, bo: web.Client) {
  id = new_couple(ann)
  bo_id = add_person(ann, id, "bo", bo, "partner")
  relatives = List.filled_by(5, i => {
    relative = sign_up("relative{i}")
    relative_id = add_person(ann, id, "relative{i}", relative, "relative")
    for n in 0..50 {
      _ = relative.post("/couples/{id}/surprises?recipient_id={bo_id}", :bytes("image/png", png(n)))
    }

    (relative, relative_id)
  })

  _ = send_pictures(ann, id, full_collection)
  frames = [pair(ann, id), pair(bo, id)]
  held = check_in(frames[0], []).download.map(row => row.id)
  for frame in frames { _ = check_in(frame, held, tapped: held) }

  var crowd = Crowd("other", bo)
  crowd.fill_server()
  delete_beside_large_frames(ann, "/couples/{id}/pictures/{held[0]}")
  crowd.fill_server()
  delete_beside_large_frames(ann, "/couples/{id}/people/{relatives[0].1}")
  delete_beside_large_frames(relatives[1].0, "/me")
  crowd.fill_server()
  delete_beside_large_frames(bo, "/couples/{id}/people/{bo_id}")
  crowd.fill_server()
  delete_beside_large_frames(ann, "/couples/{id}/frame")

  // The server is still full when it's killed, and finishes these when it's started.
  for member in crowd.members { delete_beside_large_frames(member, "/me") }
  _ = exec.stop(server, :kill, 0s)
  server = start_small()
  wait_for_files(21 + full_collection - 1)
  pictures = list(ann, id)
  check(pictures.size == full_collection - 1, "a picture has gone")
  check(pictures.all(it => it.hearts.size == 1), "a heart outlasts its partner")
  check(ann.get_json<Couple>("/couples/{id}").people.size == 4, "someone hasn't left")
}

fn main() {
  var server = start_small()
  (ann, bo) = (sign_up("ann"), sign_up("bo"))
  try_deleting_accounts(ann, bo)
  try_largest_couple(edit server, ann, bo)
  check(exec.stop(server, :term, 10s) is :exited(0), "the server didn't stop cleanly")
}
