// Fills the built server's memory, and then deletes things. A change may use under 1 MB by then.
import exec
import io
import json { Json }
import tasks
import web
import ./support/calls { Paired, Row, check, check_in, hours, png, send, sign_up, start }

const full_collection = 5_000
const uploads_at_once = 2

fn delete(by: web.Client, path: Str) {
  :response(response) = by.send("/{path}", web.Request { method: "DELETE" }) else panic("no reply")
  check(response.status == 204, "deleting got {response.status}")
}

fn new_couple(founder: web.Client) -> Text { founder.post_json<Row>("/couples", hours).id }

// Returns the member's id.
fn add_person(by: web.Client, couple_id: Str, name: Str, member: web.Client, role: Str) -> Text {
  invitation = json.object().put("name", name).put("role", role).finish()
  id = by.post_json<Row>("/couples/{couple_id}/invitations", invitation).id
  _ = member.post(
    "/couples/{couple_id}/accept",
    :json(if role == "partner" { hours } else { `{}` }),
  )
  id
}

fn pair(partner: web.Client, couple_id: Str) -> web.Client {
  calls.client(partner.post_json<Paired>("/couples/{couple_id}/frame", `{}`).key)
}

// Sends tiny, different pictures, and returns false if the server fills up first.
fn send_pictures(sender: web.Client, couple_id: Str, count: Int) -> Bool {
  fitted = tasks.map_index(uploads_at_once, first => {
    for n in first..count by uploads_at_once {
      if send(sender, couple_id, "pictures", png(n)).status == 507 { return false }
    }

    true
  })

  not fitted.has(false)
}

fn count_files() -> Int {
  io.list_names("data/blobs").count(name => not name.starts_with("-"))
}

fn wait_for_files(count: Int) {
  began = Clock.monotonic()
  while count_files() > count and Clock.monotonic() - began < 5m { _ = tasks.sleep(200ms) }
  check(count_files() == count, "{count_files()} files remain, and not {count}")
  Log.line("deleting down to {count} files took {Clock.monotonic() - began}")
}

// Six members, who each have Bo as a partner, and couples of their own to fill the server with.
type Crowd { members: List<web.Client>, couple_ids: List<List<Text>> }

fn Crowd.new(name: Str, bo: web.Client) -> Crowd {
  members = List.filled_by(6, i => sign_up("{name}{i}"))
  for member in members {
    _ = add_person(member, new_couple(member), "bo", bo, "partner")
  }

  Crowd { members, couple_ids: members.map(member => List.filled_by(2, _ => new_couple(member))) }
}

fn Crowd.fill_server(self) {
  is_full = tasks.map_index(12, i => {
    not send_pictures(@members[i / 2], @couple_ids[i / 2][i % 2], full_collection)
  })

  check(not is_full.has(false), "the server didn't fill up")
}

data Person is Json { name: Text }
data Couple is Json { people: List<Person> }
data Couples is Json { couples: List<Couple> }

fn is_always_alone(member: web.Client) -> Bool {
  member.get_json<Couples>("/couples").couples.all(it => it.people.size == 1)
}

fn try_deleting_accounts(ann: web.Client, bo: web.Client) {
  id = new_couple(ann)
  _ = send_pictures(ann, id, 20)
  (anns, crowd) = (pair(ann, id), Crowd("member", bo))
  crowd.fill_server()
  _ = tasks.sleep(15s)

  for member in crowd.members { delete(member, "me") }
  wait_for_files(20)
  check(is_always_alone(bo), "a deleted account is still a partner")
  check(check_in(anns, []).download.size == 20, "Ann's pictures have changed")
  check(send(ann, id, "pictures", png(20)).status == 201, "there's no room again")
}

fn main() {
  server = start([exec.EnvVar { name: "STET_MEMORY", value: "64M" }])
  (ann, bo) = (sign_up("ann"), sign_up("bo"))
  try_deleting_accounts(ann, bo)
  check(exec.stop(server, :term, 10s) is :exited(0), "the server didn't stop cleanly")
}
