// How the scripts fill the built server's memory. A change may use under 1 MB by then.
import exec
import io
import json { Json }
import tasks
import web
import ./calls { add_person, check, full_collection, new_couple, png, send, sign_up, start }

const uploads_at_once = 2

pub fn start_small() -> exec.Child { start([exec.EnvVar { name: "STET_MEMORY", value: "64M" }]) }

pub fn delete(by: web.Client, path: Url) { _ = by.request(path, web.Request { method: "DELETE" }) }

// Sends tiny, different pictures, and returns false if the server fills up first.
pub fn send_pictures(sender: web.Client, couple_id: Str, count: Int, from: Int = 0) -> Bool {
  fitted = tasks.map_index(uploads_at_once, first => {
    for n in first..count by uploads_at_once {
      if send(sender, couple_id, "pictures", png(from + n)).status == 507 { return false }
    }

    true
  })

  not fitted.has(false)
}

fn count_files() -> Int {
  io.list_names("data/blobs").count(name => not name.starts_with("-"))
}

pub fn wait_for_files(count: Int) {
  began = Clock.monotonic()
  while count_files() > count and Clock.monotonic() - began < 5m { _ = tasks.sleep(200ms) }
  check(count_files() == count, "{count_files()} files remain, and not {count}")
  Log.line("deleting down to {count} files took {Clock.monotonic() - began}")
}

// Six members, who each have Bo as a partner, and couples of their own to fill the server with.
pub type Crowd { pub members: List<web.Client>, couple_ids: List<List<Text>>, round: Int = 0 }

pub fn Crowd.new(name: Str, bo: web.Client) -> Crowd {
  members = List.filled_by(6, i => sign_up("{name}{i}"))
  for member in members {
    _ = add_person(member, new_couple(member), "bo", bo, "partner")
  }

  Crowd { members, couple_ids: members.map(member => List.filled_by(2, _ => new_couple(member))) }
}

// Each time sends photos that it hasn't before, since repeats would add nothing.
pub fn Crowd.fill_server(edit self) {
  @round += 1
  is_full = tasks.map_index(12, i => {
    not send_pictures(
      @members[i / 2],
      @couple_ids[i / 2][i % 2],
      full_collection,
      from: @round * full_collection,
    )
  })

  check(is_full.has(true), "the server didn't fill up")
}

pub data Person is Json { name: Text }
pub data Couple is Json { people: List<Person> }
