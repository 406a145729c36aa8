// The members who have filled the built server's memory delete their accounts.
import exec
import json { Json }
import tasks
import web
import ./support/calls { check, check_in, new_couple, pair, png, send, sign_up }
import ./support/filling { Couple, Crowd, delete, send_pictures, start_small, wait_for_files }

data Couples is Json { couples: List<Couple> }

fn is_always_alone(member: web.Client) -> Bool {
  member.get_json<Couples>("/couples").couples.all(it => it.people.size == 1)
}

fn main() {
  server = start_small()
  (ann, bo) = (sign_up("ann"), sign_up("bo"))
  id = new_couple(ann)
  _ = send_pictures(ann, id, 20)
  anns = pair(ann, id)
  var crowd = Crowd("member", bo)
  crowd.fill_server()
  _ = tasks.sleep(15s)

  for member in crowd.members { delete(member, "/me") }
  wait_for_files(20)
  check(is_always_alone(bo), "a deleted account is still a partner")
  check(check_in(anns, []).download.size == 20, "Ann's pictures have changed")
  check(send(ann, id, "pictures", png(20)).status == 201, "there's no room again")
  check(exec.stop(server, :term, 10s) is :exited(0), "the server didn't stop cleanly")
}
