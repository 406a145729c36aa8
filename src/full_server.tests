// Deleting on a server whose memory is full. test/full_couple.stet fills a real one, where a large
// change also runs out of memory.
import runtime
import server/scenarios { becomes_true, count_files_containing, start, stored_rows, wait }
import ./check_ins { Report }
import ./helpers { hours_in, new_home, send_invitation, send_report, sign_up, with_server }

with scenarios

type Deletion =
  | picture
  | frame
  | invitation
  | relative
  | relatives_account
  | partner
  | partners_account

test "every kind of deletion is carried through, in any order, while memory is full" (
  steps: List<Deletion>,
) {
  set_time_limit(5m)
  with_server(() => {
    home = new_home()
    (ann, cy, _) = (home.ann.client, home.add_relative("cy"), sign_up("di"))
    invitee_id = send_invitation(ann, home.path, "di", "relative").text_at("id")
    pictures = List.filled_by(3, _ => home.upload(home.bo))
    _ = home.leave_surprise(home.ann)
    for partner in [home.ann, home.bo] {
      _ = send_report(home.pair(partner), Report { held: pictures, tapped: pictures })
    }

    runtime.simulate_memory_shortage(true)
    expect ann.post("/couples", hours_in("UTC")).status() == 507

    var done = Set<Deletion>()
    for step in steps {
      if done.has(step) { continue }
      reply = match step {
        :picture => ann.delete("{home.path}/pictures/{pictures[0]}")
        :frame => ann.delete("{home.path}/frame")
        :invitation => ann.delete("{home.path}/people/{invitee_id}")
        :relative => ann.delete("{home.path}/people/{cy.id}")
        :relatives_account => cy.client.delete("/me")
        :partner => home.bo.client.delete("{home.path}/people/{home.bo.id}")
        :partners_account => home.bo.client.delete("/me")
      }

      expect reply.status() == 204
      done.add(step)
      if step == :relatives_account { done.add(:relative) }
      if step == :partners_account { done.add(:partner) }
      wait(1s)

      people = 3 - [Deletion.relative, Deletion.partner].count(it => done.has(it))
      expect ann.get(home.path).int_at("people.size") == people
      listing = home.listing(home.ann)
      expect listing.size == 4 - [Deletion.picture, Deletion.partner].count(it => done.has(it))
      expect listing.any(it => it.hearts.size == 2) != done.has(:partner)
    }

    if not done.has(:partners_account) { expect home.bo.client.delete("/me").status() == 204 }
    expect ann.delete("/me").status() == 204
    expect becomes_true(5m, () => count_files_containing("pretend pixels") == 0)
    expect stored_rows("couples").is_empty() and stored_rows("frames").is_empty()
  })
}
