import tasks
import server/scenarios { kill, move_clock, start, wait }
import ./helpers { Home, Member, hours_in, new_home, send_invitation, tap, with_server }
import ./pictures { Mark }

with scenarios

fn Member.heart(self, at: Moment) -> Mark { Mark { partner_id: @id, at } }

fn Home.hearts(self, id: Str) -> List<Mark> { @described_to(@ann, id).hearts }

test "a tap gives a heart, and a further one changes nothing" {
  with_server(() => {
    home = new_home()
    (aunt, anns, bos) = (home.add_relative("aunt"), home.pair(home.ann), home.pair(home.bo))
    (lake, hill) = (home.upload(aunt), home.upload(aunt))
    first = home.bo.heart(tap(bos, [lake, lake, "unknown"]))
    move_clock(2m)
    second = home.ann.heart(tap(anns, [lake]))

    move_clock(20m)
    for frame in [bos, anns] { _ = tap(frame, [lake]) }
    kill()
    start([])
    for member in [home.ann, home.bo, aunt] {
      expect home.described_to(member, lake).hearts == [first, second]
      expect home.described_to(member, hill).hearts.is_empty()
    }

    expect aunt.client.patch("{home.path}/pictures/{lake}", `{"caption":"Lake"}`).status() == 204
    expect home.hearts(lake) == [first, second]
  })
}

test "the tap that opens a surprise gives it a heart, and no earlier one does" {
  with_server(() => {
    home = new_home()
    (anns, bos) = (home.pair(home.ann), home.pair(home.bo))
    sent = home.leave_surprise(home.ann)
    expect sent.json_at("hearts") == "[]"

    id = sent.text_at("id")
    _ = tap(bos, [id])
    move_clock(14h)
    _ = tap(anns, [id])
    expect home.hearts(id).is_empty()

    heart = home.bo.heart(tap(bos, [id]))
    expect home.hearts(id) == [heart] and home.described_to(home.ann, id).surprise is none
  })
}

test "another couple's frame gives no heart" {
  with_server(() => {
    (home, other) = (new_home(), new_home("other-"))
    id = home.upload(home.bo)
    _ = tap(other.pair(other.ann), [id])
    expect home.hearts(id).is_empty()
  })
}

test "frames that tap at the same time each give one heart" {
  with_server(() => {
    home = new_home()
    (frames, id) = ([home.pair(home.ann), home.pair(home.bo)], home.upload(home.bo))
    partners = [home.ann, home.bo]
    taps = simulate(
      only: [],
      () => tasks.map_index(4, i => partners[i % 2].heart(tap(frames[i % 2], [id]))),
    )

    hearts = home.hearts(id)
    expect hearts.map(it => it.partner_id).sorted() == [home.ann.id, home.bo.id].sorted()
    for heart in hearts {
      expect heart == taps.filter(it => it.partner_id == heart.partner_id).min_by(it => it.at)
    }
  })
}

test "hearts outlast a frame, but go with their partner and don't come back" {
  deletes_account = each(false, true)
  with_server(() => {
    home = new_home()
    id = home.upload(home.bo)
    (bos, anns) =
      (home.bo.heart(tap(home.pair(home.bo), [id])), home.ann.heart(tap(home.pair(home.ann), [id])))
    _ = tap(home.pair(home.bo), [id])
    expect home.bo.client.delete("{home.path}/frame").status() == 204
    expect home.remove(by: home.ann, whom: home.add_relative("aunt")) == 204
    expect home.hearts(id) == [bos, anns]

    if deletes_account {
      expect home.bo.client.delete("/me").status() == 204
      wait(1s)
    } else {
      expect home.remove(by: home.bo, whom: home.bo) == 204
      expect send_invitation(home.ann.client, home.path, "bo", "partner").status() == 201
      expect home.bo.client.post("{home.path}/accept", hours_in("Asia/Tokyo")).status() == 200
    }

    expect home.hearts(id) == [anns]
  })
}

test "hearts that take several changes to withdraw have gone by the reply, or soon after a crash" {
  set_time_limit(5m)
  with_server(() => {
    home = new_home()
    ids = List.filled_by(51, _ => home.upload(home.ann))
    _ = tap(home.pair(home.bo), ids)
    path = "{home.path}/people/{home.bo.id}"
    left = simulate(() => home.bo.client.delete(path))
    if left.end is not :status(204) {
      expect home.bo.client.delete(path).status() is 204 | 404
      wait(2m)
    }

    expect home.listing(home.ann).count(it => it.hearts.is_empty()) == 51
  })
}
