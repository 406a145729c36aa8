import codec
import sha256
import tasks
import server/scenarios { Reply, TestClient, day, wait }
import ./helpers { Home, hours_in, new_home, png, with_server }

with scenarios

fn report_held(frame: TestClient, held: List<Text>) -> Reply {
  frame.post("/frame/check-in", json.object().put("held", held).finish())
}

test "a frame is told what to download and what to discard" {
  with_server(() => {
    home = new_home()
    (frame, id) = (home.pair(home.ann), home.send(home.bo, png()).text_at("id"))
    first = report_held(frame, [])
    expect first.text_at("download.0.id") == id and first.int_at("download.0.size") == png().size
    expect first.text_at("download.0.sha256") == codec.hex(sha256.sha256(png()))
    expect frame.get("/frame/pictures/{id}").bytes() == png()

    second = report_held(frame, [id])
    expect second.int_at("download.size") == 0 and second.int_at("discard.size") == 0

    expect home.bo.client.delete("{home.path}/pictures/{id}").status() == 204
    expect report_held(frame, [id]).text_at("discard.0") == id
  })
}

test "a frame's key opens only the frame's routes, and nothing else opens those" {
  with_server(() => {
    home = new_home()
    frame = home.pair(home.ann)
    expect frame.get("{home.path}/pictures").status() == 401
    expect report_held(home.ann.client, []).status() == 401
    expect home.add_relative("aunt").client.post("{home.path}/frame", "").status() == 403
  })
}

test "a key ends when its frame is replaced or unpaired, or its partner leaves" {
  with_server(() => {
    home = new_home()
    (replaced, anns, bos) = (home.pair(home.ann), home.pair(home.ann), home.pair(home.bo))
    expect report_held(replaced, []).status() == 401 and report_held(anns, []).status() == 200

    expect home.ann.client.delete("{home.path}/frame").status() == 204
    expect report_held(anns, []).status() == 401 and report_held(bos, []).status() == 200

    expect home.remove(by: home.bo, whom: home.bo) == 204
    expect report_held(bos, []).status() == 401
  })
}

test "a frame's key ends as soon as its partner's account is deleted" {
  with_server(() => {
    home = new_home()
    (anns, bos, id) = (home.pair(home.ann), home.pair(home.bo), home.upload(home.ann))
    expect home.bo.delete_busy_account() == 204
    expect report_held(bos, []).status() == 401
    expect bos.get("/frame/pictures/{id}").status() == 401
    expect report_held(anns, []).status() == 200
  })
}

test "an old session needs the password to pair a frame" {
  with_server(() => {
    home = new_home()
    wait(day)
    expect home.ann.client.post("{home.path}/frame", "").status() == 403
    expect home.ann.client.post("{home.path}/frame", `{"password":"ann password"}`).status() == 201
  })
}

type Ending = replace | unpair | leave | delete_account
type CoupleCount = Int where 1 <= it <= 6

// What a frame gets for a check-in, a repeated check-in and a download, all at the same time.
fn statuses_of(frame: TestClient, picture_id: Str) -> List<Int> {
  tasks.map_index(3, i => match i {
    0 => report_held(frame, []).status()
    1 => report_held(frame.with_header("idempotency-key", "key"), []).status()
    else => frame.get("/frame/pictures/{picture_id}").status()
  })
}

test "however a partner's frames end, they get nothing from that answer on" (
  ending: Ending,
  count: CoupleCount,
) {
  set_time_limit(5m)
  with_server(() => {
    first = new_home()
    (bo, anns, lake) = (first.bo, first.pair(first.ann), first.upload(first.ann))
    homes = [first] + List.filled_by(count - 1, _ => Home {
      ..first,
      path: "/couples/{bo.client.post("/couples", hours_in("UTC")).text_at("id")}",
    })

    bos = homes.map(home => (home.pair(bo), home.upload(bo)))
    for (frame, id) in bos { expect statuses_of(frame, id) == [200, 200, 200] }

    match ending {
      :replace => for home in homes { _ = home.pair(bo) }
      :unpair => for home in homes { expect bo.client.delete("{home.path}/frame").status() == 204 }
      :leave => for home in homes { expect home.remove(by: bo, whom: bo) == 204 }
      :delete_account => expect bo.client.delete("/me").status() == 204
    }

    for statuses in tasks.map(bos, ((frame, id)) => statuses_of(frame, id)) {
      expect statuses == [401, 401, 401]
    }

    expect statuses_of(anns, lake) == [200, 200, 200]
  })
}
