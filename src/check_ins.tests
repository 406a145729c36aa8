import tasks
import server/scenarios { day, kill, move_clock, start, wait }
import ./helpers { hours_in, new_home, send_report, shared_in, sync, with_server }
import ./times { utc }

with scenarios

test "a frame's playlist has only pictures that it holds" {
  with_server(() => {
    home = new_home()
    (frame, lake, _) =
      (home.pair(home.ann), home.upload(home.bo, "caption=Lake"), home.upload(home.bo))
    told = send_report(frame, Report { held: [lake, "someone else's"] })
    expect told.playlist.size == 65 and told.playlist.all(showing => showing.picture_id == lake)
    expect told.playlist[0].starts_at == utc("2027-03-01T09:00")
      and told.playlist[0].caption == "Lake"
    expect told.playlist_ends_at == utc("2027-03-02T09:15")

    expect home.bo.client.delete("{home.path}/pictures/{lake}").status() == 204
    expect send_report(frame, Report { held: [lake] }).playlist.is_empty()
  })
}

test "showings are remembered across a crash, whatever order they come in" {
  with_server(() => {
    home = new_home()
    (frame, a, b) = (home.pair(home.ann), home.upload(home.bo), home.upload(home.bo))
    shown: List<PastShowing> = [
      PastShowing { picture_id: a, at: utc("2027-03-01T08:00") },
      PastShowing { picture_id: b, at: utc("2027-03-01T07:00") },
      PastShowing { picture_id: a, at: utc("2027-02-01T08:00") },
    ]

    _ = send_report(frame, Report { held: [], shown })
    kill()
    start([])
    expect sync(frame)[0].picture_id == b
  })
}

test "a showing that's dated years ahead doesn't keep its picture out of rotation" {
  with_server(() => {
    home = new_home()
    (frame, a, _) = (home.pair(home.ann), home.upload(home.bo), home.upload(home.bo))
    shown: List<PastShowing> = [PastShowing { picture_id: a, at: utc("9999-01-01T00:00") }]
    _ = send_report(frame, Report { held: [], shown })
    expect sync(frame).first_items(3).any(showing => showing.picture_id == a)
  })
}

test "repeating a showing that's dated years ahead doesn't keep a surprise off the screen" {
  with_server(() => {
    home = new_home()
    (frame, gift) = (home.pair(home.bo), home.leave_surprise(home.ann).text_at("id"))
    held = List.filled_by(5, _ => home.upload(home.ann)) + [gift]
    misdated = PastShowing { picture_id: gift, at: utc("2099-01-01T00:00") }
    move_clock(14h)

    var shown = List<PastShowing>()
    for _ in 0..8 {
      current = send_report(frame, Report { held, shown: shown + [misdated] }).playlist[0]
      shown.push(PastShowing { picture_id: current.picture_id, at: current.starts_at })
      move_clock(15m)
    }

    expect shown.count(it => it.picture_id == gift) == 4
  })
}

test "a showing counts as now if it's dated up to a day ahead, and otherwise not at all" {
  ahead = each(1s, 14h, 24h, 24h + 1m)
  with_server(() => {
    home = new_home()
    (frame, a, b) = (home.pair(home.ann), home.upload(home.bo), home.upload(home.bo))
    shown: List<PastShowing> = [PastShowing { picture_id: a, at: Clock.now() + ahead }]
    expect send_report(frame, Report { held: [a, b], shown }).playlist[0].picture_id
      == if ahead <= 24h { b } else { a }
  })
}

test "new quiet hours apply from the next check-in" {
  with_server(() => {
    home = new_home()
    (frame, id) = (home.pair(home.ann), home.upload(home.bo))
    expect sync(frame)[0].starts_at == utc("2027-03-01T09:00")
    expect home.ann.client.put("{home.path}/hours", hours_in("America/New_York")).status() == 204
    expect send_report(frame, Report { held: [id] }).playlist[0].starts_at
      == utc("2027-03-01T12:00")
  })
}

test "frames that check in at the same time get the same shared showings" {
  with_server(() => {
    home = new_home()
    held = List.filled_by(3, _ => home.upload(home.ann))
    frames = [home.pair(home.ann), home.pair(home.bo)]
    for frame in frames { _ = send_report(frame, Report { held: [] }) }

    // Each frame has neglected a different picture, so on its own each would choose differently.
    playlists = simulate(only: [], () => tasks.map_index(2, i => {
      shown: List<PastShowing> = [PastShowing { picture_id: held[i], at: utc("2027-03-01T08:00") }]
      send_report(frames[i], Report { held, shown }).playlist
    }))

    // Whichever came second found that the first held the pictures, and followed it.
    second =
      playlists.find_where(playlist => not shared_in(playlist).is_empty()) else panic("none shared")
    expect shared_in(playlists[second]).size == 33
    for showing in shared_in(playlists[second]) {
      expect playlists[1 - second].has(ShowingView { ..showing, shared: false })
    }
  })
}

test "a frame stops waiting for one that has been silent for two days" {
  with_server(() => {
    home = new_home()
    (anns, bos, _) = (home.pair(home.ann), home.pair(home.bo), home.upload(home.ann))
    _ = sync(bos)
    wait(47h)
    expect not shared_in(sync(anns)).is_empty()
    wait(2h)
    expect shared_in(sync(anns)).is_empty()
  })
}

test "a showing isn't called shared if it began while the other frame was dark" {
  with_server(() => {
    home = new_home()
    (anns, bos, _) = (home.pair(home.ann), home.pair(home.bo), home.upload(home.ann))
    _ = sync(bos)

    // Bo's playlist ran out at 09:15. His frame can still collect the quarters that are to come.
    move_clock(26h + 7m)
    expect sync(anns).first_items(2).map(it => (it.starts_at, it.shared))
      == [(utc("2027-03-02T11:00"), false), (utc("2027-03-02T11:15"), true)]
  })
}

test "an anniversary can be set on upload, moved and cleared" {
  with_server(() => {
    home = new_home()
    (frame, id) = (home.pair(home.ann), home.upload(home.bo, "anniversary=2019-03-01"))
    path = "{home.path}/pictures/{id}"
    expect sync(frame)[0].reason == :anniversary

    expect home.ann.client.patch(path, `{"anniversary":"2019-02-30"}`).status() == 400
    expect home.ann.client.patch(path, `{"anniversary":"2019-03-02"}`).status() == 204
    expect sync(frame).first_where(it => it.reason == :anniversary)?.starts_at
      == utc("2027-03-02T07:00")

    expect home.ann.client.patch(path, `{"anniversary":null}`).status() == 204
    expect sync(frame).all(it => it.reason == :new)
  })
}
