import server/scenarios { TestClient, move_clock }
import ./check_ins { Report }
import ./helpers { new_home, send_report, sync, tap, with_server }
import ./playlist { Reason }
import ./times { utc }

with scenarios

// The reason that a frame is given for showing this picture now, if it holds no other.
fn reason_for(frame: TestClient, id: Text) -> Reason {
  send_report(frame, Report { held: [id] }).playlist[0].reason
}

test "a picture is fresh on a frame that was already paired, unless it's from that partner" {
  with_server(() => {
    home = new_home()
    (aunt, anns) = (home.add_relative("aunt"), home.pair(home.ann))
    (hers, his, aunts) = (home.upload(home.ann), home.upload(home.bo), home.upload(aunt))
    bos = home.pair(home.bo)
    expect [hers, his, aunts].map(id => reason_for(anns, id)) == [:rotation, :new, :new]
    expect [hers, his, aunts].all(id => reason_for(bos, id) == :rotation)
  })
}

test "my partner's heart makes a picture fresh, until it has mine or I pair a new frame" {
  with_server(() => {
    home = new_home()
    (anns, bos) = (home.pair(home.ann), home.pair(home.bo))
    (hers, his) = (home.upload(home.ann), home.upload(home.bo))
    for id in [hers, his] {
      _ = tap(bos, [id])
      expect reason_for(anns, id) == :heart and reason_for(bos, id) == :rotation
    }

    _ = tap(anns, [hers])
    expect reason_for(anns, hers) == :rotation and reason_for(bos, hers) == :rotation
    expect reason_for(home.pair(home.ann), his) == :rotation
  })
}

test "a picture is fresh for 72 hours from its sending or its heart, but not on its anniversary" {
  has_heart = each(false, true)
  with_server(() => {
    home = new_home()
    (anns, bos) = (home.pair(home.ann), home.pair(home.bo))
    id = home.upload(home.bo, "anniversary=2019-03-03")
    move_clock(1h)
    if has_heart { _ = tap(bos, [id]) }

    move_clock(60h)
    (reason, last) = if has_heart { (Reason.heart, "10:00") } else { (Reason.new, "09:00") }
    for showing in sync(anns) {
      expect showing.reason
        == if showing.starts_at < utc("2027-03-04T00:00") {
          :anniversary
        } else if showing.starts_at <= utc("2027-03-04T{last}") {
          reason
        } else {
          :rotation
        }
    }
  })
}

test "downloads begin with surprises, and then the most recently fresh" {
  with_server(() => {
    home = new_home()
    (liked, older, anns, bos) =
      (home.upload(home.bo), home.upload(home.bo), home.pair(home.ann), home.pair(home.bo))
    gift = home.leave_surprise(home.bo, "local_time=2027-03-01T09:01").text_at("id")
    (first, hers) = (home.upload(home.bo), home.upload(home.ann))
    _ = tap(bos, [liked])
    (last, wedding) = (home.upload(home.bo), home.upload(home.bo, "anniversary=2019-03-01"))

    move_clock(1m)
    expect send_report(anns, Report { held: [] }).download.map(it => it.id)
      == [gift, last, liked, first, older, hers, wedding]

    move_clock(72h)
    expect send_report(anns, Report { held: [] }).download.map(it => it.id)
      == [gift, liked, older, first, hers, last, wedding]
  })
}
