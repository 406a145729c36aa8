import server/scenarios { TestClient, move_clock }
import ./check_ins { Report }
import ./frame { PastShowing }
import ./helpers { Home, Member, new_home, png, send_report, with_server }
import ./pictures { Mark }
import ./times { start_of_minute, utc }

with scenarios

fn report(frame: TestClient, picture_id: Str, at: Moment) {
  _ = send_report(frame, Report { held: [], shown: [PastShowing { picture_id, at }] })
}

fn Home.last_shown(self, id: Str) -> List<Mark> { @described_to(@ann, id).last_shown }

fn mark(partner: Member, clock: Str) -> Mark {
  Mark { partner_id: partner.id, at: utc("2027-03-01T{clock}") }
}

test "a listing has each frame's latest report, to the minute and oldest first" {
  with_server(() => {
    home = new_home()
    (aunt, anns, bos) = (home.add_relative("aunt"), home.pair(home.ann), home.pair(home.bo))
    sent = home.send(aunt, png())
    expect sent.json_at("last_shown") == "[]"

    id = sent.text_at("id")
    report(anns, id, utc("2027-03-01T08:30") + 59s)
    report(anns, id, utc("2027-03-01T07:00"))
    report(bos, id, utc("2027-03-01T08:00"))
    for member in [home.ann, home.bo, aunt] {
      expect home.described_to(member, id).last_shown
        == [mark(home.bo, "08:00"), mark(home.ann, "08:30")]
    }

    // One that's up to a day ahead counts as now, and a later one doesn't count.
    report(bos, id, Clock.now() + 3h)
    report(anns, id, Clock.now() + 25h)
    expect home.last_shown(id) == [mark(home.ann, "08:30"), mark(home.bo, "09:00")]
  })
}

test "misses aren't listed, and nor are the showings of a frame that has gone" {
  with_server(() => {
    home = new_home()
    (anns, bos, id) = (home.pair(home.ann), home.pair(home.bo), home.upload(home.bo))
    for frame in [anns, bos] { report(frame, id, utc("2027-03-01T08:00")) }
    _ = home.pair(home.bo)
    for _ in 0..3 {
      _ = send_report(anns, Report { held: [id] })
      move_clock(1h)
    }

    expect home.last_shown(id) == [mark(home.ann, "08:00")]
    expect home.ann.client.delete("{home.path}/frame").status() == 204
    expect home.last_shown(id).is_empty()
  })
}

test "a surprise's sender sees its showings, once it's revealed" {
  with_server(() => {
    home = new_home()
    (anns, bos) = (home.pair(home.ann), home.pair(home.bo))
    id = home.leave_surprise(home.ann).text_at("id")
    report(bos, id, Clock.now())
    move_clock(14h)
    report(anns, id, Clock.now())
    expect home.last_shown(id).is_empty()

    report(bos, id, Clock.now())
    expect home.last_shown(id) == [mark(home.bo, "23:00")]
  })
}

test "a frame that has lost its clock isn't listed at an impossible date" {
  with_server(() => {
    home = new_home()
    (frame, id) = (home.pair(home.bo), home.upload(home.ann))
    for at in ["0000-01-01T00:00:00+14:00", "1970-01-01T00:03:00Z"] {
      body = `{"held":[],"shown":[{"picture_id":"ID","at":"AT"}]}`.replace("AT", at)
      expect frame.post("/frame/check-in", body.replace("ID", id)).status() == 200
      expect home.last_shown(id).is_empty()
    }

    report(frame, id, utc("2027-03-01T09:00"))
    expect home.last_shown(id) == [mark(home.bo, "09:00")]
  })
}

// A showing's date is near a day before its picture was sent, or any number of hours before that.
type Offset = Int where -3 <= it <= 3
type HoursBefore = Int where 0 <= it <= 17_000_000

test "a listing has the latest showing, unless that's over a day before the picture was sent" (
  dates: List<(Offset, HoursBefore?)>,
) {
  with_server(() => {
    home = new_home()
    (frame, id) = (home.pair(home.bo), home.upload(home.ann))
    day_before = start_of_minute(home.described_to(home.ann, id).added_at) - 24h
    var possible = List<Moment>()
    for (minutes, hours_before) in dates {
      at = day_before + minutes * 1m - (hours_before else 0) * 1h
      report(frame, id, at)
      if at >= day_before { possible.push(at) }
      expect home.last_shown(id).map(it => it.at) == possible.sorted().last_items(1)
    }
  })
}
