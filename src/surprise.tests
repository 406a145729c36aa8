import time
import server/scenarios { day, wait }
import server/two_worlds
import ./check_ins { Report }
import ./frame { PastShowing }
import ./helpers { hours_in, log_in, new_home, send_report, sync, with_server }

with scenarios

test "a surprise is for whoever wakes next, and never for its sender" {
  with_server(() => {
    home = new_home()
    aunt = home.add_relative("aunt")
    from_aunt = home.leave_surprise(aunt)
    expect from_aunt.text_at("surprise.recipient_id") == home.bo.id
    expect from_aunt.text_at("surprise.reveal_at") == "2027-03-01T22:00:00.000Z"
    expect home.leave_surprise(home.bo).text_at("surprise.reveal_at") == "2027-03-02T07:00:00.000Z"

    wait(14h)
    expect home.leave_surprise(aunt).text_at("surprise.recipient_id") == home.ann.id
  })
}

test "a surprise needs a recipient and a time that's still to come" {
  with_server(() => {
    home = new_home()
    aunt = home.add_relative("aunt")
    for (sender, query, code) in [
      (home.ann, "recipient_id={home.ann.id}", "bad_recipient"),
      (home.ann, "recipient_id={aunt.id}", "bad_recipient"),
      (home.ann, "local_time=2027-03-01T17:00", "reveal_in_past"),
      (aunt, "local_time=2027-04-01T08:00", "recipient_needed"),
    ] {
      expect home.leave_surprise(sender, query).text_at("error") == code
    }

    expect home.leave_surprise(home.ann, "local_time=9998-12-31T23:59").status() == 201
    expect home.remove(by: home.bo, whom: home.bo) == 204
    expect home.listed_for(home.ann).is_empty()
    expect home.leave_surprise(home.ann).text_at("error") == "no_partner"
  })
}

test "a surprise appears at its time on the recipient's clock, and only to them" {
  with_server(() => {
    home = new_home()
    (aunt, anns, bos) = (home.add_relative("aunt"), home.pair(home.ann), home.pair(home.bo))
    query = "recipient_id={home.bo.id}&local_time=2027-03-01T19:00"  // an hour from now
    id = home.leave_surprise(aunt, query).text_at("id")

    wait(59m)
    expect home.listed_for(home.bo).is_empty() and home.listed_for(aunt) == [id]
    expect home.bo.client.get("{home.path}/pictures/{id}/file").status() == 404
    expect bos.get("/frame/pictures/{id}").status() == 404
    told = send_report(bos, Report { held: [id] })
    expect told.download.is_empty() and told.playlist.is_empty() and told.discard == [id]

    wait(1m)
    expect home.listed_for(home.bo) == [id] and sync(bos)[0].picture_id == id
    expect home.listed_for(home.ann).is_empty() and sync(anns).is_empty()
  })
}

test "Bo and his frame can't tell that there's a surprise" {
  set_time_limit(5m)
  two_worlds.run(with_server, worlds => {
    home = new_home()
    (frame, aunt) = (home.pair(home.bo), home.add_relative("aunt"))
    _ = home.upload(home.ann)
    _ = worlds.secretly(
      owner: home.ann.client,
      outsiders: [home.bo.client, frame, aunt.client],
      () => home.leave_surprise(home.ann, "caption=Boo&local_time=2028-01-01T08:00"),
    )

    _ = home.upload(home.bo)
    _ = sync(frame)
  })
}

test "Bo learns nothing from a surprise's id, or by changing zones just before its time" {
  set_time_limit(5m)
  two_worlds.run(with_server, worlds => {
    home = new_home()
    (anns, bos, aunt) = (home.pair(home.ann), home.pair(home.bo), home.add_relative("aunt"))
    lake = home.upload(home.ann)
    query = "recipient_id={home.bo.id}&local_time=2027-03-01T18:05&anniversary=2019-03-01"
    id = worlds
      .secretly(
        owner: aunt.client,
        outsiders: [home.bo.client, bos, home.ann.client, anns],
        () => home.leave_surprise(aunt, query),
      )
      .text_at("id")

    _ = home.bo.client.put("{home.path}/hours", hours_in("Australia/Sydney"))
    shown: List<PastShowing> = [PastShowing { picture_id: id, at: Moment.epoch() }]
    for frame in [bos, anns, bos] {
      _ = send_report(frame, Report { held: [lake, id], shown, tapped: [id] })
    }

    _ = home.bo.client.patch("{home.path}/pictures/{id}", `{"anniversary":"never"}`)
    _ = home.bo.client.delete("{home.path}/pictures/{id}")
  })
}

test "changing zones can delay a hidden surprise, but can't hasten it or hide it again" {
  with_server(() => {
    home = new_home()
    _ = home.leave_surprise(home.ann, "local_time=2027-03-01T19:00")
    for (time_zone, reveal_at) in [
      ("Pacific/Kiritimati", "2027-03-01T10:00:00.000Z"),
      ("Europe/London", "2027-03-01T19:00:00.000Z"),
      ("Asia/Tokyo", "2027-03-01T10:00:00.000Z"),
    ] {
      expect home.bo.client.put("{home.path}/hours", hours_in(time_zone)).status() == 204
      expect home.ann.client.get("{home.path}/pictures").text_at("pictures.0.surprise.reveal_at")
        == reveal_at
      expect home.listed_for(home.bo).is_empty()
    }

    wait(1h)
    expect home.bo.client.put("{home.path}/hours", hours_in("Europe/London")).status() == 204
    expect home.listed_for(home.bo).size == 1
  })
}

test "a reveal time may be in the year 9998, and no later" {
  with_server(() => {
    home = new_home()
    refused = home.leave_surprise(home.bo, "local_time=9999-01-01T00:00")
    expect refused.status() == 400 and refused.text_at("error") == "reveal_too_far"

    expect home.leave_surprise(home.bo, "local_time=9998-12-31T23:59").status() == 201
    expect home.ann.client.put("{home.path}/hours", hours_in("Pacific/Pago_Pago")).status() == 204
    expect home.bo.client.get("{home.path}/pictures").text_at("pictures.0.surprise.reveal_at")
      == "9999-01-01T10:59:00.000Z"
  })
}

test "a date alone means its midnight, and a year of five digits can't be read" {
  with_server(() => {
    home = new_home()
    sent = home.leave_surprise(home.ann, "local_time=2030-02-14")
    expect sent.status() == 201 and sent.text_at("surprise.recipient_id") == home.bo.id
    expect sent.text_at("surprise.local_time") == "2030-02-14T00:00:00"
    expect sent.text_at("surprise.reveal_at") == "2030-02-13T15:00:00.000Z"

    refused = home.leave_surprise(home.ann, "local_time=10000-01-01T00:00")
    expect refused.status() == 400 and refused.text_at("error") == "bad_request"
    expect refused.text_at("field") == "local_time"
  })
}

type HoursAhead = Int where -12 <= it <= 14

// These zones' names have their signs reversed.
fn zone_at(hours: HoursAhead) -> Text {
  if hours > 0 { "Etc/GMT-{hours}" } else { "Etc/GMT+{-hours}" }
}

test "an accepted surprise's reveal time can be read, wherever its recipient goes" (
  years_from_last: u8,
  at_home: HoursAhead,
  away: HoursAhead,
) {
  set_time_limit(5m)
  with_server(() => {
    home = new_home()
    expect home.ann.client.put("{home.path}/hours", hours_in(zone_at(at_home))).status() == 204
    sent = home.leave_surprise(home.bo, "local_time={9999 - Int(years_from_last)}-12-31T23:59")
    if sent.status() != 201 {
      expect sent.text_at("error") == "reveal_too_far" and years_from_last == 0
      return
    }

    expect home.ann.client.put("{home.path}/hours", hours_in(zone_at(away))).status() == 204
    listed = home.bo.client.get("{home.path}/pictures")
    for text in [
      sent.text_at("surprise.reveal_at"),
      listed.text_at("pictures.0.surprise.reveal_at"),
    ] {
      expect time.parse(text) is not none
    }
  })
}

test "a removed relative's hidden surprises are withdrawn" {
  with_server(() => {
    home = new_home()
    aunt = home.add_relative("aunt")
    revealed = home.leave_surprise(aunt).text_at("id")
    _ = home.leave_surprise(aunt, "recipient_id={home.bo.id}&local_time=2027-03-02T09:00")
    wait(14h)
    expect home.remove(by: home.bo, whom: aunt) == 204
    wait(2h)
    expect home.listed_for(home.bo) == [revealed]
  })
}

test "one sender's waiting surprises use up nobody else's room" {
  with_server(() => {
    home = new_home()
    for _ in 0..50 { expect home.leave_surprise(home.ann).status() == 201 }
    expect home.leave_surprise(home.ann).text_at("error") == "too_many_surprises"
    expect home.leave_surprise(home.bo).status() == 201
  })
}

test "a surprise stays in rotation until its recipient taps it, and then is shared" {
  with_server(() => {
    home = new_home()
    (anns, bos, lake) = (home.pair(home.ann), home.pair(home.bo), home.upload(home.ann))
    id = home.leave_surprise(home.ann).text_at("id")
    tap = Report { held: [lake, id], tapped: [id] }

    // A tap before the reveal does nothing, and nor does one on the sender's frame.
    _ = send_report(bos, tap)
    wait(day * 30)
    _ = send_report(anns, tap)
    expect send_report(bos, Report { held: [] }).download.map(it => it.id) == [id, lake]
    expect sync(bos).count(it => it.picture_id == id and it.reason == :surprise) >= 32
    expect sync(anns).all(it => it.picture_id == lake)

    for _ in 0..2 {
      expect send_report(bos, tap).playlist.all(it => it.reason == :rotation)
    }

    listed = log_in("bo").get("{home.path}/pictures")  // His first session has expired.
    expect listed.contains(id) and not listed.contains("surprise")
    wait(day)
    expect sync(anns).any(it => it.picture_id == id and it.shared)
  })
}
