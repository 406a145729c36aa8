// Sending a photo that the couple already has.
import json
import tasks
import time
import server/scenarios { Reply, becomes_true, count_files_containing, day, kill, start, wait }
import server/two_worlds
import ./check_ins { Report }
import ./frame { PastShowing }
import ./helpers { Home, Member, hours_in, new_home, png, send_report, sync, with_server }
import ./pictures { PictureView }
import ./times { utc }

with scenarios

// These differ only in their last byte.
const photo = png("F")
const other_photo = png("G")

fn picture_in(reply: Reply, status: Int) -> PictureView {
  expect reply.status() == status
  json.try_decode<PictureView>(reply.body) else panic("the reply isn't a picture")
}

fn added(reply: Reply) -> PictureView { picture_in(reply, 201) }

fn repeated(reply: Reply) -> PictureView { picture_in(reply, 200) }

// Leaves the photo for when Bo next wakes, which is in 13 hours.
fn Home.surprise_bo(self, sender: Member) -> Reply {
  @leave_surprise(sender, "recipient_id={@bo.id}", photo)
}

fn Home.open_surprise(self, id: Text) {
  wait(day)
  _ = send_report(@pair(@bo), Report { held: [id], tapped: [id] })
}

test "a couple keeps a photo once, even after a restart" {
  with_server(() => {
    home = new_home()
    lake = added(home.send(home.ann, photo, "caption=The+lake"))
    expect lake.caption == "The lake" and repeated(home.send(home.ann, photo)) == lake
    other = added(home.send(home.ann, other_photo))

    kill()
    start([])
    expect repeated(home.send(home.ann, photo)) == lake
    expect home.listing(home.ann) == [lake, other]
    expect becomes_true(5m, () => count_files_containing("pretend pixels") == 2)
    expect home.bo.client.get("{home.path}/pictures/{lake.id}/file").bytes() == photo

    second_id = home.ann.client.post("/couples", hours_in("UTC")).text_at("id")
    second = Home { ..home, path: "/couples/{second_id}" }
    expect added(second.send(home.ann, photo)).id != lake.id
  })
}

test "a repeat supplies a missing caption or anniversary, and replaces neither" {
  with_server(() => {
    home = new_home()
    cy = home.add_relative("cy")
    var picture = added(home.send(cy, photo))
    picture.caption = "Wedding"
    expect repeated(home.send(cy, photo, "caption=Wedding")) == picture

    wait(1h)
    picture.anniversary = time.date(utc("2019-06-14T00:00"))
    expect repeated(home.send(home.bo, photo, "caption=Us&anniversary=2019-06-14")) == picture
    expect repeated(home.send(home.ann, photo, "anniversary=2020-01-01")) == picture
    expect home.send(home.ann, photo, "captoin=Us").status() == 400
    expect picture.sender_id == cy.id and home.listing(home.ann) == [picture]
  })
}

test "a relative who sent a photo first reads the caption of its repeat, and may delete it" {
  with_server(() => {
    home = new_home()
    cy = home.add_relative("cy")
    id = added(home.send(cy, photo)).id
    expect repeated(home.send(home.ann, photo, "caption=Ours")).id == id
    expect home.listing(cy).map(it => it.caption) == ["Ours"]

    expect cy.client.delete("{home.path}/pictures/{id}").status() == 204
    expect home.listing(home.ann).is_empty()
    expect added(home.send(home.ann, photo)).id != id
  })
}

test "a caption of only spaces counts as none" {
  with_server(() => {
    home = new_home()
    picture = added(home.send(home.ann, photo, each("caption=", "caption=+")))
    expect repeated(home.send(home.ann, photo, "caption=++")) == picture
    expect repeated(home.send(home.ann, photo, "caption=Us")).caption == "Us"
  })
}

test "a repeat isn't fresh, and keeps its hearts and showings" {
  with_server(() => {
    home = new_home()
    id = added(home.send(home.ann, photo)).id
    frame = home.pair(home.bo)
    playlist = sync(frame)
    expect repeated(home.send(home.ann, photo)).id == id

    told = send_report(frame, Report { held: [id] })
    expect told.download.is_empty() and told.playlist == playlist
    expect not playlist.is_empty() and playlist.all(it => it.reason == :rotation)

    showing = PastShowing { picture_id: id, at: playlist[0].starts_at }
    _ = send_report(frame, Report { held: [id], shown: [showing], tapped: [id] })
    again = repeated(home.send(home.ann, photo))
    expect again == home.described_to(home.ann, id)
    for marks in [again.hearts, again.last_shown] {
      expect marks.map(it => it.partner_id) == [home.bo.id]
    }
  })
}

test "a surprise goes on waiting when its photo is sent to the collection" {
  with_server(() => {
    home = new_home()
    gift = added(home.surprise_bo(home.ann))
    expect gift.surprise is not none and repeated(home.send(home.ann, photo)) == gift
    expect home.listing(home.bo).is_empty()
    for partner in [home.ann, home.bo] {
      expect send_report(home.pair(partner), Report { held: [] }).download.is_empty()
    }

    wait(day)
    expect repeated(home.send(home.bo, photo)) == gift

    home.open_surprise(gift.id)
    opened = repeated(home.send(home.bo, photo))
    expect opened.id == gift.id and opened.surprise is none
    expect opened.hearts.map(it => it.partner_id) == [home.bo.id]
  })
}

test "a surprise is never a repeat, and an upload repeats the oldest copy that's left" {
  with_server(() => {
    home = new_home()
    first = added(home.send(home.ann, photo)).id
    gift = added(home.surprise_bo(home.ann)).id
    home.open_surprise(gift)
    for partner in [home.ann, home.bo] { expect home.listed_for(partner) == [first, gift] }

    for id in [first, gift] {
      expect repeated(home.send(home.ann, photo)).id == id
      wait(5m)  // Any file that's no longer held has gone by now.
      expect home.ann.client.get("{home.path}/pictures/{id}/file").bytes() == photo
      expect home.ann.client.delete("{home.path}/pictures/{id}").status() == 204
    }

    expect not [first, gift].has(added(home.send(home.ann, photo)).id)
  })
}

test "ten uploads of one photo at once add one picture" {
  with_server(() => {
    home = new_home()
    replies = tasks.map_index(10, i => home.send([home.ann, home.bo][i % 2], photo))
    expect replies.count(it => it.status() == 201) == 1
    expect replies.count(it => it.status() == 200) == 9
    for reply in replies { expect home.listed_for(home.ann) == [reply.text_at("id")] }
  })
}

test "whatever fails, a photo that both partners send at once is kept once" {
  set_time_limit(5m)
  with_server(() => {
    home = new_home()
    replies = simulate(() => tasks.map_index(2, i => home.send([home.ann, home.bo][i], photo)))
    id = home.send(home.ann, photo).text_at("id")
    for reply in replies {
      if reply.end is :status(200 | 201) { expect reply.text_at("id") == id }
    }

    expect home.listed_for(home.ann) == [id]
    expect home.bo.client.get("{home.path}/pictures/{id}/file").bytes() == photo
  })
}

// ## Pictures that the sender can't see

const with_details = "caption=Mine&anniversary=2019-06-14"

test "a relative's repeat of someone else's picture neither shows it, changes it nor copies it" {
  with_server(() => {
    home = new_home()
    cy = home.add_relative("cy")
    picture = added(home.send(each(home.ann, home.add_relative("di")), photo))
    reply = home.send(cy, photo, with_details)
    expect reply.status() == 200 and reply.body == `{}`
    expect home.listing(cy).is_empty() and home.listing(home.ann) == [picture]

    // Once he has a copy of his own, he repeats that, though it isn't the oldest.
    gift = added(home.surprise_bo(cy))
    expect repeated(home.send(cy, photo, with_details)).id == gift.id
    expect home.listing(home.ann) == [picture]
  })
}

test "sending a hidden surprise's photo doesn't tell anyone else that there's a surprise" {
  set_time_limit(5m)
  is_from_recipient = each(true, false)
  two_worlds.run(with_server, worlds => {
    home = new_home()
    (frame, cy, di) = (home.pair(home.bo), home.add_relative("cy"), home.add_relative("di"))
    _ = home.upload(home.ann)  // A server's first upload takes longer, which shows in `added_at`.
    _ = worlds.secretly(
      owner: cy.client,
      outsiders: [home.bo.client, frame, home.ann.client, di.client],
      () => home.surprise_bo(cy),
    )

    _ = added(home.send(if is_from_recipient { home.bo } else { home.ann }, photo))
    for sender in [di, home.bo, home.ann] { _ = home.send(sender, photo, with_details) }
  })
}

test "a surprise matches its recipient's uploads from its reveal time, and never a third person's" {
  with_server(() => {
    home = new_home()
    (cy, di) = (home.add_relative("cy"), home.add_relative("di"))
    gift = added(home.surprise_bo(cy))
    others: List<Member> = [home.ann, di]
    for (pause, senders) in [(12h + 59m, others + [home.bo]), (1m, others)] {
      wait(pause)
      for sender in senders {
        own = added(home.send(sender, photo, with_details))
        expect repeated(home.send(sender, photo)) == own
        expect sender.client.delete("{home.path}/pictures/{own.id}").status() == 204
      }
    }

    expect repeated(home.send(home.bo, photo)) == gift
    expect home.listing(home.ann).is_empty() and home.listing(cy) == [gift]
  })
}

test "my photo doesn't vanish with someone else's revealed surprise" {
  bo_leaves = each(false, true)
  with_server(() => {
    home = new_home()
    cy = home.add_relative("cy")
    gift = added(home.surprise_bo(cy))
    wait(day)
    wedding = added(home.send(home.ann, photo, "caption=Wedding&anniversary=2019-06-14"))
    expect wedding.caption == "Wedding"
    expect wedding.anniversary == time.date(utc("2019-06-14T00:00"))
    expect home.listing(cy) == [gift] and repeated(home.send(home.ann, photo)) == wedding

    if bo_leaves {
      expect home.remove(by: home.bo, whom: home.bo) == 204
    } else {
      expect cy.client.delete("{home.path}/pictures/{gift.id}").status() == 204
    }

    wait(5m)  // Any file that's no longer held has gone by now.
    expect home.listing(home.ann) == [wedding]
    expect home.ann.client.get("{home.path}/pictures/{wedding.id}/file").bytes() == photo
  })
}
