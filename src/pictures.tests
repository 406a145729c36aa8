import json
import tasks
import server/scenarios { becomes_true, count_files_containing, power_loss, start }
import ./helpers { Member, hours_in, new_home, png, send_invitation, sign_up, sync, with_server }

with scenarios

test "a picture comes back byte for byte after a power failure" {
  with_server(() => {
    home = new_home()
    id = home.send(home.ann, png(), "caption=At+the+lake").text_at("id")
    power_loss()
    start([])

    expect home.bo.client.get("{home.path}/pictures").text_at("pictures.0.caption") == "At the lake"
    fetched = home.bo.client.get("{home.path}/pictures/{id}/file")
    expect fetched.bytes() == png() and fetched.header("content-type") == "image/png"
  })
}

test "a file that isn't a picture is refused" {
  with_server(() => {
    home = new_home()
    expect home.ann.client.post("{home.path}/pictures", "<svg></svg>", :text).status() == 415
  })
}

test "a relative sees and changes only what they sent, and partners see it all" {
  with_server(() => {
    home = new_home()
    aunt = home.add_relative("aunt")
    (ours, hers) = (home.upload(home.ann), home.upload(aunt))
    expect home.listed_for(aunt) == [hers]
    expect home.listed_for(home.bo) == [ours, hers]

    path = "{home.path}/pictures/{ours}"
    expect aunt.client.get("{path}/file").status() == 404
    expect aunt.client.patch(path, `{"caption":"Mine"}`).status() == 404
    expect aunt.client.delete(path).status() == 404

    expect home.bo.client.patch(path, `{"caption":"Ours"}`).status() == 204
    expect home.ann.client.get("{home.path}/pictures").text_at("pictures.0.caption") == "Ours"
    expect home.bo.client.delete(path).status() == 204
    expect home.listed_for(home.ann) == [hers]
  })
}

test "pictures stay when their sender leaves, and go with the last partner" {
  with_server(() => {
    home = new_home()
    id = home.upload(home.bo)
    expect home.remove(by: home.bo, whom: home.bo) == 204
    expect home.listed_for(home.ann) == [id] and count_files_containing("pretend pixels") == 1

    expect home.remove(by: home.ann, whom: home.ann) == 204
    expect becomes_true(5m, () => count_files_containing("pretend pixels") == 0)
  })
}

test "a later partner sees what an earlier one gave, and the relatives whom they invited stay" {
  with_server(() => {
    home = new_home()
    (cy, client) = (home.add_relative("cy"), sign_up("di"))
    invited = send_invitation(home.bo.client, home.path, "di", "relative")
    di = Member { id: invited.text_at("id"), client }
    expect di.client.post("{home.path}/accept", `{}`).status() == 200
    bos = home.upload(home.bo)
    for leaver in [home.bo, cy] { expect home.remove(by: leaver, whom: leaver) == 204 }

    sent = home.send(di, png())
    expect sent.status() == 201
    expect send_invitation(home.ann.client, home.path, "cy", "partner").status() == 201
    expect cy.client.post("{home.path}/accept", hours_in("UTC")).status() == 200
    expect home.listed_for(cy) == [bos, sent.text_at("id")]
    expect home.listed_for(di) == [sent.text_at("id")]
  })
}

test "a caption may have 200 characters and a picture 20 MiB, and no more" {
  set_time_limit(5m)
  with_server(() => {
    home = new_home()
    (longest, too_long) = ("é".repeat(200), "é".repeat(201))
    sent = home.send(home.ann, png("first"), "caption={longest.percent_encode()}")
    expect sent.status() == 201

    query = "caption={too_long.percent_encode()}"
    expect_bad_field(home.send(home.ann, png("second"), query), "caption")
    path = "{home.path}/pictures/{sent.text_at("id")}"
    body = json.object().put("caption", too_long).finish()
    expect_bad_field(home.ann.client.patch(path, body), "caption")

    var large = png()
    large.grow_to((20 << 20) + 1, 0)
    refused = home.send(home.ann, large)
    expect refused.status() == 413 and refused.text_at("error") == "too_large"
    expect home.listing(home.ann).map(it => it.caption) == [longest]
  })
}

test "whatever fails, an acknowledged picture is kept and a retry doesn't save it twice" {
  set_time_limit(5m)
  with_server(() => {
    home = new_home()
    replies = simulate(() => tasks.map_index(2, i => upload_with_key(home, i)))
    for i, reply in replies {
      if reply.end is :status(201) {
        file = home.bo.client.get("{home.path}/pictures/{reply.text_at("id")}/file")
        expect file.bytes() == png("{i}")
      }
    }

    for i in 0..2 { expect upload_with_key(home, i).status() == 201 }
    expect home.listed_for(home.ann).size == 2
  })
}

fn upload_with_key(home: helpers.Home, key: Int) -> scenarios.Reply {
  client = home.ann.client.with_header("idempotency-key", "key-{key}")
  client.call_with_bytes("POST", "{home.path}/pictures", png("{key}"))
}

// ## Slips in a query

test "a surprise with a misspelled or blank field is refused" {
  with_server(() => {
    home = new_home()
    for (query, field) in [
      ("localtime=2030-02-14T08:00", "localtime"),
      ("local_time=", "local_time"),
      ("local_time", "local_time"),
      ("recipient_id=", "recipient_id"),
      ("recipient_id=+", "recipient_id"),
    ] {
      expect_bad_field(home.leave_surprise(home.bo, query), field)
    }

    expect home.listed_for(home.bo).is_empty() and home.listed_for(home.ann).is_empty()

    plain = home.leave_surprise(home.bo)
    expect plain.status() == 201
    expect plain.text_at("surprise.reveal_at") == "2027-03-02T07:00:00.000Z"
    expect home.leave_surprise(home.bo, "caption=&anniversary=").status() == 201
  })
}

test "a picture can't have a reveal time, but may have a blank caption and anniversary" {
  with_server(() => {
    home = new_home()
    expect_bad_field(home.send(home.bo, png(), "local_time=2030-02-14T08:00"), "local_time")
    for partner in [home.ann, home.bo] { expect sync(home.pair(partner)).is_empty() }

    id = home.upload(home.bo, "caption=&anniversary=")
    expect home.listed_for(home.ann) == [id]
  })
}

fn expect_bad_field(reply: scenarios.Reply, field: Str) {
  expect reply.status() == 400
  expect reply.text_at("error") == "bad_request" and reply.text_at("field") == field
}

type Field = caption | anniversary | recipient_id | local_time

// How a sender types a field. An escaped name is still the right one.
type Typing = right | escaped | blank | bare | capitals | without_letter(u8) | without_name

fn Typing.apply(self, name: Str, value: Str) -> Text {
  match self {
    :right => "{name}={value}"
    :escaped => "{name.replace("_", "%5F")}={value}"
    :blank => "{name}="
    :bare => name
    :capitals => "{name.upper_ascii()}={value}"
    :without_letter(n) => "{name[..n % name.size]}{name[n % name.size + 1..]}={value}"
    :without_name => "={value}"
  }
}

fn is_slip(field: Field, typing: Typing, is_surprise: Bool) -> Bool {
  is_detail = field is :caption | :anniversary
  match typing {
    :right | :escaped => not (is_detail or is_surprise)
    :blank | :bare => not is_detail
    :capitals | :without_letter(_) | :without_name => true
  }
}

test "an upload is revealed when its sender meant, or else is refused for one of its slips" (
  typed: Map<Field, Typing>,
  is_surprise: Bool,
) {
  set_time_limit(5m)
  with_server(() => {
    home = new_home()
    var query = List<Text>(), slips = List<Text>()
    for field, typing in typed {
      pair = typing.apply(field.name, match field {
        :caption => "Boo"
        :anniversary => "2019-06-14"
        :recipient_id => home.ann.id
        :local_time => "2030-02-14T08:00"
      })

      if is_slip(field, typing, is_surprise) { slips.push(pair.cut('=').0.replace("%5F", "_")) }
      query.push(pair)
    }

    route = if is_surprise { "surprises" } else { "pictures" }
    reply = home.bo.client.call_with_bytes("POST", "{home.path}/{route}?{query.join("&")}", png())
    if slips.is_empty() {
      expect reply.status() == 201
      if typed.has(:local_time) {
        expect reply.text_at("surprise.reveal_at") == "2030-02-14T08:00:00.000Z"
      }
    } else {
      expect reply.status() == 400 and reply.text_at("error") == "bad_request"
      expect home.listed_for(home.bo).is_empty() and count_files_containing("pretend pixels") == 0

      // The reply leaves out `field` if there's no name to give.
      expect slips.has(json.parse(reply.body).at("field").opt_text() else "")
    }
  })
}
