// What the scenes share. A scene runs the real server on a simulated network, disk and clock, and
// starts on Monday 2027-03-01, just after 09:00 UTC.
import codec
import json
import server/scenarios { Reply, TestClient, anonymous, as_user }
import ./check_ins { Instructions, Report, ShowingView }
import ./device { Device }
import ./main
import ./pictures { PictureList, PictureView }

pub fn with_server(scene: fn()) { scenarios.run(main.main, scene) }

pub fn sign_up(name: Str) -> TestClient {
  as_user(name).with_login(anonymous().post("/join", "name={name}&password={name}+password", :form))
}

pub fn log_in(name: Str) -> TestClient {
  as_user(name)
    .with_login(anonymous().post("/login", "name={name}&password={name}+password", :form))
}

// A request's body that gives a partner's hours.
pub fn hours_in(time_zone: Str, quiet_from: Str = "23:00", quiet_until: Str = "07:00") -> Text {
  hours = json.object()
    .put("time_zone", time_zone)
    .put("quiet_from", quiet_from)
    .put("quiet_until", quiet_until)
  json.object().object("hours", hours).finish()
}

pub fn send_invitation(by: TestClient, couple_path: Str, name: Str, role: Str) -> Reply {
  by.post("{couple_path}/invitations", json.object().put("name", name).put("role", role).finish())
}

pub data Member { id: Text, client: TestClient }

// A couple. Ann lives in London and Bo in Tokyo, and both are quiet from 23:00 to 07:00. So in UTC,
// until London's clocks change on March 28, Ann is awake from 07:00 to 23:00 and Bo from 22:00 to
// 14:00.
pub data Home { path: Text, ann: Member, bo: Member }

fn join(by: TestClient, couple_path: Str, name: Str, role: Str, body: Str) -> Member {
  client = sign_up(name)
  id = send_invitation(by, couple_path, name, role).text_at("id")
  expect client.post("{couple_path}/accept", body).status() == 200
  Member { id, client }
}

pub fn new_home(name_prefix: Str = "") -> Home {
  client = sign_up("{name_prefix}ann")
  created = client.post("/couples", hours_in("Europe/London"))
  path = "/couples/{created.text_at("id")}"
  bo = join(client, path, "{name_prefix}bo", "partner", hours_in("Asia/Tokyo"))
  Home { path, ann: Member { id: created.text_at("people.0.id"), client }, bo }
}

pub fn Home.add_relative(self, name: Str) -> Member {
  join(@ann.client, @path, name, "relative", "\{}")
}

pub fn Home.remove(self, by: Member, whom: Member) -> Int {
  by.client.delete("{@path}/people/{whom.id}").status()
}

// A deleted account is taken out of its couples afterward, one at a time. In a scene, that would be
// over before the next request unless it had many.
pub fn Member.delete_busy_account(self) -> Int {
  for _ in 0..40 {
    expect @client.post("/couples", hours_in("UTC")).status() == 201
  }

  @client.delete("/me").status()
}

// The server looks only at a file's first bytes.
pub fn png(subject: Str = "") -> List<u8> {
  concat([[0x89], "PNG\r\n", [0x1a], "\npretend pixels of {subject}"])
}

pub fn Home.send(self, sender: Member, file: [u8], query: Str = "") -> Reply {
  sender.client.call_with_bytes("POST", "{@path}/pictures?{query}", file)
}

// Adds a photo that's unlike any other to the collection, and returns its id.
pub fn Home.upload(self, sender: Member, query: Str = "") -> Text {
  @send(sender, png(codec.hex(Random.bytes(16))), query).text_at("id")
}

pub fn Home.leave_surprise(self, sender: Member, query: Str = "", file: List<u8> = png()) -> Reply {
  sender.client.call_with_bytes("POST", "{@path}/surprises?{query}", file)
}

pub fn Home.listed_for(self, member: Member) -> List<Text> {
  reply = member.client.get("{@path}/pictures")
  List.filled_by(reply.int_at("pictures.size"), i => reply.text_at("pictures.{i}.id"))
}

pub fn Home.listing(self, member: Member) -> List<PictureView> {
  reply = member.client.get("{@path}/pictures")
  json.try_decode<PictureList>(reply.body)?.pictures else panic("the listing got {reply.status()}")
}

pub fn Home.described_to(self, member: Member, id: Str) -> PictureView {
  @listing(member).first_where(it => it.id == id) else panic("that picture isn't listed")
}

// Returns a client that signs in as the partner's new frame.
pub fn Home.pair(self, partner: Member) -> TestClient {
  body = json.object().put("password", "{partner.client.name} password").finish()
  key = partner.client.post("{@path}/frame", body).text_at("key")
  as_user("{partner.client.name}-frame").with_header("authorization", "Bearer {key}")
}

pub fn send_report(frame: TestClient, report: Report) -> Instructions {
  reply = frame.post("/frame/check-in", json.encode(report))
  json.try_decode<Instructions>(reply.body) else panic("the check-in got {reply.status()}")
}

// Checks in as a frame that downloads all that it's offered, and returns its playlist.
pub fn sync(frame: TestClient) -> List<ShowingView> {
  var device = Device { client: frame }
  device.sync().playlist
}

// Reports these taps, and returns the time of that check-in.
pub fn tap(frame: TestClient, tapped: List<Text>) -> Moment {
  send_report(frame, Report { held: [], tapped }).now
}

pub fn shared_in(playlist: [ShowingView]) -> List<ShowingView> { playlist.filter(it => it.shared) }
