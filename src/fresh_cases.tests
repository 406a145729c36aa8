// Worked examples of hearts and fresh pictures. Times are UTC on Monday 2027-03-01, when Ann and Bo
// are both awake until 14:00.
import json
import time
import server/scenarios { kill, move_clock, start }
import ./check_ins { Instructions, ShowingView }
import ./device { Device }
import ./frame { PastShowing }
import ./helpers { Home, Member, hours_in, new_home, send_invitation, shared_in, with_server }
import ./pictures { Mark, PictureView }
import ./times { utc }

with scenarios

// Ann's frame comes first. Pictures are known by their captions.
type Case { home: Home, devices: List<Device>, ids: Map<Text, Text> }

const anns = 0
const bos = 1

fn wait_until(clock: Str) { move_clock(utc("2027-03-01T{clock}") - Clock.now()) }

// Bo sent P1 to P20 before the frames were paired, and each checked in with them at 09:01.
fn Case.new(frame_count: Size) -> Case {
  home = new_home()
  var case = Case { home, devices: [], ids: Map() }
  for n in 1..=20 { case.send(home.bo, "P{n}") }
  for partner in [home.ann, home.bo].first_items(frame_count) {
    case.devices.push(Device { client: home.pair(partner), held: case.ids.values() })
  }

  wait_until("09:01")
  for edit device in case.devices { _ = device.check_in() }
  case
}

fn Case.send(edit self, sender: Member, name: Str) {
  @ids[name] = @home.upload(sender, "caption={name}")
}

fn Case.surprise_ann(edit self) {
  reply = @home.leave_surprise(@home.bo, "caption=S&local_time=2027-03-01T09:06")
  @ids["S"] = reply.text_at("id")
}

fn Case.showing(self, name: Str, clock: Str) -> PastShowing {
  PastShowing { picture_id: @ids[name], at: utc("2027-03-01T{clock}") }
}

// The frame reports P1 at 09:00, downloads what it's offered, and checks in again.
fn Case.check_in(
  edit self,
  side: Size,
  shown: List<PastShowing> = [],
  taps: [Str] = [],
) -> Instructions {
  @devices[side].sync([@showing("P1", "09:00")] + shown, taps.map(name => @ids[name]))
}

fn Case.downloads(self, told: Instructions) -> List<Text> {
  told.download.flat_map(download => @ids.filter((_, id) => id == download.id).keys())
}

// The first few showings, each with its reason unless that's `rotation`.
fn line_up(playlist: [ShowingView], count: Size) -> Text {
  playlist.first_items(count)
    .map(it => if it.reason == :rotation { it.caption } else { "{it.caption}:{it.reason.name}" })
    .join(" ")
}

test "a new picture comes next, and then every two hours for three days" {
  with_server(() => {
    var case = Case(frame_count: 1)
    wait_until("09:05")
    case.send(case.home.bo, "N")
    wait_until("09:06")
    playlist = case.check_in(anns).playlist
    expect playlist[0].starts_at == utc("2027-03-01T09:00")
    expect line_up(playlist, 11) == "P1 N:new P2 P3 P4 P5 P6 P7 P8 N:new P9"

    move_clock(utc("2027-03-04T07:01") - Clock.now())
    fresh = case.check_in(anns).playlist.filter(it => it.reason == :new)
    expect not fresh.is_empty() and fresh.all(it => it.starts_at <= utc("2027-03-04T09:05"))
  })
}

test "a picture that Ann sends herself waits its turn" {
  with_server(() => {
    var case = Case(frame_count: 1)
    wait_until("09:05")
    case.send(case.home.ann, "N")
    wait_until("09:06")
    playlist = case.check_in(anns).playlist
    expect line_up(playlist, 21) == List.filled_by(20, i => "P{i + 1} ").join("") + "N"
    expect playlist[20].starts_at == utc("2027-03-01T14:00")
  })
}

test "the newest comes first, and older pictures come in between" {
  with_server(() => {
    var case = Case(frame_count: 1)
    wait_until("09:05")
    for name in ["X", "Y", "Z"] { case.send(case.home.bo, name) }
    wait_until("09:06")
    told = case.check_in(anns)
    expect case.downloads(told) == ["Z", "Y", "X"]
    expect line_up(told.playlist, 12) == "P1 Z:new P2 Y:new P3 X:new P4 P5 P6 Z:new P7 Y:new"
  })
}

test "a surprise keeps every other quarter" {
  with_server(() => {
    var case = Case(frame_count: 1)
    wait_until("09:05")
    for name in ["X", "Y", "Z"] { case.send(case.home.bo, name) }
    case.surprise_ann()
    wait_until("09:07")
    told = case.check_in(anns)
    expect case.downloads(told) == ["S", "Z", "Y", "X"]
    expect line_up(told.playlist, 12)
      == ["Z:new", "P2", "Y:new", "P3", "X:new", "P4"].map(it => "S:surprise {it}").join(" ")
  })
}

// The first two showings of a picture that aren't shared.
fn asides_of(playlist: [ShowingView], name: Str) -> List<Text> {
  playlist.filter(it => it.caption == name and not it.shared).first_items(2).map(it => {
    (from, until) = (time.format(it.starts_at), time.format(it.ends_at))
    "{from[11..16]} to {until[11..16]} {it.reason.name}"
  })
}

fn Case.picture(self, viewer: Member, name: Str) -> PictureView {
  @home.described_to(viewer, @ids[name])
}

test "in shared hours a new picture gets the last five minutes, and its sender hears back" {
  with_server(() => {
    var case = Case(frame_count: 2)
    (ann, cy) = (case.home.ann, case.home.add_relative("cy"))
    wait_until("09:05")
    case.send(cy, "N")
    wait_until("09:06")
    for side in [anns, bos] {
      playlist = case.check_in(side).playlist
      expect line_up(shared_in(playlist), 10) == "P1 P2 P3 P4 P5 P6 P7 P8 P9 P10"
      expect asides_of(playlist, "N") == ["09:10 to 09:15 new", "11:10 to 11:15 new"]
    }

    expect case.home.listing(cy).map(it => (it.caption, it.hearts.size, it.last_shown.size))
      == [("N", 0, 0)]

    wait_until("09:16")
    hers = case.check_in(anns, [case.showing("N", "09:10")], taps: ["N"])
    his = case.check_in(bos).playlist.filter(it => it.caption == "N")
    expect case.picture(cy, "N").last_shown
      == [Mark { partner_id: ann.id, at: utc("2027-03-01T09:10") }]
    expect case.picture(cy, "N").hearts == [Mark { partner_id: ann.id, at: hers.now }]
    expect hers.playlist.all(it => it.reason != :new)
    expect not his.is_empty() and his.all(it => it.reason == :heart)
  })
}

test "a heart brings a picture to the other frame, until that sends one back" {
  with_server(() => {
    var case = Case(frame_count: 2)
    before = shared_in(case.check_in(anns).playlist).map(it => (it.starts_at, it.caption))
    wait_until("09:05")
    his = case.check_in(bos, taps: ["P1"])
    expect his.playlist.all(it => it.reason == :rotation)

    wait_until("09:06")
    playlist = case.check_in(anns).playlist
    expect shared_in(playlist).map(it => (it.starts_at, it.caption)) == before
    expect line_up(playlist, 4) == "P1:heart P2 P1:heart P3"
    expect asides_of(playlist, "P1") == ["09:25 to 09:30 heart", "11:25 to 11:30 heart"]

    wait_until("09:07")
    hers = case.check_in(anns, taps: ["P1"])
    hearts: List<Mark> = [
      Mark { partner_id: case.home.bo.id, at: his.now },
      Mark { partner_id: case.home.ann.id, at: hers.now },
    ]

    expect case.picture(case.home.ann, "P1").hearts == hearts
    expect (hers.playlist + case.check_in(bos).playlist).all(it => it.reason != :heart)

    wait_until("09:30")
    for side in [anns, bos] { _ = case.check_in(side, taps: ["P1"]) }
    kill()
    start([])
    expect case.picture(case.home.ann, "P1").hearts == hearts
  })
}

test "opening a surprise sends a heart back" {
  with_server(() => {
    var case = Case(frame_count: 2)
    wait_until("09:02")
    case.surprise_ann()
    wait_until("09:03")
    case.ids["unknown"] = "0".repeat(32)
    [hidden, unknown] = ["S", "unknown"].map(name => {
      told = case.check_in(anns, [case.showing(name, "09:02")], taps: [name])
      json.encode(Instructions { ..told, now: utc("2027-03-01T09:03") })
    }) else panic("there are two")

    expect hidden == unknown
    waiting = case.picture(case.home.bo, "S")
    expect waiting.surprise is not none and waiting.hearts + waiting.last_shown == []

    wait_until("09:07")
    expect case.check_in(anns).playlist.all(it => it.reason != :new)
    wait_until("09:12")
    hers = case.check_in(anns, taps: ["S"])
    opened = case.picture(case.home.bo, "S")
    expect opened.surprise is none and hers.playlist.all(it => it.reason != :new)
    expect opened.hearts == [Mark { partner_id: case.home.ann.id, at: hers.now }]

    wait_until("09:13")
    his = case.check_in(bos)
    expect case.downloads(his) == ["S"]
    expect asides_of(his.playlist, "S")[0] == "09:25 to 09:30 heart"
  })
}

test "a heart outlasts a frame, and goes with its partner" {
  with_server(() => {
    var case = Case(frame_count: 2)
    home = copy case.home
    wait_until("09:05")
    _ = case.check_in(bos, taps: ["P5"])
    _ = home.pair(home.bo)
    expect case.picture(home.ann, "P5").hearts.map(it => it.partner_id) == [home.bo.id]
    expect home.listing(home.ann).all(it => it.last_shown.is_empty())
    expect case.check_in(anns).playlist.any(it => it.reason == :heart)

    expect home.remove(by: home.bo, whom: home.bo) == 204
    expect case.picture(home.ann, "P5").hearts.is_empty()
    expect case.check_in(anns).playlist.all(it => it.reason != :heart)

    expect send_invitation(home.ann.client, home.path, "bo", "partner").status() == 201
    expect home.bo.client.post("{home.path}/accept", hours_in("Asia/Tokyo")).status() == 200
    expect case.picture(home.ann, "P5").hearts.is_empty()
  })
}
