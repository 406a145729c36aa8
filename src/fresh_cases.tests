// Worked examples of hearts and fresh pictures. Times are UTC on Monday 2027-03-01, when Ann and Bo
// are both awake until 14:00.
import server/scenarios { TestClient, move_clock }
import ./check_ins { Instructions, Report, ShowingView }
import ./frame { PastShowing }
import ./helpers { Home, Member, new_home, send_report, with_server }
import ./places { instant }

with scenarios

type Device { client: TestClient, held: List<Text> }

// Ann's frame comes first. Pictures are known by their captions.
type Case { home: Home, devices: List<Device>, ids: Map<Text, Text> }

const anns = 0

fn at(clock: Str) -> Moment { instant("2027-03-01T{clock}") }

fn wait_until(clock: Str) { move_clock(at(clock) - Clock.now()) }

// Bo sent P1 to P20 before the frames were paired, and each checked in with them at 09:01.
fn Case.new(frame_count: Size) -> Case {
  home = new_home()
  var case = Case { home, devices: [], ids: Map() }
  for n in 1..=20 { case.send(home.bo, "P{n}") }
  for partner in [home.ann, home.bo].first_items(frame_count) {
    case.devices.push(Device { client: home.pair(partner), held: case.ids.values() })
  }

  wait_until("09:01")
  for device in case.devices { _ = send_report(device.client, Report { held: device.held }) }
  case
}

fn Case.send(edit self, sender: Member, name: Str) {
  @ids[name] = @home.upload(sender, "caption={name}")
}

fn Case.surprise_ann(edit self) {
  reply = @home.leave_surprise(@home.bo, "caption=S&local_time=2027-03-01T09:06")
  @ids["S"] = reply.text_at("id")
}

fn Case.showing(self, name: Str, clock: Str) -> PastShowing {
  PastShowing { picture_id: @ids[name], at: at(clock) }
}

// The frame reports P1 at 09:00, downloads what it's offered, and checks in again. This returns the
// first reply, with the second's playlist.
fn Case.check_in(
  edit self,
  side: Size,
  shown: List<PastShowing> = [],
  taps: [Str] = [],
) -> Instructions {
  var report = Report {
    held: @devices[side].held,
    shown: [@showing("P1", "09:00")] + shown,
    tapped: taps.map(name => @ids[name]),
  }

  first = send_report(@devices[side].client, report)
  report.held.append(first.download.map(it => it.id))
  @devices[side].held = report.held
  Instructions { ..first, playlist: send_report(@devices[side].client, report).playlist }
}

fn Case.downloads(self, told: Instructions) -> List<Text> {
  told.download.flat_map(download => @ids.filter((_, id) => id == download.id).keys())
}

// The first few showings, each with its reason unless that's `rotation`.
fn line_up(playlist: [ShowingView], count: Size) -> Text {
  playlist.first_items(count)
    .map(it => if it.reason == :rotation { it.caption } else { "{it.caption}:{it.reason.name}" })
    .join(" ")
}

test "1. a new picture comes next, and then every two hours for three days" {
  with_server(() => {
    var case = Case(frame_count: 1)
    wait_until("09:05")
    case.send(case.home.bo, "N")
    wait_until("09:06")
    playlist = case.check_in(anns).playlist
    expect playlist[0].starts_at == at("09:00")
    expect line_up(playlist, 11) == "P1 N:new P2 P3 P4 P5 P6 P7 P8 N:new P9"

    move_clock(instant("2027-03-04T07:01") - Clock.now())
    fresh = case.check_in(anns).playlist.filter(it => it.reason == :new)
    expect not fresh.is_empty() and fresh.all(it => it.starts_at <= instant("2027-03-04T09:05"))
  })
}

test "1. a picture that Ann sends herself waits its turn" {
  with_server(() => {
    var case = Case(frame_count: 1)
    wait_until("09:05")
    case.send(case.home.ann, "N")
    wait_until("09:06")
    playlist = case.check_in(anns).playlist
    expect line_up(playlist, 21) == List.filled_by(20, i => "P{i + 1} ").join("") + "N"
    expect playlist[20].starts_at == at("14:00")
  })
}

test "2. the newest comes first, and older pictures come in between" {
  with_server(() => {
    var case = Case(frame_count: 1)
    wait_until("09:05")
    for name in ["X", "Y", "Z"] { case.send(case.home.bo, name) }
    wait_until("09:06")
    told = case.check_in(anns)
    expect case.downloads(told) == ["Z", "Y", "X"]
    expect line_up(told.playlist, 12) == "P1 Z:new P2 Y:new P3 X:new P4 P5 P6 Z:new P7 Y:new"
  })
}

test "3. a surprise keeps every other quarter" {
  with_server(() => {
    var case = Case(frame_count: 1)
    wait_until("09:05")
    for name in ["X", "Y", "Z"] { case.send(case.home.bo, name) }
    case.surprise_ann()
    wait_until("09:07")
    told = case.check_in(anns)
    expect case.downloads(told) == ["S", "Z", "Y", "X"]
    expect line_up(told.playlist, 12)
      == ["Z:new", "P2", "Y:new", "P3", "X:new", "P4"].map(it => "S:surprise {it}").join(" ")
  })
}
