// Frames that don't report all that they're told to show.
import server/scenarios { move_clock }
import ./check_ins { Report }
import ./device { Device, report_of }
import ./frame { PastShowing }
import ./helpers { Home, hours_in, new_home, send_report, with_server }
import ./times { utc }

with scenarios

// Its pictures are known by letters, in the order that they were added.
fn anns_frame(home: Home, picture_count: Size) -> Device {
  held = List.filled_by(picture_count, _ => home.upload(home.bo))
  Device { client: home.pair(home.ann), held }
}

fn Device.letter(self, picture_id: Str) -> Text {
  position = @held.find(picture_id) else panic("a frame shows only what it holds")
  "ABCDEFGH"[position..position + 1]
}

// Plays up to now, and returns every showing that has ever begun, once each.
fn Device.all_begun(edit self) -> List<PastShowing> {
  now = Clock.now()
  @play(it => it.starts_at <= now)
  Set.of(@history.map(report_of)).keys()
}

// Reports every showing that has ever begun of the pictures with these letters.
fn Device.report_letters(edit self, reported: Str) {
  begun = @all_begun()
  _ = @check_in(begun.filter(it => reported.contains(@letter(it.picture_id))))
}

fn Device.coming(self, count: Size) -> Text {
  @to_show.first_items(count).map(it => @letter(it.picture_id)).join("")
}

test "pictures that aren't reported get one more try, and then wait their turn" {
  (reported, expected) = each(("CD", "ABABCDABCD"), ("", "ABABCDCDAB"), ("ABCD", "ABCDABCDAB"))
  with_server(() => {
    var device = anns_frame(new_home(), 4), screen = ""
    move_clock(1m)
    for _ in 0..10 {
      device.report_letters(reported)
      screen += device.coming(1)
      move_clock(15m)
    }

    expect screen == expected
  })
}

test "a first miss costs nothing, and no showing is missed twice" {
  with_server(() => {
    var device = anns_frame(new_home(), 4)
    move_clock(1m)
    _ = device.check_in()
    for pause in [30m, 1m] {
      move_clock(pause)
      _ = device.check_in()
      expect device.coming(5) == "CABDC"
    }
  })
}

// ## The harm

type Kind = ordinary | anniversary | surprise
type Picture { kind: Kind, is_reported: Bool }
type Company = alone | in_tokyo | in_london
type MinutesApart = Int where 15 <= it <= 1_440

test "every picture keeps coming round, whichever ones a frame fails to report" (
  pictures: [Picture; 5],
  company: Company,
  minutes: MinutesApart,
) {
  set_time_limit(5m)
  with_server(() => {
    home = new_home()
    var anns = anns_frame(home, 0), reported = ""
    for picture in pictures {
      id = match picture.kind {
        :ordinary => home.upload(home.bo)
        :anniversary => home.upload(home.bo, "anniversary=2019-03-03")
        :surprise => home.leave_surprise(home.bo).text_at("id")
      }

      anns.held.push(id)
      if picture.is_reported { reported += anns.letter(id) }
    }

    var bos = Device { client: home.pair(home.bo), held: anns.held }
    if company == :in_london {
      expect home.bo.client.put("{home.path}/hours", hours_in("Europe/London")).status() == 204
    }

    while Clock.now() < utc("2027-03-04T00:00") {
      anns.report_letters(reported)
      if company != :alone { _ = bos.check_in() }
      move_clock(minutes * 1m)
    }

    lately = anns.all_begun().filter(it => it.at >= utc("2027-03-03T00:00"))
    for id in anns.held { expect lately.any(it => it.picture_id == id) }

    // A miss isn't a tap, so no surprise has reached Bo's frame.
    expect send_report(bos.client, Report { held: [] }).download.size
      == pictures.count(it => it.kind != :surprise)
  })
}

test "every picture is seen on a frame that's switched on only in the evenings" {
  set_time_limit(5m)
  picture_count = each(50, 60, 100)
  with_server(() => {
    var device = anns_frame(new_home(), picture_count), seen = Set<Text>()
    for evening in 0..20 {
      move_clock(utc("2027-03-01T18:01") + evening * 24h - Clock.now())
      shown = device.check_in().playlist.first_items(20).map(report_of)
      move_clock(5h)
      _ = device.check_in(shown)
      seen.extend(shown.map(it => it.picture_id))
    }

    expect seen.size == picture_count
  })
}

test "lots don't let files that won't display take over" {
  set_time_limit(5m)
  between_check_ins = each(2h, 24h)
  with_server(() => {
    var device = anns_frame(new_home(), 70)
    good = copy device.held[66..]
    while Clock.now() < utc("2027-03-25T00:00") {
      shown = device.all_begun().filter(it => good.has(it.picture_id))
      _ = device.check_in(shown).playlist
      move_clock(between_check_ins)
    }

    lately = device.history.filter(it => it.starts_at >= utc("2027-03-19T00:00"))
    for id in good { expect lately.any(it => it.picture_id == id) }
  })
}

// ## The rule

// A slow model, which keeps every report and every miss.
type History {
  reports: List<PastShowing> = [],
  misses: List<PastShowing> = [],
  began_to_count: Map<Text, Moment> = Map(),
}

fn History.latest_report(self, id: Str) -> Moment {
  @reports.filter(it => it.picture_id == id).map(it => it.at).max() else Moment.epoch()
}

fn History.misses_since_report(self, id: Str) -> List<Moment> {
  reported = @latest_report(id)
  @misses.filter(it => it.picture_id == id and it.at > reported).map(it => it.at)
}

fn History.latest_showing(self, id: Str) -> Moment {
  since = @misses_since_report(id)
  if since.size > 1 { since[since.size - 1] } else { @latest_report(id) }
}

fn History.miss(edit self, id: Str, at: Moment) {
  @misses.push(PastShowing { picture_id: id, at })
  if @misses_since_report(id).size == 2 { @began_to_count[id] = at }
}

fn History.is_overlooked(self, id: Str, now: Moment) -> Bool {
  @misses_since_report(id).size >= 2 and now >= @began_to_count[id] + 24h
}

// Four pictures have five places. This says which has the lot for a quarter.
fn lot_at(start: Moment) -> Int {
  turned = F64(start.seconds() / 86_400) * 0.618034
  first = ((turned - turned.floor()) * 5.0).to_int() else panic("that's under 5")
  (first + 3 * (start.seconds() % 86_400 / 900)) % 5
}

// A frame may report any showings that have begun, however late, and as often as it likes.
type Visit { minutes_later: u8, reports: List<u8> }

test "the picture whose report or counted miss is oldest comes next, unless one has the lot" (
  visits: List<Visit>,
) {
  set_time_limit(5m)
  compare_with_model(visits)
}

test "that holds over eight days of late reports, by when some pictures are overlooked" {
  visit = Visit { minutes_later: 163, reports: [32, 100, 117, 114, 105, 110] }
  compare_with_model(List.filled(74, visit))
}

fn compare_with_model(visits: [Visit]) {
  with_server(() => {
    var device = anns_frame(new_home(), 4), history = History {}
    var playlist = device.check_in().playlist
    for visit in visits {
      last_check_in = Clock.now()
      move_clock(Int(visit.minutes_later) * 1m)
      begun = device.all_begun()
      shown = visit.reports.map(n => begun.reversed()[n % begun.size])
      told = device.check_in(shown)

      history.reports.extend(shown)
      for showing in playlist {
        if last_check_in < showing.ends_at <= told.now
            and history.latest_report(showing.picture_id) < showing.starts_at {
          history.miss(showing.picture_id, showing.starts_at)
        }
      }

      var last_shown = Map.of(device.held, id => (id, history.latest_showing(id)))
      for showing in told.playlist.first_items(4) {
        // The picture on the screen stays there.
        on_screen = playlist.first_where(it => it.starts_at == showing.starts_at)
        lot = device.held.get(lot_at(showing.starts_at))
        longest = device.held.sorted_by(id => last_shown[id])[0]
        expected = if showing.starts_at <= told.now and on_screen is some(it) {
          it.picture_id
        } else if lot is some(id)
            and history.is_overlooked(id, told.now)
            and last_shown[longest] > Moment.epoch() {
          id
        } else {
          longest
        }

        expect showing.picture_id == expected
        last_shown[expected] = showing.starts_at
      }

      playlist = told.playlist
    }
  })
}
