// The older pictures have to keep coming round on Ann's frame, though fresh ones never stop.
import time
import server/scenarios { TestClient, move_clock }
import ./check_ins { Report, ShowingView }
import ./frame { PastShowing }
import ./helpers { hours_in, new_home, send_report, with_server }

with scenarios

// Bo lives in London too, but sleeps until `wakes_at`. If his frame is stuck, it keeps checking in
// with its first picture and never downloads another.
type Life {
  wakes_at: Str,
  is_stuck: Bool,
  batch_size: Int,  // how many pictures he sends every third day
  has_surprise: Bool = false,
  has_anniversaries: Bool = false,
  reports_fresh: Bool = true,
}

// Downloads what's offered, and returns the playlist for the day.
fn collect(frame: TestClient, held: [Text], shown: List<PastShowing>) -> List<ShowingView> {
  offered = send_report(frame, Report { held, shown }).download.map(it => it.id)
  send_report(frame, Report { held: held + offered }).playlist
}

fn reports_of(playlist: [ShowingView]) -> List<PastShowing> {
  playlist
    .filter(it => it.ends_at <= Clock.now())
    .map(it => PastShowing { picture_id: it.picture_id, at: it.starts_at })
}

// Lives for two weeks, and expects every older picture to be shown in the second.
fn Life.check(self) {
  with_server(() => {
    home = new_home()
    hours = hours_in("Europe/London", "22:30", @wakes_at)
    expect home.bo.client.put("{home.path}/hours", hours).status() == 204
    expect home.ann.client.put("{home.path}/hours", hours_in("Europe/London", "22:30")).status()
      == 204
    older = List.filled_by(3, _ => home.upload(home.bo))
    (anns, bos) = (home.pair(home.ann), home.pair(home.bo))
    if @has_surprise { _ = home.leave_surprise(home.bo) }

    // The same picture is dated afresh each day.
    wedding = home.upload(home.ann)
    var hers = List<ShowingView>(), his = List<ShowingView>(), seen = Set<Text>()
    move_clock(18h)
    for day in 0..14 {
      if day % 3 == 0 {
        for _ in 0..@batch_size { _ = home.upload(home.bo) }
      }

      if @has_anniversaries {
        body = "\{\"anniversary\":\"{time.date(Clock.now())}\"}"
        expect home.ann.client.patch("{home.path}/pictures/{wedding}", body).status() == 204
      }

      if @is_stuck {
        _ = send_report(bos, Report { held: copy older[..1] })
      } else {
        his = collect(bos, older, reports_of(his))
      }

      hers =
        collect(anns, older, reports_of(hers.filter(it => @reports_fresh or it.reason != :new)))
      expect hers.any(it => it.reason == :new) or (@has_surprise and @has_anniversaries)
      if day >= 7 { seen.extend(hers.map(it => it.picture_id)) }
      move_clock(24h)
    }

    expect older.all(id => seen.has(id))
  })
}

test "older pictures keep coming round among fresh ones, reported or not" {
  set_time_limit(5m)
  (wakes_at, is_stuck) = each(("07:00", false), ("15:00", false), ("15:00", true))
  Life { wakes_at, is_stuck, batch_size: 40, reports_fresh: each(true, false) }.check()
}

test "fresh pictures don't take the only turn of those that the other frame lacks" {
  set_time_limit(5m)
  (wakes_at, has_surprise, has_anniversaries) = each(
    ("07:15", false, false),
    ("07:30", false, false),
    ("07:30", true, false),
    ("07:30", false, true),
    ("09:00", true, true),
  )

  Life { wakes_at, is_stuck: true, batch_size: 1, has_surprise, has_anniversaries }.check()
}
