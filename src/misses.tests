// Frames that don't report all that they're told to show.
import server/scenarios { TestClient, move_clock }
import ./check_ins { Report, ShowingView }
import ./frame { PastShowing }
import ./helpers { Home, new_home, send_report, with_server }

with scenarios

// Ann's frame. Its pictures are known by letters, in the order that they were added.
type Device {
  client: TestClient,
  held: List<Text>,
  playlist: List<ShowingView> = [],
  begun: List<PastShowing> = [],
}

fn Device.new(home: Home, picture_count: Size) -> Device {
  held = List.filled_by(picture_count, _ => home.upload(home.bo))
  Device { client: home.pair(home.ann), held }
}

fn Device.letter(self, picture_id: Str) -> Text {
  position = @held.find(picture_id) else panic("a frame shows only what it holds")
  "ABCDEFGH"[position..position + 1]
}

fn Device.play(edit self) {
  for showing in @playlist {
    if showing.starts_at > Clock.now() { break }
    @begun.push_unique(PastShowing { picture_id: showing.picture_id, at: showing.starts_at })
  }
}

// Reports every showing that has ever begun of the pictures with these letters.
fn Device.check_in(edit self, reported: Str = "") {
  @play()
  shown = @begun.filter(it => reported.contains(@letter(it.picture_id)))
  @playlist = send_report(@client, Report { held: @held, shown }).playlist
}

fn Device.coming(self, count: Size) -> Text {
  @playlist.first_items(count).map(it => @letter(it.picture_id)).join("")
}

test "pictures that aren't reported get one more try, and then wait their turn" {
  (reported, expected) = each(("CD", "ABABCDABCD"), ("", "ABABCDCDAB"), ("ABCD", "ABCDABCDAB"))
  with_server(() => {
    var device = Device(new_home(), 4), screen = ""
    move_clock(1m)
    for _ in 0..10 {
      device.check_in(reported)
      screen += device.coming(1)
      move_clock(15m)
    }

    expect screen == expected
  })
}

test "a first miss costs nothing, and no showing is missed twice" {
  with_server(() => {
    var device = Device(new_home(), 4)
    move_clock(1m)
    device.check_in()
    for pause in [30m, 1m] {
      move_clock(pause)
      device.check_in()
      expect device.coming(5) == "CABDC"
    }
  })
}
