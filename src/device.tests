// A photo frame, as the tests play it. Each test says when it has shown a picture, and what it
// reports.
import server/scenarios { TestClient }
import ./check_ins { Instructions, Report, ShowingView }
import ./frame { PastShowing }
import ./helpers { send_report }

pub data Device {
  client: TestClient,
  held: List<Text> = [],
  to_show: List<ShowingView> = [],     // what's left of the last playlist that reached it
  history: List<ShowingView> = [],     // what it has shown
  unreported: List<PastShowing> = [],  // the same, until the test takes them out
}

pub fn report_of(showing: ShowingView) -> PastShowing {
  PastShowing { picture_id: showing.picture_id, at: showing.starts_at }
}

pub fn Device.play(edit self, has_shown: fn(ShowingView) -> Bool) {
  shown = @to_show.filter(has_shown)
  @to_show.retain(it => not has_shown(it))
  @unreported.append(shown.map(report_of))
  @history.append(shown)
}

pub fn Device.obey(edit self, told: Instructions) {
  @held.retain(id => not told.discard.has(id))
  @held.append(told.download.map(it => it.id))
  @to_show = told.playlist
}

// Checks in and takes its playlist, but neither downloads nor discards anything.
pub fn Device.check_in(
  edit self,
  shown: List<PastShowing> = [],
  tapped: List<Text> = [],
) -> Instructions {
  told = send_report(@client, Report { held: @held, shown, tapped })
  @to_show = told.playlist
  told
}

// Checks in, obeys, and checks in again. This returns the first reply, with the second's playlist.
pub fn Device.sync(
  edit self,
  shown: List<PastShowing> = [],
  tapped: List<Text> = [],
) -> Instructions {
  first = @check_in(shown, tapped)
  @obey(first)
  Instructions { ..first, playlist: @check_in(shown, tapped).playlist }
}
