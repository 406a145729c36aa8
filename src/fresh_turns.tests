// Which picture gets each turn while some are fresh.
import time
import ./freshness { Freshness }
import ./hours { Minute, moment_of }
import ./hours_helpers { routine_in, utc_minute }
import ./playlist { Candidate, OtherFrame, Showing, Situation, never_shown }

// ## The rule

type Kind = ordinary | fresh | surprise | fresh_with_anniversary
type Picture { kind: Kind, fresh_ago: u8, shown_ago: u8?, is_on_other_frame: Bool }

// Some stop being fresh during the playlist, and some were shown before they became so.
fn Picture.candidate(self, id: Str, now: Minute) -> Candidate {
  since = moment_of(now - 17 * Int(@fresh_ago)) + (Int(@fresh_ago) % 2) * 1s
  Candidate {
    id,
    is_surprise: @kind == :surprise,
    anniversary: if @kind == :fresh_with_anniversary {
      time.Date.parse("2019-03-02")
    } else {
      none
    },
    freshness: if @kind is :fresh | :fresh_with_anniversary { Freshness { since } } else { none },
    last_shown: @shown_ago.map(it => now - 17 * Int(it)) else never_shown,
    is_on_other_frame: @is_on_other_frame,
  }
}

// A slow model, written from README.md and NOTES.md. This frame is in UTC. `shown` follows the
// playlist so far.
type Model { candidates: List<Candidate>, shown: Map<Text, Minute> }

fn is_featured(candidate: Candidate, start: Minute) -> Bool {
  candidate.is_surprise
    or (candidate.anniversary is not none and start >= utc_minute("2027-03-02T00:00"))
}

fn Model.fresh(self, start: Minute) -> List<(Text, Moment)> {
  @candidates
    .filter(it => not is_featured(it, start))
    .filter_map(it => (it.id, try it.freshness?.since))
    .filter(((_, since)) => moment_of(start) - since < 72h)
}

fn Model.due(self, start: Minute) -> List<Text> {
  unseen = @fresh(start)
    .filter(((id, since)) => @shown[id] == never_shown or moment_of(@shown[id]) < since)
    .sorted_by(((_, since)) => moment_of(start) - since)
    .map(it => it.0)
  seen = @fresh(start).map(it => it.0).filter(id => not unseen.has(id))
  unseen + seen.filter(id => start - @shown[id] >= 120).sorted_by(id => @shown[id])
}

// Who gets a quarter that surprises and anniversaries have left, outside shared hours.
fn Model.next_alone(self, start: Minute) -> Text? {
  by_wait = @candidates.sorted_by(it => @shown[it.id])
  due = @due(start).first() else return by_wait.first()?.id
  fresh = @fresh(start).map(it => it.0)
  ordinary = by_wait.filter(it => not is_featured(it, start) and not fresh.has(it.id))
  is_older_owed = fresh.any(id => ordinary.all(it => @shown[id] > @shown[it.id]))
  if is_older_owed and ordinary.first() is some(older) { older.id } else { due }
}

fn featured_in(showings: [Showing]) -> List<Showing> {
  showings.filter(it => it.reason is :surprise | :anniversary)
}

test "each turn goes to the picture that the rules for fresh ones name" (
  pictures: List<Picture>,
  minutes: u8,
  has_company: Bool,
) {
  now = utc_minute("2027-03-01T11:00") + minutes
  candidates = List.filled_by(pictures.size, i => pictures[i].candidate("{i}", now))
  other = if has_company {
    OtherFrame { routine: routine_in("Asia/Tokyo", "23:00", "08:00") }
  } else {
    none
  }

  showings = Situation { now, routine: routine_in("UTC"), candidates, other }.plan().showings

  var model = Model { candidates, shown: Map.of(candidates, it => (it.id, it.last_shown)) }
  for quarter in showings.chunks_by(it => it.start / 15) {
    (first, cut) = (quarter[0], quarter[0].start + 10)
    is_together = other?.routine.is_quiet(first.start) == false
      and candidates.any(it => it.is_on_other_frame and not it.is_surprise)
    if not is_together and first.start > now and featured_in(quarter).is_empty() {
      expect first.picture_id == model.next_alone(first.start)
    }

    model.shown[first.picture_id] = first.start
    if is_together and featured_in(quarter[1..]).is_empty() {
      due = model.due(cut).filter(id => id != first.picture_id and cut > now)
      expect quarter[1..].map(it => (it.start, it.picture_id))
        == due.first_items(1).map(id => (cut, id))
    }

    for aside in quarter[1..] { model.shown[aside.picture_id] = aside.start }
  }
}

// ## The harm

fn on_both(prefix: Str, count: Size, freshness: Freshness? = none) -> List<Candidate> {
  List.filled_by(count, i => Candidate { id: "{prefix} {i}", freshness, is_on_other_frame: true })
}

test "a flood of fresh pictures takes no turn from a surprise, an anniversary or the other frame" {
  set_time_limit(5m)
  now = utc_minute("2027-03-01T03:00")
  (fresh_count, zone) = (each(1, 7, 4_000), each("Asia/Tokyo", "Europe/Lisbon"))
  (gift_count, wedding_count) = (each(0, 2), each(0, 2))
  calm = on_both("old", 200)
    + on_both("gift", gift_count).map(it => Candidate { ..it, is_surprise: true })
    + on_both("wedding", wedding_count).map(it => {
      Candidate { ..it, anniversary: time.Date.parse("2019-03-01") }
    })

  flood = calm + on_both("new", fresh_count, Freshness { since: moment_of(now) })
  other = OtherFrame { routine: routine_in(zone) }
  before = Situation { now, routine: routine_in("UTC"), candidates: calm, other }
  ours = Situation { ..before, candidates: flood }.plan()
  expect ours.showings.any(it => it.reason == :new)
  expect featured_in(ours.showings).map(it => (it.start, it.picture_id))
    == featured_in(before.plan().showings).map(it => (it.start, it.picture_id))

  theirs = Situation {
    now,
    routine: other.routine,
    candidates: flood.filter(it => not it.is_surprise).reversed(),
    other: OtherFrame { routine: before.routine, playlist: ours },
  }.plan()

  expect theirs.showings.filter(it => it.is_shared).map(it => (it.start, it.picture_id))
    == ours.showings.filter(it => it.is_shared).map(it => (it.start, it.picture_id))
}
