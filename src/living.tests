// A couple living with their frames, on the real server. The checks here are written from SPEC.md
// and NOTES.md, and keep their own record of what was sent and when it's revealed.
import time
import server/scenarios { TestClient, day, move_clock }
import ./check_ins { Instructions, Report, ShowingView }
import ./frame { PastShowing }
import ./helpers { Home, Member, log_in, new_home, send_report, with_server }
import ./places { Place, WallClock, instant }

with scenarios

// ## The record

type Side = Int where 0 <= it <= 1

// A surprise that hasn't been tapped. `chosen` is the instant that its sender meant.
type Gift { recipient: Side, clock: WallClock, chosen: Moment, reveal_at: Moment }

type Sent { id: Text, sender: Side, gift: Gift? = none }

fn Sent.is_for_frame(self, side: Side, now: Moment) -> Bool {
  gift = @gift else return true
  gift.recipient == side and now >= gift.reveal_at
}

fn Sent.is_listed_for(self, who: Side, now: Moment) -> Bool {
  @sender == who or @is_for_frame(who, now)
}

type Device {
  place: Place,
  client: TestClient,
  held: List<Text> = [],
  told: Instructions? = none,
  reported_held: List<Text> = [],
  history: List<ShowingView> = [],  // what it has finished showing
}

type World {
  home: Home,
  people: List<Member>,
  logged_in_at: Moment,
  devices: List<Device> = [],
  album: List<Sent> = [],
}

// ## What people and frames do

fn World.new(places: [Place], start: Str) -> World {
  move_clock(instant(start) - Clock.now())
  home = new_home()
  var world = World { home, people: [home.ann, home.bo], logged_in_at: Clock.now() }
  for side, place in places {
    world.devices.push(Device { place, client: home.pair(world.people[side]) })
    world.move(side, place)
  }

  world
}

fn World.send(edit self, sender: Side, anniversary: time.Date? = none) {
  query = if anniversary is some(date) { "anniversary={date}" } else { "" }
  @album.push(Sent { id: @home.upload(@people[sender], query), sender })
}

fn World.send_surprise(edit self, sender: Side) {
  reply = @home.leave_surprise(@people[sender])
  if @album.count(it => it.sender == sender and it.gift is not none) == 50 {
    expect reply.text_at("error") == "too_many_surprises"
    return
  }

  recipient = 1 - sender
  place = @devices[recipient].place
  chosen = place.next_waking(Clock.now())
  gift = Gift { recipient, clock: place.clock_at(chosen), chosen, reveal_at: chosen }
  @album.push(Sent { id: reply.text_at("id"), sender, gift })
}

// They may try this on a picture that they can't see.
fn World.delete(edit self, who: Side, choice: Int) {
  if @album.is_empty() { return }
  position = choice % @album.size
  may_delete = @album[position].is_listed_for(who, Clock.now())
  reply = @people[who].client.delete("{@home.path}/pictures/{@album[position].id}")
  expect reply.status() == if may_delete { 204 } else { 404 }
  if may_delete { _ = @album.remove(position) }
}

fn World.move(edit self, side: Side, place: Place) {
  expect @people[side].client.put("{@home.path}/hours", place.hours()).status() == 204
  @devices[side].place = place
  for edit sent in @album {
    if edit sent.gift is some(gift) and gift.recipient == side and Clock.now() < gift.reveal_at {
      gift.reveal_at = max(gift.chosen, place.moment_at(gift.clock))
    }
  }
}

// Reports what has finished since the last check-in, and checks the reply.
fn World.check_in(edit self, side: Side, tapped: List<Text> = []) {
  var device = @devices[side], shown = List<PastShowing>()
  now = Clock.now()
  if device.told is some(last) {
    finished = last.playlist.filter(it => last.now < it.ends_at <= now)
    shown = finished.map(it => PastShowing { picture_id: it.picture_id, at: it.starts_at })
    device.history.append(finished)
  }

  for edit sent in @album {
    if tapped.has(sent.id) and sent.is_for_frame(side, now) { sent.gift = none }
  }

  told = send_report(device.client, Report { held: device.held, shown, tapped })
  allowed = @album.filter(it => it.is_for_frame(side, now))
  showable = allowed.filter(it => device.held.has(it.id))
  device.reported_held = showable.map(it => it.id)
  check_downloads(told, device, allowed.map(it => it.id))
  check_playlist(told, device, @devices[1 - side])
  check_surprises(told, showable.filter(it => it.gift is not none).map(it => it.id))

  device.held.retain(id => not told.discard.has(id))
  device.held.append(told.download.map(it => it.id))
  device.told = told
  @devices[side] = device
}

// ## The checks

fn World.check_listings(self) {
  now = Clock.now()
  for who, person in @people {
    expected = @album.filter(it => it.is_listed_for(who, now)).map(it => it.id)
    expect @home.listed_for(person).sorted() == expected.sorted()
  }
}

fn check_downloads(told: Instructions, device: Device, allowed: List<Text>) {
  expect told.download.map(it => it.id).sorted()
    == allowed.filter(id => not device.held.has(id)).sorted()
  expect told.discard == device.held.filter(id => not allowed.has(id))
}

fn check_playlist(told: Instructions, device: Device, other: Device) {
  expect told.playlist_ends_at >= told.now + 24h
  for i, showing in told.playlist {
    expect showing.starts_at < showing.ends_at
      and (i == 0 or told.playlist[i - 1].ends_at <= showing.starts_at)
    expect device.place.is_awake_for(showing.starts_at, showing.ends_at)
    expect device.reported_held.has(showing.picture_id)
    if not showing.shared { continue }

    theirs = other.told else panic("the other frame has never checked in")
    expect other.place.is_awake_for(showing.starts_at, showing.ends_at)
    expect other.reported_held.has(showing.picture_id)
    expect showing.starts_at >= theirs.playlist_ends_at
      or theirs.playlist.any(
        it => it.starts_at == showing.starts_at and it.picture_id == showing.picture_id
      )
  }
}

// `waiting` has the revealed surprises that the frame holds.
fn check_surprises(told: Instructions, waiting: List<Text>) {
  for showing in told.playlist {
    expect (showing.reason == :surprise) == waiting.has(showing.picture_id)
  }

  // Every place is awake for over 60 quarters a day, so a day has room for 30 surprises.
  expect waiting.count(id => told.playlist.any(it => it.picture_id == id)) >= min(waiting.size, 30)
}

// ## The tests

type Minutes = Int where 0 <= it <= 1_500

type Step =
  | wait(Minutes)
  | wait_for_reveal
  | check_in(Side)
  | tap_everything(Side)
  | lose_a_picture(Side)
  | send(Side)
  | send_anniversary(Side)
  | send_surprise(Side)
  | delete_a_picture(Side, u8)
  | move(Side, Place)

// A request takes a few milliseconds, and the record has to agree with the server on which minute
// it's made in.
fn skip_end_of_minute() {
  if Clock.now().seconds() % 60 > 55 { move_clock(5s) }
}

fn World.wait_until(edit self, moment: Moment) {
  move_clock(max(moment - Clock.now(), 0s))

  // A session lasts 30 days.
  if Clock.now() > @logged_in_at + day * 20 {
    for edit person in @people { person.client = log_in(person.client.name) }
    @logged_in_at = Clock.now()
  }

  skip_end_of_minute()
  @check_listings()
  for side in [0, 1, 0] { @check_in(side) }
}

fn World.take_step(edit self, step: Step) {
  match step {
    :wait(minutes) => @wait_until(Clock.now() + minutes * 1m + 7s)
    :wait_for_reveal => {
      now = Clock.now()
      next = @album.filter_map(it => it.gift?.reveal_at).filter(it => it > now).min() else return
      @wait_until(next - 5s)
      @wait_until(next)
    }
    :check_in(side) => @check_in(side)
    :tap_everything(side) => @check_in(side, @album.map(it => it.id))
    :lose_a_picture(side) => _ = @devices[side].held.pop()
    :send(sender) => @send(sender)
    :send_anniversary(sender) => @send(sender, anniversary: time.date(Clock.now() + 12h))
    :send_surprise(sender) => @send_surprise(sender)
    :delete_a_picture(who, choice) => @delete(who, choice)
    :move(side, place) => @move(side, place)
  }
}

// Europe's clocks change on March 28, and Lord Howe's on April 3 in UTC.
test "every reply keeps the rules, whatever happens between check-ins" (
  a: Place,
  b: Place,
  steps: List<Step>,
) {
  set_time_limit(5m)
  start = each("2027-03-27T09:00", "2027-04-02T20:00")
  with_server(() => {
    var world = World([a, b], start)
    for side in 0..2 { world.send(side) }
    for side in [0, 1, 0, 1] { world.check_in(side) }
    for step in steps {
      skip_end_of_minute()
      world.take_step(step)
    }

    world.wait_until(Clock.now())
  })
}

test "in a week, each frame shows every picture, and the two agree whenever both are awake" {
  set_time_limit(5m)
  (place, hours_between_check_ins) = (each(Place.lisbon, Place.tokyo, Place.kathmandu), each(2, 24))
  with_server(() => {
    var world = World([:london, place], "2027-03-25T00:00")
    for _ in 0..64 { world.send(0) }
    for side in [0, 1, 0, 1] { world.check_in(side) }

    for hour in 1..=7 * 24 {
      move_clock(1h)
      if hour % 2 == 0 { world.check_in(0) }
      if hour % hours_between_check_ins == 0 { world.check_in(1) }
    }

    for side, device in world.devices {
      expect Set.of(device.history.map(it => it.picture_id)).size == 64
      other = world.devices[1 - side]
      theirs = Set.of(other.history.map(it => (it.starts_at, it.picture_id)))
      for showing in device.history {
        if other.place.is_awake_for(showing.starts_at, showing.ends_at) {
          expect theirs.has((showing.starts_at, showing.picture_id))
        }
      }
    }
  })
}
