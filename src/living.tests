// A couple living with their frames, on a plain State so that weeks pass quickly. The checks here
// are written from SPEC.md, and read clocks for themselves.
import time
import tzdata
import server/attachments
import ./access
import ./album { Details, Picture }
import ./check_ins { Instructions, Report, ShowingView }
import ./couple { Couple, Person }
import ./frame { Frame, PastShowing }
import ./hours { Hours }
import ./state { State }
import ./surprise { Wish }

type Side = Int where 0 <= it <= 1

// These include odd offsets, a half-hour change of clocks, and quiet hours that split a turn.
table Place | time_zone: Str        | quiet_from: Str | quiet_until: Str {
  london    | "Europe/London"       | "23:00"         | "07:00"
  lisbon    | "Europe/Lisbon"       | "23:00"         | "07:00"
  tokyo     | "Asia/Tokyo"          | "23:00"         | "07:00"
  kathmandu | "Asia/Kathmandu"      | "21:50"         | "05:20"
  lord_howe | "Australia/Lord_Howe" | "01:45"         | "09:00"
  honolulu  | "Pacific/Honolulu"    | "08:00"         | "16:01"
}

fn Place.hours(self) -> Hours {
  Hours {
    time_zone: @time_zone,
    quiet_from: time.TimeOfDay.parse(@quiet_from) else panic("that's a time"),
    quiet_until: time.TimeOfDay.parse(@quiet_until) else panic("that's a time"),
  }
}

// Whether this place is awake for all of a showing. Its quiet hours are longer than any showing.
fn Place.is_awake_for(self, showing: ShowingView) -> Bool {
  local = tzdata.load(@time_zone) else panic("that's a zone")
  [showing.starts_at, showing.ends_at - 1ms].all(moment => {
    clock = local.format("%H:%M", moment)
    if @quiet_from < @quiet_until {
      clock < @quiet_from or clock >= @quiet_until
    } else {
      clock < @quiet_from and clock >= @quiet_until
    }
  })
}

type Device {
  place: Place,
  held: List<Text> = [],
  told: Instructions? = none,
  reported_held: List<Text> = [],
  history: List<ShowingView> = [],  // what it has finished showing
  // those for its partner that aren't tapped, with their reveal times
  surprises: Map<Text, Moment> = Map(),
}

type World { state: State, now: Moment, devices: List<Device>, sent: Size = 0 }

fn World.new(places: [Place], start: Str) -> World {
  var state = State {}, people = Map<Text, Person>()
  for side, place in places {
    people["{side}"] = Person { name: place.name, hours: place.hours() }
    state.frames.insert(("us", "{side}"), Frame { caller_id: "frame {side}" })
  }

  state.couples.insert("us", Couple { people })
  World {
    state,
    now: time.parse(start) else panic("that's a time"),
    devices: places.map(place => Device { place }),
  }
}

fn World.viewer(self, side: Side) -> access.Viewer { access.partner(@state, "us", "{side}", @now) }

fn World.send(edit self, side: Side, is_surprise: Bool = false, anniversary: time.Date? = none) {
  (id, viewer) = ("picture {@sent}", @viewer(side))
  @sent += 1
  var picture = Picture {
    file: attachments.fake_file(),
    media_type: "image/png",
    sender_id: viewer.member_id,
    added_at: @now,
    details: Details { anniversary },
  }

  if is_surprise {
    hidden = Wish {}.surprise(viewer.couple(@state), viewer.member_id, @now)
    @devices[1 - side].surprises[id] = hidden.reveal_at
    picture.surprise = hidden
  }

  @state.album.add(viewer, id, picture)
}

// Reports what has finished since the last check-in, and checks the reply.
fn World.check_in(edit self, side: Side, tapped: List<Text> = []) {
  var device = @devices[side], shown = List<PastShowing>()
  if device.told is some(last) {
    finished = last.playlist.filter(it => last.now < it.ends_at <= @now)
    shown = finished.map(it => PastShowing { picture_id: it.picture_id, at: it.starts_at })
    device.history.append(finished)
  }

  device.surprises.retain((id, reveal_at) => not (tapped.has(id) and @now >= reveal_at))
  viewer = access.frame(@state, "frame {side}", @now)
  told = check_ins.check_in(edit @state, viewer, Report { held: device.held, shown, tapped })
  device.reported_held = device.held
  check_playlist(told, device, @devices[1 - side])
  check_surprises(told, device, @devices[1 - side])

  device.held.retain(id => not told.discard.has(id))
  device.held.append(told.download.map(it => it.id))
  device.told = told
  @devices[side] = device
}

fn check_playlist(told: Instructions, device: Device, other: Device) {
  expect told.playlist_ends_at >= told.now + 24h
  for i, showing in told.playlist {
    expect showing.starts_at < showing.ends_at
      and (i == 0 or told.playlist[i - 1].ends_at <= showing.starts_at)
    expect device.place.is_awake_for(showing) and device.held.has(showing.picture_id)
    if not showing.shared { continue }

    theirs = other.told else panic("the other frame has never checked in")
    expect other.place.is_awake_for(showing) and other.reported_held.has(showing.picture_id)
    expect showing.starts_at >= theirs.playlist_ends_at
      or theirs.playlist.any(
        it => it.starts_at == showing.starts_at and it.picture_id == showing.picture_id
      )
  }
}

fn check_surprises(told: Instructions, device: Device, other: Device) {
  mentioned = Set.of(told.download.map(it => it.id) + told.playlist.map(it => it.picture_id))
  for id, _ in other.surprises { expect not mentioned.has(id) }
  for id, reveal_at in device.surprises {
    if told.now < reveal_at { expect not mentioned.has(id) }
  }

  is_waiting =
    device.surprises.any((id, reveal_at) => told.now >= reveal_at and device.held.has(id))
  expect told.playlist.any(it => it.reason == :surprise) == is_waiting
}

type Minutes = Int where 0 <= it <= 1_500

type Step =
  | wait(Minutes)
  | check_in(Side)
  | tap_everything(Side)
  | lose_a_picture(Side)
  | send(Side)
  | send_anniversary(Side)
  | send_surprise(Side)
  | delete_a_picture(Side)
  | move(Side, Place)

fn World.take_step(edit self, step: Step) {
  match step {
    :wait(minutes) => @now += minutes * 1m + 7s
    :check_in(side) => @check_in(side)
    :tap_everything(side) => @check_in(side, List.filled_by(@sent, n => "picture {n}"))
    :lose_a_picture(side) => _ = @devices[side].held.pop()
    :send(side) => @send(side)
    :send_anniversary(side) => @send(side, anniversary: time.date(@now + 12h))
    :send_surprise(side) => @send(side, is_surprise: true)
    :delete_a_picture(side) => {
      (id, _) = @state.album.list(@viewer(side)).first() else return
      @state.album.remove(@viewer(side), id)
      for edit device in @devices { _ = device.surprises.swap_remove(id) }
    }
    // The album isn't told of the move, so that reveal times stay as the devices recorded them.
    :move(side, place) => {
      @devices[side].place = place
      _ = @state.couples.update("us", couple => couple.people["{side}"] = Person {
        name: place.name,
        hours: place.hours(),
      })
    }
  }
}

// Europe's clocks change on March 28, and Lord Howe's on April 3 in UTC.
test "every playlist keeps the rules, whatever happens between check-ins" (
  a: Place,
  b: Place,
  steps: List<Step>,
) {
  set_time_limit(5m)
  var world = World([a, b], each("2027-03-27T09:00:00Z", "2027-04-02T20:00:00Z"))
  for side in 0..2 { world.send(side) }
  for side in [0, 1, 0, 1] { world.check_in(side) }
  for step in steps {
    world.take_step(step)
    if step is :wait(_) {
      for side in [0, 1, 0] { world.check_in(side) }
    }
  }
}

test "in a week, each frame shows every picture, and the two agree whenever both are awake" {
  set_time_limit(5m)
  var world =
    World([:london, each(Place.lisbon, Place.tokyo, Place.kathmandu)], "2027-03-25T00:00:00Z")
  for _ in 0..64 { world.send(0) }
  for side in [0, 1, 0, 1] { world.check_in(side) }

  hours_between_check_ins = each(2, 24)
  for hour in 1..=7 * 24 {
    world.now += 1h
    if hour % 2 == 0 { world.check_in(0) }
    if hour % hours_between_check_ins == 0 { world.check_in(1) }
  }

  for side, device in world.devices {
    expect Set.of(device.history.map(it => it.picture_id)).size == 64
    other = world.devices[1 - side]
    theirs = Set.of(other.history.map(it => (it.starts_at, it.picture_id)))
    for showing in device.history {
      if other.place.is_awake_for(showing) {
        expect theirs.has((showing.starts_at, showing.picture_id))
      }
    }
  }
}
