// A couple living with their frames, on the real server. The checks here are written from SPEC.md,
// README.md and NOTES.md, and keep their own record of what was sent and when it's revealed.
import json
import random
import time
import server/scenarios { day, move_clock, power_loss }
import ./check_ins { Instructions, Report, ShowingView }
import ./device { Device }
import ./helpers { Home, Member, log_in, new_home, png, send_report, with_server }
import ./pictures { Mark }
import ./places { Place, WallClock }
import ./times { start_of_minute, utc }

with scenarios

// ## The record

type Side = Int where 0 <= it <= 1

// A partner, by their side, or the aunt.
type Who = Int where 0 <= it <= 2

const aunt = 2

// A surprise that hasn't been tapped. `chosen` is the instant that its sender meant.
type Gift { recipient: Side, clock: WallClock, chosen: Moment, reveal_at: Moment }

type Heart { side: Side, at: Moment }

// Every surprise is the family's favorite photo, which they also send to the collection.
type Sent {
  id: Text,
  sender: Who,
  at: Moment,
  anniversary: time.Date?,
  caption: Text = "",
  is_favorite: Bool = false,
  gift: Gift? = none,
  hearts: List<Heart> = [],
}

fn Sent.is_for_frame(self, side: Side, now: Moment) -> Bool {
  gift = @gift else return true
  gift.recipient == side and now >= gift.reveal_at
}

fn Sent.is_listed_for(self, who: Who, now: Moment) -> Bool {
  @sender == who or (who != aunt and @is_for_frame(who, now))
}

// A partner's place and their frame, with the record of what it has said and been told.
type Station {
  place: Place,
  device: Device,
  paired_at: Moment,
  reported: Map<Text, Moment> = Map(),  // the latest showing of each picture
  reported_held: List<Text> = [],
  told: Instructions? = none,  // the last reply that it was sent, even if that was lost
}

// When it last became fresh on this side's frame, if it's fresh there at this moment.
fn Sent.fresh_since(self, side: Side, station: Station, moment: Moment) -> Moment? {
  if @gift is not none
      or @hearts.any(it => it.side == side)
      or @anniversary == station.place.clock_at(moment).date() {
    return none
  }

  sent_by_other: List<Moment> = if @sender == side { [] } else { [@at] }
  (sent_by_other + @hearts.map(it => it.at))
    .filter(it => it > station.paired_at and moment < it + 72h)
    .max()
}

type World {
  home: Home,
  people: List<Member>,
  logged_in_at: Moment,
  stations: List<Station> = [],
  album: List<Sent> = [],
}

// ## What people and frames do

fn World.new(places: [Place], start: Str) -> World {
  move_clock(utc(start) - Clock.now())
  home = new_home()
  var world = World {
    home,
    people: [home.ann, home.bo, home.add_relative("aunt")],
    logged_in_at: Clock.now(),
  }

  for side, place in places {
    world.stations.push(Station {
      place,
      paired_at: Clock.now(),
      device: Device { client: home.pair(world.people[side]) },
    })

    world.move(side, place)
  }

  world
}

fn World.send(edit self, sender: Who, anniversary: time.Date? = none) {
  query = if anniversary is some(date) { "anniversary={date}" } else { "" }
  id = @home.upload(@people[sender], query)
  at = @home.described_to(@people[sender], id).added_at
  @album.push(Sent { id, sender, at, anniversary })
}

fn World.send_favorite(edit self, sender: Who, caption: Text, anniversary: time.Date?) {
  now = Clock.now()
  date: Text = if anniversary is some(it) { "{it}" } else { "" }
  reply = @home.send(@people[sender], png(), "caption={caption}&anniversary={date}")
  if edit @album.first_where(it => it.is_favorite and it.is_listed_for(sender, now)) is some(sent) {
    expect reply.status() == 200 and reply.text_at("id") == sent.id
    if sent.caption == "" { sent.caption = caption }
    if sent.anniversary is none { sent.anniversary = anniversary }
  } else if @album.any(it => it.is_favorite and it.gift is none) {
    expect reply.status() == 200 and reply.body == `{}`
  } else {
    expect reply.status() == 201
    at = time.parse(reply.text_at("added_at")) else panic("that's a time")
    @album.push(Sent {
      id: reply.text_at("id"),
      sender,
      at,
      anniversary,
      caption,
      is_favorite: true,
    })
  }
}

// Returns none if a surprise like this has to be refused.
fn World.gift_from(self, sender: Who, named: Side?, clock: WallClock?) -> Gift? {
  now = Clock.now()
  wakings = @stations.map(it => it.place.next_waking(now))
  if named == sender or (sender == aunt and named is none and clock is not none) { return none }
  first_awake = if wakings[0] <= wakings[1] { 0 } else { 1 }
  recipient = named else if sender == aunt { first_awake } else { 1 - sender }

  place = @stations[recipient].place
  chosen = if clock is some(asked) { place.moment_at(asked) } else { wakings[recipient] }
  if chosen <= now { return none }
  Gift { recipient, clock: clock else place.clock_at(chosen), chosen, reveal_at: chosen }
}

fn World.send_surprise(edit self, sender: Who, named: Side? = none, clock: WallClock? = none) {
  var query = List<Text>()
  if named is some(side) { query.push("recipient_id={@people[side].id}") }
  if clock is some(asked) { query.push("local_time={asked.date()}T{asked.time()}") }
  expected = @gift_from(sender, named, clock)
  reply = @home.leave_surprise(@people[sender], query.join("&"))
  if @album.count(it => it.sender == sender and it.gift is not none) == 50 {
    expect reply.text_at("error") == "too_many_surprises"
    return
  }

  expect reply.status() == if expected is none { 400 } else { 201 }
  gift = expected else return
  expect reply.text_at("surprise.recipient_id") == @people[gift.recipient].id
  expect time.parse(reply.text_at("surprise.reveal_at")) == gift.reveal_at
  at = time.parse(reply.text_at("added_at")) else panic("that's a time")
  @album.push(Sent {
    id: reply.text_at("id"),
    sender,
    at,
    anniversary: none,
    is_favorite: true,
    gift,
  })
}

// They may try this on a picture that they can't see.
fn World.delete(edit self, who: Who, choice: Int) {
  if @album.is_empty() { return }
  position = choice % @album.size
  may_delete = @album[position].is_listed_for(who, Clock.now())
  reply = @people[who].client.delete("{@home.path}/pictures/{@album[position].id}")
  expect reply.status() == if may_delete { 204 } else { 404 }
  if may_delete { _ = @album.remove(position) }
}

fn World.date_newest(edit self, who: Who, anniversary: time.Date) {
  edit sent = @album.last() else return
  may_edit = sent.is_listed_for(who, Clock.now())
  body = json.object().put("anniversary", "{anniversary}").finish()
  reply = @people[who].client.patch("{@home.path}/pictures/{sent.id}", body)
  expect reply.status() == if may_edit { 204 } else { 404 }
  if may_edit { sent.anniversary = anniversary }
}

fn World.move(edit self, side: Side, place: Place) {
  expect @people[side].client.put("{@home.path}/hours", place.hours()).status() == 204
  @stations[side].place = place
  for edit sent in @album {
    if edit sent.gift is some(gift) and gift.recipient == side and Clock.now() < gift.reveal_at {
      gift.reveal_at = max(gift.chosen, place.moment_at(gift.clock))
    }
  }
}

fn World.replace_frame(edit self, side: Side) {
  (place, paired_at) = (@stations[side].place, Clock.now())
  @stations[side] = Station {
    place,
    paired_at,
    device: Device { client: @home.pair(@people[side]) },
  }
}

fn Station.play_until(edit self, now: Moment) { @device.play(it => it.ends_at <= now) }

// Reports what has finished since the last reply that reached the frame, and checks this one.
fn World.check_in(edit self, side: Side, tapped: List<Text> = [], loses_reply: Bool = false) {
  var station = @stations[side]
  now = Clock.now()
  station.play_until(now)
  told = send_report(station.device.client, Report {
    held: station.device.held,
    shown: station.device.unreported,
    tapped,
  })

  for showing in station.device.unreported {
    latest = station.reported.get(showing.picture_id) else showing.at
    station.reported[showing.picture_id] = max(latest, showing.at)
  }

  for edit sent in @album {
    if not (tapped.has(sent.id) and sent.is_for_frame(side, now)) { continue }
    sent.gift = none
    if sent.hearts.all(it => it.side != side) { sent.hearts.push(Heart { side, at: told.now }) }
  }

  allowed = @album.filter(it => it.is_for_frame(side, now))
  showable = allowed.filter(it => station.device.held.has(it.id))
  station.reported_held = showable.map(it => it.id)
  check_downloads(told, station, allowed.map(it => it.id))
  check_playlist(told, station, @stations[1 - side])
  check_quarters(told, station, @stations[1 - side])
  check_surprises(told, showable.filter(it => it.gift is not none).map(it => it.id))
  check_anniversaries(told, station, showable)
  check_freshness(told, side, station, allowed)

  if not loses_reply {
    station.device.obey(told)
    station.device.unreported.clear()
  }

  station.told = told
  @stations[side] = station
}

// ## The checks

fn World.check_listings(self) {
  now = Clock.now()
  for who, person in @people {
    (expected, listing) = (@album.filter(it => it.is_listed_for(who, now)), @home.listing(person))
    expect listing.map(it => it.id).sorted() == expected.map(it => it.id).sorted()
    for sent in expected {
      listed = listing.first_where(it => it.id == sent.id) else panic("it's listed")
      expect listed.sender_id == @people[sent.sender].id and listed.added_at == sent.at
      expect listed.caption == sent.caption and listed.anniversary == sent.anniversary
      expect listed.surprise?.reveal_at == sent.gift?.reveal_at
      expect listed.hearts
        == sent.hearts.map(it => Mark { partner_id: @people[it.side].id, at: it.at })

      shown = [0, 1].filter_map(side => {
        Mark { partner_id: @people[side].id, at: try @stations[side].reported.get(sent.id) }
      })

      expect listed.last_shown.map(it => it.at) == shown.map(it => it.at).sorted()
      expect shown.all(it => listed.last_shown.has(it))
    }
  }
}

// Knowing a picture's id is no help to someone who may not see it.
fn World.check_files(self, sent: Sent) {
  for who, person in @people {
    expect person.client.get("{@home.path}/pictures/{sent.id}/file").status()
      == if sent.is_listed_for(who, Clock.now()) { 200 } else { 404 }
  }

  for side, station in @stations {
    expect station.device.client.get("/frame/pictures/{sent.id}").status()
      == if sent.is_for_frame(side, Clock.now()) { 200 } else { 404 }
  }
}

fn check_downloads(told: Instructions, station: Station, allowed: List<Text>) {
  expect told.download.map(it => it.id).sorted()
    == allowed.filter(id => not station.device.held.has(id)).sorted()
  expect told.discard == station.device.held.filter(id => not allowed.has(id))
}

fn check_playlist(told: Instructions, station: Station, other: Station) {
  expect told.playlist_ends_at >= told.now + 24h
  for i, showing in told.playlist {
    expect showing.starts_at < showing.ends_at
      and (i == 0 or told.playlist[i - 1].ends_at <= showing.starts_at)
    expect station.place.is_awake_for(showing.starts_at, showing.ends_at)
    expect station.reported_held.has(showing.picture_id)
    if not showing.shared { continue }

    theirs = other.told else panic("the other frame has never checked in")
    expect other.place.is_awake_for(showing.starts_at, showing.ends_at)
    expect other.reported_held.has(showing.picture_id)
    expect (showing.starts_at > told.now and showing.starts_at >= theirs.playlist_ends_at)
      or theirs.playlist.any(
        it => it.starts_at == showing.starts_at and it.picture_id == showing.picture_id
      )
  }
}

// When each quarter of an hour begins, if the playlist covers it and this place is awake for it.
fn waking_quarters(told: Instructions, place: Place) -> List<Moment> {
  first = Moment.from_seconds(told.now.seconds() / 900 * 900)
  List.filled_by(97, i => first + i * 15m).filter(start => place.is_awake_for(start, start + 15m))
}

// No waking quarter is dark, and the frame joins the other wherever it can.
fn check_quarters(told: Instructions, station: Station, other: Station) {
  for start in waking_quarters(told, station.place) {
    ours = told.playlist.first_where(it => it.starts_at == start)
    expect (ours is none) == station.reported_held.is_empty()

    theirs = other.told?.playlist.first_where(it => it.starts_at == start) else continue
    if other.place.is_awake_for(start, start + 15m)
        and [station.reported_held, other.reported_held].all(held => held.has(theirs.picture_id)) {
      expect ours?.picture_id == theirs.picture_id and ours?.shared == true
    }
  }
}

// `waiting` has the revealed surprises that the frame holds.
fn check_surprises(told: Instructions, waiting: List<Text>) {
  for showing in told.playlist {
    expect (showing.reason == :surprise) == waiting.has(showing.picture_id)
  }

  // Every place is awake for over 60 quarters a day, so a day has room for 30 surprises.
  expect waiting.count(id => told.playlist.any(it => it.picture_id == id)) >= min(waiting.size, 30)
}

// `showable` has the pictures that the frame holds and may show. Their dates are all in this year.
fn check_anniversaries(told: Instructions, station: Station, showable: List<Sent>) {
  place = station.place
  for date, quarters in waking_quarters(told, place).group_by(it => place.clock_at(it).date()) {
    due = Set.of(showable.filter(it => it.gift is none and it.anniversary == date).map(it => it.id))
    planned = told.playlist.filter(it => place.clock_at(it.starts_at).date() == date)
    for showing in planned {
      expect (showing.reason == :anniversary) == due.has(showing.picture_id)
    }

    if due.is_empty() { continue }

    // They get every other quarter, though the first few may be taken, and so may the first after
    // quiet hours. While a surprise is waiting, they give up one in every two hours.
    var places_owed = quarters.size / 2 - 2
    if showable.any(it => it.gift is not none) {
      places_owed -= quarters.count(it => it.seconds() % 7_200 == 0)
    }

    expect planned.count(it => it.reason == :anniversary) >= places_owed

    // None of them is left out while another is repeated.
    earlier = station.device.history.filter(it => place.clock_at(it.starts_at).date() == date)
    come_up = Set.of((earlier + planned).map(it => it.picture_id)).intersection(due)
    expect come_up.size >= min(due.size, places_owed)
  }
}

// `allowed` has the pictures that the frame may see, oldest first.
fn check_freshness(told: Instructions, side: Side, station: Station, allowed: List<Sent>) {
  for showing in told.playlist {
    sent = allowed.first_where(it => it.id == showing.picture_id) else panic("it's allowed")
    is_fresh = sent.fresh_since(side, station, showing.starts_at) is not none
    expect (showing.reason == :new) == (is_fresh and sent.hearts.is_empty())
    expect (showing.reason == :heart) == (is_fresh and not sent.hearts.is_empty())
  }

  wanted = allowed.filter(it => not station.device.held.has(it.id))
  fresh = wanted
    .filter_map(it => (told.now - try it.fresh_since(side, station, told.now), it.id))
    .sorted_by(it => it.0)
    .map(it => it.1)
  gifts = wanted.filter(it => it.gift is not none).map(it => it.id)
  rest = wanted.map(it => it.id).filter(id => not (gifts + fresh).has(id))
  expect told.download.map(it => it.id) == gifts + fresh + rest
}

// What the frames really showed was the same whenever both partners were awake, apart from the
// last five minutes of a quarter, which each may give to its own new picture.
fn World.check_screens_agreed(edit self) {
  for edit station in @stations { station.play_until(Clock.now()) }
  for side, station in @stations {
    other = @stations[1 - side]
    theirs = Set.of(other.device.history.map(it => (it.starts_at, it.picture_id)))
    expect station.device.history.any(it => it.shared)
    for showing in station.device.history {
      if showing.reason == :new and showing.starts_at.seconds() % 900 == 600 { continue }
      if other.place.is_awake_for(showing.starts_at, showing.ends_at) {
        expect theirs.has((showing.starts_at, showing.picture_id))
      }
    }
  }
}

// ## The tests

type Minutes = Int where 0 <= it <= 1_500

type Step =
  | wait(Minutes)
  | wait_for_reveal
  | check_in(side: Side, loses_reply: Bool)
  | tap_everything(side: Side, loses_reply: Bool)
  | tap_newest(Side)
  | lose_a_picture(Side)
  | send(Who)
  | send_anniversary(Who)
  | send_favorite(sender: Who, caption: u8?, has_anniversary: Bool)
  | send_surprise(Who, Side?, Minutes?)
  | date_newest(Who)
  | delete_a_picture(Who, u8)
  | move(Side, Place)
  | replace_frame(Side)

// A request takes a few milliseconds, and the record has to agree with the server on which minute
// it's made in.
fn skip_end_of_minute() {
  if Clock.now().seconds() % 60 > 55 { move_clock(5s) }
}

fn World.wait_until(edit self, moment: Moment) {
  move_clock(max(moment - Clock.now(), 0s))

  // A session lasts 30 days.
  if Clock.now() > @logged_in_at + day * 20 {
    for edit person in @people { person.client = log_in(person.client.name) }
    @logged_in_at = Clock.now()
  }

  skip_end_of_minute()
  @check_listings()
  for sent in @album.last_items(2) { @check_files(sent) }
  for side in [0, 1, 0] { @check_in(side) }
}

fn World.take_step(edit self, step: Step) {
  match step {
    :wait(minutes) => @wait_until(Clock.now() + minutes * 1m + 7s)
    :wait_for_reveal => {
      now = Clock.now()
      next = @album.filter_map(it => it.gift?.reveal_at).filter(it => it > now).min() else return
      @wait_until(next - 5s)
      @wait_until(next)
    }
    :check_in(side, loses_reply) => @check_in(side, [], loses_reply)
    :tap_everything(side, loses_reply) => @check_in(side, @album.map(it => it.id), loses_reply)
    :tap_newest(side) => @check_in(side, copy @stations[side].device.held.last_items(1))
    :lose_a_picture(side) => _ = @stations[side].device.held.pop()
    :send(sender) => @send(sender)
    :send_anniversary(sender) => @send(sender, anniversary: time.date(Clock.now() + 12h))
    :send_favorite(sender, caption, has_anniversary) => {
      anniversary = if has_anniversary { time.date(Clock.now() + 12h) } else { none }
      @send_favorite(sender, caption.map(n => "{n}") else "", anniversary)
    }
    :send_surprise(sender, named, minutes) => {
      // This is ahead of UTC, so it may have passed for a recipient in the east.
      clock = minutes.map(it => WallClock { in_utc: start_of_minute(Clock.now()) + it * 1m })
      @send_surprise(sender, named, clock)
    }
    :date_newest(who) => @date_newest(who, time.date(Clock.now() + 12h))
    :delete_a_picture(who, choice) => @delete(who, choice)
    :move(side, place) => @move(side, place)
    :replace_frame(side) => @replace_frame(side)
  }
}

// Europe's clocks change on March 28, and Lord Howe's on April 3 in UTC.
test "every reply keeps the rules, whatever happens between check-ins" (
  a: Place,
  b: Place,
  steps: List<Step>,
) {
  set_time_limit(5m)
  start = each("2027-03-27T09:00", "2027-04-02T20:00")
  with_server(() => {
    var world = World([a, b], start)
    for side in 0..2 { world.send(side) }
    for side in [0, 1, 0, 1] { world.check_in(side) }
    for step in steps {
      skip_end_of_minute()
      world.take_step(step)
    }

    world.wait_until(Clock.now())
  })
}

// The steps above seldom pile up several copies of the favorite.
test "every reply keeps the rules while a family passes one photo round" (seed: u64) {
  set_time_limit(5m)
  with_server(() => {
    var world = World([:london, :tokyo], "2027-03-27T09:00"), rng = random.new(seed)
    for round in 0..40 {
      who = Who(rng.below(3))
      caption = if rng.below(3) == 0 { u8(round) } else { none }
      skip_end_of_minute()
      world.take_step(match rng.below(10) {
        0 | 1 => :send_surprise(who, none, none)
        2 | 3 | 4 => :delete_a_picture(who, u8(round))
        5 => :wait_for_reveal
        6 => :tap_everything(who % 2, loses_reply: false)
        else => :send_favorite(who, caption, has_anniversary: rng.below(3) == 0)
      })

      world.check_listings()
    }
  })
}

test "an anniversary comes up on its day, though the reply that had its showings was lost" {
  with_server(() => {
    var world = World([:kathmandu, :london], "2027-04-02T20:00")
    for side in 0..2 { world.send(side) }
    for side in [0, 1, 0, 1] { world.check_in(side) }
    steps: List<Step> = [
      :date_newest(0),
      :send_surprise(0, none, none),
      :send_anniversary(0),
      :tap_everything(0, loses_reply: false),
      :check_in(0, loses_reply: true),
      :wait_for_reveal,
    ]

    for step in steps { world.take_step(step) }
  })
}

test "a surprise waits for a time that the clocks skip or repeat, wherever its recipient goes" {
  set_time_limit(5m)
  (home, away) = (each(Place.london, Place.lord_howe), each(Place.all))
  with_server(() => {
    var world = World([:tokyo, home], "2027-03-27T09:00")
    for text in ["2027-03-28T01:30", "2027-04-04T01:45"] {
      world.send_surprise(0, clock: WallClock { in_utc: utc(text) })
    }

    world.move(1, away)
    for _ in 0..2 { world.take_step(:wait_for_reveal) }
    expect world.stations[1].device.held.size == 2
  })
}

test "in a week, each frame shows every picture, and the two agree whenever both are awake" {
  set_time_limit(5m)
  (place, hours_between_check_ins) = (each(Place.lisbon, Place.tokyo, Place.kathmandu), each(2, 24))
  with_server(() => {
    var world = World([:london, place], "2027-03-25T00:00")
    for _ in 0..64 { world.send(0) }
    for side in [0, 1, 0, 1] { world.check_in(side) }

    for hour in 1..=7 * 24 {
      move_clock(1h)
      if hour % 2 == 0 { world.check_in(0) }
      if hour % hours_between_check_ins == 0 { world.check_in(1) }
    }

    for station in world.stations {
      expect Set.of(station.device.history.map(it => it.picture_id)).size == 64
    }

    world.check_screens_agreed()
  })
}

test "the screens agree though replies are lost, pictures arrive and the power fails" (
  place: Place,
  seed: u64,
) {
  set_time_limit(5m)
  with_server(() => {
    var world = World([:london, place], "2027-03-27T00:00"), rng = random.new(seed)
    for _ in 0..3 { world.send(aunt) }
    for side in [0, 1, 0, 1] { world.check_in(side) }

    for round in 0..12 {
      move_clock(3h)
      world.send(aunt)

      // Each frame gets a reply at least twice a day, so its playlist doesn't run out.
      for side in 0..2 {
        world.check_in(side, loses_reply: round % 4 != 0 and rng.below(2) == 0)
      }

      if rng.below(12) == 0 {
        power_loss()
        scenarios.start([])
      }
    }

    world.check_screens_agreed()
  })
}

// How the second frame behaves. One that's stuck checks in, but never gets a reply.
type Company = absent | stuck | working(Place)

test "pictures keep coming round, among daily anniversaries and a surprise that's never tapped" {
  set_time_limit(5m)
  company = each(Company.absent, Company.stuck, Company.working(:lisbon), Company.working(:tokyo))
  (between_check_ins, has_surprise) = (each(25m, 24h), each(false, true))
  with_server(() => {
    place: Place = if company is :working(there) { there } else { :tokyo }
    var world = World([:london, place], "2027-03-25T00:00")
    world.send(0)
    if company != :absent { world.check_in(1) }
    for _ in 0..9 { world.send(aunt) }
    for days in 0..7 {
      world.send(0, anniversary: time.date(Clock.now() + day * days))
    }

    if has_surprise { world.send_surprise(1) }

    end = Clock.now() + day * 7
    while Clock.now() < end {
      for _ in 0..2 { world.check_in(0) }
      if company != :absent { world.check_in(1, loses_reply: company == :stuck) }
      move_clock(between_check_ins)
    }

    // At worst, the other frame is stuck with one picture. The other 16 then share four quarters a
    // day, from the eight hours that this one has to itself.
    world.stations[0].play_until(end)
    lately = world.stations[0].device.history.filter(it => it.starts_at > end - day * 4)
    for sent in world.album { expect lately.any(it => it.picture_id == sent.id) }
  })
}
