// These break each rule in `State.rules` on purpose. The routes never do, so nothing else would
// notice if a rule were weakened.
import error
import time
import ./access
import ./clearing_up { clear_up_closed }
import ./couple { Person }
import ./frame { Frame }
import ./hours { Hours }
import ./picture { Details, Picture }
import ./surprise { Surprise, Wish }

const midnight = Moment.epoch()
const morning = midnight + 7h

fn partner(name: Str) -> Person {
  hours = Hours {
    time_zone: "UTC",
    quiet_from: time.time_of_day(midnight),
    quiet_until: time.time_of_day(morning),
  }

  Person { name, hours }
}

fn add_picture(edit state: State, id: Str, wish: Wish? = none, copy_of: Str? = none) {
  ann = access.partner(state, "us", "ann", midnight)
  state.album.add(ann, id, Picture {
    file: attachments.fake_file(copy_of else id),
    media_type: "image/png",
    sender_id: "ann",
    added_at: midnight,
    details: Details {},
    surprise: wish.map(it => it.surprise(ann.couple(state), "ann", midnight)),
  })
}

// Ann has left Bo a surprise for the morning.
fn ann_and_bo() -> State {
  var state = State {}
  state.couples.insert("us", Couple {
    people: Map.of(["ann", "bo"], name => (copy name, partner(name))),
  })

  for name in ["ann", "bo"] {
    state.frames.insert(("us", name), FrameRow(Frame { caller_id: "{name}'s frame" }))
  }

  add_picture(edit state, "gift", Wish {})
  state
}

// Whether the rules let this caller make an edit.
fn is_allowed(user_id: Str, now: Moment, make_edit: fn(edit State) fails error.Error) -> Bool {
  is_allowed_from(ann_and_bo(), user_id, now, make_edit)
}

fn is_allowed_from(
  before: State,
  user_id: Str,
  now: Moment,
  make_edit: fn(edit State) fails error.Error,
) -> Bool {
  var after = copy before, tx = saved_state.fake_tx(user_id, now)
  make_edit(edit after)
  saved_state.run_rules(before, after, edit tx)
  tx.broken_rule is none
}

test "a stranger changes neither a couple nor its pictures" {
  user_id = each("ann", "cy")
  expect is_allowed(user_id, morning, state => state.couples.remove("us")) == (user_id == "ann")
  expect is_allowed(user_id, morning, state => add_picture(edit state, "new")) == (user_id == "ann")
}

test "a couple has one or two partners" {
  expect not is_allowed("ann", morning, state => {
    _ = state.couples.update("us", couple => couple.people["cy"] = partner("cy"))
  })

  expect not is_allowed("ann", morning, state => state.couples.put("us", Couple { people: Map() }))
}

test "only a frame and its partner change it" {
  user_id = each("bo", "bo's frame", "ann", "ann's frame")
  expect is_allowed(user_id, morning, state => state.frames.remove(("us", "bo")))
    == user_id.starts_with("bo")
}

fn open_gift(edit state: State) {
  state.album.tap(access.frame(state, "bo's frame", morning), "gift")
}

test "only its recipient's frame opens a surprise, once it's revealed" {
  expect is_allowed("bo's frame", morning, open_gift)
  expect not is_allowed("bo's frame", morning - 1ms, open_gift)
  expect not is_allowed(each("ann", "bo", "ann's frame"), morning, open_gift)
}

test "a file that's in a collection isn't added to it again" {
  var before = ann_and_bo()
  expect is_allowed("bo", midnight, state => add_picture(edit state, "copy", copy_of: "gift"))
  expect not is_allowed("ann", morning, state => {
    for id in ["first", "second"] { add_picture(edit state, id, copy_of: "lake") }
  })

  add_picture(edit before, "copy", copy_of: "gift")
  expect not is_allowed_from(
    before,
    "ann",
    morning,
    state => add_picture(edit state, "new", copy_of: "gift"),
  )
  expect is_allowed_from(
    before,
    "ann",
    morning,
    state => add_picture(edit state, "new", Wish {}, copy_of: "gift"),
  )
  expect is_allowed_from(before, "bo's frame", morning, open_gift)
}

// Replaces Ann's gift with a changed copy.
fn change_picture(edit state: State, change: fn(edit Picture)) {
  ann = access.partner(state, "us", "ann", midnight)
  var picture = state.album.find(ann, "gift") else panic("Ann has sent it")
  change(edit picture)
  state.album.remove(ann, "gift")
  state.album.add(ann, "gift", picture)
}

fn change_gift(edit state: State, change: fn(edit Surprise)) {
  change_picture(edit state, picture => if edit picture.surprise is some(gift) {
    change(edit gift)
  })
}

fn delay_gift(edit state: State) { change_gift(edit state, gift => gift.reveal_at += 1h) }

test "a surprise keeps its recipient and time, and isn't hidden again" {
  expect is_allowed("bo", morning - 1ms, delay_gift)
  expect not is_allowed("bo", morning, delay_gift)
  expect not is_allowed("ann", midnight, delay_gift)
  expect not is_allowed(
    "bo",
    midnight,
    state => change_gift(edit state, gift => gift.recipient_id = "ann"),
  )
  expect not is_allowed(
    "bo",
    midnight,
    state => change_gift(edit state, gift => gift.earliest -= 1h),
  )
  expect not is_allowed(
    "bo",
    midnight,
    state => change_gift(edit state, gift => gift.local_time.time = time.time_of_day(midnight)),
  )
}

test "only a partner's frame gives their heart, to a picture that it can see" {
  (user_id, partner_id) = (each("bo's frame", "bo", "ann's frame"), each("bo", "ann"))
  (now, backdated_by) = (each(morning, morning - 1ms), each(0s, 1ms))
  is_given = is_allowed(user_id, now, state => {
    change_picture(edit state, picture => picture.hearts[partner_id] = now - backdated_by)
  })

  expect is_given == ((user_id, partner_id, now, backdated_by) == ("bo's frame", "bo", morning, 0s))
}

test "a heart stays as it is until its partner leaves" {
  var before = ann_and_bo()
  open_gift(edit before)
  expect not is_allowed_from(
    before,
    "bo",
    morning,
    state => _ = state.album.withdraw_partner("us", "bo", limit: 1),
  )
  expect not is_allowed_from(before, "bo's frame", morning + 1m, state => {
    change_picture(edit state, picture => picture.hearts["bo"] = morning + 1m)
  })

  expect is_allowed_from(before, "bo", morning, state => {
    var tx = saved_state.fake_tx("bo", morning)
    state.remove_person(edit tx, "us", "bo")
  })
}

test "a full collection has no room, and hidden surprises don't count toward it" {
  _ = is_allowed("ann", morning, state => {
    bo = access.partner(state, "us", "bo", midnight)
    for n in 0..5_000 {
      expect state.album.has_room(bo)
      add_picture(edit state, "{n}")
    }

    expect not state.album.has_room(bo)
  })
}

test "each sender may store 10 GiB in a couple, counting their surprises" {
  var state = ann_and_bo()
  (ann, bo) =
    (access.partner(state, "us", "ann", midnight), access.partner(state, "us", "bo", midnight))
  gift = state.album.find(ann, "gift") else panic("Ann has sent it")
  large = Picture { ..gift, file: attachments.fake_file("x".repeat(2 << 20)), surprise: none }
  for n in 0..5_000 { state.album.add(ann, "{n}", large) }

  left = (10 << 30) - 5_000 * (2 << 20) - "gift".size
  expect state.album.has_room_for_bytes(ann, left)
  expect not state.album.has_room_for_bytes(ann, left + 1)
  expect state.album.has_room_for_bytes(bo, 10 << 30)
}

test "an ended couple's pictures are deleted in batches" {
  _ = is_allowed("ann", morning, state => {
    for n in 0..59 { add_picture(edit state, "{n}") }
    ann = access.partner(state, "us", "ann", morning)
    var tx = saved_state.fake_tx("ann", morning)
    for name in ["bo", "ann"] { state.remove_person(edit tx, "us", name) }

    clear_up_closed(edit state, edit tx, "us")
    expect state.album.list(ann).size == 9 and state.closed.has("us")
    clear_up_closed(edit state, edit tx, "us")
    expect state.album.list(ann).is_empty() and not state.closed.has("us")
  })
}

test "a partner's hearts and the surprises for them are withdrawn in batches" {
  var state = ann_and_bo(), tx = saved_state.fake_tx("bo", morning)
  for n in 0..60 {
    add_picture(edit state, "{n}")
    for name in ["ann", "bo"] {
      state.album.tap(access.frame(state, "{name}'s frame", morning), "{n}")
    }
  }

  state.remove_person(edit tx, "us", "bo")
  expect state.departed.has(("us", "bo"))
  expect is_allowed_from(state, "", morning, it => {
    var job = saved_state.fake_tx("", morning)
    clear_up_departed(edit it, edit job, ("us", "bo"))
    pictures = it.album.list(access.partner(it, "us", "ann", morning))
    expect pictures.size == 60 and pictures.all(entry => entry.1.hearts.keys() == ["ann"])
    expect not it.departed.has(("us", "bo"))
  })
}
