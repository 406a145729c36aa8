// These break each rule in `State.rules` on purpose. The routes never do, so nothing else would
// notice if a rule were weakened.
import error
import time
import ./access
import ./clearing_up { clear_up_closed }
import ./couple { Person }
import ./frame { Frame }
import ./hours { Hours }
import ./picture { Details, Picture }
import ./surprise { Surprise, Wish }

const midnight = Moment.epoch()
const morning = midnight + 7h

fn partner(name: Str) -> Person {
  hours = Hours {
    time_zone: "UTC",
    quiet_from: time.time_of_day(midnight),
    quiet_until: time.time_of_day(morning),
  }

  Person { name, hours }
}

fn add_picture(edit state: State, id: Str, wish: Wish? = none, copy_of: Str? = none) {
  ann = access.partner(state, "us", "ann", midnight)
  state.album.add(ann, id, Picture {
    file: attachments.fake_file(copy_of else id),
    media_type: "image/png",
    sender_id: "ann",
    added_at: midnight,
    details: Details {},
    surprise: wish.map(it => it.surprise(ann.couple(state), "ann", midnight)),
  })
}

// Ann has left Bo a surprise for the morning.
fn ann_and_bo() -> State {
  var state = State {}
  state.couples.insert("us", Couple {
    people: Map.of(["ann", "bo"], name => (copy name, partner(name))),
  })

  for name in ["ann", "bo"] {
    state.frames.insert(("us", name), FrameRow(Frame { caller_id: "{name}'s frame" }))
  }

  add_picture(edit state, "gift", Wish {})
  state
}

// Whether the rules let this caller make an edit.
fn is_allowed(user_id: Str, now: Moment, make_edit: fn(edit State) fails error.Error) -> Bool {
  is_allowed_from(ann_and_bo(), user_id, now, make_edit)
}

fn is_allowed_from(
  before: State,
  user_id: Str,
  now: Moment,
  make_edit: fn(edit State) fails error.Error,
) -> Bool {
  rule_broken_by(before, user_id, now, make_edit) is none
}

fn rule_broken_by(
  before: State,
  user_id: Str,
  now: Moment,
  make_edit: fn(edit State) fails error.Error,
) -> Text? {
  var after = copy before, tx = saved_state.fake_tx(user_id, now)
  make_edit(edit after)
  saved_state.run_rules(before, after, edit tx)
  tx.broken_rule.map(it => "{it}")
}

test "a stranger changes neither a couple nor its pictures" {
  user_id = each("ann", "cy")
  expect is_allowed(user_id, morning, state => state.couples.remove("us")) == (user_id == "ann")
  expect is_allowed(user_id, morning, state => add_picture(edit state, "new")) == (user_id == "ann")
}

test "a couple has one or two partners" {
  expect not is_allowed("ann", morning, state => {
    _ = state.couples.update("us", couple => couple.people["cy"] = partner("cy"))
  })

  expect not is_allowed("ann", morning, state => state.couples.put("us", Couple { people: Map() }))
}

test "only a frame and its partner change it" {
  user_id = each("bo", "bo's frame", "ann", "ann's frame")
  expect is_allowed(user_id, morning, state => state.frames.remove(("us", "bo")))
    == user_id.starts_with("bo")
}

fn open_gift(edit state: State) {
  state.album.tap(access.frame(state, "bo's frame", morning), "gift")
}

test "only its recipient's frame opens a surprise, once it's revealed" {
  expect is_allowed("bo's frame", morning, open_gift)
  expect not is_allowed("bo's frame", morning - 1ms, open_gift)
  expect not is_allowed(each("ann", "bo", "ann's frame"), morning, open_gift)
}

test "a file that's in a collection isn't added to it again" {
  var before = ann_and_bo()
  expect is_allowed("bo", midnight, state => add_picture(edit state, "copy", copy_of: "gift"))
  expect not is_allowed("ann", morning, state => {
    for id in ["first", "second"] { add_picture(edit state, id, copy_of: "lake") }
  })

  add_picture(edit before, "copy", copy_of: "gift")
  expect not is_allowed_from(
    before,
    "ann",
    morning,
    state => add_picture(edit state, "new", copy_of: "gift"),
  )
  expect is_allowed_from(
    before,
    "ann",
    morning,
    state => add_picture(edit state, "new", Wish {}, copy_of: "gift"),
  )
  expect is_allowed_from(before, "bo's frame", morning, open_gift)
}

// Replaces one of Ann's pictures with a changed copy.
fn change_picture(edit state: State, id: Str, change: fn(edit Picture)) {
  ann = access.partner(state, "us", "ann", midnight)
  var picture = state.album.find(ann, id) else panic("Ann has sent it")
  change(edit picture)
  state.album.remove(ann, id)
  state.album.add(ann, id, picture)
}

fn change_gift(edit state: State, change: fn(edit Surprise)) {
  change_picture(edit state, "gift", picture => if edit picture.surprise is some(gift) {
    change(edit gift)
  })
}

fn delay_gift(edit state: State) { change_gift(edit state, gift => gift.reveal_at += 1h) }

test "a surprise keeps its recipient and time, and isn't hidden again" {
  expect is_allowed("bo", morning - 1ms, delay_gift)
  expect not is_allowed("bo", morning, delay_gift)
  expect not is_allowed("ann", midnight, delay_gift)
  expect not is_allowed(
    "bo",
    midnight,
    state => change_gift(edit state, gift => gift.recipient_id = "ann"),
  )
  expect not is_allowed(
    "bo",
    midnight,
    state => change_gift(edit state, gift => gift.earliest -= 1h),
  )
  expect not is_allowed(
    "bo",
    midnight,
    state => change_gift(edit state, gift => gift.local_time.time = time.time_of_day(midnight)),
  )
}

test "only a partner's frame gives their heart, to a picture that it can see" {
  (user_id, partner_id) = (each("bo's frame", "bo", "ann's frame"), each("bo", "ann"))
  (now, backdated_by) = (each(morning, morning - 1ms), each(0s, 1ms))
  is_given = is_allowed(user_id, now, state => {
    change_picture(edit state, "gift", picture => picture.hearts[partner_id] = now - backdated_by)
  })

  expect is_given == ((user_id, partner_id, now, backdated_by) == ("bo's frame", "bo", morning, 0s))
}

test "a heart stays as it is until its partner leaves" {
  var before = ann_and_bo()
  open_gift(edit before)
  expect not is_allowed_from(
    before,
    "bo",
    morning,
    state => _ = state.album.withdraw_partner("us", "bo", limit: 1),
  )
  expect not is_allowed_from(before, "bo's frame", morning + 1m, state => {
    change_picture(edit state, "gift", picture => picture.hearts["bo"] = morning + 1m)
  })

  expect is_allowed_from(before, "bo", morning, state => {
    var tx = saved_state.fake_tx("bo", morning)
    state.remove_person(edit tx, "us", "bo")
  })
}

test "a full collection has no room, and hidden surprises don't count toward it" {
  _ = is_allowed("ann", morning, state => {
    bo = access.partner(state, "us", "bo", midnight)
    for n in 0..5_000 {
      expect state.album.has_room(bo)
      add_picture(edit state, "{n}")
    }

    expect not state.album.has_room(bo)
  })
}

test "each sender may store 10 GiB in a couple, counting their surprises" {
  var state = ann_and_bo()
  (ann, bo) =
    (access.partner(state, "us", "ann", midnight), access.partner(state, "us", "bo", midnight))
  gift = state.album.find(ann, "gift") else panic("Ann has sent it")
  large = Picture { ..gift, file: attachments.fake_file("x".repeat(2 << 20)), surprise: none }
  for n in 0..5_000 { state.album.add(ann, "{n}", large) }

  left = (10 << 30) - 5_000 * (2 << 20) - "gift".size
  expect state.album.has_room_for_bytes(ann, left)
  expect not state.album.has_room_for_bytes(ann, left + 1)
  expect state.album.has_room_for_bytes(bo, 10 << 30)
}

// ## Clearing up

test "an ended couple's pictures are deleted in batches" {
  var state = ann_and_bo(), tx = saved_state.fake_tx("ann", morning)
  for n in 0..59 { add_picture(edit state, "{n}") }
  ann = access.partner(state, "us", "ann", morning)
  for name in ["bo", "ann"] { state.remove_person(edit tx, "us", name) }

  expect is_allowed_from(state, "", morning, it => {
    var job = saved_state.fake_tx("", morning)
    clear_up_closed(edit it, edit job, "us")
    expect it.album.list(ann).size == 9 and it.closed.has("us")
    clear_up_closed(edit it, edit job, "us")
    expect it.album.list(ann).is_empty() and not it.closed.has("us")
  })
}

// Both frames had given 60 pictures a heart. Ten still have Bo's, and his surprise still waits.
fn just_after_bo_leaves() -> State {
  var state = ann_and_bo(), tx = saved_state.fake_tx("bo", morning)
  for n in 0..60 {
    add_picture(edit state, "{n}")
    for name in ["ann", "bo"] {
      state.album.tap(access.frame(state, "{name}'s frame", morning), "{n}")
    }
  }

  state.remove_person(edit tx, "us", "bo")
  expect state.departed.has(("us", "bo"))
  state
}

fn clear_up_after_bo(edit state: State) {
  var job = saved_state.fake_tx("", morning)
  clear_up_departed(edit state, edit job, ("us", "bo"))
}

test "a partner's hearts and the surprises for them are withdrawn in batches" {
  expect is_allowed_from(just_after_bo_leaves(), "", morning, it => {
    clear_up_after_bo(edit it)
    pictures = it.album.list(access.partner(it, "us", "ann", morning))
    expect pictures.size == 60 and pictures.all(entry => entry.1.hearts.keys() == ["ann"])
    expect not it.departed.has(("us", "bo"))
  })
}

const only_own_album = "only a couple's own people and frames change its pictures"

type AlbumEdit = add | delete | change_caption | replace_file | delete_anns_surprise

fn AlbumEdit.apply(self, edit state: State, id: Str) {
  ann = access.partner(state, "us", "ann", morning)
  match self {
    :add => add_picture(edit state, "new")
    :delete => state.album.remove(ann, id)
    :change_caption => state.album.set_details(ann, id, Details { caption: "Mine" })
    :replace_file => change_picture(edit state, id, it => it.file = attachments.fake_file("new"))
    :delete_anns_surprise => state.album.remove(ann, "for Ann")
  }
}

test "while a partner's hearts are being withdrawn, an outsider can change nothing else" {
  var before = just_after_bo_leaves()
  add_picture(edit before, "for Ann")
  gift = before.album.find(access.partner(before, "us", "ann", morning), "gift")?.surprise
  change_picture(edit before, "for Ann", picture => {
    picture.surprise = gift.map(it => Surprise { ..it, recipient_id: "ann" })
  })

  // The first of these has lost Bo's heart already.
  id = each("0", "9")
  (user_id, change) = (each("ann", "di", "bo", ""), each(AlbumEdit.all))
  for also_clears_up in [false, true] {
    broken = rule_broken_by(before, user_id, morning, state => {
      if also_clears_up { clear_up_after_bo(edit state) }
      change.apply(edit state, id)
    })

    expect if user_id == "ann" { broken is none } else { broken?.contains(only_own_album) == true }
  }
}

test "nothing is added to a couple that ends before that's done" {
  var before = just_after_bo_leaves(), tx = saved_state.fake_tx("ann", morning)
  ann = access.partner(before, "us", "ann", morning)
  gift = before.album.find(ann, "gift") else panic("Ann has sent it")
  before.remove_person(edit tx, "us", "ann")

  broken = rule_broken_by(before, "di", morning, state => state.album.add(ann, "new", gift))
  expect broken?.contains(only_own_album) == true
  expect is_allowed_from(before, "", morning, clear_up_after_bo)
}
