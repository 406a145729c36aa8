// The routes for sending a picture to the collection, and for leaving a surprise.
import codec
import error
import format
import time
import url
import zone
import server/attachments
import server/http { Created, Reply, Request, Response, SignedIn }
import server/rules
import server/verbs { Verbs }
import ./access { Viewer }
import ./album { max_gib, max_pictures, max_surprises }
import ./picture { Caption, Details, Picture }
import ./pictures { frames_of, view }
import ./refusal
import ./state { State, database }
import ./surprise { Wish }

const max_picture_bytes = 20 << 20

pub fn add_routes(edit router: http.Router<Text>) {
  router.with(http.Options { max_body: max_picture_bytes, stream_body: true }, group => {
    group.write_stream("POST /couples/:couple_id/pictures", add_picture)
    group.write_stream("POST /couples/:couple_id/surprises", add_surprise)
  })
}

// ## Pictures for the collection

data NewPicture is http.Query { caption: Caption = "", anniversary: time.Date? = none }

const picture_fields = format.names_of<NewPicture, http.InQuery>()

fn add_picture(
  caller: SignedIn<Text>,
  edit out: http.Stream,
  request: Request,
  couple_id: Str,
  new: NewPicture,
) {
  refuse_unknown_fields(request, picture_fields)
  details = Details { caption: new.caption, anniversary: new.anniversary }
  receive(
    caller,
    edit out,
    request,
    couple_id,
    details,
    check_first: (_, _) => {},  // Only its bytes can tell whether it's a repeat, or needs room.
    save: (state, sender, id, picture) => {
      if state.album.is_repeat(sender, picture.file.sha256) {
        return save_repeat(edit state, sender, picture)
      }

      check_room(state, sender)
      save_new(edit state, sender, id, picture)
    },
  ) catch error.Error(failure) {
    // Such a file is no repeat, so its sender is told first if the collection is full.
    if is_unfit_file(failure) {
      now = Clock.now()
      database.read(
        request,
        state => check_room(state, access.member(state, couple_id, caller.id, now)),
      )
    }

    fail failure
  }
}

// The library refuses a file ahead of `save` if it isn't a picture, or turns out to be too large.
// An upload that gives too large a length gets its 413 from the router, and never comes here.
fn is_unfit_file(failure: error.Error) -> Bool { failure.status is 413 | 415 }

// A sender who may not see the picture that's repeated is told nothing about it.
fn save_repeat(edit state: State, sender: Viewer, sent: Picture) -> Response {
  (id, picture) =
    state.album.accept_repeat(sender, sent.file, sent.details) else return http.json(200, `{}`)
  http.json_of(200, view(id, picture, frames_of(state, sender.couple_id)))
}

// ## Surprises

type RecipientId = Text where not it.is_blank(), "can't be blank"

data NewSurprise {
  caption: Caption = "",
  anniversary: time.Date?? = none,  // The second `?` lets this one be blank.
  recipient_id: RecipientId? = none,
  local_time: zone.LocalTime? = none,
}

// A blank recipient or time is refused, since the default might be sooner than the sender meant.
NewSurprise is http.Query { null_is_none = false }

const surprise_fields = format.names_of<NewSurprise, http.InQuery>()

fn add_surprise(
  caller: SignedIn<Text>,
  edit out: http.Stream,
  request: Request,
  couple_id: Str,
  new: NewSurprise,
) {
  refuse_unknown_fields(request, surprise_fields)
  details = Details { caption: new.caption, anniversary: new.anniversary else none }
  wish = Wish { recipient_id: new.recipient_id, local_time: new.local_time }
  receive(
    caller,
    edit out,
    request,
    couple_id,
    details,
    check_first: (state, sender) => {
      check_room_for_surprise(state, sender)

      // This refuses a recipient or a time that won't do.
      _ = wish.surprise(sender.couple(state), sender.member_id, sender.now)
    },
    save: (state, sender, id, picture) => {
      check_room_for_surprise(state, sender)
      surprise = wish.surprise(sender.couple(state), sender.member_id, sender.now)
      save_new(edit state, sender, id, Picture { ..picture, surprise })
    },
  )
}

fn check_room_for_surprise(state: State, sender: Viewer) {
  check_room(state, sender)
  if not state.album.has_room_for_surprise(sender) {
    fail refusal.conflict(
      "you already have {max_surprises} surprises waiting in this couple",
      code: "too_many_surprises",
    )
  }
}

// ## Either kind of upload

// The library ignores a query's unknown fields, so a slip could otherwise lose a reveal time.
fn refuse_unknown_fields(request: Request, known: [Str]) {
  (_, query) = request.target().cut('?')
  for field in url.parse_query(query else "") {
    _ = error.check_field(field.name, known.find(field.name), "this route has no such field")
  }
}

// Stores the request's file, and passes `save` a picture of it, with a new id. `check_first` can
// refuse the upload before its body is read.
fn receive(
  caller: SignedIn<Text>,
  edit out: http.Stream,
  request: Request,
  couple_id: Str,
  details: Details,
  check_first: pure fn(State, Viewer) fails error.Error,
  save: pure fn(edit State, Viewer, Str, Picture) -> Response fails error.Error,
) {
  // An id from `tx.new_id()` has a counter in it, whose gaps would give a surprise away.
  id = codec.hex(Random.bytes(16))
  attachments.receive_only(
    [:jpeg, :png, :webp, :gif],
    request,
    rules.caller(caller),
    database.upload_folder(),
    max_picture_bytes,
    edit out,
    database,
    (state, tx) => {
      sender = access.member(state, couple_id, tx.user_id, tx.now)
      check_first(state, sender)
      "{couple_id}/{sender.member_id}"
    },
    (state, tx, file, file_type) => {
      sender = access.member(state, couple_id, tx.user_id, tx.now)
      save(edit state, sender, id, Picture {
        file,
        media_type: file_type.media_type,
        sender_id: sender.member_id,
        added_at: tx.now,
        details,
      })
    },
  )
}

fn check_room(state: State, sender: Viewer) {
  if not state.album.has_room(sender) {
    fail refusal.conflict(
      "the collection is full at {refusal.with_commas(max_pictures)} pictures",
      code: "too_many_pictures",
    )
  }
}

fn save_new(edit state: State, sender: Viewer, id: Str, picture: Picture) -> Response {
  if not state.album.has_room_for_bytes(sender, picture.file.blob.size) {
    fail refusal.forbidden(
      "you may store only {max_gib} GiB of pictures in a couple",
      code: "over_quota",
    )
  }

  state.album.add(sender, id, picture)
  Created(view(id, picture, frames: Map())).respond()  // No frame has shown it yet.
}
