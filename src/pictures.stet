// The routes for sending, listing and fetching pictures.
import codec
import error
import format
import json { Json }
import time
import url
import zone
import server/attachments
import server/http { Created, Reply, Request, Response, SignedIn }
import server/rules
import server/verbs { Verbs }
import ./access { Viewer }
import ./album { max_gib, max_surprises }
import ./frame { Frame }
import ./hours { minute_of, moment_of }
import ./picture { Caption, Details, Picture }
import ./refusal
import ./state { State, database }
import ./surprise { Surprise, Wish }

const max_picture_bytes = 20 << 20

pub fn add_routes(edit router: http.Router<Text>) {
  router.read("GET /couples/:couple_id/pictures", list)
  router.stream("GET /couples/:couple_id/pictures/:picture_id/file", download)
  router.write("PATCH /couples/:couple_id/pictures/:picture_id", describe)
  router.write("DELETE /couples/:couple_id/pictures/:picture_id", delete)
  router.with(http.Options { max_body: max_picture_bytes, stream_body: true }, group => {
    group.write_stream("POST /couples/:couple_id/pictures", add_picture)
    group.write_stream("POST /couples/:couple_id/surprises", add_surprise)
  })
}

pub data SurpriseView { recipient_id: Text, local_time: zone.LocalTime, reveal_at: Moment }

// When a partner gave a picture a heart, or their frame showed it.
pub data Mark { partner_id: Text, at: Moment }

pub data PictureView {
  id: Text,
  sender_id: Text,
  added_at: Moment,
  caption: Text,
  anniversary: time.Date?,
  surprise: SurpriseView?,
  hearts: List<Mark>,
  last_shown: List<Mark>,
}

pub PictureView is Json

pub data PictureList { pictures: List<PictureView> }
pub PictureList is Json

// `frames` has the couple's frames, by partner id.
fn view(id: Str, picture: Picture, frames: Map<Text, Frozen<Frame>>) -> PictureView {
  PictureView {
    id,
    sender_id: picture.sender_id,
    added_at: picture.added_at,
    caption: picture.details.caption,
    anniversary: picture.details.anniversary,
    surprise: picture.surprise.map(it => {
      SurpriseView {
        recipient_id: it.recipient_id,
        local_time: it.local_time,
        reveal_at: it.reveal_at,
      }
    }),
    hearts: oldest_first(picture.hearts.map((partner_id, at) => Mark { partner_id, at })),
    last_shown: oldest_first(frames.filter_map((partner_id, frame) => {
      // A frame that has lost its clock may report any date. One in the wrong zone is under a day
      // out.
      shown = try frame.last_reported.get(id)
      if shown < minute_of(picture.added_at - 24h) { return none }
      Mark { partner_id, at: moment_of(shown) }
    })),
  }
}

fn oldest_first(marks: [Mark]) -> List<Mark> { marks.sorted_by(mark => mark.at) }

fn frames_of(state: State, couple_id: Str) -> Map<Text, Frozen<Frame>> {
  Map.of_pairs(state.frames.all().under(couple_id).map(row => (row.key().1, row.value().frame)))
}

fn list(caller: SignedIn<Text>, request: Request, couple_id: Str) -> PictureList {
  now = Clock.now()
  database.read(request, state => {
    viewer = access.member(state, couple_id, caller.id, now)
    frames = frames_of(state, couple_id)
    pictures = state.album.list(viewer).map(((id, picture)) => view(id, picture, frames))
    PictureList { pictures }
  })
}

fn download(
  caller: SignedIn<Text>,
  edit out: http.Stream,
  request: Request,
  couple_id: Str,
  picture_id: Str,
) {
  now = Clock.now()
  send_file(request, edit out, state => {
    error.found(state.album.find(access.member(state, couple_id, caller.id, now), picture_id))
  })
}

// A repeat may replace a picture's file between finding it and opening it, so this then looks
// again.
pub fn send_file(
  request: Request,
  edit out: http.Stream,
  find: pure fn(State) -> Picture fails error.Error,
) {
  var picture = database.read(request, state => find(state))
  loop {
    attachments.show(
      request,
      database.upload_folder(),
      picture.file,
      picture.media_type,
      edit out,
    ) catch failure {
      if out.status() != 0 { fail failure }
      latest = database.read(request, state => find(state))
      if latest.file == picture.file { fail failure }
      picture = latest
      continue
    }

    return
  }
}

// The library ignores a query's unknown fields, so a slip could otherwise lose a reveal time.
fn refuse_unknown_fields(request: Request, known: [Str]) {
  (_, query) = request.target().cut('?')
  for field in url.parse_query(query else "") {
    _ = error.check_field(field.name, known.find(field.name), "this route has no such field")
  }
}

data NewPicture is http.Query { caption: Caption = "", anniversary: time.Date? = none }

const picture_fields = format.names_of<NewPicture, http.InQuery>()

fn add_picture(
  caller: SignedIn<Text>,
  edit out: http.Stream,
  request: Request,
  couple_id: Str,
  new: NewPicture,
) {
  refuse_unknown_fields(request, picture_fields)
  details = Details { caption: new.caption, anniversary: new.anniversary }
  receive(caller, edit out, request, couple_id, details, wish: none) catch error.Error(failure) {
    // A file that's too large or isn't a picture is no repeat, so a full collection comes first.
    if failure.status is 413 | 415 {
      now = Clock.now()
      database.read(
        request,
        state => check_room(state, access.member(state, couple_id, caller.id, now)),
      )
    }

    fail failure
  }
}

type RecipientId = Text where not it.is_blank(), "can't be blank"

data NewSurprise {
  caption: Caption = "",
  anniversary: time.Date?? = none,  // The second `?` lets this one be blank.
  recipient_id: RecipientId? = none,
  local_time: zone.LocalTime? = none,
}

// A blank recipient or time is refused, since the default might be sooner than the sender meant.
NewSurprise is http.Query { null_is_none = false }

const surprise_fields = format.names_of<NewSurprise, http.InQuery>()

fn add_surprise(
  caller: SignedIn<Text>,
  edit out: http.Stream,
  request: Request,
  couple_id: Str,
  new: NewSurprise,
) {
  refuse_unknown_fields(request, surprise_fields)
  details = Details { caption: new.caption, anniversary: new.anniversary else none }
  wish = Wish { recipient_id: new.recipient_id, local_time: new.local_time }
  receive(caller, edit out, request, couple_id, details, wish)
}

fn check_room(state: State, sender: Viewer) {
  if not state.album.has_room(sender) {
    fail refusal.conflict("the collection is full at 5,000 pictures", code: "too_many_pictures")
  }
}

// Fails unless the sender may add this picture, and returns the surprise that it's to be, if any.
fn admit(state: State, sender: Viewer, wish: Wish?) -> Surprise? {
  check_room(state, sender)
  wanted = try wish
  if not state.album.has_room_for_surprise(sender) {
    fail refusal.conflict(
      "you already have {max_surprises} surprises waiting in this couple",
      code: "too_many_surprises",
    )
  }

  wanted.surprise(sender.couple(state), sender.member_id, sender.now)
}

fn receive(
  caller: SignedIn<Text>,
  edit out: http.Stream,
  request: Request,
  couple_id: Str,
  details: Details,
  wish: Wish?,
) {
  // An id from `tx.new_id()` has a counter in it, whose gaps would give a surprise away.
  id = codec.hex(Random.bytes(16))
  attachments.receive_only(
    [:jpeg, :png, :webp, :gif],
    request,
    rules.caller(caller),
    database.upload_folder(),
    max_picture_bytes,
    edit out,
    database,
    (state, tx) => {
      viewer = access.member(state, couple_id, tx.user_id, tx.now)

      // An upload to the collection may be a repeat, which needs no room.
      if wish is not none { _ = admit(state, viewer, wish) }
      "{couple_id}/{viewer.member_id}"
    },
    (state, tx, file, file_type) => {
      viewer = access.member(state, couple_id, tx.user_id, tx.now)
      if wish is none and state.album.is_repeat(viewer, file.sha256) {
        return accept_repeat(edit state, viewer, file, details)
      }

      picture = Picture {
        file,
        media_type: file_type.media_type,
        sender_id: viewer.member_id,
        added_at: tx.now,
        details,
        surprise: admit(state, viewer, wish),
      }

      if not state.album.has_room_for_bytes(viewer, file.blob.size) {
        fail refusal.forbidden(
          "you may store only {max_gib} GiB of pictures in a couple",
          code: "over_quota",
        )
      }

      state.album.add(viewer, id, picture)
      Created(view(id, picture, frames: Map())).respond()  // No frame has shown it yet.
    },
  )
}

// A change can't read the stored file to see whether it's good, so a repeat always replaces it, and
// the library deletes the old one. A sender who may not see the picture is told nothing about it.
fn accept_repeat(
  edit state: State,
  sender: Viewer,
  file: attachments.File,
  details: Details,
) -> Response {
  state.album.renew_files(sender, file)
  (id, picture) = state.album.repeat(sender, file.sha256, details) else return http.json(200, `{}`)
  http.json_of(200, view(id, picture, frames_of(state, sender.couple_id)))
}

fn describe(
  caller: SignedIn<Text>,
  request: Request,
  couple_id: Str,
  picture_id: Str,
  patch: http.Patch<Details>,
) -> Response {
  database.write(request, caller, (state, tx) => {
    viewer = access.member(state, couple_id, tx.user_id, tx.now)
    picture = error.found(state.album.find(viewer, picture_id))
    state.album.set_details(viewer, picture_id, patch.applied_to(picture.details))
    http.empty(204)
  })
}

fn delete(caller: SignedIn<Text>, request: Request, couple_id: Str, picture_id: Str) -> Response {
  database.write(request, caller, (state, tx) => {
    viewer = access.member(state, couple_id, tx.user_id, tx.now)
    _ = error.found(state.album.find(viewer, picture_id))
    tx.allow_when_full()
    state.album.remove(viewer, picture_id)
    http.empty(204)
  })
}
