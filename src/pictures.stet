// The routes for listing, fetching, editing and deleting pictures.
import error
import json { Json }
import time
import zone
import server/attachments
import server/http { Request, Response, SignedIn }
import server/verbs { Verbs }
import ./access
import ./frame { Frame }
import ./hours { minute_of, moment_of }
import ./picture { Details, Picture }
import ./state { State, database }

pub fn add_routes(edit router: http.Router<Text>) {
  router.read("GET /couples/:couple_id/pictures", list)
  router.stream("GET /couples/:couple_id/pictures/:picture_id/file", download)
  router.write("PATCH /couples/:couple_id/pictures/:picture_id", describe)
  router.write("DELETE /couples/:couple_id/pictures/:picture_id", delete)
}

pub data SurpriseView { recipient_id: Text, local_time: zone.LocalTime, reveal_at: Moment }

// When a partner gave a picture a heart, or their frame showed it.
pub data Mark { partner_id: Text, at: Moment }

pub data PictureView {
  id: Text,
  sender_id: Text,
  added_at: Moment,
  caption: Text,
  anniversary: time.Date?,
  surprise: SurpriseView?,
  hearts: List<Mark>,
  last_shown: List<Mark>,
}

pub PictureView is Json

pub data PictureList { pictures: List<PictureView> }
pub PictureList is Json

// `frames` has the couple's frames, by partner id.
pub fn view(id: Str, picture: Picture, frames: Map<Text, Frozen<Frame>>) -> PictureView {
  PictureView {
    id,
    sender_id: picture.sender_id,
    added_at: picture.added_at,
    caption: picture.details.caption,
    anniversary: picture.details.anniversary,
    surprise: picture.surprise.map(it => {
      SurpriseView {
        recipient_id: it.recipient_id,
        local_time: it.local_time,
        reveal_at: it.reveal_at,
      }
    }),
    hearts: oldest_first(picture.hearts.map((partner_id, at) => Mark { partner_id, at })),
    last_shown: oldest_first(frames.filter_map((partner_id, frame) => {
      // A frame that has lost its clock may report any date. One in the wrong zone is under a day
      // out.
      shown = try frame.last_reported.get(id)
      if shown < minute_of(picture.added_at - 24h) { return none }
      Mark { partner_id, at: moment_of(shown) }
    })),
  }
}

fn oldest_first(marks: [Mark]) -> List<Mark> { marks.sorted_by(mark => mark.at) }

pub fn frames_of(state: State, couple_id: Str) -> Map<Text, Frozen<Frame>> {
  Map.of_pairs(state.frames.all().under(couple_id).map(row => (row.key().1, row.value().frame)))
}

fn list(caller: SignedIn<Text>, request: Request, couple_id: Str) -> PictureList {
  now = Clock.now()
  database.read(request, state => {
    viewer = access.member(state, couple_id, caller.id, now)
    frames = frames_of(state, couple_id)
    pictures = state.album.list(viewer).map(((id, picture)) => view(id, picture, frames))
    PictureList { pictures }
  })
}

fn download(
  caller: SignedIn<Text>,
  edit out: http.Stream,
  request: Request,
  couple_id: Str,
  picture_id: Str,
) {
  now = Clock.now()
  send_file(request, edit out, state => {
    error.found(state.album.find(access.member(state, couple_id, caller.id, now), picture_id))
  })
}

// A repeat may replace a picture's file between finding it and opening it, so this then looks
// again.
pub fn send_file(
  request: Request,
  edit out: http.Stream,
  find: pure fn(State) -> Picture fails error.Error,
) {
  var picture = database.read(request, state => find(state))
  loop {
    attachments.show(
      request,
      database.upload_folder(),
      picture.file,
      picture.media_type,
      edit out,
    ) catch failure {
      if out.status() != 0 { fail failure }
      latest = database.read(request, state => find(state))
      if latest.file == picture.file { fail failure }
      picture = latest
      continue
    }

    return
  }
}

fn describe(
  caller: SignedIn<Text>,
  request: Request,
  couple_id: Str,
  picture_id: Str,
  patch: http.Patch<Details>,
) -> Response {
  database.write(request, caller, (state, tx) => {
    viewer = access.member(state, couple_id, tx.user_id, tx.now)
    picture = error.found(state.album.find(viewer, picture_id))
    state.album.set_details(viewer, picture_id, patch.applied_to(picture.details))
    http.empty(204)
  })
}

fn delete(caller: SignedIn<Text>, request: Request, couple_id: Str, picture_id: Str) -> Response {
  database.write(request, caller, (state, tx) => {
    viewer = access.member(state, couple_id, tx.user_id, tx.now)
    _ = error.found(state.album.find(viewer, picture_id))
    tx.allow_when_full()
    state.album.remove(viewer, picture_id)
    http.empty(204)
  })
}
