// The routes for giving a frame its key, and those that a frame calls with it.
import error
import json
import server/account
import server/api_keys
import server/http { Request, Response, SignedIn }
import server/members
import server/verbs { Verbs }
import ./access
import ./check_ins { Report }
import ./frame { Frame, FrameRow }
import ./pictures
import ./state { database, key_owner }

pub fn add_routes(edit router: http.Router<Text>) {
  router.with(members.slow, group => group.write("POST /couples/:couple_id/frame", pair))
  router.write("DELETE /couples/:couple_id/frame", unpair)
  router.with(http.Options { caller_kinds: ["team_key"], max_body: 2 << 20 }, group => {
    group.write("POST /frame/check-in", check_in)
    group.stream("GET /frame/pictures/:picture_id", download)
  })
}

// Replaces the caller's frame with a new one, and adds its key to the response. A key outlasts the
// session, so ten minutes after logging in this takes the password.
fn pair(caller: SignedIn<Text>, request: Request, couple_id: Str) -> Response {
  api_keys.create(
    request,
    caller,
    account.password_if_sent(request),
    "photo frame",
    database,
    password_grace: 600s,
    (state, tx, key) => {
      viewer = access.partner(state, couple_id, tx.user_id, tx.now)
      for other in api_keys.list(tx.members, :team(key_owner(couple_id, tx.user_id))) {
        if other.id != key.id {
          api_keys.revoke(edit tx, :team(key_owner(couple_id, tx.user_id)), other.id)
        }
      }

      frame = Frame { caller_id: "key:{key.id}", paired_at: tx.now }
      state.frames.put(viewer.frame_key(), FrameRow(frame))
      http.json(201, json.object().finish())
    },
    rights: :team(key_owner(couple_id, caller.id)),
    prefix: "frame_",
  )
}

fn unpair(caller: SignedIn<Text>, request: Request, couple_id: Str) -> Response {
  database.write(request, caller, (state, tx) => {
    viewer = access.partner(state, couple_id, tx.user_id, tx.now)
    state.remove_frame(edit tx, couple_id, viewer.member_id)
    http.empty(204)
  })
}

fn check_in(caller: SignedIn<Text>, request: Request, report: Report) -> Response {
  database.write(request, caller, (state, tx) => {
    viewer = access.frame(state, tx.user_id, tx.now)
    http.json_of(200, check_ins.check_in(edit state, viewer, report))
  })
}

fn download(caller: SignedIn<Text>, edit out: http.Stream, request: Request, picture_id: Str) {
  now = Clock.now()
  pictures.send_file(request, edit out, state => {
    error.found(state.album.find(access.frame(state, caller.id, now), picture_id))
  })
}
