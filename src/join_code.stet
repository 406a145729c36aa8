// The code that keeps strangers from signing up.
import settings
import sha256
import server/account
import server/http { Request }
import ./refusal

// Only a hash is kept, so no reply or log can have the code. If there's none, anyone may join.
pub type JoinCode { hash: [u8; 32]? }

pub fn from_settings() -> JoinCode {
  // `settings` takes an empty variable for one that isn't set, which would leave sign-up open.
  if not Env.names().has("JOIN_CODE") { return JoinCode { hash: none } }
  code = settings.secret("JOIN_CODE")?.expose() else ""
  if code.char_count() < 16 {
    fail settings.invalid("JOIN_CODE", "must have at least 16 characters")
  }

  JoinCode { hash: sha256.sha256(code) }
}

pub fn JoinCode.check(self, request: Request) {
  hash = @hash else return
  wrong = refusal.forbidden("join_code is missing or wrong", code: "bad_join_code")
  sent = account.text_in(request, "join_code") catch _ { fail wrong }
  if not sha256.constant_time_eq(hash, sha256.sha256(sent)) { fail wrong }
}
