// Refusals, each of which says in a sentence what's wrong. The library's own functions would send
// the code in its place, so package.stet lets only this module use them.
import error { Error, Sentence }

pub fn bad_request(take sentence: Sentence, take code: Sentence) -> Error {
  error.bad_request(sentence, code)
}

pub fn forbidden(take sentence: Sentence, take code: Sentence) -> Error {
  error.forbidden(sentence, code)
}

pub fn conflict(take sentence: Sentence, take code: Sentence) -> Error {
  error.conflict(sentence, code)
}

// Refuses the request with 400 unless `holds`.
pub fn check(holds: Bool, take sentence: Sentence, take code: Sentence = "") {
  if not holds { fail bad_request(sentence, code) }
}
