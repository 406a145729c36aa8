// Refusals, each of which says in a sentence what's wrong. The library's own functions would send
// the code in its place, so package.stet lets only this module use them.
import error { Error, Sentence }
import server/http

pub fn bad_request(take sentence: Sentence, take code: Sentence) -> Error {
  error.bad_request(sentence, code)
}

pub fn forbidden(take sentence: Sentence, take code: Sentence) -> Error {
  error.forbidden(sentence, code)
}

pub fn conflict(take sentence: Sentence, take code: Sentence) -> Error {
  error.conflict(sentence, code)
}

// Refuses the request with 400 unless `holds`.
pub fn check(holds: Bool, take sentence: Sentence, take code: Sentence = "") {
  if not holds { fail bad_request(sentence, code) }
}

// A sentence can hold numbers but no text, so it can't use `Int.with_commas`.
pub fn with_commas(number: Size) -> Sentence {
  if number < 1_000 { return "{number}" }

  // allow(may-not-terminate): Each call has three digits fewer.
  "{with_commas(number / 1_000)},{number / 100 % 10}{number / 10 % 10}{number % 10}"
}

test "a sentence writes a number as a text would" (number: Size) {
  expect "{with_commas(number)}" == number.with_commas()
}

// Makes the response to any failure. The library has no sentence for a name that it can't read.
pub fn respond(request: http.Request, failure: Error) -> http.Response {
  if failure.client_code() == "bad_name" and error.field_of(failure) == "name" {
    worded = bad_request("is missing, or isn't plain text", code: "bad_name")
    return http.coded_errors(request, error.with_field(worded, "name"))
  }

  http.coded_errors(request, failure)
}
