// Refusals of a request's body, which name the field that's wrong.
import error

pub fn in_field(field: Str, take message: error.Sentence) -> error.Error {
  error.with_field(error.bad_request(message), field)
}

pub fn repeated(field: Str) -> error.Error {
  error.with_field(error.bad_request("is listed twice", code: "repeated"), field)
}
