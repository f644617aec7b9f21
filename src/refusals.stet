// Refusals that name the part of a request that's at fault.
import error { Error, Sentence }

// Returns a 400 for this field of the body or the query.
pub fn bad_field(field: Str, take reason: Sentence, code: Sentence = "") -> Error {
  error.with_field(error.bad_request(reason, code), field)
}

// Says that the refusal is about the request's record at this position.
pub fn about_record(at: Int, take refusal: Error) -> Error {
  error.with_field(refusal, "records[{at}]")
}
