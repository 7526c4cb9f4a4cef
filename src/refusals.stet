// Refusals that name two things from a script. An error's own message is logged, so it can't quote
// a script. Its sentence isn't, but `http.coded_errors` doesn't send that.
import error
import json { Json }
import server/http { Request, Response }

// The client reads `sentence`, with the two names in place of its `{pair}`, so long as the route is
// under `with_errors(send_names)`.
pub fn naming(take failure: error.Error, sentence: Literal, one: Str, other: Str) -> error.Error {
  error.with_sentence(failure, sentence, [("pair", "{one} and {other}")])
}

data Refused is Json { error: Text, message: Text }

pub fn send_names(_: Request, failure: error.Error) -> Response {
  some((sentence, [("pair", pair)])) = failure.sentence() else fail failure
  message = sentence.replace(`{pair}`, pair)
  http.json(failure.status, json.encode(Refused { error: failure.client_code(), message }))
}
