// Refusals that tell the caller more than a sentence can.
import error
import json
import server/http
import ./clashes { Clash }

pub fn with_clashes(take refusal: error.Error, found: [Clash]) -> error.Error {
  error.with_attachment(refusal, "clashes", json.encode(found).into_bytes())
}

// Adds the code of the option, room or point that's at fault.
pub fn about(take refusal: error.Error, code: Str) -> error.Error {
  error.with_attachment(refusal, "about", json.quote(code).into_bytes())
}

// Makes the reply for any failure, with a member for each thing that was added above.
pub fn reply(request: http.Request, failure: error.Error) -> http.Response {
  if failure.attachments().is_empty() { return http.json_errors(request, failure) }

  var body = json.object().put("error", failure.public_message()).put("code", failure.code)
  for (name, value) in failure.attachments() {
    body = body.raw(name, value.utf8() else panic("each attachment is JSON"))
  }

  http.json(failure.status, body.finish())
}
