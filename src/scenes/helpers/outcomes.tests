// Checks of whether a request was done or refused.
import json
import server/scenarios { Reply }

// Returns "done", or else the refusal's code.
pub fn outcome(reply: Reply) -> Text {
  if reply.status() == 200 { "done" } else { reply.text_at("code") }
}

// Each case's name is a refusal's `code`.
pub table Refusal | status: Int {
  bad_option      | 422
  bad_plan        | 422
  clash           | 409
  job_changed     | 409
  no_such_design  | 422
  no_such_version | 422
  not_offered     | 422
  old_sheet       | 409
  stale_revision  | 409
  stale_version   | 409
}

pub fn expect_refused(reply: Reply, why: Refusal, about: Str? = none) {
  expect reply.status() == why.status and reply.text_at("code") == why.name
  if about is some(thing) { expect reply.text_at("about") == thing }
}

// Returns each clash of a refusal as its kind and the options that it blames.
pub fn clashes(reply: Reply) -> List<Text> {
  List.filled_by(reply.int_at("clashes.size"), i => {
    blamed = json.decode<List<Text>>(reply.json_at("clashes.{i}.options"))
    "{reply.text_at("clashes.{i}.kind")}: {blamed.join(", ")}"
  })
}

pub fn expect_no_effect(blamed: [Text], reply: Reply) {
  expect_refused(reply, :clash)
  expect clashes(reply) == blamed.map(option => "no_effect: {option}")
}

// This refusal has no code.
pub fn expect_unknown_parameter(parameter: Str, reply: Reply) {
  expect reply.status() == 400
  expect reply.text_at("error") == "{parameter}: isn't a query parameter that this route takes"
}
