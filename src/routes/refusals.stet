// Turns a failure into its reply.

import error
import json
import server/http { Request, Response }

// An error's own message can't hold anyone's text, such as a name. A refusal that has to give some
// carries a sentence, whose blanks are filled in here.
pub fn reply(request: Request, failure: error.Error) -> Response {
  (sentence, values) = failure.sentence() else return http.coded_errors(request, failure)
  var message = sentence
  for (name, value) in values { message = message.replace("\{{name}}", value) }
  body = json.object().put("error", failure.client_code()).put("message", message)
  http.json(failure.status, body.finish())
}
