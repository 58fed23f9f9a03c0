// Writes the reply for any request that fails.
import error
import json
import server/http { Request, Response }

// An error's own message is logged, so it can't hold a feed's name. `render` puts that in.
pub fn in_feed(feed_name: Str) -> error.Error {
  refusal = error.conflict("the device is in a feed", code: "in_feed")
  error.with_sentence(refusal, `the device is in the feed "{name}"`, [("name", feed_name)])
}

// Like http.json_errors, but an `in_feed` names its feed.
pub fn render(request: Request, e: error.Error) -> Response {
  if e.client_code() == "in_feed" and e.sentence() is some((sentence, [(_, name)])) {
    body = json.object().put("error", sentence.replace(`{name}`, name)).put("code", "in_feed")
    return http.json(e.status, body.finish())
  }

  http.json_errors(request, e)
}
