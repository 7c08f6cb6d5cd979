// For the routes that write and take no input. The router shows a handler only what it asks for, so
// without this, a request to end a rental in June would end it today.
import error
import json { Json }
import server/http { Request }

data NoFields is Json {}

// Fails unless there is no query, and the body is empty or `{}`.
pub fn refuse(request: Request, body: http.Body) {
  if request.target().cut('?').1 is some(query) and not query.is_empty() {
    fail error.bad_request("This route takes no query.")
  }

  if body.bytes.is_empty() { return }
  _ = json.decode_strict<NoFields>(body.bytes) catch _ {
    fail error.bad_request("This route takes no body, or just \{}.")
  }
}
