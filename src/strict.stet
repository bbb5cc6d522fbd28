// A write to a library refuses whatever it wouldn't read, since that may be asking for a preview.
import error
import json { Json }
import server/http { Arrived, OrderSteps, Request, Response }

// The usual order of refusals, with one more after the 401. No write reads its query.
pub data NoQueryOnWrites {}

pub NoQueryOnWrites is http.Order<Text> {
  fn answer(self, edit arrived: Arrived<Text>, steps: OrderSteps<Text>) -> Response {
    arrived.require_path()
    route = arrived.require_route()
    is_library_write = route.writes and arrived.pattern(route).starts_with("/orchestras")
    if is_library_write and has_parameter(arrived.request()) {
      arrived.require_caller()
      fail error.bad_request("A write takes no parameters in its address.")
    }

    arrived.run(steps, route)
  }
}

fn has_parameter(request: Request) -> Bool {
  request.target().cut('?').1 is some(query) and query.split('&').any(it => not it.is_empty())
}

// An input for each write that takes no body. One that takes a record refuses unknown fields
// itself.
pub type NoBody = http.Body where says_nothing(it.bytes)

data Nothing is Json {}

fn says_nothing(body: [u8]) -> Bool {
  if body.is_empty() { return true }
  _ = json.decode_strict<Nothing>(body) catch _ { return false }
  true
}
