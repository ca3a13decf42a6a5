// Writes at or under /tunnels take no query. Ignoring one would do something other than what was
// asked, such as billing the whole tunnel.
import error
import server/http { Order, Request, Response }

// This refuses before any route runs, so it covers them all and can't tell anything about a tunnel.
pub data RefusedFirst {}

pub RefusedFirst is http.Order<Text> {
  fn answer(self, edit arrived: http.Arrived<Text>, steps: http.OrderSteps<Text>) -> Response {
    if is_write_to_tunnels(arrived.request()) and has_query(arrived.request()) {
      fail error.bad_request("this request takes no query", code: "unexpected_query")
    }

    http.UsualOrder {}.answer(edit arrived, steps)
  }
}

fn is_write_to_tunnels(request: Request) -> Bool {
  // Routes match the decoded path, and the usual order refuses one that can't be decoded.
  path = request.path.percent_decode() else return false
  request.method is "POST" | "PUT" | "DELETE"
    and (path == "/tunnels" or path.starts_with("/tunnels/"))
}

fn has_query(request: Request) -> Bool {
  request.target().cut('?').1 is some(query) and not query.is_empty()
}
