// Refuses a query parameter that its route doesn't take. The library would ignore it, and so answer
// another question than the one that was asked.
import error
import url
import server/http

// Lists the fields of each route's `http.Query`. A route that isn't here takes no parameters.
fn route_takes(method: Str, pattern: Str, name: Str) -> Bool {
  if method == "PUT" {
    return pattern is "/house-types/:code" | "/house-types/:code/options/:option"
      and name == "revision"
  }

  if method is not "GET" | "HEAD" { return false }

  match pattern {
    "/accounts" | "/house-types" | "/lots" | "/lots/:lot/versions" | "/lots/:lot/finished-rework" =>
      name is "after" | "limit"
    "/house-types/:code" => name == "revision"
    "/lots/:lot/preview" => name == "option"
    else => false
  }
}

// The library's usual order of refusals, with this one just before the route runs. Every request
// but the health check comes through here.
pub data Checked {}

pub Checked is http.Order<Text> {
  fn answer(self, edit arrived: http.Arrived<Text>, steps: http.OrderSteps<Text>) -> http.Response {
    arrived.require_path()
    route = arrived.require_route()
    (_, query) = arrived.request().target().cut('?')
    for parameter in url.parse_query(query else "") {
      if not route_takes(route.method, arrived.pattern(route), parameter.name) {
        arrived.require_caller()  // A stranger is told to sign in first.
        fail error.with_field(
          error.bad_request("isn't a query parameter that this route takes"),
          parameter.name,
        )
      }
    }

    arrived.run(steps, route)
  }
}
