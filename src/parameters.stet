// Refuses a query parameter that its route doesn't take. The library would ignore it, and so answer
// another question than the one that was asked.
import error
import url
import server/http

// Lists the fields of each route's `http.Query`. A route that isn't here takes no parameters.
table route_takes(method: Str, pattern: Str, name: Str) -> Bool {
  "GET" or "HEAD" | "/accounts"                          | "after" or "limit" => true
  "GET" or "HEAD" | "/house-types"                       | "after" or "limit" => true
  "GET" or "HEAD" | "/house-types/:code"                 | "revision"         => true
  "PUT"           | "/house-types/:code"                 | "revision"         => true
  "PUT"           | "/house-types/:code/options/:option" | "revision"         => true
  "GET" or "HEAD" | "/lots"                              | "after" or "limit" => true
  "GET" or "HEAD" | "/lots/:lot/versions"                | "after" or "limit" => true
  "GET" or "HEAD" | "/lots/:lot/preview"                 | "option"           => true
  "GET" or "HEAD" | "/lots/:lot/finished-rework"         | "after" or "limit" => true
  _               | _                                    | _                  => false
}

// The library's usual order of refusals, with this one just before the route runs. Every request
// but the health check comes through here.
pub data Checked {}

pub Checked is http.Order<Text> {
  fn answer(self, edit arrived: http.Arrived<Text>, steps: http.OrderSteps<Text>) -> http.Response {
    arrived.require_path()
    route = arrived.require_route()
    (_, query) = arrived.request().target().cut('?')
    for parameter in url.parse_query(query else "") {
      if not route_takes(route.method, arrived.pattern(route), parameter.name) {
        arrived.require_caller()  // A stranger is told to sign in first.
        fail error.with_field(
          error.bad_request("isn't a query parameter that this route takes"),
          parameter.name,
        )
      }
    }

    arrived.run(steps, route)
  }
}
