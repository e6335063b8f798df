// Who may call each route.
import server/scenarios { anonymous }
import ../main { with_server }
import ./routes { routes }
import ./sites { with_small_site }
import ./steps { client }

with scenarios

test "each route is open only to its roles" {
  (query, body) =
    each<(Str, Str)>(("", ""), ("?unknown=1", ""), ("?at=", ""), ("", `{"x":1}`), ("", "yes"))
  with_small_site(() => {
    for route in routes {
      (method, path) = (route.method, route.path + query)
      expect anonymous().call(method, path, body).status() == 401
      expect client("stranger").call(method, path, body).status() == 401
      for role in ["meter", "planner", "electrician"] {
        status = client(role).call(method, path, body).status()
        expect status != 401 and (status == 403) == not route.roles.has(role)
      }
    }
  })
}

test "no route is left out of the tests of roles and query names" {
  with_server(() => {
    for (method, pattern) in scenarios.served_routes() {
      path = pattern.replace(":id", "1").replace(":rack", "r1")
      expect path == "/healthz"
        or routes.any(route => route.method == method and route.path == path)
    }
  })
}
