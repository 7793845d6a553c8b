import server/scenarios { anonymous, served_routes }
import ./helpers { hire, set_up }
import ./main { with_server }

with scenarios

type Who = stranger | gateway | support | billing | admin

// Every route is listed, so a new one fails the test until someone says who may call it.
fn callers_of(route: Str) -> List<Who> {
  match route {
    "POST /login" | "GET /healthz" => copy Who.all
    "GET /gateways/me" | "POST /sessions" | "POST /sessions/:id/slices"
      | "POST /sessions/:id/reports" | "POST /sessions/:id/end" => [:gateway]
    "POST /logout" | "POST /password" | "GET /plans" | "GET /gateways" | "GET /sessions"
      | "GET /sessions/:id" | "GET /subscribers/:id" | "GET /subscribers/:id/buckets"
      | "GET /subscribers/:id/balance" | "GET /subscribers/:id/history" => [
        :support,
        :billing,
        :admin,
      ]
    "PUT /plans/:name" | "PUT /subscribers/:id" | "POST /subscribers/:id/buckets"
      | "POST /subscribers/:id/buckets/:bucket_id/withdrawal"
      | "POST /subscribers/:id/buckets/:bucket_id/correction" | "POST /sessions/:id/credits" => [
        :billing,
        :admin,
      ]
    "GET /staff" | "POST /staff" | "POST /staff/:id/disable" | "POST /gateways"
      | "GET /gateways/:id/keys" | "POST /gateways/:id/keys"
      | "DELETE /gateways/:id/keys/:key_id" => [:admin]
    else => panic("nobody is listed for {route}")
  }
}

test "each route lets in just the callers that it's for" {
  with_server(() => {
    (root, gateway) = set_up()
    clients = [
      anonymous(),
      gateway,
      hire(root, "sue", :support),
      hire(root, "bill", :billing),
      root,
    ]

    expect served_routes().size >= 30

    // Logging out has to come last.
    for (method, pattern) in served_routes().sorted_by(route => route.1 == "/logout") {
      path = pattern
        .replace(":bucket_id", "1")
        .replace(":key_id", "1")
        .replace(":id", "1")
        .replace(":name", "gold")
      for who in Who.all {
        client = clients[Int(who)].with_header("idempotency-key", "{method}{path}")
        status = client.call(method, path, if method == "GET" { "" } else { `{}` }).status()
        is_refused = status is 401 | 403
        expect (method, pattern, who, is_refused)
          == (method, pattern, who, not callers_of("{method} {pattern}").has(who))
      }
    }
  })
}
