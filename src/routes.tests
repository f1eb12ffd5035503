// What holds on every route: no part of a request is ignored, and a replaced token does nothing.
import json
import keys { KeyChecks }
import tasks
import server/scenarios { Reply, TestClient, anonymous, wait }
import ./helpers {
  add_dk, designer, duo_hat, label, lots, measure, renew_token, square, start, test_keys, with_hat,
  with_server, with_token,
}

with scenarios
with Keys, KeyChecks = test_keys()

const plain: Str = `{"pattern_id":1,"size":"Plain"}`

// In `?=1` there's no name to give.
fn is_refused_for(reply: Reply, field: Str) -> Bool {
  reply.status() == 400
    and if field.is_empty() {
      reply.text_at("error").contains("query name")
    } else {
      reply.text_at("field") == field
    }
}

test "a query name that the route doesn't take is refused, and nothing is done" {
  with_hat(pattern: duo_hat, scene: ann => {
    (navy, cream) = (add_dk(ann, "navy", [100]), add_dk(ann, "cream", [10]))
    expect is_refused_for(ann.post("/projects?use={navy}:main", plain), "use")
    expect is_refused_for(ann.get("/matches?use={navy}:main"), "use")
    expect is_refused_for(ann.get("/patterns/1/match?yarn_id[]={cream}"), "yarn_id[]")
    expect is_refused_for(ann.get("/patterns/1/match?yarn_id%5B%5D={cream}"), "yarn_id[]")
    expect is_refused_for(ann.get("/matches?within=20"), "within")
    expect is_refused_for(ann.delete("/yarns/{cream}?dye_lot=A"), "dye_lot")
    expect ann.get("/yarns").int_at("items.size") == 2
    expect ann.get("/projects").int_at("items.size") == 0

    expect ann.get("/matches?yarn_id={navy}&within_meters=20&limit=5").status() == 200
    expect anonymous().get("/healthz?probe=1").status() == 200
    expect anonymous().get("/matches?within=20").status() == 401
  })
}

test "a body is refused where none is taken, unless it's empty or an empty object" {
  with_hat(pattern: duo_hat, scene: ann => {
    navy = add_dk(ann, "navy", [100])
    project = "/projects/{start(ann, "Plain").int_at("id")}"
    expect ann.post("{project}/finish", `{"color": "main", "meters": 90}`).status() == 400
    expect ann.call("DELETE", "/yarns/{navy}/lots/A", `{"grams": 5}`).status() == 400
    expect ann.call("GET", "/matches", `{"within_meters": 20}`).status() == 400
    expect ann.get(project).status() == 200 and lots(ann, navy) == "A 100.00 g, 50.00 m free"

    expect ann.post("{project}/finish", `{}`).status() == 204
    expect lots(ann, navy) == "A 25.00 g, 50.00 m free"
  })
}

test "an empty object is just what a JSON reader takes for one" {
  pieces: [Str] = [
    "",
    "\{",
    "}",
    " ",
    "\t",
    "\n",
    "\r",
    "\u{b}",
    "\u{c}",
    "\u{a0}",
    "\u{feff}",
    "\0",
    ",",
  ]
  for before in pieces {
    for inside in pieces {
      for after in pieces {
        body = "{before}\{{inside}}{after}"
        expect is_empty_object(body) == (json.try_decode<Map<Text, Bool>>(body) == Map())
      }
    }
  }
}

test "each list takes a limit from 1 up to its own largest" {
  with_hat(ann => {
    for (path, most) in [("/patterns", 50), ("/matches", 50), ("/yarns", 100), ("/projects", 100)] {
      expect ann.get("{path}?limit={most}").status() == 200
      for limit in [0, most + 1] {
        expect is_refused_for(ann.get("{path}?limit={limit}"), "limit")
      }
    }
  })
}

// ## Every route

// A request that works in a new `with_stash`, and the query names that README.md gives its route.
data Working {
  by: Sender = :ann,
  method: Text,
  path: Text,
  body: Text = "",
  takes: List<Text> = [],
}

type Sender = ann | designer | anyone

const pages: List<Text> = ["after", "limit"]
const question: List<Text> = ["yarn_id", "within_meters"]

// They also work one after another.
fn every_route() -> List<Working> {
  [
    Working { by: :anyone, method: "POST", path: "/knitters", body: `{"name":"Bo"}` },
    Working { method: "GET", path: "/patterns", takes: pages },
    Working { method: "GET", path: "/patterns/1" },
    Working { method: "GET", path: "/matches", takes: pages + question },
    Working { method: "GET", path: "/patterns/1/match", takes: question + ["use"] },
    Working { method: "GET", path: "/yarns", takes: pages },
    Working { method: "POST", path: "/yarns", body: label("red") },
    Working { method: "GET", path: "/yarns/2" },
    Working { method: "PUT", path: "/yarns/2", body: label("teal") },
    Working { method: "PUT", path: "/yarns/2/lots/A", body: `{"grams":5}` },
    Working { method: "DELETE", path: "/yarns/2/lots/A" },
    Working { method: "POST", path: "/yarns/2/swatches", body: square(strands: 1, stitches: 23) },
    Working { method: "DELETE", path: "/yarns/2/swatches/1/4" },
    Working { method: "DELETE", path: "/yarns/2" },
    Working { method: "GET", path: "/projects", takes: pages },
    Working { method: "POST", path: "/projects", body: plain },
    Working { method: "GET", path: "/projects/1" },
    Working { method: "PUT", path: "/projects/1/length", body: `{"color":"main","meters":90}` },
    Working { method: "POST", path: "/projects/1/finish" },
    Working { method: "DELETE", path: "/projects/2" },
    Working {
      by: :designer,
      method: "POST",
      path: "/patterns",
      body: duo_hat.replace("Hat", "Cap"),
    },
    Working {
      by: :designer,
      method: "PUT",
      path: "/patterns/1",
      body: duo_hat.replace("22", "21"),
    },
    Working { by: :designer, method: "DELETE", path: "/patterns/1" },
    Working { method: "POST", path: "/me/token" },
  ]
}

fn with_stash(scene: fn(TestClient)) {
  with_hat(pattern: duo_hat, scene: ann => {
    _ = add_dk(ann, "navy", [1_000])
    measure(ann, add_dk(ann, "cream", [10]), strands: 1, stitches: 22)
    for _ in 0..2 { expect start(ann, "Plain").status() == 201 }
    scene(ann)
  })
}

fn Working.sender(self, ann: TestClient) -> TestClient {
  match @by {
    :ann => ann
    :designer => designer()
    :anyone => anonymous()
  }
}

fn all_shown(ann: TestClient) -> List<Text> {
  ["/yarns", "/projects", "/patterns"].map(path => ann.get(path).body)
}

// Whether this request is for the route with this method and pattern, such as /yarns/:id.
fn Working.is_for(self, method: Str, pattern: Str) -> Bool {
  (sent, parts) = (@path.split('/').list(), pattern.split('/').list())
  @method == method
    and sent.size == parts.size
    and every at in 0..parts.size { parts[at].starts_with(":") or parts[at] == sent[at] }
}

test "every_route has a request for each of the server's routes but /healthz" {
  with_server(() => {
    served = scenarios.served_routes().filter(route => route.1 != "/healthz")
    for (method, pattern) in served {
      expect every_route().count(route => route.is_for(method, pattern)) == 1
    }

    expect every_route().size == served.size
  })
}

// Each name that some route takes, in its path or its query, and near misses of those.
const query_names: List<Text> = pages + question + [
  "use", "id", "dye_lot", "grams", "Limit", "limit ", "yarn_id[]", "yarn_id.0", "idempotency_key",
  "",
]

test "every route refuses any query name that it doesn't take" (name: Text, has_value: Bool) {
  set_time_limit(5m)
  with_stash(ann => {
    before = all_shown(ann)
    for route in every_route().filter(route => not route.takes.has(name)) {
      taken = if route.takes.has("limit") { "limit=1&" } else { "" }
      value = if has_value or name.is_empty() { "=1" } else { "" }
      path = "{route.path}?{taken}{name.percent_encode()}{value}"
      expect is_refused_for(route.sender(ann).call(route.method, path, route.body), name)
    }

    expect all_shown(ann) == before
  })
}

test "every route refuses the names that only others take" {
  set_time_limit(2m)
  with_stash(ann => {
    for route in every_route() {
      for name in query_names.filter(name => not route.takes.has(name)) {
        path = "{route.path}?{name.percent_encode()}=1"
        expect is_refused_for(route.sender(ann).call(route.method, path, route.body), name)
      }
    }
  })
}

test "every route refuses a body that it wouldn't read all of" {
  body: Str =
    each(`{"meters":90}`, `{"":null}`, "[]", "null", `""`, "0", " ", "\{", "\{}\{}", "a=1")
  with_stash(ann => {
    before = all_shown(ann)
    for route in every_route() {
      sent = if route.body.is_empty() { copy body } else { route.body.replace("}", `,"stray":1}`) }
      expect route.sender(ann).call(route.method, route.path, sent).status() == 400
    }

    expect all_shown(ann) == before
  })
}

test "a body that's too large gets 413, even where none is taken" {
  with_stash(ann => {
    for route in every_route() {
      body = " ".repeat((1 << 20) + 1)
      expect route.sender(ann).call(route.method, route.path, body).status() == 413
    }
  })
}

test "every route works with an empty query, and with nothing in a body that it doesn't take" {
  (query, nothing): (Str, Str) = each(("", ""), ("?", `{}`), ("?&", "\{ }\n"))
  with_stash(ann => {
    for route in every_route() {
      body = if route.body.is_empty() { nothing } else { route.body[..] }
      expect route.sender(ann).call(route.method, route.path + query, body).status() is 200 | 201
        | 204
    }
  })
}

test "a caller who isn't let in is told that first" {
  with_stash(ann => {
    unknown = with_token("stranger", "nobody's token, at any time")
    for route in every_route().filter(route => route.by != :anyone) {
      for (path, body) in [("{route.path}?stray=1", route.body[..]), (route.path, `{"stray":1}`)] {
        expect anonymous().call(route.method, path, body).status() == 401
        expect unknown.call(route.method, path, body).status() == 401
        if route.by is :designer { expect ann.call(route.method, path, body).status() == 403 }
      }
    }

    // Her token is replaced while the body is on its way.
    (late, _) = tasks.all(
      () => ann.with_slow_body(500ms).post("/projects/1/finish?stray=1", `{"stray":1}`),
      () => {
        wait(100ms)
        ann.post("/me/token", "")
      },
    )

    expect late.status() == 401
  })
}

// package.stet keeps a route that's added later from skipping the check that these go through.
test "a request that arrives in full after its token is replaced reads and changes nothing" {
  route = each(every_route().filter(route => route.by is :ann))
  with_stash(ann => {
    before = all_shown(ann)

    // Each has a body, since that's how a client holds a request back.
    body = if route.body.is_empty() { `{}` } else { route.body[..] }
    (late, renewed) = tasks.all(
      () => ann.with_slow_body(500ms).call(route.method, route.path, body),
      () => {
        wait(100ms)
        renew_token(ann)
      },
    )

    expect late.status() == 401 and all_shown(renewed) == before

    // It was refused for its token, and not for being slow.
    again = renewed.with_slow_body(500ms).call(route.method, route.path, body)
    expect again.status() is 200 | 201 | 204
  })
}
