// Starts and ends projects of the Hat in choices.tests.
import keys { KeyChecks }
import tasks
import server/scenarios { Reply, TestClient, kill }
import ./choices { add_dk, add_sock, hat, label, measure, outcome, report, weigh, with_hat }
import ./main

with scenarios
with Keys, KeyChecks = main.test_keys()

fn start(knitter: TestClient, size: Str, yarns: [(Str, Int)] = []) -> Reply {
  var body = json.object().put("pattern_id", 1).put("size", size)
  if not yarns.is_empty() {
    var chosen = json.object()
    for (color, yarn_id) in yarns { chosen = chosen.put(color, yarn_id) }
    body = body.object("yarns", chosen)
  }

  knitter.post("/projects", body.finish())
}

fn path_of(project: Reply) -> Text { "/projects/{project.int_at("id")}" }

// ## Starting

test "a project starts as the report showed it, unless her choice leaves her short" {
  with_hat(ann => {
    (navy, cream) = (add_dk(ann, "navy", [100]), add_dk(ann, "cream", [30]))
    short = start(ann, "M", [("stripe", navy)])
    expect short.status() == 409 and short.text_at("error") == "You lack 60.00 m for that size."

    shown = report(ann, "use={cream}:stripe").json_at("sizes.0.colors")
    started = start(ann, "M", [("stripe", cream)])
    expect started.status() == 201
    expect started.body
      == `{"id":1,"pattern_id":1,"name":"Hat","size":"M","gauge_source":"label",`
        + "\"colors\":{shown}}"
    expect ann.get("/projects").json_at("items") == "[{started.body}]"
  })
}

test "a near miss doesn't start, and a size ignores a choice for a color that it doesn't use" {
  with_hat(ann => {
    navy = add_dk(ann, "navy", [74.99])
    expect start(ann, "Plain").text_at("error").contains("0.02 m")
    _ = weigh(ann, navy, "A", 75)
    expect start(ann, "Plain", [("stripe", navy)]).int_at("colors.0.yarn.id") == navy
  })
}

test "starting is refused for an unknown pattern or size, and for a bad choice" {
  with_hat(ann => {
    (sock, navy) = (add_sock(ann, 100), add_dk(ann, "navy", [100]))
    measure(ann, navy, strands: 1, stitches: 18)
    others = add_dk(main.sign_up("bo"), "navy", [100])

    expect ann.post("/projects", `{"pattern_id":2,"size":"Plain"}`).status() == 404
    for size in ["XL", "plain", "Plain ", ""] { expect start(ann, size).status() == 400 }

    expect start(ann, "Plain", [("main", navy)]).status() == 409
    expect start(ann, "Plain", [("stripe", navy)]).status() == 409
    expect start(ann, "Plain", [("main", sock), ("stripe", sock)]).status() == 400
    expect start(ann, "Plain", [("Main", sock)]).status() == 400
    expect start(ann, "Plain", [("main", others)]).status() == 404
    for yarns in [
      `{"main":1,"main":2}`,
      `{"main":"1"}`,
      `{"main":null}`,
      `{"main":1.5}`,
      `["1:main"]`,
    ] {
      body = `{"pattern_id":1,"size":"Plain","yarns":` + yarns + "}"
      expect ann.post("/projects", body).status() == 400
    }

    expect ann.get("/projects").int_at("items.size") == 0
  })
}

test "she may have 100 projects, which are listed oldest first" {
  set_time_limit(2m)
  with_hat(ann => {
    _ = add_dk(ann, "navy", [10_000])
    ids = List.filled_by(99, _ => start(ann, "Band").int_at("id"))
    expect tasks.map_index(2, _ => start(ann, "Plain").status()).sorted() == [201, 409]
    expect ann.get("/projects?limit=100").int_at("items.size") == 100

    first = ann.get("/projects?limit=2")
    second = ann.get("/projects?limit=2&after={first.text_at("next")}")
    expect [first.int_at("items.0.id"), first.int_at("items.1.id"), second.int_at("items.0.id")]
      == ids[..3]

    expect ann.delete("/projects/{ids[0]}").status() == 204
    expect start(ann, "Plain").status() == 201
  })
}

test "a project reads as it did when it was started, and only to her" {
  with_hat(ann => {
    navy = add_dk(ann, "navy", [100])
    started = start(ann, "Plain")
    path = path_of(started)

    expect ann.put("/yarns/{navy}", label("midnight")).status() == 200
    measure(ann, navy, strands: 1, stitches: 18)
    expect main.designer().put("/patterns/1", hat.replace("150", "180")).status() == 200
    expect main.designer().delete("/patterns/1").status() == 204
    kill()
    scenarios.start([])
    expect ann.get(path).body == started.body

    for other in [main.sign_up("bo"), main.designer()] {
      expect other.get("/projects").int_at("items.size") == 0
      expect other.get(path).status() == 404 and other.delete(path).status() == 404
    }
  })
}
