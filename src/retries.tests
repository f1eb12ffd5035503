// Starts that are sent with an Idempotency-Key.
import keys { KeyChecks }
import tasks
import server/scenarios { TestClient, move_clock }
import ./helpers {
  add_dk, designer, duo_hat, finish, lots, renew_token, restart, sign_up, start, test_keys, weigh,
  with_hat,
}

with scenarios
with Keys, KeyChecks = test_keys()

fn keyed(knitter: TestClient, key: Str = "7c9e6679-7425-40de-944b-e07fc1f90ae7") -> TestClient {
  knitter.with_header("idempotency-key", key)
}

test "a start that's sent again under its key holds the yarn once" {
  with_hat(pattern: duo_hat, scene: ann => {
    navy = add_dk(ann, "navy", [50])
    short = start(keyed(ann), "Plain")
    expect short.status() == 409 and short.text_at("error").contains("50.00 m")

    expect weigh(ann, navy, "A", 300).status() == 200
    twins = simulate(only: [], () => tasks.map_index(2, _ => start(keyed(ann), "Plain")))
    expect twins.all(twin => twin.status() == 201 and twin.body == twins[0].body)
    expect ann.get("/projects").int_at("items.size") == 1

    restart()
    again = start(keyed(ann), "Plain")
    expect again.status() == 201 and again.body == twins[0].body
    expect lots(ann, navy) == "A 300.00 g, 450.00 m free"

    _ = add_dk(ann, "cream", [50])
    expect start(keyed(ann), "Duo").status() == 409

    bo = sign_up("bo")
    _ = add_dk(bo, "navy", [100])
    own = start(keyed(bo), "Plain")
    expect own.status() == 201 and bo.get("/projects").json_at("items") == "[{own.body}]"

    expect finish(ann, again) == 204 and start(keyed(ann), "Plain").status() == 409
    expect lots(ann, navy) == "A 225.00 g, 450.00 m free"
    for _ in 0..2 { expect start(ann, "Plain").status() == 201 }
    expect lots(ann, navy) == "A 225.00 g, 150.00 m free"
  })
}

test "a start is the same however its JSON is written, and differs if a choice does" {
  with_hat(pattern: duo_hat, scene: ann => {
    _ = (add_dk(ann, "navy", [300]), add_dk(ann, "cream", [300]))
    first = start(keyed(ann), "Duo", [("main", 1), ("stripe", 2)])
    reordered = `{ "yarns": {"stripe": 2, "main": 1}, "size": "Duo", "pattern_id": 1 }`
    expect keyed(ann).post("/projects", reordered).body == first.body
    expect start(keyed(ann), "Duo", [("main", 2), ("stripe", 1)]).status() == 409
    expect start(keyed(ann), "Duo").status() == 409

    plain = start(keyed(ann, "2"), "Plain")
    spelled_out = `{"pattern_id":1,"size":"Plain","yarns":{}}`
    expect keyed(ann, "2").post("/projects", spelled_out).body == plain.body
    expect keyed(ann, "2").post("/projects", spelled_out.replace("1", "2")).status() == 409
  })
}

test "a day later a repeat shows the project as it is, though her token and the pattern are gone" {
  with_hat(pattern: duo_hat, scene: ann => {
    _ = add_dk(ann, "navy", [100])
    path = "/projects/{start(keyed(ann), "Plain").int_at("id")}"
    changed = ann.put("{path}/length", `{"color":"main","meters":200}`)
    expect designer().delete("/patterns/1").status() == 204
    renewed = renew_token(ann)

    move_clock(24h)
    expect start(keyed(ann), "Plain").status() == 401
    again = start(keyed(renewed), "Plain")
    expect again.status() == 201 and again.body == changed.body

    // The key is then new, so the pattern is looked for.
    move_clock(1h)
    expect start(keyed(renewed), "Plain").status() == 404
  })
}

test "a start that the database refuses as it commits doesn't use up its key" {
  set_time_limit(2m)
  with_hat(pattern: duo_hat, scene: ann => {
    _ = add_dk(ann, "navy", [10_000])
    started = List.filled_by(100, at => start(keyed(ann, "{at}"), "Plain"))
    expect start(keyed(ann), "Plain").status() == 409
    expect start(keyed(ann, "0"), "Plain").body == started[0].body
    expect finish(ann, started[0]) == 204 and start(keyed(ann), "Plain").status() == 201
  })
}

test "a start that's refused for its query names the first stray, and doesn't use up its key" {
  with_hat(ann => {
    _ = add_dk(ann, "navy", [200])
    refused = keyed(ann, "k").post("/projects?zed=1&abe=2", `{"pattern_id":1,"size":"Plain"}`)
    expect refused.status() == 400 and refused.text_at("field") == "zed"
    expect ann.get("/projects").int_at("items.size") == 0
    expect start(keyed(ann, "k"), "Band").status() == 201
  })
}

test "an empty key is no key, and other routes ignore keys" {
  with_hat(pattern: duo_hat, scene: ann => {
    navy = add_dk(keyed(ann), "navy", [10, 20])
    expect weigh(keyed(ann), navy, "A", 300).status() == 200
    for _ in 0..2 { expect start(keyed(ann, ""), "Plain").status() == 201 }

    started = start(keyed(ann), "Plain")
    expect finish(keyed(ann), started) == 204 and finish(keyed(ann), started) == 404
    expect lots(ann, navy) == "A 225.00 g, 150.00 m free; B 20.00 g, 40.00 m free"
  })
}

test "whatever fails while a start is sent, sending it again leaves her one project" {
  set_time_limit(2m)
  with_hat(pattern: duo_hat, scene: ann => {
    navy = add_dk(ann, "navy", [300])
    _ = simulate(() => tasks.map_index(2, _ => start(keyed(ann), "Plain")))
    restart()
    again = start(keyed(ann), "Plain")
    expect again.status() == 201 and ann.get("/projects").json_at("items") == "[{again.body}]"
    expect lots(ann, navy) == "A 300.00 g, 450.00 m free"
  })
}

type Bit = Int where 0 <= it <= 1

// Two sends among ten steps are at most a day apart.
type Step =
  | send(knitter: Bit, key: Bit, size: Bit, at_once: Bit)
  | give_up(knitter: Bit, key: Bit)
  | crash
  | idle

data Used { size: Bit, id: Int, has_ended: Bool = false }

test "a key of hers starts at most one project in a day" (steps: [Step; 10]) {
  set_time_limit(5m)
  with_hat(pattern: duo_hat, scene: ann => {
    knitters = [copy ann, sign_up("bo")]
    for knitter in knitters {
      for color in ["navy", "cream"] { _ = add_dk(knitter, color, [2_000]) }
    }

    var used = Map<(Int, Int), Used>()
    for step in steps {
      match step {
        :send(knitter, key, size, at_once) => {
          client = keyed(knitters[knitter], "{key}")
          for reply in tasks.map_index(1 + at_once, _ => start(client, ["Plain", "Duo"][size])) {
            first =
              used.get_or_insert_by((knitter, key), () => Used { size, id: reply.int_at("id") })
            if first.size == size and not first.has_ended {
              expect reply.status() == 201 and reply.int_at("id") == first.id
            } else {
              expect reply.status() == 409
            }
          }
        }
        :give_up(knitter, key) => if edit used.get((knitter, key)) is some(first) {
          _ = knitters[knitter].delete("/projects/{first.id}")
          first.has_ended = true
        }
        :crash => restart()
        :idle => move_clock(3h)
      }

      for at, knitter in knitters {
        expect knitter.get("/projects").int_at("items.size")
          == used.count((whose, first) => whose.0 == at and not first.has_ended)
      }
    }
  })
}
