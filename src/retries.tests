// Starts that are sent with an Idempotency-Key.
import keys { KeyChecks }
import tasks
import server/scenarios { TestClient, kill }
import ./choices { add_dk, duo_hat, weigh, with_hat }
import ./main
import ./projects { finish, lots, start }

with scenarios
with Keys, KeyChecks = main.test_keys()

fn keyed(knitter: TestClient, key: Str = "7c9e6679-7425-40de-944b-e07fc1f90ae7") -> TestClient {
  knitter.with_header("idempotency-key", key)
}

fn restart() {
  kill()
  scenarios.start([])
}

test "a start that's sent again under its key holds the yarn once" {
  with_hat(pattern: duo_hat, scene: ann => {
    navy = add_dk(ann, "navy", [50])
    short = start(keyed(ann), "Plain")
    expect short.status() == 409 and short.text_at("error").contains("50.00 m")

    expect weigh(ann, navy, "A", 300).status() == 200
    twins = simulate(only: [], () => tasks.map_index(2, _ => start(keyed(ann), "Plain")))
    expect twins.all(twin => twin.status() == 201 and twin.body == twins[0].body)
    expect ann.get("/projects").int_at("items.size") == 1

    restart()
    again = start(keyed(ann), "Plain")
    expect again.status() == 201 and again.body == twins[0].body
    expect lots(ann, navy) == "A 300.00 g, 450.00 m free"

    _ = add_dk(ann, "cream", [50])
    expect start(keyed(ann), "Duo").status() == 409

    bo = main.sign_up("bo")
    _ = add_dk(bo, "navy", [100])
    own = start(keyed(bo), "Plain")
    expect own.status() == 201 and bo.get("/projects").json_at("items") == "[{own.body}]"

    expect finish(ann, again) == 204 and start(keyed(ann), "Plain").status() == 409
    expect lots(ann, navy) == "A 225.00 g, 450.00 m free"
    for _ in 0..2 { expect start(ann, "Plain").status() == 201 }
    expect lots(ann, navy) == "A 225.00 g, 150.00 m free"
  })
}
