// No part of a request is ignored.
import keys { KeyChecks }
import server/scenarios { Reply, anonymous }
import ./choices { add_dk, duo_hat, with_hat }
import ./main
import ./projects { lots, start }

with scenarios
with Keys, KeyChecks = main.test_keys()

const plain: Str = `{"pattern_id":1,"size":"Plain"}`

fn is_refused_for(reply: Reply, field: Str) -> Bool {
  reply.status() == 400 and reply.text_at("field") == field
}

test "a query name that the route doesn't take is refused, and nothing is done" {
  with_hat(pattern: duo_hat, scene: ann => {
    (navy, cream) = (add_dk(ann, "navy", [100]), add_dk(ann, "cream", [10]))
    expect is_refused_for(ann.post("/projects?use={navy}:main", plain), "use")
    expect is_refused_for(ann.get("/matches?use={navy}:main"), "use")
    expect is_refused_for(ann.get("/patterns/1/match?yarn_id[]={cream}"), "yarn_id[]")
    expect is_refused_for(ann.get("/patterns/1/match?yarn_id%5B%5D={cream}"), "yarn_id[]")
    expect is_refused_for(ann.get("/matches?within=20"), "within")
    expect is_refused_for(ann.delete("/yarns/{cream}?dye_lot=A"), "dye_lot")
    expect ann.get("/yarns").int_at("items.size") == 2
    expect ann.get("/projects").int_at("items.size") == 0

    expect ann.get("/matches?yarn_id={navy}&within_meters=20&limit=5").status() == 200
    expect anonymous().get("/healthz?probe=1").status() == 200
    expect anonymous().get("/matches?within=20").status() == 401
  })
}

test "a body is refused where none is taken, unless it's empty or an empty object" {
  with_hat(pattern: duo_hat, scene: ann => {
    navy = add_dk(ann, "navy", [100])
    project = "/projects/{start(ann, "Plain").int_at("id")}"
    expect ann.post("{project}/finish", `{"color": "main", "meters": 90}`).status() == 400
    expect ann.call("DELETE", "/yarns/{navy}/lots/A", `{"grams": 5}`).status() == 400
    expect ann.call("GET", "/matches", `{"within_meters": 20}`).status() == 400
    expect ann.get(project).status() == 200 and lots(ann, navy) == "A 100.00 g, 50.00 m free"

    expect ann.post("{project}/finish", `{}`).status() == 204
    expect lots(ann, navy) == "A 25.00 g, 50.00 m free"
  })
}
