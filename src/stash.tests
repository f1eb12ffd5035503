// What keeps a knitter's stash true to the yarn that she really has.
import keys { KeyChecks }
import server/scenarios { Reply, TestClient }
import ./choices { add_dk, duo_hat, weigh, with_hat }
import ./main
import ./projects { finish, lots, start }

with scenarios
with Keys, KeyChecks = main.test_keys()

// ## Weighing a lot that's on the needles

fn weigh_a(knitter: TestClient, yarn_id: Int, grams: Weight, includes_projects: Bool) -> Reply {
  body = json.object().put("grams", grams).put("includes_projects", includes_projects).finish()
  knitter.put("/yarns/{yarn_id}/lots/A", body)
}

test "weighing her leftovers before she finishes is refused, so the yarn comes off once" {
  with_hat(pattern: duo_hat, scene: ann => {
    navy = add_dk(ann, "navy", [200, 20])
    plain = start(ann, "Plain")
    for refused in [
      weigh(ann, navy, "A", 125),
      weigh(ann, navy, "a", 199.99),
      weigh_a(ann, navy, 125, includes_projects: false),
    ] {
      expect refused.status() == 409
      expect refused.text_at("error").contains("includes_projects")
      expect refused.text_at("error").contains("Finish")
    }

    expect lots(ann, navy) == "A 200.00 g, 250.00 m free; B 20.00 g, 40.00 m free"
    expect weigh(ann, navy, "B", 10).status() == 200
    expect finish(ann, plain) == 204
    expect lots(ann, navy) == "A 125.00 g, 250.00 m free; B 10.00 g, 20.00 m free"
    expect weigh(ann, navy, "A", 120).status() == 200
  })
}

test "a held lot gets lighter if she says that the weight includes her projects" {
  with_hat(pattern: duo_hat, scene: ann => {
    navy = add_dk(ann, "navy", [200])
    plain = start(ann, "Plain")
    expect weigh(ann, navy, "A", 200).status() == 200
    expect weigh(ann, navy, "A", 210).status() == 200

    expect weigh_a(ann, navy, 74.99, includes_projects: true).status() == 409
    expect weigh_a(ann, navy, 180, includes_projects: true).status() == 200
    expect lots(ann, navy) == "A 180.00 g, 210.00 m free"
    expect weigh(ann, navy, "A", 180).status() == 200
    expect finish(ann, plain) == 204 and lots(ann, navy) == "A 105.00 g, 210.00 m free"
  })
}
