// Weighing a dye lot, and what keeps its weight true to the yarn that she really has.
import json
import keys { KeyChecks }
import tasks
import server/scenarios { Reply }
import ../helpers {
  add_dk, duo_hat, finish, label, lots, sign_up, start, test_keys, weigh, with_hat, with_server,
}
import ../measures { Grams }

with scenarios
with Keys, KeyChecks = test_keys()

test "weighing a dye lot again replaces its weight" {
  with_server(() => {
    ann = sign_up("ann")
    navy = add_dk(ann, "navy", [])
    expect weigh(ann, navy, "a/7", 80).json_at("lots.0.meters") == "160.00"
    again = weigh(ann, navy, "A/7", 30)
    expect again.int_at("lots.size") == 1 and again.text_at("lots.0.dye_lot") == "A/7"
    expect again.json_at("lots.0.meters") == "60.00"

    expect weigh(ann, navy, "B", -1).status() == 400
    expect weigh(sign_up("bo"), navy, "A/7", 1).status() == 404
    expect ann.delete("/yarns/{navy}/lots/a%2F7").status() == 204
    expect ann.get("/yarns/{navy}").int_at("lots.size") == 0
  })
}

test "lots that are weighed at once are each kept once, up to the quota" {
  with_server(() => {
    ann = sign_up("ann")
    navy = add_dk(ann, "navy", [])
    expect tasks.map_index(3, i => weigh(ann, navy, "0", Grams(10 + i)).status()) == [200, 200, 200]
    for lot in 1..19 { expect weigh(ann, navy, "{lot}", 10).status() == 200 }
    expect tasks.map_index(2, i => weigh(ann, navy, "last{i}", 10).status()).sorted() == [200, 409]
    expect ann.get("/yarns/{navy}").int_at("lots.size") == 20
    expect ann.delete("/yarns/{navy}").status() == 204
  })
}

// ## Weighing a lot that's on the needles

test "weighing her leftovers before she finishes is refused, so the yarn comes off once" {
  with_hat(pattern: duo_hat, scene: ann => {
    navy = add_dk(ann, "navy", [200, 20])
    plain = start(ann, "Plain")
    for refused in [
      weigh(ann, navy, "A", 125),
      weigh(ann, navy, "a", 199.99),
      weigh(ann, navy, "A", 125, includes_projects: false),
    ] {
      expect refused.status() == 409
      expect refused.text_at("error").contains("includes_projects")
      expect refused.text_at("error").contains("Finish")
    }

    expect lots(ann, navy) == "A 200.00 g, 250.00 m free; B 20.00 g, 40.00 m free"
    expect weigh(ann, navy, "B", 10).status() == 200
    expect finish(ann, plain) == 204
    expect lots(ann, navy) == "A 125.00 g, 250.00 m free; B 10.00 g, 20.00 m free"
    expect weigh(ann, navy, "A", 120).status() == 200
  })
}

test "a held lot gets lighter if she says that the weight includes her projects" {
  with_hat(pattern: duo_hat, scene: ann => {
    navy = add_dk(ann, "navy", [200])
    plain = start(ann, "Plain")
    expect weigh(ann, navy, "A", 200).status() == 200
    expect weigh(ann, navy, "A", 210).status() == 200

    expect weigh(ann, navy, "A", 74.99, includes_projects: true).status() == 409
    expect weigh(ann, navy, "A", 180, includes_projects: true).status() == 200
    expect lots(ann, navy) == "A 180.00 g, 210.00 m free"
    expect weigh(ann, navy, "A", 180).status() == 200
    expect finish(ann, plain) == 204 and lots(ann, navy) == "A 105.00 g, 210.00 m free"
  })
}

test "a weighing only asks about the lot that's held, and tells a stranger nothing" {
  with_hat(pattern: duo_hat, scene: ann => {
    (navy, cream) = (add_dk(ann, "navy", [200]), add_dk(ann, "cream", [200]))
    expect start(ann, "Plain", [("main", navy)]).status() == 201
    expect weigh(ann, cream, "A", 125).status() == 200
    expect weigh(ann, cream, "A", 120, includes_projects: true).status() == 200
    expect weigh(ann, navy, "B", 5, includes_projects: true).status() == 200
    expect weigh(sign_up("bo"), navy, "A", 125).status() == 404
  })
}

test "of a weighing and a start at once, the lot only gets lighter if the weighing came first" {
  with_hat(pattern: duo_hat, scene: ann => {
    navy = add_dk(ann, "navy", [200, 150])
    (started, weighed) = simulate(
      only: [],
      () => tasks.all(() => start(ann, "Plain"), () => weigh(ann, navy, "B", 125)),
    )

    expect started.status() == 201
    if weighed.status() == 200 {
      expect weighed.json_at("lots.1.free_meters") == "250.00"
      expect lots(ann, navy) == "A 200.00 g, 400.00 m free; B 125.00 g, 100.00 m free"
    } else {
      expect weighed.status() == 409
      expect lots(ann, navy) == "A 200.00 g, 400.00 m free; B 150.00 g, 150.00 m free"
    }
  })
}

test "no change to a yarn leaves a lot with less than her projects hold" {
  with_hat(ann => {
    navy = add_dk(ann, "navy", [100, 5])
    started = start(ann, "Plain")
    expect weigh(ann, navy, "A", 75, includes_projects: true).json_at("lots.0.free_meters")
      == "0.00"

    path = "/yarns/{navy}"
    before = ann.get(path).body
    for refused in [
      weigh(ann, navy, "A", 74.99),
      weigh(ann, navy, "A", 74.99, includes_projects: true),
      weigh(ann, navy, "a", 74.99, includes_projects: true),
      ann.put(path, label("navy", meters_in_100_g: 199)),
      ann.delete("{path}/lots/A"),
      ann.delete(path),
    ] {
      expect refused.status() == 409 and refused.text_at("error").contains("your projects")
    }

    expect ann.get(path).body == before
    expect ann.delete("{path}/lots/B").status() == 204
    expect ann.put(path, label("navy", meters_in_100_g: 240)).json_at("lots.0.free_meters")
      == "30.00"
    expect finish(ann, started) == 204 and lots(ann, navy) == "A 12.50 g, 30.00 m free"
  })
}

test "a lot is still held when its name is spelled another way" {
  with_hat(ann => {
    navy = add_dk(ann, "navy", [])
    _ = weigh(ann, navy, " Été", 100)
    started = start(ann, "Plain")
    expect weigh(ann, navy, "éTÉ", 90).status() == 409
    weighed = weigh(ann, navy, "éTÉ", 90, includes_projects: true)
    expect weighed.json_at("lots.0.free_meters") == "30.00"

    expect finish(ann, started) == 204 and lots(ann, navy) == "éTÉ 15.00 g, 30.00 m free"
    expect ann.delete("/yarns/{navy}").status() == 204
  })
}

test "of a start and a change that takes its yarn away at once, exactly one works" {
  with_hat(ann => {
    navy = add_dk(ann, "navy", [100])
    way = each(0..4)
    (started, changed) = simulate(
      only: [],
      () => tasks.all(
        () => start(ann, "Plain"),
        () => match way {
          0 => weigh(ann, navy, "A", 10, includes_projects: true)
          1 => ann.put("/yarns/{navy}", label("navy", meters_in_100_g: 20))
          2 => ann.delete("/yarns/{navy}/lots/A")
          else => ann.delete("/yarns/{navy}")
        },
      ),
    )

    if started.status() == 201 {
      expect changed.status() == 409 and lots(ann, navy) == "A 100.00 g, 50.00 m free"
    } else {
      expect started.status() == 409 and changed.status() is 200 | 204
      expect ann.get("/projects").int_at("items.size") == 0
    }
  })
}

// ## A knitter with a scale

type Tens = Int where 0 <= it <= 8
type Pick = Int where 0 <= it <= 2

type Deed =
  | cast_on
  | knit(Pick, Tens)
  | give_away(Tens)
  | weigh_ball
  | weigh_with_knitting
  | cast_off(Pick)
  | unravel(Pick)

// A Plain takes 75 g, of which `knitted` are out of the ball.
data Knitting { started: Reply, knitted: Int = 0 }

// This knows where her yarn really is, and nothing of which weighings are refused.
test "whenever she weighs her yarn, her stash never has less than she really does" (
  deeds: [Deed; 12],
) {
  set_time_limit(2m)
  with_hat(pattern: duo_hat, scene: ann => {
    navy = add_dk(ann, "navy", [2_000])
    var ball = 2_000, projects = [Knitting { started: start(ann, "Plain") }].list()
    for deed in deeds {
      match deed {
        :cast_on => projects.push(Knitting { started: start(ann, "Plain") })
        :knit(at, tens) => if edit projects.get(at) is some(project) {
          grams = min(10 * tens, 75 - project.knitted)
          project.knitted += grams
          ball -= grams
        }
        :give_away(tens) => ball -= 10 * tens
        :weigh_ball => {
          reply = weigh(ann, navy, "A", Grams(ball))
          expect reply.status() == 200 or (reply.status() == 409 and not projects.is_empty())
        }
        :weigh_with_knitting => {
          grams = Grams(ball + projects.sum(project => project.knitted))
          expect weigh(ann, navy, "A", grams).status() == 200
            or weigh(ann, navy, "A", grams, includes_projects: true).status() == 200
        }
        :cast_off(at) => if at < projects.size {
          project = projects.remove(at)
          expect finish(ann, project.started) == 204
          ball -= 75 - project.knitted
        }
        :unravel(at) => if at < projects.size {
          project = projects.remove(at)
          expect ann.delete("/projects/{project.started.int_at("id")}").status() == 204
          ball += project.knitted
        }
      }

      recorded = json.decode<Grams>(ann.get("/yarns/{navy}").json_at("lots.0.grams"))
      expect recorded >= Grams(ball + projects.sum(project => project.knitted))
    }
  })
}
