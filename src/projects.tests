// Starts, changes and ends projects of the Hat in helpers.tests.
import keys { KeyChecks }
import tasks
import server/scenarios { Reply }
import ./helpers {
  add_dk, add_doubled_sock, designer, drawn, finish, hat, label, lots, measure, outcome, path_of,
  report, restart, set_length, sign_up, start, test_keys, weigh, with_hat, with_upgrade_from,
}
import ./measures { Meters }

with scenarios
with Keys, KeyChecks = test_keys()

// ## Starting

test "a project starts as the report showed it, unless her choice leaves her short" {
  with_hat(ann => {
    (navy, cream) = (add_dk(ann, "navy", [100]), add_dk(ann, "cream", [30]))
    short = start(ann, "M", [("stripe", navy)])
    expect short.status() == 409 and short.text_at("error") == "You lack 60.00 m for that size."

    shown = report(ann, "use={cream}:stripe").json_at("sizes.0.colors")
    started = start(ann, "M", [("stripe", cream)])
    expect started.status() == 201
    expect started.body
      == `{"id":1,"pattern_id":1,"name":"Hat","size":"M","gauge_source":"label",`
        + "\"colors\":{shown}}"
    expect ann.get("/projects").json_at("items") == "[{started.body}]"
    expect lots(ann, navy) == "A 100.00 g, 80.00 m free"
    expect lots(ann, cream) == "A 30.00 g, 20.00 m free"
  })
}

test "a near miss doesn't start, and a size ignores a choice for a color that it doesn't use" {
  with_hat(ann => {
    navy = add_dk(ann, "navy", [74.99])
    expect start(ann, "Plain").text_at("error").contains("0.02 m")
    _ = weigh(ann, navy, "A", 75)
    expect start(ann, "Plain", [("stripe", navy)]).int_at("colors.0.yarn.id") == navy
  })
}

test "starting is refused for an unknown pattern or size, and for a bad choice" {
  with_hat(ann => {
    (sock, navy) = (add_doubled_sock(ann, [100]), add_dk(ann, "navy", [100]))
    measure(ann, navy, strands: 1, stitches: 18)
    others = add_dk(sign_up("bo"), "navy", [100])

    expect ann.post("/projects", `{"pattern_id":2,"size":"Plain"}`).status() == 404
    for size in ["XL", "plain", "Plain ", ""] { expect start(ann, size).status() == 400 }

    expect start(ann, "Plain", [("main", navy)]).status() == 409
    expect start(ann, "Plain", [("stripe", navy)]).status() == 409
    expect start(ann, "Plain", [("main", sock), ("stripe", sock)]).status() == 400
    expect start(ann, "Plain", [("Main", sock)]).status() == 400
    expect start(ann, "Plain", [("main", others)]).status() == 404
    for yarns in [
      `{"main":1,"main":2}`,
      `{"main":"1"}`,
      `{"main":null}`,
      `{"main":1.5}`,
      `["1:main"]`,
    ] {
      body = `{"pattern_id":1,"size":"Plain","yarns":` + yarns + "}"
      expect ann.post("/projects", body).status() == 400
    }

    expect ann.get("/projects").int_at("items.size") == 0
  })
}

test "she may have 100 projects, which are listed oldest first" {
  set_time_limit(2m)
  with_hat(ann => {
    _ = add_dk(ann, "navy", [10_000])
    ids = List.filled_by(99, _ => start(ann, "Band").int_at("id"))
    expect tasks.map_index(2, _ => start(ann, "Plain").status()).sorted() == [201, 409]
    expect ann.get("/projects?limit=100").int_at("items.size") == 100

    first = ann.get("/projects?limit=2")
    second = ann.get("/projects?limit=2&after={first.text_at("next")}")
    expect [first.int_at("items.0.id"), first.int_at("items.1.id"), second.int_at("items.0.id")]
      == ids[..3]

    expect ann.delete("/projects/{ids[0]}").status() == 204
    expect start(ann, "Plain").status() == 201
  })
}

test "a project reads as it did when it was started, and only to her" {
  with_hat(ann => {
    navy = add_dk(ann, "navy", [100])
    started = start(ann, "Plain")
    path = path_of(started)

    expect ann.put("/yarns/{navy}", label("midnight")).status() == 200
    measure(ann, navy, strands: 1, stitches: 18)
    expect designer().put("/patterns/1", hat.replace("150", "180")).status() == 200
    expect designer().delete("/patterns/1").status() == 204
    restart()
    expect ann.get(path).body == started.body
    expect lots(ann, navy) == "A 100.00 g, 50.00 m free"

    for other in [sign_up("bo"), designer()] {
      expect other.get("/projects").int_at("items.size") == 0
      expect other.get(path).status() == 404 and other.delete(path).status() == 404
      expect finish(other, started) == 404
    }

    expect finish(ann, started) == 204 and lots(ann, navy) == "A 25.00 g, 50.00 m free"
  })
}

// ## Setting aside

test "matches and new projects only see free meters, until she gives a project up" {
  with_hat(ann => {
    navy = add_dk(ann, "navy", [100, 80])
    (first, second) = (start(ann, "Plain"), start(ann, "Plain"))
    expect drawn(first) == "150.00 of B" and drawn(second) == "150.00 of A"
    expect ann.get("/yarns").json_at("items.0.lots")
      == `[{"dye_lot":"A","grams":100.00,"meters":200.00,"free_meters":50.00},`
        + `{"dye_lot":"B","grams":80.00,"meters":160.00,"free_meters":10.00}]`

    expect start(ann, "Plain").status() == 409
    expect outcome(report(ann), :plain) == "too_short in navy, lacks 100.00"
    expect ann.get("/matches").int_at("items.size") == 0

    expect ann.delete(path_of(first)).status() == 204
    expect lots(ann, navy) == "A 100.00 g, 50.00 m free; B 80.00 g, 160.00 m free"
    expect outcome(report(ann), :plain) == "can_make in navy, lacks 0.00"
    expect report(ann).text_at("sizes.1.colors.0.lots.0.dye_lot") == "B"
    expect ann.get(path_of(first)).status() == 404 and ann.delete(path_of(first)).status() == 404
  })
}

test "lots are chosen by their free meters, and a tie goes to the heavier" {
  with_hat(ann => {
    _ = add_dk(ann, "navy", [60, 135])
    expect drawn(start(ann, "Plain")) == "150.00 of B"
    expect drawn(start(ann, "Band")) == "100.00 of B"

    cream = add_dk(ann, "cream", [30, 105, 35])
    expect drawn(start(ann, "Plain", [("main", cream)])) == "150.00 of B"
    expect drawn(start(ann, "Band", [("stripe", cream)])) == "70.00 of C, 30.00 of B"
  })
}

test "a tie between lots of one weight goes by name, whatever its case and whichever came first" {
  with_hat(ann => {
    navy = add_dk(ann, "navy", [])
    for dye_lot in ["C", "b"] { expect weigh(ann, navy, dye_lot, 80).status() == 200 }
    expect lots(ann, navy) == "b 80.00 g, 160.00 m free; C 80.00 g, 160.00 m free"
    expect drawn(start(ann, "Plain")) == "150.00 of b"
    expect drawn(start(ann, "Plain")) == "150.00 of C"
  })
}

test "a yarn that's all held is only offered if she chooses it" {
  with_hat(ann => {
    navy = add_dk(ann, "navy", [75])
    expect start(ann, "Plain").status() == 201
    expect outcome(report(ann), :band) == "too_short in no yarn, lacks 100.00"

    chosen = report(ann, "use={navy}:stripe")
    expect outcome(chosen, :band) == "too_short in navy, lacks 100.00"
    expect chosen.json_at("sizes.2.colors.0.lots") == "[]"
  })
}

test "a stash from before there were projects is kept, and is all free" {
  old_stash: Sql = """
    insert into yarn (knitter_id, name, name_key, color, color_key, ball_grams, ball_meters, label_gauge)
      values (1, 'DK', 'dk', 'navy', 'navy', 100, 200, 22);
    insert into lot values (1, 'A', 'a', 100)
    """
  with_upgrade_from(:before_projects, old_stash, () => {
    designer = designer()
    expect lots(designer, 1) == "A 100.00 g, 200.00 m free"
    expect designer.post("/patterns", hat).status() == 201
    expect start(designer, "Plain").status() == 201
    expect lots(designer, 1) == "A 100.00 g, 50.00 m free"
  })
}

test "of ten starts at once, only the one that there's yarn for works" {
  with_hat(ann => {
    navy = add_dk(ann, "navy", [100])
    statuses = simulate(only: [], () => tasks.map_index(10, _ => start(ann, "Plain").status()))
    expect statuses.sorted() == [201] + List.filled(9, 409)
    expect lots(ann, navy) == "A 100.00 g, 50.00 m free"
  })
}

// ## Changing a length

fn lacks(refused: Reply, meters: Meters) -> Bool {
  refused.status() == 409 and refused.text_at("error").starts_with("You lack {meters} m")
}

test "a color gets longer, up to what's free, and the rest of the project stays as it was" {
  with_hat(ann => {
    (navy, cream) = (add_dk(ann, "navy", [100]), add_dk(ann, "cream", [30]))
    started = start(ann, "M")
    changed = set_length(ann, started, "main", 150)
    expect changed.status() == 200 and drawn(changed) == "150.00 of A"
    expect changed.body == started.body.replace("120.00", "150.00")
    expect set_length(ann, started, "main", 150).body == changed.body
    expect ann.get(path_of(started)).body == changed.body
    expect lots(ann, navy) == "A 100.00 g, 50.00 m free"
    expect lots(ann, cream) == "A 30.00 g, 20.00 m free"

    longest = set_length(ann, started, "main", 200)
    expect lacks(set_length(ann, started, "main", 200.01), 0.01)
    expect drawn(longest) == "200.00 of A" and ann.get(path_of(started)).body == longest.body
    expect lots(ann, navy) == "A 100.00 g, 0.00 m free"
  })
}

test "what a shorter color frees is offered again, and finishing doesn't take it" {
  with_hat(ann => {
    navy = add_dk(ann, "navy", [100])
    plain = start(ann, "Plain")
    expect outcome(report(ann), :band) == "too_short in navy, lacks 50.00"

    expect set_length(ann, plain, "main", 90).status() == 200
    expect lots(ann, navy) == "A 100.00 g, 110.00 m free"
    expect outcome(report(ann), :band) == "can_make in navy, lacks 0.00"
    expect finish(ann, plain) == 204 and lots(ann, navy) == "A 55.00 g, 110.00 m free"
  })
}

test "yarn held double takes twice the new length" {
  with_hat(ann => {
    sock = add_doubled_sock(ann, [100])
    plain = start(ann, "Plain")
    expect drawn(plain) == "300.00 of A"
    expect set_length(ann, plain, "main", 180).json_at("colors.0.needed_meters") == "360.00"
    expect lots(ann, sock) == "A 100.00 g, 40.00 m free"
    expect lacks(set_length(ann, plain, "main", 210), 20)
    expect finish(ann, plain) == 204 and lots(ann, sock) == "A 10.00 g, 40.00 m free"
  })
}

test "a color that may mix adds lots at the end, and frees those first" {
  with_hat(ann => {
    cream = add_dk(ann, "cream", [40, 25, 10, 15])
    band = start(ann, "Band")
    expect drawn(band) == "80.00 of A, 20.00 of B"

    expect drawn(set_length(ann, band, "stripe", 170))
      == "80.00 of A, 50.00 of B, 30.00 of D, 10.00 of C"
    expect ann.delete("/yarns/{cream}/lots/D").status() == 409
    expect lacks(set_length(ann, band, "stripe", 187), 7)

    expect set_length(ann, band, "stripe", 100).body == band.body
    expect ann.delete("/yarns/{cream}/lots/D").status() == 204
    expect drawn(set_length(ann, band, "stripe", 60)) == "60.00 of A"
    expect lots(ann, cream)
      == "A 40.00 g, 20.00 m free; B 25.00 g, 50.00 m free; C 10.00 g, 20.00 m free"
  })
}

test "other lots are added by their free meters, and a tie goes to the heavier and then by name" {
  with_hat(ann => {
    cream = add_dk(ann, "cream", [50, 10, 85, 10])
    (plain, band) = (start(ann, "Plain"), start(ann, "Band"))
    expect drawn(plain) == "150.00 of C" and drawn(band) == "100.00 of A"
    expect weigh(ann, cream, "E", 15).status() == 200
    expect drawn(set_length(ann, band, "stripe", 175))
      == "100.00 of A, 30.00 of E, 20.00 of C, 20.00 of B, 5.00 of D"
  })
}

test "a color that may not mix never takes a second dye lot, or moves to another" {
  with_hat(ann => {
    navy = add_dk(ann, "navy", [200, 80])
    plain = start(ann, "Plain")
    refused = set_length(ann, plain, "main", 170)
    expect lacks(refused, 10) and refused.text_at("error").contains("dye lot")
    expect ann.get(path_of(plain)).body == plain.body

    expect drawn(set_length(ann, plain, "main", 160)) == "160.00 of B"
    expect lots(ann, navy) == "A 200.00 g, 400.00 m free; B 80.00 g, 0.00 m free"
  })
}

test "whether a color may mix is as the pattern had it when she started" {
  with_hat(ann => {
    (navy, cream) = (add_dk(ann, "navy", [60, 10]), add_dk(ann, "cream", [20, 10]))
    started = start(ann, "M", [("main", navy), ("stripe", cream)])
    if each(false, true) {
      expect designer().delete("/patterns/1").status() == 204
    } else {
      reversed = hat.replace("true", "false").replace(`"main"}`, `"main","allows_mixing":true}`)
      expect designer().put("/patterns/1", reversed).status() == 200
    }

    expect lacks(set_length(ann, started, "main", 125), 5)
    expect set_length(ann, started, "stripe", 45).status() == 200
    expect lots(ann, navy) == "A 60.00 g, 0.00 m free; B 10.00 g, 20.00 m free"
    expect lots(ann, cream) == "A 20.00 g, 0.00 m free; B 10.00 g, 15.00 m free"
  })
}

test "a change leaves another project's meters alone" {
  with_hat(ann => {
    navy = add_dk(ann, "navy", [150])
    (plain, band) = (start(ann, "Plain"), start(ann, "Band"))
    expect lacks(set_length(ann, plain, "main", 203), 3)
    expect set_length(ann, plain, "main", 200).status() == 200
    expect weigh(ann, navy, "A", 149, includes_projects: true).status() == 409

    expect ann.delete(path_of(plain)).status() == 204
    expect lots(ann, navy) == "A 150.00 g, 200.00 m free"
    expect ann.get(path_of(band)).body == band.body
  })
}

test "a changed color keeps its yarn, its strands and the names that it showed" {
  with_hat(ann => {
    navy = add_dk(ann, "navy", [100, 80])
    plain = start(ann, "Plain")
    expect ann.put("/yarns/{navy}", label("midnight", name: "Aran")).status() == 200
    expect weigh(ann, navy, "b", 80).status() == 200
    measure(ann, navy, strands: 1, stitches: 18)
    expect designer().delete("/patterns/1").status() == 204

    expect set_length(ann, plain, "main", 140).status() == 200
    changed = set_length(ann, plain, "main", 158)
    expect drawn(changed) == "158.00 of B" and changed.text_at("gauge_source") == "label"
    expect changed.body == plain.body.replace("150.00", "158.00")

    restart()
    expect ann.get(path_of(plain)).body == changed.body
    expect lots(ann, navy) == "A 100.00 g, 200.00 m free; b 80.00 g, 2.00 m free"
  })
}

test "a lot that a longer color adds has its new spelling, and one that it had keeps the old" {
  with_hat(ann => {
    cream = add_dk(ann, "cream", [50, 10])
    band = start(ann, "Band")
    expect drawn(band) == "100.00 of A"
    expect weigh(ann, cream, "a", 50).status() == 200 and weigh(ann, cream, "b", 10).status() == 200

    expect drawn(set_length(ann, band, "stripe", 110)) == "100.00 of A, 10.00 of b"
    expect finish(ann, band) == 204
    expect lots(ann, cream) == "b 5.00 g, 10.00 m free; a 0.00 g, 0.00 m free"
  })
}

test "a change is refused for bad meters, a color that isn't used, or a project that isn't hers" {
  with_hat(ann => {
    navy = add_dk(ann, "navy", [100])
    plain = start(ann, "Plain")
    for meters in ["0", "-1", "100000.01", "10.001", "null", `"ten"`] {
      refused = ann.put("{path_of(plain)}/length", `{"color":"main","meters":` + meters + "}")
      expect refused.status() == 400 and refused.text_at("field") == "meters"
    }

    for color in ["Main", "main ", "stripe", "", "main\0"] {
      refused = set_length(ann, plain, color, 10)
      expect refused.status() == 400 and refused.text_at("field") == "color"
    }

    for other in [sign_up("bo"), designer()] {
      expect set_length(other, plain, "main", 10).status() == 404
    }

    expect ann.get(path_of(plain)).body == plain.body
    expect lots(ann, navy) == "A 100.00 g, 50.00 m free"
    expect finish(ann, plain) == 204 and set_length(ann, plain, "main", 10).status() == 404
  })
}

test "a color can have the longest length held double, or a centimeter" {
  with_hat(ann => {
    sock = add_doubled_sock(ann, [50_000])
    plain = start(ann, "Plain")
    expect drawn(set_length(ann, plain, "main", 100_000)) == "200000.00 of A"
    expect lots(ann, sock) == "A 50000.00 g, 0.00 m free"
    expect drawn(set_length(ann, plain, "main", 0.01)) == "0.02 of A"
  })
}

test "of two projects that reach for the same meters at once, exactly one gets them" {
  with_hat(ann => {
    navy = add_dk(ann, "navy", [200])
    started = [start(ann, "Plain"), start(ann, "Plain")]
    replies =
      simulate(only: [], () => tasks.map_index(2, at => set_length(ann, started[at], "main", 220)))
    won = if replies[0].status() == 200 { 0 } else { 1 }
    expect drawn(replies[won]) == "220.00 of A" and lacks(replies[1 - won], 40)
    expect ann.get(path_of(started[1 - won])).body == started[1 - won].body
    expect lots(ann, navy) == "A 200.00 g, 30.00 m free"
  })
}

test "a project that's changed twice at once holds what it shows, and loses neither color's change" {
  with_hat(ann => {
    (navy, cream) = (add_dk(ann, "navy", [100]), add_dk(ann, "cream", [30]))
    started = start(ann, "M")
    second: Str = each("main", "stripe")
    (one, other) = simulate(
      only: [],
      () => tasks.all(
        () => set_length(ann, started, "main", 150),
        () => set_length(ann, started, second, 55),
      ),
    )

    expect one.status() == 200 and other.status() == 200
    shown = ann.get(path_of(started))
    if second == "stripe" {
      expect shown.body == started.body.replace("120.00", "150.00").replace("40.00", "55.00")
      expect lots(ann, cream) == "A 30.00 g, 5.00 m free"
    } else {
      expect shown.body == one.body or shown.body == other.body
    }

    free = if drawn(shown) == "150.00 of A" { 50 } else { 145 }
    expect lots(ann, navy) == "A 100.00 g, {free}.00 m free"
  })
}

test "a project that's changed while it ends leaves nothing held" {
  with_hat(ann => {
    navy = add_dk(ann, "navy", [100])
    (plain, gives_up) = (start(ann, "Plain"), each(false, true))
    (changed, ended) = simulate(
      only: [],
      () => tasks.all(
        () => set_length(ann, plain, "main", 180).status(),
        () => if gives_up { ann.delete(path_of(plain)).status() } else { finish(ann, plain) },
      ),
    )

    expect changed is 200 | 404 and ended == 204
    grams = if gives_up { 100 } else if changed == 200 { 10 } else { 25 }
    expect lots(ann, navy) == "A {grams}.00 g, {2 * grams}.00 m free"
  })
}

test "of a longer color and a deletion of the lot that it needs, exactly one works" {
  with_hat(ann => {
    cream = add_dk(ann, "cream", [50, 10])
    band = start(ann, "Band")
    (changed, deleted) = simulate(
      only: [],
      () => tasks.all(
        () => set_length(ann, band, "stripe", 110),
        () => ann.delete("/yarns/{cream}/lots/B").status(),
      ),
    )

    if changed.status() == 200 {
      expect deleted == 409
      expect lots(ann, cream) == "A 50.00 g, 0.00 m free; B 10.00 g, 10.00 m free"
    } else {
      expect deleted == 204 and lacks(changed, 10) and ann.get(path_of(band)).body == band.body
      expect lots(ann, cream) == "A 50.00 g, 0.00 m free"
    }
  })
}

// As the release before lengths could be changed saved them. Project 1 is of Hat, whose stripe may
// mix, and project 2's pattern is gone. Each lot has 10 m free.
const old_projects: Sql = `
  insert into pattern (name, name_key, gauge, gauge_tolerance, colors, sizes)
    values ('Hat', 'hat', 22, 1,
      '[{"name":"main","allows_mixing":false},{"name":"stripe","allows_mixing":true}]',
      '[{"name":"M","meters":{"main":120.00,"stripe":40.00}}]');
  insert into yarn (knitter_id, name, name_key, color, color_key, ball_grams, ball_meters, label_gauge)
    values (1, 'DK', 'dk', 'navy', 'navy', 100, 200, 22), (1, 'DK', 'dk', 'cream', 'cream', 100, 200, 22);
  insert into lot values
    (1, 'A', 'a', 105), (1, 'B', 'b', 25), (1, 'C', 'c', 5), (2, 'A', 'a', 45), (2, 'B', 'b', 5);
  insert into project (knitter_id, pattern_id, name, size, gauge_source, colors) values
    (1, 1, 'Hat', 'M', 'label', '[
      {"color":"main","yarn":{"id":1,"name":"DK","color":"navy",
        "fabric":{"strands":1,"gauge":22.00,"gauge_source":"label"}},
        "needed_meters":120.00,"lots":[{"dye_lot":"A","meters":120.00}],"short_meters":0.00},
      {"color":"stripe","yarn":{"id":2,"name":"DK","color":"cream",
        "fabric":{"strands":1,"gauge":22.00,"gauge_source":"label"}},
        "needed_meters":40.00,"lots":[{"dye_lot":"A","meters":40.00}],"short_meters":0.00}]'),
    (1, 7, 'Cowl', 'M', 'label', '[
      {"color":"main","yarn":{"id":1,"name":"DK","color":"navy",
        "fabric":{"strands":1,"gauge":22.00,"gauge_source":"label"}},
        "needed_meters":120.00,"lots":[{"dye_lot":"A","meters":80.00},{"dye_lot":"B","meters":40.00}],
        "short_meters":0.00},
      {"color":"stripe","yarn":{"id":2,"name":"DK","color":"cream",
        "fabric":{"strands":1,"gauge":22.00,"gauge_source":"label"}},
        "needed_meters":40.00,"lots":[{"dye_lot":"A","meters":40.00}],"short_meters":0.00}]');
  insert into hold values
    (1, 1, 'a', 120), (1, 2, 'a', 40), (2, 1, 'a', 80), (2, 1, 'b', 40), (2, 2, 'a', 40)
  `

test "a project from before can be changed, and only mixes where that's known to be allowed" {
  with_upgrade_from(:before_changes_of_length, old_projects, () => {
    designer = designer()
    (of_hat, of_cowl) = (designer.get("/projects/1"), designer.get("/projects/2"))
    expect lacks(set_length(designer, of_hat, "main", 135), 5)
    expect lacks(set_length(designer, of_cowl, "stripe", 55), 5)

    expect set_length(designer, of_hat, "stripe", 55).json_at("colors.1.lots")
      == `[{"dye_lot":"A","meters":50.00},{"dye_lot":"B","meters":5.00}]`
    expect drawn(set_length(designer, of_cowl, "main", 50)) == "50.00 of A"
    expect drawn(set_length(designer, of_cowl, "main", 145)) == "90.00 of A, 50.00 of B, 5.00 of C"
    expect lots(designer, 1)
      == "A 105.00 g, 0.00 m free; B 25.00 g, 0.00 m free; C 5.00 g, 5.00 m free"
  })
}

// ## Finishing

test "finishing takes a project's yarn from each of its lots, and leaves another project's" {
  with_hat(ann => {
    cream = add_dk(ann, "cream", [90, 40, 25])
    expect drawn(start(ann, "Plain")) == "150.00 of A"
    band = start(ann, "Band")
    expect drawn(band) == "80.00 of B, 20.00 of C"

    expect finish(ann, band) == 204
    expect lots(ann, cream)
      == "A 90.00 g, 30.00 m free; C 15.00 g, 30.00 m free; B 0.00 g, 0.00 m free"
    expect ann.get("/projects").int_at("items.size") == 1
  })
}

test "finishing rounds the weight up, counts both strands, and only happens once" {
  with_hat(ann => {
    navy = add_dk(ann, "navy", [100], meters_in_100_g: 300)
    bands = List.filled_by(3, _ => start(ann, "Band"))
    expect bands.all(band => band.status() == 201)
    expect finish(ann, bands[0]) == 204 and lots(ann, navy) == "A 66.67 g, 0.01 m free"
    expect ann.get("/yarns/{navy}").json_at("lots.0.meters") == "200.01"

    path = path_of(bands[0])
    expect finish(ann, bands[0]) == 404
    expect ann.get(path).status() == 404 and ann.delete(path).status() == 404
    expect lots(ann, navy) == "A 66.67 g, 0.01 m free"

    sock = add_doubled_sock(ann, [80])
    plain = start(ann, "Plain")
    expect drawn(plain) == "300.00 of A" and plain.text_at("gauge_source") == "measured"
    expect finish(ann, plain) == 204 and lots(ann, sock) == "A 5.00 g, 20.00 m free"
  })
}

test "a project that's ended twice at once is only ended once" {
  with_hat(ann => {
    navy = add_dk(ann, "navy", [100])
    (started, gives_up) = (start(ann, "Plain"), each(false, true))
    (first, second) = simulate(
      only: [],
      () => tasks.all(
        () => finish(ann, started),
        () => if gives_up { ann.delete(path_of(started)).status() } else { finish(ann, started) },
      ),
    )

    expect [first, second].sorted() == [204, 404]
    expect lots(ann, navy)
      == if gives_up and second == 204 {
        "A 100.00 g, 200.00 m free"
      } else {
        "A 25.00 g, 50.00 m free"
      }
  })
}

test "two projects of one lot that are finished at once each take their yarn" {
  with_hat(ann => {
    navy = add_dk(ann, "navy", [130])
    started = [start(ann, "Plain"), start(ann, "Band")]
    expect simulate(only: [], () => tasks.map_index(2, at => finish(ann, started[at])))
      == [204, 204]
    expect lots(ann, navy) == "A 5.00 g, 10.00 m free"
  })
}

test "a retry after a lost reply doesn't take the yarn twice" {
  with_hat(ann => {
    navy = add_dk(ann, "navy", [200])
    path = "{path_of(start(ann, "Plain"))}/finish"
    _ = simulate(only: [:lost_reply], () => ann.post(path, ""))
    _ = ann.post(path, "")
    expect lots(ann, navy) == "A 125.00 g, 250.00 m free"
  })
}
