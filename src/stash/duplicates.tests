// A yarn or a dye lot is recorded once, however its name is typed.
import keys { KeyChecks }
import sql
import tasks
import server/scenarios
import ../helpers {
  add_dk, duo_hat, finish, label, lots, sign_up, start, test_keys, weigh, with_hat, with_server,
  with_token, with_upgrade_from,
}
import ../names { Name }

with scenarios
with Keys, KeyChecks = test_keys()

test "a yarn that's sent twice at once is recorded once" {
  with_server(() => {
    (ann, colors) = (sign_up("ann"), ["navy", " NAVY"])
    statuses = tasks.map_index(2, i => ann.post("/yarns", label(colors[i])).status())
    expect statuses.sorted() == [201, 409]
  })
}

test "a yarn isn't added or renamed to look like another of hers" {
  with_hat(pattern: duo_hat, scene: ann => {
    first = add_dk(ann, "Robin's egg", [50])
    twins: List<Name> = ["Robin’s egg", "ROBIN'S  EGG", "Robin's\u{a0}egg"]
    for twin in twins { expect ann.post("/yarns", label(twin)).status() == 409 }
    expect start(ann, "Duo").text_at("error") == "You lack 100.00 m for that size."

    expect ann.post("/yarns", label("Robin’s egg", name: "Sock")).status() == 201
    misspelled = add_dk(ann, "Robins egg", [])
    expect ann.put("/yarns/{misspelled}", label("Robin’s egg")).status() == 409
    expect ann.put("/yarns/{first}", label("Robin’s egg")).text_at("color") == "Robin’s egg"

    _ = add_dk(ann, "Kırmızı", [])
    expect ann.post("/yarns", label("KIRMIZI")).status() == 409
    expect sign_up("bo").post("/yarns", label("Robin's egg")).status() == 201
  })
}

test "a lot isn't added that looks like another of that yarn's" {
  with_hat(ann => {
    (navy, cream) = (add_dk(ann, "navy", []), add_dk(ann, "cream", []))
    expect weigh(ann, navy, "Mum's", 50).status() == 200
    expect weigh(ann, navy, "Mum’s", 45).status() == 409
    expect ann.delete("/yarns/{navy}/lots/{"Mum’s".percent_encode()}").status() == 404
    expect weigh(ann, navy, "MUM'S", 45).status() == 200
    expect lots(ann, navy) == "MUM'S 45.00 g, 90.00 m free"

    expect weigh(ann, cream, "Mum’s", 45).status() == 200
    expect weigh(sign_up("bo"), navy, "Mum’s", 45).status() == 404
  })
}

// As an earlier release saved them, for a knitter who has the first id after the designer's.
const old_twins: Sql = `
  insert into knitter (name, token_hash) values ('Ann', sha256('got by signing up as Ann'));
  insert into yarn (knitter_id, name, name_key, color, color_key, ball_grams, ball_meters, label_gauge)
    values (2, 'DK', 'dk', 'Robin''s egg', 'robin''s egg', 100, 200, 22),
      (2, 'DK', 'dk', 'Robin’s egg', 'robin’s egg', 100, 200, 22);
  insert into lot values (1, 'Mum''s', 'mum''s', 100), (1, 'Mum’s', 'mum’s', 10), (2, 'A', 'a', 10);
  insert into project (knitter_id, pattern_id, name, size, gauge_source, colors) values
    (2, 1, 'Hat', 'Plain', 'label', '[{"color":"main","yarn":{"id":1,"name":"DK","color":"Robin''s egg",
      "fabric":{"strands":1,"gauge":22.00,"gauge_source":"label"}},
      "needed_meters":150.00,"lots":[{"dye_lot":"Mum''s","meters":150.00}],"short_meters":0.00}]');
  insert into hold values (1, 1, 'mum''s', 150)
  `

test "look-alikes from before stay separate, and can be weighed, relabeled, used and deleted" {
  with_upgrade_from(:before_idempotency_keys, old_twins, () => {
    ann = with_token("ann", "got by signing up as Ann")
    expect ann.get("/yarns").int_at("items.size") == 2
    expect lots(ann, 1) == "Mum's 100.00 g, 50.00 m free; Mum’s 10.00 g, 20.00 m free"
    plain = ann.get("/projects/1")
    expect plain.text_at("colors.0.lots.0.dye_lot") == "Mum's"

    expect ann.put("/yarns/2", label("Robin’s egg", gauge: 23)).status() == 200
    expect ann.put("/yarns/2", label("ROBIN’S EGG")).status() == 200
    expect ann.put("/yarns/2", label("Robin's egg")).status() == 409
    expect ann.put("/yarns/2", label("Robin‘s egg")).status() == 409
    expect weigh(ann, 1, "Mum‘s", 8).status() == 409
    expect weigh(ann, 1, "Mum’s", 8).status() == 200
    expect lots(ann, 1) == "Mum's 100.00 g, 50.00 m free; Mum’s 8.00 g, 16.00 m free"

    expect ann.put("/projects/1/length", `{"color":"main","meters":160}`).status() == 200
    expect finish(ann, plain) == 204
    expect ann.delete("/yarns/1/lots/{"Mum’s".percent_encode()}").status() == 204
    expect ann.delete("/yarns/2").status() == 204
    expect lots(ann, 1) == "Mum's 20.00 g, 40.00 m free"
  })
}

// Each row is one thing as people see it, in the ways that keyboards write it.
const spellings: [[Str; 6]; 5] = [
  ["'", "‘", "’", "'", "‘", "’"],
  [" ", "  ", "\u{a0}", "\u{202f}", " \u{a0}", "\u{3000}"],
  ["i", "I", "ı", "İ", "I\u{307}", "i\u{307}"],
  ["ị", "Ị", "i\u{323}", "ı\u{323}", "İ\u{323}", "I\u{323}\u{307}"],
  ["ż", "Ż", "z\u{307}", "Z\u{307}", "ż", "Ż"],
]

type Glyph = Int where 0 <= it <= 4
type Way = Int where 0 <= it <= 5
data Typed { glyph: Glyph, way: Way }

fn Typed.name(self) -> Name { "a{spellings[@glyph][@way]}b" }

test "however a name is typed, what looks the same is recorded once, and nothing else is refused" (
  names: [Typed; 8],
  is_color: Bool,
) {
  set_time_limit(2m)
  with_hat(ann => {
    (navy, renamed) = (add_dk(ann, "navy", []), add_dk(ann, "cream", []))
    var seen = Set<Int>()
    for typed in names {
      is_new = seen.add(typed.glyph)
      body = if is_color { label(typed.name()) } else { label("red", name: typed.name()) }
      expect ann.put("/yarns/{renamed}", body).status() == if is_new { 200 } else { 409 }
      expect ann.put("/yarns/{renamed}", label("cream")).status() == 200
      expect ann.post("/yarns", body).status() == if is_new { 201 } else { 409 }

      _ = weigh(ann, navy, typed.name(), 10)
      expect ann.get("/yarns/{navy}").int_at("lots.size") == seen.size
    }
  })
}

test "of two look-alikes that are sent at once, exactly one is recorded" {
  with_hat(ann => {
    ids = [add_dk(ann, "navy", []), add_dk(ann, "cream", [])]
    names: List<Name> = ["Mum's", "Mum’s"]
    way = each(0..3)
    statuses = simulate(only: [], () => tasks.map_index(2, at => match way {
      0 => ann.post("/yarns", label(names[at])).status()
      1 => ann.put("/yarns/{ids[at]}", label(names[at])).status()
      else => weigh(ann, ids[0], names[at], 10).status()
    }))

    expect statuses.sorted() == [if way == 0 { 201 } else { 200 }, 409]
  })
}
