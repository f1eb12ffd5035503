// Asks the server about Hat, with yarns chosen for its colors.
import keys { KeyChecks }
import server/scenarios
import ./helpers {
  add_dk, add_doubled_sock, hat, measure, outcome, report, sign_up, test_keys, with_hat,
}

with scenarios
with Keys, KeyChecks = test_keys()

test "a chosen yarn goes to its color, and a size without that color ignores the choice" {
  with_hat(ann => {
    (navy, _) = (add_dk(ann, "navy", [100]), add_dk(ann, "cream", [30]))
    expect outcome(report(ann), :m) == "can_make in navy and cream, lacks 0.00"

    chosen = report(ann, "use={navy}:stripe")
    expect outcome(chosen, :m) == "too_short in cream and navy, lacks 60.00"
    expect outcome(chosen, :plain) == "can_make in navy, lacks 0.00"
    expect outcome(report(ann, "use={navy}:stripe&within_meters=60"), :m).starts_with("near_miss")
  })
}

test "yarn_id only limits the colors that she didn't choose for" {
  with_hat(ann => {
    (navy, cream) = (add_dk(ann, "navy", [100]), add_dk(ann, "cream", [30]))
    chosen = report(ann, "use={navy}:stripe")
    _ = add_dk(ann, "red", [100])

    limited = report(ann, "use={navy}:stripe&yarn_id={cream}")
    expect limited.int_at("yarns.size") == 2 and limited.json_at("yarns") == chosen.json_at("yarns")
    expect limited.json_at("sizes.0") == chosen.json_at("sizes.0")
    expect outcome(limited, :plain) == "too_short in cream, lacks 90.00"

    same = report(ann, "use={navy}:stripe&yarn_id={navy}")
    expect same.int_at("yarns.size") == 1
    expect outcome(same, :m) == "too_short in no yarn and navy, lacks 120.00"
    expect outcome(same, :plain) == "can_make in navy, lacks 0.00"
  })
}

test "a chosen yarn is held and drawn by the usual rules, however short that leaves her" {
  with_hat(ann => {
    sock = add_doubled_sock(ann, [10])
    measure(ann, add_dk(ann, "navy", [100]), strands: 1, stitches: 18)
    expect outcome(report(ann), :plain) == "too_short in no yarn, lacks 150.00"

    doubled = report(ann, "use={sock}:main")
    expect outcome(doubled, :plain) == "too_short in teal, lacks 260.00"
    expect doubled.int_at("sizes.1.colors.0.yarn.fabric.strands") == 2
    expect doubled.json_at("sizes.1.colors.0.needed_meters") == "300.00"

    (split, unweighed) = (add_dk(ann, "red", [40, 40]), add_dk(ann, "cream", []))
    expect outcome(report(ann, "use={split}:main"), :plain) == "too_short in red, lacks 70.00"
    expect outcome(report(ann, "use={split}:stripe"), :band) == "can_make in red, lacks 0.00"
    expect outcome(report(ann, "use={unweighed}:main&use={split}:stripe"), :m)
      == "too_short in cream and red, lacks 120.00"
  })
}

test "a choice is refused if it's malformed, repeated, someone else's or off the gauge" {
  with_hat(ann => {
    (sock, navy, red) =
      (add_doubled_sock(ann, [10]), add_dk(ann, "navy", [100]), add_dk(ann, "red", [9]))
    measure(ann, navy, strands: 1, stitches: 18)
    others = add_dk(sign_up("bo"), "navy", [100])

    for malformed in ["", "main", ":main", "x:main", "1.0:main", "main:1", "1", "1:", "1:main:"] {
      expect report(ann, "use={malformed}").status() == 400
    }

    for (query, status) in [
      ("use={sock}:Main", 400),
      ("use={sock}:main%20", 400),
      ("use={sock}:main&use={sock}:stripe", 400),
      ("use={sock}:main&use={red}:main", 400),
      ("use={sock}:main&use={sock}:main", 400),
      ("use={others}:main", 404),
      ("use={others}:main&yarn_id={sock}", 404),
      ("use={others + 1}:main", 404),
      ("use={navy}:main", 409),
      ("use={navy}:stripe&yarn_id={sock}", 409),
      ("use={navy}:main&use={others}:stripe", 404),
      ("use={others}:main&use={navy}:brim", 400),
    ] {
      expect report(ann, query).status() == status
    }
  })
}

test "a color's name may have a colon in it" {
  with_hat(pattern: hat.replace("main", "1: body"), scene: ann => {
    (_, cream) = (add_dk(ann, "navy", [100]), add_dk(ann, "cream", [30]))
    expect outcome(report(ann, "use={cream}:1:%20body"), :plain)
      == "too_short in cream, lacks 90.00"
  })
}
