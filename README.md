# Patterns for Your Yarn

An HTTP service, on Postgres, that matches knitters' leftover yarn to a designer's patterns. It says which sizes a knitter can make, which yarn and dye lots go to each color, and how many meters she lacks for the rest.

## Running it

    stet release
    export DESIGNER_TOKEN=$(openssl rand -hex 16)
    DATABASE_URL=postgres://localhost/yarn out/main

It needs Postgres 14 or later, and creates its own tables. It listens on 127.0.0.1:8080, unless `HOST` or `PORT` is set. `HOSTS` lists the public names that it answers to.

## An example

The designer enters a pattern. A gauge is stitches per 10 cm.

    api=http://127.0.0.1:8080
    curl $api/patterns --oauth2-bearer $DESIGNER_TOKEN --json '{
      "name": "Harbor Hat", "gauge": 22,
      "colors": [{"name": "main"}, {"name": "stripe", "allows_mixing": true}],
      "sizes": [{"name": "S", "meters": {"main": 100, "stripe": 30}},
                {"name": "M", "meters": {"main": 130, "stripe": 40}}]}'

A knitter signs up, and records two yarns: their labels, the weight of each dye lot, and a test square knitted with the navy held double.

    token=$(curl -s $api/knitters --json '{"name": "Ann"}' | sed 's/.*"token":"\([^"]*\)".*/\1/')
    ann="curl --oauth2-bearer $token"
    $ann $api/yarns --json '{"name": "Sock", "color": "navy", "ball_grams": 100, "ball_meters": 400, "label_gauge": 28}'
    $ann $api/yarns/1/lots/A12 -X PUT --json '{"grams": 62}'
    $ann $api/yarns/1/swatches --json '{"strands": 2, "needle_mm": 4, "stitches": 33, "width_cm": 15}'
    $ann $api/yarns --json '{"name": "DK", "color": "cream", "ball_grams": 50, "ball_meters": 100, "label_gauge": 22}'
    $ann $api/yarns/2/lots/7 -X PUT --json '{"grams": 12}'
    $ann $api/yarns/2/lots/9 -X PUT --json '{"grams": 10}'

She asks what she can make, and then which yarn goes where.

    $ann $api/matches
    $ann $api/patterns/1/match

She can make S. M is a near miss by 12 m, as it takes 260 m of navy held double and she has 248.

## Routes

| Route | Who | What it does |
|-|-|-|
| `POST /knitters` | Anyone | Signs up, and shows the token once |
| `POST /me/token` | A knitter | Replaces her token |
| `GET /patterns`, `GET /patterns/:id` | A knitter | Reads the catalog |
| `POST /patterns`, `PUT` or `DELETE /patterns/:id` | The designer | Changes it. `gauge_tolerance` is 1 unless she gives one |
| `GET` or `POST /yarns`, `GET`, `PUT` or `DELETE /yarns/:id` | A knitter | Her yarns. `label_gauge` may be left out |
| `PUT` or `DELETE /yarns/:id/lots/:dye_lot` | A knitter | The weight of all that she has of a dye lot |
| `POST /yarns/:id/swatches`, `DELETE /yarns/:id/swatches/:strands/:needle_mm` | A knitter | Her test squares |
| `GET /matches` | A knitter | Lists the sizes whose `verdict` is `can_make` or `near_miss`, with their `short_meters` |
| `GET /patterns/:id/match` | A knitter | Shows whether each yarn fits the gauge, and every size's yarns, lots and missing meters, even if it's `too_short` |
| `GET /healthz` | Anyone | Says that the server is up |

- The two match routes take `within_meters`, which sets how near a near miss is, and any number of `yarn_id`, to ask about only those yarns.
- A `gauge_source` is `measured`, `estimated_from_swatch`, `label` or `estimated_from_label`. Only the first has been knitted, so swatch before trusting the others.
- Lists take `limit` and `after`, which is the last page's `next`. A page of `/matches` covers 50 patterns of the catalog, so go on while there's a `next`, even if a page is empty.
- An error is `{"error": "…"}`, with a `field` if one is at fault.

## What's proved, and what's tested

Proved, of the matching, for any pattern and any stash of distinct yarns:
- A color has at most one dye lot, unless the designer allows mixing for it.
- Yarn held double needs exactly twice the length.
- No yarn goes to two colors of a size, no dye lot is drawn on twice, and none gives more than its weight comes to.
- Once a yarn has a swatch, its label's gauge makes no difference. If she has measured it with that many strands, the gauge is one that she measured.
- An assigned yarn's gauge is within the pattern's tolerance, and a yarn with a swatch within it is never judged off gauge.
- A size is `can_make` exactly when each of its colors is given all that it needs.

Checked on every call: the solver's answer gives each color a different yarn, and no other way of handing out the fitting yarns lacks fewer meters. That check is proved to be enough. That the solver always passes it is only tested, and if it didn't the request would fail. So the rule that no yarn goes to two colors rests on this check too.

Only tested: the gauge from a label or an estimate, the choice between single and double, the line between a near miss and too short, and the whole match against a slow model that tries every assignment. So are the routes, the SQL, keeping knitters apart, concurrent writes and restarts. test/largest.py runs the built server at all of its limits, where a page of matches takes about a second.

NOTES.md has the open questions and the smaller rules.
