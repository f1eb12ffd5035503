# Patterns for Your Yarn

An HTTP service, on Postgres, that matches knitters' leftover yarn to a designer's patterns. It says which sizes a knitter can make, which yarn and dye lots go to each color, and how many meters she lacks for the rest.

## Running it

    stet release
    export DESIGNER_TOKEN=$(openssl rand -hex 16)
    DATABASE_URL=postgres://localhost/yarn out/main

It needs Postgres 14 or later, and creates its own tables. It listens on 127.0.0.1:8080, unless `HOST` or `PORT` is set. `HOSTS` lists the public names that it answers to. Behind a proxy, also set `STET_BEHIND_PROXY=https`, or all knitters count as one address and share its 30 sign-ups an hour.

## An example

The designer enters a pattern. A gauge is stitches per 10 cm.

    api=http://127.0.0.1:8080
    curl $api/patterns --oauth2-bearer $DESIGNER_TOKEN --json '{
      "name": "Harbor Hat", "gauge": 22,
      "colors": [{"name": "main"}, {"name": "stripe", "allows_mixing": true}],
      "sizes": [{"name": "S", "meters": {"main": 100, "stripe": 30}},
                {"name": "M", "meters": {"main": 130, "stripe": 40}}]}'

One yarn never serves two colors. So she enters all the parts that are knitted in one yarn, such as a hat's ribbing and body, as one color.

A knitter signs up, and records two yarns: their labels, the weight of each dye lot, and a test square knitted with the navy held double.

    token=$(curl -s $api/knitters --json '{"name": "Ann"}' | sed 's/.*"token":"\([^"]*\)".*/\1/')
    ann="curl --oauth2-bearer $token"
    $ann $api/yarns --json '{"name": "Sock", "color": "navy", "ball_grams": 100, "ball_meters": 400, "label_gauge": 28}'
    $ann $api/yarns/1/lots/A12 -X PUT --json '{"grams": 62}'
    $ann $api/yarns/1/swatches --json '{"strands": 2, "needle_mm": 4, "stitches": 33, "width_cm": 15}'
    $ann $api/yarns --json '{"name": "DK", "color": "cream", "ball_grams": 50, "ball_meters": 100, "label_gauge": 22}'
    $ann $api/yarns/2/lots/7 -X PUT --json '{"grams": 12}'
    $ann $api/yarns/2/lots/9 -X PUT --json '{"grams": 10}'

She asks what she can make, and then which yarn goes where.

    $ann $api/matches
    $ann $api/patterns/1/match

She can make S. M is a near miss by 12 m, as it takes 260 m of navy held double and she has 248.

## Routes

| Route | Who | What it does |
|-|-|-|
| `POST /knitters` | Anyone | Signs up, and shows the token once |
| `POST /me/token` | A knitter | Replaces her token |
| `GET /patterns`, `GET /patterns/:id` | A knitter | Reads the catalog |
| `POST /patterns`, `PUT` or `DELETE /patterns/:id` | The designer | Changes it. `gauge_tolerance` is 1 unless she gives one |
| `GET` or `POST /yarns`, `GET`, `PUT` or `DELETE /yarns/:id` | A knitter | Her yarns. `label_gauge` may be left out |
| `PUT` or `DELETE /yarns/:id/lots/:dye_lot` | A knitter | The weight of all that she has of a dye lot |
| `POST /yarns/:id/swatches`, `DELETE /yarns/:id/swatches/:strands/:needle_mm` | A knitter | Her test squares |
| `GET /matches` | A knitter | Lists the sizes whose `verdict` is `can_make` or `near_miss`, with their `short_meters` and `gauge_source` |
| `GET /patterns/:id/match` | A knitter | Shows whether each yarn fits the gauge, and every size's yarns, lots and missing meters, even if it's `too_short` |
| `GET /healthz` | Anyone | Says that the server is up |

- The two match routes take `within_meters`, which sets how near a near miss is in place of a tenth of the meters needed, and any number of `yarn_id`, to ask about only those yarns.
- A `gauge_source` is `measured`, `estimated_from_swatch`, `label` or `estimated_from_label`, from most trusted to least. Only the first has been knitted, so swatch before trusting the others. Any of the four can give `can_make`. In both match routes, each size has the least trusted source among its yarns, or `null` if it has no yarn.
- Nobody can reissue a token, since that would let the designer into a knitter's stash. A knitter who loses hers, or loses the reply that replaces it, has to sign up again.
- Lists take `limit` and `after`, which is the last page's `next`. A page of `/matches` covers 50 patterns of the catalog, so go on while there's a `next`, even if a page is empty.
- An error is `{"error": "…"}`, with a `field` if one is at fault.

## What's proved, and what's tested

**Proved** of the matching that both match routes call, for any pattern and any stash:
- The answer has every size, and every color that the size uses. What a color is given and what it lacks add up to what it needs.
- A color has at most one dye lot, unless the designer allows mixing for it.
- Yarn held double needs exactly twice the length.
- A color doesn't draw on a dye lot twice, or take more than the lot's weight comes to.
- A gauge that's shown is that yarn's own. It's one that she measured if she has a swatch with that many strands, and otherwise an estimate from a swatch, at 70%. The label only counts if the yarn has no swatch.
- An assigned yarn is within the pattern's tolerance. A yarn is said to fit exactly if it does so held single or double.
- A yarn that she has knitted to the pattern's gauge is only offered the way that such a swatch was knitted, and never by an estimate. That goes for a report's list of yarns too.
- A size's `gauge_source` is the least trusted among the yarns assigned to it, and is `null` exactly when it has none. If it's `measured`, she has knitted each of them to the gauge, held as it's offered.
- A size is `can_make` exactly when nothing is lacking. Otherwise it's a `near_miss` exactly when it's within her limit, or if she gave none, a tenth of the sum of its colors' `needed_meters`.

**Proved, given a check that's made on every call.** The solver's answer is checked, and the check is proved to be enough for these two. That the solver always passes it is only tested, and if it didn't the request would fail.
- No yarn goes to two colors of a size. That needs a stash with no id in it twice, which every route is proved to pass.
- No other use of the stash that keeps the rules lacks fewer meters, whichever yarns, strands and lots it takes. So if she has enough of a different yarn for each color, held in a way that may be offered, the size is `can_make`.

**Where the proofs stop.** They begin with a pattern and a stash in memory, and end before the JSON. They say nothing of a request that fails. Of the routes, it's also proved that both pass on `yarn_id` and `within_meters` unchanged, and that a pattern's entry in `/matches` has exactly its sizes that aren't `too_short`, each with the verdict, missing meters and `gauge_source` that the matching gave it. Two smaller rules are proved only of the helpers that choose: a yarn is held single if it may be offered both ways, and a color gets the shortest lot that's enough.

**Checked by the database at each write:** a yarn or a dye lot is only recorded once under one name, and a knitter stays within her quotas.

**Only tested:**
- That the pattern and the stash which get matched are what people last entered, and only the yarns that she named. src/model.tests makes generated changes on the server and on plain lists, and compares what each then shows and matches.
- That no knitter sees or changes another's yarn, and that only the designer changes patterns. Every route is tried, and other people's replies are compared with and without a knitter's yarn. New ids do show how many yarns have been added in all.
- That the two match routes' replies say the same of a size.
- Which assignment wins a tie, that mixed lots go heaviest first, and that a whole match keeps those two smaller rules.
- That a replaced token stops working, even for a request that's still being sent.
- Signing in, refusing bad input, paging, concurrent requests, restarts and a database that's down.
- Size and speed. test/largest.py runs the built server at all of its limits, where a page of matches takes about a second.

NOTES.md has the rules that must always hold, and the smaller ones.
