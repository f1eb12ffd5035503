# Patterns for Your Yarn

An HTTP service, on Postgres, that matches knitters' leftover yarn to a designer's patterns. It says which sizes a knitter can make, which yarn and dye lots go to each color, and how many meters she lacks for the rest. When she starts a project, it sets that yarn aside.

## Running it

    stet release
    export DESIGNER_TOKEN=$(openssl rand -hex 16)
    DATABASE_URL=postgres://localhost/yarn out/main

It needs Postgres 14 or later, and creates its own tables. Once it has, a release from before starts took an `Idempotency-Key` won't start on that database. It listens on 127.0.0.1:8080, unless `HOST` or `PORT` is set. `HOSTS` lists the public names that it answers to. Behind a proxy, also set `STET_BEHIND_PROXY=https`, or all knitters count as one address and share its 30 sign-ups an hour.

## An example

The designer enters a pattern. A gauge is stitches per 10 cm.

    api=http://127.0.0.1:8080
    curl $api/patterns --oauth2-bearer $DESIGNER_TOKEN --json '{
      "name": "Harbor Hat", "gauge": 22,
      "colors": [{"name": "main"}, {"name": "stripe", "allows_mixing": true}],
      "sizes": [{"name": "S", "meters": {"main": 100, "stripe": 30}},
                {"name": "M", "meters": {"main": 130, "stripe": 40}}]}'

One yarn never serves two colors. So she enters all the parts that are knitted in one yarn, such as a hat's ribbing and body, as one color.

A knitter signs up, and records two yarns: their labels, the weight of each dye lot, and a test square knitted with the navy held double.

    token=$(curl -s $api/knitters --json '{"name": "Ann"}' | sed 's/.*"token":"\([^"]*\)".*/\1/')
    ann="curl --oauth2-bearer $token"
    $ann $api/yarns --json '{"name": "Sock", "color": "navy", "ball_grams": 100, "ball_meters": 400, "label_gauge": 28}'
    $ann $api/yarns/1/lots/A12 -X PUT --json '{"grams": 62}'
    $ann $api/yarns/1/swatches --json '{"strands": 2, "needle_mm": 4, "stitches": 33, "width_cm": 15}'
    $ann $api/yarns --json '{"name": "DK", "color": "cream", "ball_grams": 50, "ball_meters": 100, "label_gauge": 22}'
    $ann $api/yarns/2/lots/7 -X PUT --json '{"grams": 12}'
    $ann $api/yarns/2/lots/9 -X PUT --json '{"grams": 10}'

She asks what she can make, and then which yarn goes where.

    $ann $api/matches
    $ann $api/patterns/1/match

She can make S. M is a near miss by 12 m, as it takes 260 m of navy held double and she has 248.

She can say which yarn goes to a color, both in a report and in starting a project. Starting S holds 200 m of the navy and 30 m of the cream. She wants a deeper brim, so she sets main to 110 m, which takes 220 m held double. Finishing takes that and the cream out of her stash.

    $ann "$api/patterns/1/match?use=2:stripe"
    $ann $api/projects --json '{"pattern_id": 1, "size": "S", "yarns": {"stripe": 2}}'
    $ann $api/projects/1/length -X PUT --json '{"color": "main", "meters": 110}'
    $ann $api/projects/1/finish -X POST

**A lot's weight includes what your projects hold, knitted or not,** and finishing takes that off for you. So a weighing that lowers a lot which a project holds gets 409. Finish first, or count the yarn that's already in the knitting and send `"includes_projects": true` beside `grams`. A weight is taken at your word: if you send that field with only your leftovers, or leave the knitting out of a weight that isn't lower, the yarn still comes off twice.

## Routes

| Route | Who | What it does |
|-|-|-|
| `POST /knitters` | Anyone | Signs up, and shows the token once |
| `POST /me/token` | A knitter | Replaces her token. The designer gets 403 |
| `GET /patterns`, `GET /patterns/:id` | A knitter | Reads the catalog |
| `POST /patterns`, `PUT` or `DELETE /patterns/:id` | The designer | Changes it. `gauge_tolerance` is 1 unless she gives one |
| `GET` or `POST /yarns`, `GET`, `PUT` or `DELETE /yarns/:id` | A knitter | Her yarns. `label_gauge` may be left out |
| `PUT` or `DELETE /yarns/:id/lots/:dye_lot` | A knitter | The weight in `grams` of all that she has of a dye lot, including what her projects hold. Lowering one that's held takes `includes_projects` |
| `POST /yarns/:id/swatches`, `DELETE /yarns/:id/swatches/:strands/:needle_mm` | A knitter | Her test squares |
| `GET /matches` | A knitter | Lists the sizes whose `verdict` is `can_make` or `near_miss`, with their `short_meters` and `gauge_source` |
| `GET /patterns/:id/match` | A knitter | Shows whether each yarn fits the gauge, and every size's yarns, lots and missing meters, even if it's `too_short` |
| `POST /projects` | A knitter | Starts a size that's `can_make`, given its `pattern_id`, its `size` and any chosen `yarns`. Otherwise it's a 409 that says how many meters she lacks |
| `GET /projects`, `GET /projects/:id` | A knitter | Her projects, oldest first, each as it was when she started it, but for lengths that she has changed |
| `PUT /projects/:id/length` | A knitter | Sets one `color`'s whole length to `meters`, which is for a single strand, as the designer's is. It returns the project, or a 409 that says how many meters she lacks |
| `DELETE /projects/:id` | A knitter | Gives a project up, and frees its yarn |
| `POST /projects/:id/finish` | A knitter | Ends a project, and takes its meters out of her stash |
| `GET /healthz` | Anyone | Says that the server is up |

- The two match routes take `within_meters`, which sets how near a near miss is in place of a tenth of the meters needed, and any number of `yarn_id`, to ask about only those yarns.
- The report also takes any number of `use=YARN_ID:COLOR`. That color gets that yarn, however short that leaves her, and `yarn_id` only limits the other colors. A size that doesn't use the color ignores the choice. A malformed choice, a color that's spelled differently, or a color or yarn that's chosen twice gets 400. A yarn that isn't hers gets 404, and one that doesn't fit the gauge gets 409.
- Names that differ only in case, or in spaces at the ends, are the same name. Two names look alike if they'd be the same once ‘ and ’ count as ', each run of white space (non-breaking too) as one space, and ı and İ as i. Adding or renaming a yarn gets 409 if its name and color both look like another of hers, and so does adding a lot that looks like another of that yarn's. Look-alikes that were recorded before stay separate, and work under their own names. **No other misspelling is caught,** so `Robins egg` and `Robin's egg` are two yarns.
- Each lot has `free_meters`, which is its `meters` less what her projects hold. Matches and new projects only see those. A weighing, a change of label or a deletion that would take away meters that are held gets 409.
- `POST /projects` takes an `Idempotency-Key` header, so that a start can be sent again safely. For at least a day, the same start under that key starts nothing more, and gets 201 with the first project as it is now, or 409 if that has ended. A different start under a used key gets 409, and a refused start doesn't use its key up. Each knitter's keys are her own. Without a key, every start that works is another project. Other routes ignore keys.
- A color whose length is changed keeps its yarn and strands. A shorter one frees its last lots first. A longer one tops up the lots that it shows, in order, and then adds the yarn's others, most free meters first. **It only adds a lot if the designer allowed that color to mix when the project was started.** Otherwise the 409 gives the meters that its own lot lacks. `meters` that isn't above 0 and at most 100,000, or a color that isn't spelled as in the project, gets 400.
- Finishing leaves each of the project's lots at the least weight that, by its current label, gives its `meters` less the project's. An emptied lot stays, at 0 g.
- A `gauge_source` is `measured`, `estimated_from_swatch`, `label` or `estimated_from_label`, from most trusted to least. Only the first has been knitted, so swatch before trusting the others. Any of the four can give `can_make`. In both match routes, each size has the least trusted source among its yarns, or `null` if it has no yarn.
- Nobody can reissue a token, since that would let the designer into a knitter's stash. A knitter who loses hers, or loses the reply that replaces it, has to sign up again.
- The designer can keep yarn and projects too, and reaches them with `DESIGNER_TOKEN` alone. If it leaks, change that setting and restart every copy of the server. A token that an earlier release gave her gets 401.
- Lists take `limit` and `after`, which is the last page's `next`. A page of `/matches` covers 50 patterns of the catalog, so go on while there's a `next`, even if a page is empty.
- A query name that a route doesn't take gets 400, with that name as `field`. So does a body on a route that takes none, unless it's empty or `{}`, though that has no `field`. A bad token is refused first, and only `/healthz` ignores both.
- An error is `{"error": "…"}`, with a `field` if one is at fault.

## What's proved, and what's tested

**Proved** of the matching that both match routes and new projects call, for any pattern, any stash and any choices:
- The answer has every size, and every color that the size uses. What a color is given and what it lacks add up to what it needs.
- A color has at most one dye lot, unless the designer allows mixing for it.
- Yarn held double needs exactly twice the length.
- A color doesn't draw on a dye lot twice, or take more than the lot's weight comes to, less what her projects hold.
- A yarn that she chose goes to that color, in every size that uses it, and all of these rules still hold. The other colors only get yarns that `yarn_id` allows.
- A gauge that's shown is that yarn's own. It's one that she measured if she has a swatch with that many strands, and otherwise an estimate from a swatch, taking two strands to give 70% of one strand's stitches. The label only counts if the yarn has no swatch.
- An assigned yarn is within the pattern's tolerance. A yarn is said to fit exactly if it does so held single or double.
- A yarn that she has knitted to the pattern's gauge is only offered the way that such a swatch was knitted, and never by an estimate. That goes for a report's list of yarns too.
- A size's `gauge_source` is the least trusted among the yarns assigned to it, and is `null` exactly when it has none. If it's `measured`, she has knitted each of them to the gauge, held as it's offered.
- A size is `can_make` exactly when nothing is lacking. Otherwise it's a `near_miss` exactly when it's within her limit, or if she gave none, a tenth of the sum of its colors' `needed_meters`.

**Proved** of the arithmetic for finishing: a lot's new weight is the least that gives its meters less the project's. It's never more than before, and still covers whatever else is held of the lot.

**Proved** of working out a color's new length, given the color, its yarn's free meters and whether it may mix:
- It keeps its yarn and strands, and yarn held double needs exactly twice the length. The route only goes on to hold it if its lots add up to that.
- If it may not mix, it gains no dye lot.
- If it gets shorter or stays the same, it lacks nothing. Nor does a longer one, if a single lot that it may use has all of the extra.
- Each entry in its `lots` gives something, and no more than the color had of that dye lot, plus what's free if it gets longer. That no dye lot has two entries is only tested.

**Proved, given checks that are made on every call.** Each match checks its own assignment of yarns to colors, and that no yarn was chosen twice. The checks are proved to be enough for the two rules below. That they always pass is only tested, and if one didn't the request would fail.
- No yarn goes to two colors of a size. That needs a stash with no id in it twice, which every route is proved to pass.
- No other use of the stash that keeps the rules and her choices lacks fewer meters, whichever yarns, strands and lots it takes. So if she has enough free meters of a different yarn for each color, as chosen and held in a way that may be offered, the size is `can_make`.

**Proved** of the routes:
- Both match routes pass on `yarn_id` and `within_meters` unchanged. The report and a new project pass on each choice.
- A stored token never signs anyone in to the designer's account. That changing `DESIGNER_TOKEN` shuts out the old one is only tested.
- A project is only started with all the meters that each color needs.
- A pattern's entry in `/matches` has exactly its sizes that aren't `too_short`, each with the verdict, missing meters and `gauge_source` that the matching gave it.

**Where the proofs stop.** They begin with a pattern and a stash in memory, and end before the JSON. They say nothing of a request that fails. Two smaller rules are proved of one yarn at a time, and only tested of a whole match: a yarn is held single if it may be offered both ways, and a color gets the lot with the fewest free meters that's enough.

**Checked by the database at each write:** a yarn or a dye lot is only recorded once under one name, a knitter stays within her quotas, and her projects together never hold more of a dye lot than she has, or a lot that's gone.

**Only tested:**
- That the pattern and the stash which get matched are what people last entered, with what her projects hold, and only the yarns that she named. src/model.tests makes generated changes on the server and on plain lists, and compares what each then shows and matches.
- That a project holds just what it shows and reads as it did when started or last changed, that giving it up frees that, and that finishing takes it once, from those lots.
- That a held lot only gets lighter with `includes_projects`. src/stash.tests has a knitter knit, weigh and finish in generated orders, and her stash never has less than she really does.
- For a change of length: which colors may mix, including in projects from before that was recorded; that several lots can make up the extra; the order that lots are taken and freed in; the missing meters in a refusal; and that the same length or a refusal changes nothing, and no change touches another color or project.
- That no knitter sees or changes another's yarn or projects, and that only the designer changes patterns. Every route is tried, and other people's replies are compared with and without a knitter's yarn and project. New ids do show how many yarns and projects have been added in all.
- That the two match routes' replies say the same of a size.
- Which assignment wins a tie, and that mixing takes the most free meters first.
- That every route refuses a query name or a body that it doesn't take. What it takes comes from its handler's types, in src/routes.stet.
- That a key starts at most one project in a day, with starts sent at once, restarts and simulated faults.
- That no yarn or lot is added or renamed to look like another, even by requests that are sent at once.
- That a replaced token stops working, even for a request that's still being sent.
- Signing in, refusing bad input and bad choices, paging, concurrent requests, restarts and a database that's down.
- Size and speed. test/largest.py runs the built server at all of its limits, where a page of matches takes about a second.

NOTES.md has the rules that must always hold, and the smaller ones.
