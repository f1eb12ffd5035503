# Patterns for Your Yarn

This is an HTTP service, on Postgres, for a knitting designer whose customers ask whether their leftover yarn will work for her patterns. She enters each pattern's gauge, in stitches per 10 cm, and the meters that each size takes of each color. Knitters record their yarn by weight and dye lot, along with any test squares, or swatches, that they have knitted.

The service tells a knitter which sizes she can make, which yarn goes to each color, and how many meters she lacks for the rest. When she starts a project, it sets that yarn aside.

## Trying it

These commands start the server on 127.0.0.1:8080. `stet run` starts the installed Postgres for it, with a database that is empty the first time.

    export DESIGNER_TOKEN=$(openssl rand -hex 16)
    stet run &

Once it is listening, the designer enters a hat in two sizes. Its stripe may mix dye lots, and its main color may not.

    api=http://127.0.0.1:8080
    curl $api/patterns --oauth2-bearer $DESIGNER_TOKEN --json '{
      "name": "Harbor Hat", "gauge": 22,
      "colors": [{"name": "main"}, {"name": "stripe", "allows_mixing": true}],
      "sizes": [{"name": "S", "meters": {"main": 100, "stripe": 30}},
                {"name": "M", "meters": {"main": 130, "stripe": 40}}]}'

Ann signs up and records two yarns. She has 62 g of a navy sock yarn, which she has swatched held double, and two small lots of a cream DK.

    token=$(curl -s $api/knitters --json '{"name": "Ann"}' | sed 's/.*"token":"\([^"]*\)".*/\1/')
    ann() { curl --oauth2-bearer "$token" "$@"; }
    ann $api/yarns --json '{"name": "Sock", "color": "navy", "ball_grams": 100, "ball_meters": 400, "label_gauge": 28}'
    ann $api/yarns/1/lots/A12 -X PUT --json '{"grams": 62}'
    ann $api/yarns/1/swatches --json '{"strands": 2, "needle_mm": 4, "stitches": 33, "width_cm": 15}'
    ann $api/yarns --json '{"name": "DK", "color": "cream", "ball_grams": 50, "ball_meters": 100, "label_gauge": 22}'
    ann $api/yarns/2/lots/7 -X PUT --json '{"grams": 12}'
    ann $api/yarns/2/lots/9 -X PUT --json '{"grams": 10}'

She asks what she can make.

    ann $api/matches

She gets this answer, on one line.

    {"items":[{"pattern_id":1,"name":"Harbor Hat","sizes":[
      {"name":"S","verdict":"can_make","short_meters":0.00,"gauge_source":"label"},
      {"name":"M","verdict":"near_miss","short_meters":12.00,"gauge_source":"label"}]}]}

She can make S. M is a near miss by 12 m, since it takes 260 m of the navy held double and she has 248 m. Both say `label`, because she hasn't swatched the cream.

Next she asks for the pattern's report, which shows the yarn and lots for each color. Then she starts S, which holds 200 m of the navy and 30 m of the cream, and finishes it, which takes those out of her stash.

    ann $api/patterns/1/match
    ann $api/projects --json '{"pattern_id": 1, "size": "S"}'
    ann $api/projects/1/finish -X POST

## What is proved, and what is only tested

`stet prove` checks the proofs, and `stet test --scripts` runs the tests. The proofs begin with a pattern and a stash in memory, and end before the JSON. They say nothing of a request that fails.

### Proved
These hold of the matching behind both match routes and new projects, for any pattern, stash and choices.
- The answer has every size, and every color that the size uses. What a color is given and what it lacks add up to what it needs.
- A color has at most one dye lot unless the designer allows mixing, and yarn held double needs exactly twice the length.
- A color never draws on a lot twice, or takes more than the lot has beside what her projects hold.
- A yarn that she chose goes to that color in every size that uses it, and the other colors only get yarns that she asked about.
- An assigned yarn is within the pattern's tolerance, and a yarn is said to fit exactly if it does so held single or double.
- A gauge is one that she measured if she has a swatch with that many strands, and the label's only counts if the yarn has no swatch. A yarn that she has knitted to the pattern's gauge is never offered by an estimate.
- A size's `gauge_source` is the least trusted among its yarns, and is only `measured` if she has knitted each of them to the gauge.
- A size is `can_make` exactly when nothing is lacking. Otherwise it is a `near_miss` exactly when it is within her limit, or a tenth of the meters needed if she set none.

Two more are proved, given checks that each match makes of its own work. If a check failed, so would the request, and that none does is only tested.
- No yarn goes to two colors of a size.
- No other use of her stash that keeps the rules and her choices lacks fewer meters. So if she has enough, she is told so.

These hold of projects and of the routes.
- A project is only started if each color's lots add up to what it needs, and a length is only changed if that color's do.
- A color whose length is changed keeps its yarn and strands, and gains no dye lot unless it may mix. No entry in its `lots` is more than it had of that lot plus what is free. A color that gets no longer lacks nothing.
- The weight that finishing works out for a lot is the least that gives its meters less the project's, and it still covers whatever else is held.
- The match routes pass on `yarn_id` and `within_meters` unchanged, and a report or a new project passes on each choice. A pattern's entry in `/matches` has exactly its sizes that aren't `too_short`.
- A stored token never signs anyone in to the designer's account.

### Checked by the database at each write
A yarn or a dye lot is recorded once under one name, a knitter stays within her quotas, and her projects never hold more of a lot than she has.

### Only tested
- The pattern and the stash that get matched are what people last entered, and both match routes say the same of a size. src/model.tests compares the server with plain lists over generated changes.
- In a whole match, a yarn is held single if it may be held both ways, lots are taken in the right order, and the more trusted gauge wins a tie.
- A project holds just what it shows. Giving it up frees that, finishing takes it once, and a held lot only gets lighter with `includes_projects`.
- A change of length goes by the right rule on mixing, takes and frees lots in order, shows each lot once, is refused only for the meters that are missing, and touches nothing else.
- A key starts at most one project in a day, and no yarn or lot is recorded to look like another.
- No knitter reaches another's yarn or projects, only the designer changes patterns, and a token that has been replaced stops working.
- Every route refuses a query name or a body that it doesn't take.
- The server copes with bad input, requests that are sent at once, restarts, upgrades and a database that is down. test/largest.py runs it at all of its limits, where a page of matches takes about a second.

## The details

NOTES.md has the rules that must always hold, and the finer points that aren't here.

### Running it for real

    stet release
    DATABASE_URL=postgres://localhost/yarn out/main

The server needs Postgres 14 or later, and a `DESIGNER_TOKEN` of at least 16 bytes. It creates and upgrades its own tables, and a release that lacks one of those upgrades won't start on them. `HOST` and `PORT` say where it listens, and `HOSTS` lists the public names that it answers to. Behind a proxy, also set `STET_BEHIND_PROXY=https`, or all knitters count as one address and share its 30 sign-ups an hour.

- **White space at the end of `DESIGNER_TOKEN` locks the designer out.** The server starts, and she gets 401. A secret that is read from a file often ends in a newline.
- **Restoring a backup brings back the tokens that were replaced since.** A knitter's old token then works again, even for a thief, and her new one gets 401.

### Requests and errors
Every route but `POST /knitters` and `GET /healthz` needs a bearer token. An error is `{"error": "…"}`, with a `field` if one is at fault. A query name that a route doesn't take gets 400, and so does a body where none is taken, unless it is empty or `{}`.

Lists take `limit` and `after`, which is the last page's `next`. A page has at most 50 patterns, or 100 yarns or projects.

### Accounts
| Route | What it does |
|-|-|
| `POST /knitters` | Signs a knitter up, and shows her token once. |
| `POST /me/token` | Replaces her token. The designer gets 403. |

Nobody can reissue a token, since that would let the designer into a knitter's stash. A knitter who loses hers, or loses the reply that replaces it, has to sign up again.

The designer can keep yarn and projects too, and reaches them with `DESIGNER_TOKEN` alone. If it leaks, change that setting and restart every copy of the server.

### Patterns
| Route | What it does |
|-|-|
| `GET /patterns`, `GET /patterns/:id` | Reads the catalog. |
| `POST /patterns`, `PUT` or `DELETE /patterns/:id` | Changes it, for the designer only. |

A gauge fits if it is within the pattern's `gauge_tolerance`, which is 1 unless she gives one. One yarn never serves two colors, so she enters all the parts that are knitted in one yarn, such as a hat's ribbing and body, as one color.

### Yarn
| Route | What it does |
|-|-|
| `GET` or `POST /yarns`, `GET`, `PUT` or `DELETE /yarns/:id` | Keeps a knitter's yarns. `label_gauge` may be left out. |
| `PUT` or `DELETE /yarns/:id/lots/:dye_lot` | Keeps the weight in `grams` of all that she has of a dye lot. |
| `POST /yarns/:id/swatches`, `DELETE /yarns/:id/swatches/:strands/:needle_mm` | Keeps her swatches. |

A lot's `free_meters` is its `meters` less what her projects hold, and matches and new projects only see those. A change that would take away meters that are held gets 409.

**A lot's weight includes what her projects hold, knitted or not,** and finishing takes that off for her. So a weighing that lowers a held lot gets 409. She can finish first, or count the yarn in the knitting and send `"includes_projects": true` beside `grams`. If she sends that with only her leftovers, or leaves the knitting out of a weight that isn't lower, the yarn comes off twice.

A yarn or a lot whose name looks like another of hers gets 409, as `Robin’s egg` does beside `Robin's egg`. A misspelling isn't caught, so `Robins egg` is another yarn.

### Matches
| Route | What it does |
|-|-|
| `GET /matches` | Lists the sizes whose `verdict` is `can_make` or `near_miss`. |
| `GET /patterns/:id/match` | Reports whether each yarn fits, and every size's yarns, lots and missing meters, even if it is `too_short`. |

A page of `/matches` covers a page of the catalog, so go on while there is a `next`, even if a page is empty.

A near miss lacks at most a tenth of the meters needed, unless she sets her own limit by `within_meters`. Any number of `yarn_id` ask about only those yarns. The report also takes any number of `use=YARN_ID:COLOR`, which gives that color that yarn, however short that leaves her.

From most trusted to least, a `gauge_source` is `measured`, `estimated_from_swatch`, `label` or `estimated_from_label`. An estimate takes two strands to give 70% of one strand's stitches. Any of the four can give `can_make`, but only the first has been knitted, so she should swatch before trusting the others.

### Projects
| Route | What it does |
|-|-|
| `POST /projects` | Starts the `size` of a `pattern_id`, with any chosen `yarns`, such as `{"stripe": 2}`. |
| `GET /projects`, `GET /projects/:id` | Shows her projects, oldest first, as they were when she started them, apart from changed lengths. |
| `PUT /projects/:id/length` | Sets one `color`'s whole length to `meters`, which is for a single strand. |
| `DELETE /projects/:id` | Gives a project up, and frees its yarn. |
| `POST /projects/:id/finish` | Ends a project, and takes its meters out of her stash. |

If she has too little yarn for a start or a longer color, she gets a 409 that says how many meters she lacks. A longer color only adds a dye lot if the designer allowed it to mix when the project was started.

A start can be sent again safely under an `Idempotency-Key` header. For at least a day, a repeat starts nothing more, and gets 201 with the first project as it is now, or 409 if that has ended. Without a key, every start that works is another project.
