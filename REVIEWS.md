# Reviews

## 2027-01-07, at bdbfbf7

**No bug found.**

### What I tried
All of it was on the built server, with Postgres.
- 30,000 random steps against a model of my own, which tries every assignment: weighings, labels, swatches, changed patterns, choices, starts, new lengths, giving up and finishing. The statuses, lots and their order, missing meters and free meters all agreed.
- About 38,000 racing requests on two copies of the server, with one copy killed and restarted during the last run. Afterwards every project held just what it showed, and no lot was overdrawn. Six got a 503, all while several callers were changing one stash without a pause.
- 40 odd names as a color, size, yarn and dye lot, from entry to finishing. A dye lot can't be named `.` or `..`, or have a control character, and gets a 400. Also numbers at and past each limit, repeated and unknown fields, and bad cursors.
- A stranger, another knitter and both of the designer's tokens on someone's yarn and project, and a token replaced in the middle of a request.
- An upgrade from the build before lengths could be changed, with the old copy still running.
- 500 yarns of 20 lots and 20 swatches against 50 of the largest patterns, which took 0.3 s, or 1.2 s for 12 at once. With 5,000 other knitters and 100,000 yarns, a small stash's requests took at most 0.03 s.
- README.md's example, as written.

### For the owner to decide
Each of these is as README.md or NOTES.md allows, and could hurt someone. I saw each one. The yarn has 200 m to 100 g.

1. **A color that may not mix can be stuck in the smaller lot.** With 100 g of lot A and 80 g of B, a 150 m project takes B. Setting it to 170 m straight away gets 409, "You lack 10.00 m of that dye lot", though A has 200 m free. She can't choose a lot, or give a length when she starts. This is the first open question in NOTES.md.
2. **Weighing what's left in the ball takes the yarn off twice.** She has 200 g, starts 150 m, knits it, and enters the 125 g that her scale shows. Finishing leaves 50 g, with no warning but README.md's.
3. **A leaked designer's token leaves a way into her stash.** A token got with it from `POST /me/token` still read her yarn after `DESIGNER_TOKEN` was changed. It can't change patterns. Only NOTES.md says to replace both.
4. **A start that's sent again holds the yarn again,** even with the same `Idempotency-Key`. Two sendings of a 150 m project held 300 m.
5. **A project from before the upgrade goes by the pattern as it was at the upgrade.** One that was started when mixing was forbidden took a second lot, since the designer had allowed it in between. One that was started when it was allowed got 409 if she had withdrawn it or deleted the pattern, or if an old copy started it after the upgrade. README.md's list of routes doesn't give this exception.
6. **The order that yarns were entered in can decide whether a size is listed.** For 100 m, she has 85 m of a yarn that's swatched single and 185 m of one that's swatched double, so each lacks 15 m. It's `too_short` if she entered the single one first, and a `near_miss` otherwise.
7. **One yarn can be recorded twice under a Turkish name.** DK in `Kırmızı` and in `KIRMIZI`, at 50 g each, made a pattern of two 100 m colors `can_make`.

### What's called proved
One rule said more than its claims. For a new length they bound each entry of `lots`, and don't say that a dye lot is there only once. In a scratch copy, a slip that showed a lot twice drew 16 m from 15 m, and the claims of `resize` and `stakes_of` were still proved. A test caught it. README.md also didn't say that making up a longer color's extra from several lots is only tested. The other rules match their claims.

## 2027-01-07, at b1cc2ba

**No bug found.** This second review looked where the first hadn't. It didn't check what's called proved again.

### What I tried
All of it was on the built or the released server, with Postgres.
- Cutting the database connection at each exchange of nine requests, including a start, a new length and a finish, for 178 cuts in all. Each change was made whole or not at all, and a 503 for one that was made always said that it may have been.
- Three finishes behind a lock that was held for 40 s, a caller who hangs up and tries again, and bodies that are cut short. Yarn was never taken twice.
- Up to 100 knitters at once, each on her own stash in a nearly empty database. No request failed, and their free meters added up. The slowest took 9 s, with all 100 sending without a pause.
- Four copies starting at once on an empty database, a dump and restore, and an upgrade from the first build (3413c13). The data read the same, and the restored database still refused to give up held yarn.
- Paging through the matches of 1,201 patterns while they were renamed and deleted.
- 500 yarns with lengths that all tie, rise, fall or come from the most extreme labels, which took at most 0.5 s a page. With 80 such pages asked for at once, another knitter waited at most 0.4 s. With 100,000 other projects, her requests took 0.01 s.
- The limit on sign-ups behind a proxy and with forged addresses, several callers on one connection, odd designer's tokens, odd query strings and escaped dye lots. No token that I searched for was in the log.

### For the owner to decide
These are besides the seven above. SPEC.md, README.md and NOTES.md rule none of them out, but each could hurt someone, and I saw each one. The yarn has 200 m to 100 g, and the pattern's gauge is 22.

1. **A database fault while she replaces her token can cost her the stash.** With the connection cut just after the commit, `POST /me/token` gave 503 and no token, and her old one got 401 from then on. README.md warns of a lost reply, but here the fault is the service's, and nobody can let her back in.
2. **A choice or a length in the wrong place is ignored without a word,** though an unknown field in a body that's read gets 400.
   - `POST /projects?use=4:main`, spelled as for the report, gave 201 and held yarn 3.
   - Finishing a 150 m project with the body `{"color": "main", "meters": 90}` took 150 m.
   - A size that's `too_short` with `yarn_id=3` was `can_make` with `yarn_id[]=3`, which is how some clients send a list, since her whole stash was used.
3. **A second ball of a dye lot replaces the first.** With 100 g of `A`, entering 20 g of `a` left 20 g. A weighing with `If-None-Match: *` isn't refused for a lot that exists, either.
4. **A project doesn't show that what it rests on was corrected.** She started on a swatch of 22, and then recounted that swatch as 18. The project still said `measured` and 22, even in the reply that made it longer. When the designer corrected 150 m to 250 m, a project with 200 m in the stash still showed nothing lacking.
5. **One doubled swatch on any needles decides the single gauge.** A yarn labeled 22 was `can_make`. After a doubled swatch of 12 on 8 mm needles, it counted as 17.14 held single, and the pattern left `/matches`. A yarn labeled 28, with a doubled swatch of 15.5, was `can_make` held single.
6. **She can't start a size that she means to crop, or leave a color out.** With 148 m, a 150 m size gets 409, and a length can only be changed after starting. Setting a stripe to 0 gets 400.
7. **A correction to a pattern resets what it leaves out.** One with `gauge_tolerance` 0 was sent again without that field, and a yarn labeled 23 became `can_make`.
8. **One yarn can be recorded twice from two keyboards.** `Robin's egg` and `Robin’s egg` were two yarns, and together made a two-color size `can_make`. A doubled or non-breaking space inside a name also makes another yarn.
9. **Restoring a backup brings back a token that was replaced since.** The old token read her stash, and the new one got 401, so a thief is let in and she is locked out. README.md doesn't mention backups.
10. **A `DESIGNER_TOKEN` that ends in a newline locks the designer out.** A secret that's read from a file often has one. The server starts, and she gets 401.
