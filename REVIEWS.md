# Reviews

## 2027-01-07, at bdbfbf7

**No bug found.**

### What I tried
All of it was on the built server, with Postgres.
- 30,000 random steps against a model of my own, which tries every assignment: weighings, labels, swatches, changed patterns, choices, starts, new lengths, giving up and finishing. The statuses, lots and their order, missing meters and free meters all agreed.
- About 38,000 racing requests on two copies of the server, with one copy killed and restarted during the last run. Afterwards every project held just what it showed, and no lot was overdrawn. Six got a 503, all while several callers were changing one stash without a pause.
- 40 odd names as a color, size, yarn and dye lot, from entry to finishing. A dye lot can't be named `.` or `..`, or have a control character, and gets a 400. Also numbers at and past each limit, repeated and unknown fields, and bad cursors.
- A stranger, another knitter and both of the designer's tokens on someone's yarn and project, and a token replaced in the middle of a request.
- An upgrade from the build before lengths could be changed, with the old copy still running.
- 500 yarns of 20 lots and 20 swatches against 50 of the largest patterns, which took 0.3 s, or 1.2 s for 12 at once. With 5,000 other knitters and 100,000 yarns, a small stash's requests took at most 0.03 s.
- README.md's example, as written.

### For the owner to decide
Each of these is as README.md or NOTES.md allows, and could hurt someone. I saw each one. The yarn has 200 m to 100 g.

1. **A color that may not mix can be stuck in the smaller lot.** With 100 g of lot A and 80 g of B, a 150 m project takes B. Setting it to 170 m straight away gets 409, "You lack 10.00 m of that dye lot", though A has 200 m free. She can't choose a lot, or give a length when she starts. This is the first open question in NOTES.md.
2. **Weighing what's left in the ball takes the yarn off twice.** She has 200 g, starts 150 m, knits it, and enters the 125 g that her scale shows. Finishing leaves 50 g, with no warning but README.md's.
3. **A leaked designer's token leaves a way into her stash.** A token got with it from `POST /me/token` still read her yarn after `DESIGNER_TOKEN` was changed. It can't change patterns. Only NOTES.md says to replace both.
4. **A start that's sent again holds the yarn again,** even with the same `Idempotency-Key`. Two sendings of a 150 m project held 300 m.
5. **A project from before the upgrade goes by the pattern as it was at the upgrade.** One that was started when mixing was forbidden took a second lot, since the designer had allowed it in between. One that was started when it was allowed got 409 if she had withdrawn it or deleted the pattern, or if an old copy started it after the upgrade. README.md's list of routes doesn't give this exception.
6. **The order that yarns were entered in can decide whether a size is listed.** For 100 m, she has 85 m of a yarn that's swatched single and 185 m of one that's swatched double, so each lacks 15 m. It's `too_short` if she entered the single one first, and a `near_miss` otherwise.
7. **One yarn can be recorded twice under a Turkish name.** DK in `Kırmızı` and in `KIRMIZI`, at 50 g each, made a pattern of two 100 m colors `can_make`.

### What's called proved
One rule said more than its claims. For a new length they bound each entry of `lots`, and don't say that a dye lot is there only once. In a scratch copy, a slip that showed a lot twice drew 16 m from 15 m, and the claims of `resize` and `stakes_of` were still proved. A test caught it. README.md also didn't say that making up a longer color's extra from several lots is only tested. The other rules match their claims.
