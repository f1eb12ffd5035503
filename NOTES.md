# Notes

## Open questions about the spec
None.

## Rules that must always hold
1. A color never comes from two dye lots, unless the designer allows mixing for it. In a project, that's as the pattern had it when I started, whatever she does later. So a color that may not mix only grows within its lot, since I may have knitted from it, even if another lot could give the whole length.
2. Yarn held double needs exactly twice the length.
3. No length is assigned twice, and I'm never assigned more than I have. So I'm never offered meters that a project holds, my projects together never hold more of a dye lot than I have, and changing or finishing one never takes or frees another's meters, even if I send requests at the same moment.
4. Once I've measured a yarn's gauge, its label's gauge doesn't count. I'm never offered a yarn that's off the pattern's gauge, or an estimate for one that I've knitted to that gauge.
5. If my free yarn is enough for a size, held in a way that rule 4 allows and with any yarns that I chose on their colors, I'm told so. If it isn't, I'm told the fewest meters that I lack.
6. A yarn that I choose goes to that color, and choosing never gets around the rules on gauge, dye lots or strands.
7. A size is never shown as more trusted than any yarn assigned to it, and both match routes say the same of it.
8. Unless I set my own limit, a size is on my list exactly when I lack at most a tenth of the meters that it says I need.
9. A project holds exactly the meters that it shows, and a color's lots add up to its `needed_meters`. Giving it up frees exactly those, and finishing takes them once.
10. A weighing never lowers a lot that one of my projects holds, unless I say that it includes my projects.
11. A key of mine starts at most one project in a day.
12. A yarn is never added or renamed to look like another of mine, nor a lot added that looks like another of its yarn's.
13. Nobody else sees or changes my yarn or my projects, and only the designer changes patterns.
14. A token that's been replaced reaches nothing. Once I've replaced mine, a request that the old one began and hadn't finished sending does nothing, and if it's replaced twice at once, one of those is refused. Once the designer's is changed, nothing got with the old one reaches her stash.
15. Only `/healthz` ignores a query name or a body that I send.

## Other rules
### Numbers and names
- Numbers are exact, with up to two decimal places. A lot's length is its weight times the label's meters per gram, rounded down to a centimeter. A swatch's gauge, or an estimate, is rounded to the nearest hundredth before it's compared with the pattern's.
- A pattern has at most 24 colors and 20 sizes. A knitter has at most 500 yarns, each with 20 lots and 20 swatches, and 100 projects at once. A name has 100 characters. A URL can be 48 KiB, which is room for a choice for every color.
- Names that differ only in case or in spaces at the ends are the same pattern, yarn or dye lot. Turkish ı and İ are the exception, so KIRMIZI and Kırmızı are two names, which only look alike. A second pattern of one name, or yarn of one name and color, gets 409.
- Two names look alike if they'd be the same once ‘ and ’ count as ', each run of white space (non-breaking too) as one space, and ı, İ and an i with a separate dot above as i. Two yarns look alike if both their names and their colors do. Patterns' names may look alike.
- Looking alike never makes one name find another, so deleting `Mum’s` when she has `Mum's` gets 404. Look-alikes that an earlier release let in work under their own names, but can't be respelled a third way that still looks alike.

### Patterns and yarn
- A size gives a length for every color, and 0 for one that it doesn't use. It has to use at least one. Its `meters` has to spell each color as `colors` does, and may be read back in another order.
- Weighing a lot again replaces its weight and its spelling. A leftover whose dye lot is unknown needs a made-up name, and then counts as its own lot.
- A swatch replaces an earlier one with the same strands and needles. Swatches on other needles all count, and the nearest to the pattern's gauge is shown.

### Gauges and strands
- Only two strands of the same yarn are held together. Three strands, or two different yarns, aren't offered.
- If any swatch of a yarn fits the gauge, the yarn is only offered the way that such a swatch was knitted, even if that leaves her short. If none fits, the way that she hasn't swatched is estimated from the way that she has. A yarn with no swatch and no gauge on its label fits nothing.

### Matches
- A match sets nothing aside, so each size of each pattern is matched against all of her free meters. Whether two yarns contrast well is left to her.
- Mixing is only among one yarn's dye lots. Without it, both strands of a doubled yarn come from one lot.
- A color takes the lot with the fewest free meters that's enough, even if it may mix. If it has to mix, it takes the most free meters first. Ties go to the heavier lot, and then by name, which is the order that `/yarns` lists them in.
- Unless she chose its yarn, a color is given none if none is left for it, or if finding all of its length would be less than topping up a doubled scrap. It then lacks the designer's whole length, and doesn't count toward `gauge_source`, which is `null` if no color has a yarn.
- Missing meters count both strands, and so does the tenth for a near miss. Only the assignment that lacks the fewest meters settles the verdict. So a size that lacks 15 m of 100 m held single is `too_short`, even if another yarn would lack 20 m of 200 m held double.

### Choices
- A choice is checked against the whole pattern, even in starting a size that doesn't use its color. One that's malformed, spells its color differently, or repeats a color or a yarn gets 400. That comes before a 404 for a yarn that isn't hers, and that before a 409 for one that's off the gauge.
- `yarn_id` only limits the colors that she didn't choose for. A size that doesn't use a choice's color ignores it, so that yarn can go to another color, unless `yarn_id` leaves it out.
- A color's name may have a colon in it, since `use` is split at its first.

### Projects
- A project holds meters and not grams, so a change of label changes what's free and what finishing leaves. A lot that finishing empties stays, at 0 g.
- A project still holds a lot or a yarn that's renamed, and shows the old name. A lot that a longer color adds has the name that it has then.
- A shorter color frees its last lots first. A longer one tops up the lots that it shows, in order, and then adds the yarn's others in the order that a match mixes them. If it may not mix, the 409 gives the meters that its own lot lacks.
- A new length has to be above 0 and at most 100,000 m, and its color has to be spelled as in the project, or it gets 400.
- A project from before lengths could be changed is the exception to rule 1, as it didn't record which colors may mix. It takes that from its pattern as it was at the upgrade, and a color that already had several lots may mix too. No other may, so if the pattern was gone by then, a color with one lot stays in it.
- Two starts are the same if they have the same `pattern_id`, `size` and choices, however the JSON is written. A different start under a used key gets 409, and a refused start doesn't use its key up. A repeat that has waited 10 s for the first to end gets 503, and can be sent again.
- Each knitter's keys are her own. A key lasts 25 hours from the start that used it, even if she replaces her token, and then counts as new. An empty key is no key, and other routes ignore keys.

### Requests and accounts
- A bad token is refused before a stray query name or body. The first stray name is the `field`, and a stray body has none. A `{}` that stands for no body may have white space in or around it. A body that's over the size limit gets 413 on any route.
- A thief who replaces a knitter's token before she does keeps her stash.
- Yarns are numbered from one counter, and so are projects and knitters, so a new id shows how many everyone has added. That isn't private. It doesn't show whose they are, or what.
