# Notes

## Open questions about the spec
None.

## Rules that must always hold
1. A color never comes from two dye lots, unless the designer allows mixing for it. In a project, that's as the pattern had it when I started, whatever she does later. So a color that may not mix only grows within its lot, since I may have knitted from it, even if another lot could give the whole length.
2. Yarn held double needs exactly twice the length.
3. No length is assigned twice, and I'm never assigned more than I have. So I'm never offered meters that a project holds, my projects together never hold more of a dye lot than I have, and changing or finishing one never takes or frees another's meters, even if I send requests at the same moment.
4. Once I've measured a yarn's gauge, its label's gauge doesn't count. I'm never offered a yarn that's off the pattern's gauge, or an estimate for one that I've knitted to that gauge.
5. If my free yarn is enough for a size, held in a way that rule 4 allows and with any yarns that I chose on their colors, I'm told so. If it isn't, I'm told the fewest meters that I lack.
6. A yarn that I choose goes to that color, and choosing never gets around the rules on gauge, dye lots or strands.
7. A size is never shown as more trusted than any yarn assigned to it, and both match routes say the same of it.
8. Unless I set my own limit, a size is on my list exactly when I lack at most a tenth of the meters that it says I need.
9. A project holds exactly the meters that it shows, and a color's lots add up to its `needed_meters`. Giving it up frees exactly those, and finishing takes them once.
10. A weighing never lowers a lot that one of my projects holds, unless I say that it includes my projects.
11. A key of mine starts at most one project in a day.
12. A yarn is never added or renamed to look like another of mine, nor a lot added that looks like another of its yarn's.
13. Nobody else sees or changes my yarn or my projects, and only the designer changes patterns.
14. A token that's been replaced reaches nothing. Once I've replaced mine, a request that the old one began and hadn't finished sending does nothing, and if it's replaced twice at once, one of those is refused. Once the designer's is changed, nothing got with the old one reaches her stash.
15. Only `/healthz` ignores a query name or a body that I send.

## Other rules
- Numbers are exact, with up to two decimal places. A lot's length is its weight times the label's meters per gram, rounded down to a centimeter. A swatch's gauge, or an estimate, is rounded to the nearest hundredth before it's compared with the pattern's.
- One yarn never serves two colors of a size, even if she has enough of it or has two dye lots. Whether two different yarns contrast well is left to her.
- A match sets nothing aside. Each size of each pattern is matched against all of her free meters, and only a project holds any.
- Only two strands of the same yarn are held together. Three strands, or two different yarns, aren't offered.
- A gauge fits if it's within the pattern's tolerance, which is 1 stitch per 10 cm unless the designer changes it.
- Doubled yarn with no test square is taken to give 70% of the single strand's stitches, and is marked as an estimate. An estimate is enough for `can_make`.
- Mixing is allowed color by color, and only among one yarn's dye lots. Without it, both strands of a doubled yarn come from one lot.
- A color takes the lot with the fewest free meters that's enough, even if it may mix. If it has to mix, it takes the most free meters first. Ties go to the heavier lot, and then by name, which is the order that `/yarns` lists them in.
- If any swatch of a yarn fits the gauge, the yarn is only offered the way that such a swatch was knitted, even if that leaves her short. It's held single if swatches of both ways fit. If none fits, it's held single if an estimate or the label says that fits, and otherwise double. A report's list of yarns follows the same rule.
- A yarn with no swatch and no gauge on its label fits nothing.
- A swatch replaces an earlier one with the same strands and needles. Swatches on other needles all count, and the nearest to the pattern's gauge is shown.
- If a yarn was only measured single or only double, the other gauge is estimated from that, and not from the label.
- Among assignments that lack the same, those with more trusted gauges win, in the order that README.md lists the sources.
- A size's `gauge_source` is the least trusted among the yarns assigned to it. Colors with no yarn don't count, and it's `null` if no color has one.
- Missing meters are meters of yarn, so they count both strands. So does the tenth for a near miss, which is of the sum of the size's `needed_meters`. A color with no yarn counts at the designer's length.
- Only the assignment that lacks the fewest meters settles a size's verdict. So a size that lacks 15 m of 100 m held single is `too_short`, even if another yarn would lack 20 m of 200 m held double.
- Unless she chose its yarn, a color is given none if none is left for it, or if finding all of its length would be less than topping up a doubled scrap. Its whole length is then missing.
- A choice is checked against the whole pattern, even in starting a size that doesn't use its color. A bad or repeated color or a repeated yarn (400) is reported before a yarn that isn't hers (404), and that before one that's off the gauge (409).
- In a size that doesn't use a chosen yarn's color, that yarn can go to another color, unless `yarn_id` leaves it out. `/matches` takes no choices.
- If several query names aren't taken, the first is the `field`. A `{}` that stands for no body may have white space in or around it. A body that's over the size limit gets 413 on any route.
- A color's name may have a colon in it, since `use` is split at its first.
- Two starts are the same if they have the same `pattern_id`, `size` and choices, however the JSON is written. A key lasts 25 hours from the start that used it, even if she replaces her token, and then counts as new. An empty key is no key. A repeat that has waited 10 s for the first to end gets 503, and can be sent again.
- A project holds meters and not grams, so a change of label changes what's free and what finishing leaves. It still holds a lot or a yarn that's renamed, and shows the old name. A lot that a longer color adds has the name that it has then.
- A project from before lengths could be changed is the exception to rule 1, as it didn't record which colors may mix. It takes that from its pattern as it was at the upgrade, and a color that already had several lots may mix too. No other may, so if the pattern was gone by then, a color with one lot stays in it.
- A size gives a length for every color, and 0 for one that it doesn't use. It has to use at least one.
- Names that differ only in case or in spaces at the ends are the same pattern, yarn or dye lot. Turkish ı and İ are the exception, so KIRMIZI and Kırmızı are two names, which only look alike. A second pattern of one name, or yarn of one name and color, gets 409. A size's `meters` has to spell each color as `colors` does, and may be read back in another order.
- Looking alike only matters for yarns and dye lots, and never makes one name find another, so deleting `Mum’s` when she has `Mum's` gets 404. A yarn that already looks like another can't be respelled a third way that still does. An i with a separate dot above counts as İ.
- A leftover whose dye lot is unknown needs a made-up name of its own, and then counts as its own lot.
- Yarns are numbered from one counter, and so are projects and knitters, so a new id shows how many everyone has added. That isn't private. It doesn't show whose they are, or what.
- Nobody can reissue a knitter's token, not even the designer. So she loses her stash if she loses the token, if the reply to `POST /me/token` never reaches her, or if a thief replaces it first.
- A pattern has at most 24 colors and 20 sizes. A knitter has at most 500 yarns, each with 20 lots and 20 swatches, and 100 projects at once. A name has 100 characters, and one address can sign up 30 times an hour. A URL can be 48 KiB, which is room for a choice for every color.
