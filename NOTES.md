# Notes

## Open questions about the spec
- **May one yarn serve two colors of a pattern?** We say no, since the colors wouldn't show, even if the knitter has enough of it or has two dye lots. So a hat that's entered as 30 m of ribbing and 100 m of body is 30 m short for someone with 1,000 m of one yarn. The alternative is to let the designer say which sections may share a yarn. Whether two different yarns contrast well is left to her.
- **Does "no length is assigned twice" reach across patterns?** We take it to be about one garment. Each size of each pattern is matched against the whole stash, as an alternative to the others, and nothing is reserved. A knitter weighs her yarn again once she has used some.
- **Which strands may be held together?** Two of the same yarn. Three strands, or two different yarns, aren't offered.
- **What's the gauge of doubled yarn that has no test square?** Labels don't say. We use the rule of thumb of 70% of the single strand's stitches, and mark it as an estimate.
- **Should an estimate be enough for `can_make`?** We say yes, and only a pattern's own report marks it. The alternative is to mark estimates in `/matches`.
- **How near is a near miss, and how close must a gauge be?** Within 10% of the size's length, and within 1 stitch per 10 cm. The knitter can change the first, and the designer the second.
- **Is it private how many yarns have been recorded in all?** We say no. Yarns are numbered from one counter, and so are knitters, so a new id shows how many everyone has added. It doesn't show whose they are, or what. Hiding the count would take other ids.
- **Should a knitter be able to get back in without her token?** We say no, even through the designer. So she loses her stash if the reply to `POST /me/token` never reaches her, or if a thief replaces her token first. The alternatives are a way for the designer to reissue one, or keeping the old token until the new one is first used.

## Rules that must always hold
1. A color never comes from two dye lots, unless the designer allows mixing for it.
2. Yarn held double needs exactly twice the length.
3. No length is assigned twice, and I'm never assigned more than I have.
4. Once I've measured a yarn's gauge, its label's gauge doesn't count. I'm never offered a yarn that's off the pattern's gauge.
5. If my yarn is enough for a size, held in a way that rules 4 and 8 allow, I'm told so. If it isn't, I'm told the fewest meters that I lack.
6. Nobody else sees or changes my yarn, and only the designer changes patterns.
7. Once I've replaced my token, a request that the old one began and hadn't finished sending does nothing. If it's replaced twice at once, one of those is refused.
8. If I've knitted a yarn to the pattern's gauge, I'm never offered an estimate for that yarn.

## Other rules
- Numbers are exact, with up to two decimal places. A lot's length is its weight times the label's meters per gram, rounded down to a centimeter. A swatch's gauge, or an estimate, is rounded to the nearest hundredth before it's compared with the pattern's.
- Mixing is allowed color by color, and only among one yarn's dye lots. Without it, both strands of a doubled yarn come from one lot.
- A color takes the shortest lot that's enough, even if it may mix. If it has to mix, it takes the heaviest first.
- If any swatch of a yarn fits the gauge, the yarn is only offered the way that such a swatch was knitted, even if that leaves her short. It's held single if swatches of both ways fit. If none fits, it's held single if an estimate or the label says that fits, and otherwise double. A report's list of yarns follows the same rule.
- A yarn with no swatch and no gauge on its label fits nothing.
- A swatch replaces an earlier one with the same strands and needles. Swatches on other needles all count, and the nearest to the pattern's gauge is shown.
- If a yarn was only measured single or only double, the other gauge is estimated from that, and not from the label.
- Among assignments that lack the same, those with more trusted gauges win, in the order that README.md lists the sources.
- Missing meters are meters of yarn, so they count both strands. The 10% for a near miss is of the length that the designer entered.
- A color is given no yarn if none is left for it, or if finding all of its length would be less than topping up a doubled scrap. Its whole length is then missing.
- A size gives a length for every color, and 0 for one that it doesn't use. It has to use at least one.
- Names that differ only in case or in spaces at the ends are the same pattern, yarn or dye lot. Turkish ı and İ are the exception, so KIRMIZI and Kırmızı are two names. A second pattern of one name, or yarn of one name and color, gets 409. A size's `meters` has to spell each color as `colors` does, and may be read back in another order.
- A leftover whose dye lot is unknown needs a made-up name of its own, and then counts as its own lot.
- The designer can keep yarn too. Her token only changes by its setting, and `POST /me/token` gives her one that's just for her yarn. That one outlasts a change of the setting, so after a leak she has to replace both.
- A pattern has at most 24 colors and 20 sizes. A knitter has at most 500 yarns, each with 20 lots and 20 swatches. A name has 100 characters, and one address can sign up 30 times an hour.
