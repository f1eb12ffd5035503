# Notes

## Open questions about the spec
- **May one yarn serve two colors of a pattern?** We say no, since the colors wouldn't show, even if the knitter has enough of it or has two dye lots. Whether two different yarns contrast well is left to her.
- **Does "no length is assigned twice" reach across patterns?** We take it to be about one garment. Each size of each pattern is matched against the whole stash, as an alternative to the others, and nothing is reserved. A knitter weighs her yarn again once she has used some.
- **Which strands may be held together?** Two of the same yarn. Three strands, or two different yarns, aren't offered.
- **What's the gauge of doubled yarn that has no test square?** Labels don't say. We use the rule of thumb of 70% of the single strand's stitches, and mark it as an estimate.
- **How near is a near miss, and how close must a gauge be?** Within 10% of the size's length, and within 1 stitch per 10 cm. The knitter can change the first, and the designer the second.

## Rules that must always hold
1. A color never comes from two dye lots, unless the designer allows mixing for it.
2. Yarn held double needs exactly twice the length.
3. No length is assigned twice, and I'm never assigned more than I have.
4. Once I've measured a yarn's gauge, its label's gauge doesn't count. I'm never offered a yarn that's off the pattern's gauge.
5. If my yarn is enough for a size, I'm told so. If it isn't, I'm told the fewest meters that I lack.
6. Nobody else sees or changes my yarn, and only the designer changes patterns.
