// Carries what's proved of needs and candidates over to the design and the stash.
part of matching

spec fn stands_for(candidate: Candidate, yarn: Yarn, design: Design) -> Bool {
  candidate.choice.id == yarn.id
    and candidate.choice.name == yarn.label.name
    and candidate.choice.color == yarn.label.color
    and suits(yarn, candidate.choice.fabric, design)
    and candidate.supply.lots.size == yarn.lots.size
    and every at, lot in yarn.lots {
      candidate.supply.lots[at].name == lot.dye_lot
        and candidate.supply.lots[at].meters == yarn.label.length_of(lot.grams)
    }
}

spec fn come_from(candidates: [Candidate], design: Design, stash: [Yarn]) -> Bool {
  every candidate in candidates {
    any yarn in stash { stands_for(candidate, yarn, design) }
  }
}

spec fn asks_for(need: Need, color: Color, size: PatternSize) -> Bool {
  need.color == color.name
    and need.meters.units == entered_length(size, color)
    and need.allows_mixing == color.allows_mixing
}

spec fn are_needs_of(needs: [Need], design: Design, size: PatternSize) -> Bool {
  needs.size == used_colors(design, size).size
    and every at, color in used_colors(design, size) { asks_for(needs[at], color, size) }
}

proof fn sound_allotments_fill(
  allotments: [Allotment],
  needs: [Need],
  candidates: [Candidate],
  size: PatternSize,
  design: Design,
  stash: [Yarn],
) {
  require are_needs_of(needs, design, size), come_from(candidates, design, stash)
  require allotments.size == needs.size
  require every at, allotment in allotments {
    allocation.is_sound(allotment, needs[at], candidates)
  }

  claim fills(allotments, size, design, stash)
}
