// Carries what's proved of needs and candidates over to the design and the stash.
part of matching

import ../assignment

spec fn stands_for(candidate: Candidate, yarn: Yarn, design: Design) -> Bool {
  candidate.offer.id == yarn.id
    and candidate.offer.name == yarn.label.name
    and candidate.offer.color == yarn.label.color
    and suits(yarn, candidate.offer.fabric, design)
    and candidate.supply.lots.size == yarn.lots.size
    and every at, lot in yarn.lots {
      candidate.supply.lots[at].name == lot.dye_lot
        and candidate.supply.lots[at].meters == yarn.label.free_length(lot)
    }
}

spec fn is_shared(yarn_id: Int, selection: Selection) -> Bool {
  selection.only.is_empty() or selection.only.has(yarn_id)
}

spec fn come_from(
  candidates: [Candidate],
  design: Design,
  stash: [Yarn],
  selection: Selection,
) -> Bool {
  every candidate in candidates {
    is_shared(candidate.offer.id, selection)
      and any yarn in stash { stands_for(candidate, yarn, design) }
  }
}

spec fn unchosen(candidates: [Candidate], needs: [Need]) -> [Candidate] {
  candidates.filter(candidate => not allocation.is_taken(candidate.offer.id, needs))
}

spec fn is_candidate_of(candidate: Candidate, yarn_id: Int, design: Design, stash: [Yarn]) -> Bool {
  candidate.offer.id == yarn_id and any yarn in stash { is_best_of(candidate, yarn, design) }
}

spec fn carries_choice(need: Need, design: Design, stash: [Yarn], selection: Selection) -> Bool {
  id = selection.chosen.get(need.color) else return need.chosen is none
  need.chosen is some(chosen) and is_candidate_of(chosen, id, design, stash)
}

spec fn carry_choices(needs: [Need], design: Design, stash: [Yarn], selection: Selection) -> Bool {
  every need in needs { carries_choice(need, design, stash, selection) }
}

spec fn asks_for(need: Need, color: Color, size: PatternSize) -> Bool {
  need.color == color.name
    and need.meters.units == entered_length(size, color)
    and need.allows_mixing == color.allows_mixing
}

spec fn are_needs_of(needs: [Need], design: Design, size: PatternSize) -> Bool {
  needs.size == used_colors(design, size).size
    and every at, color in used_colors(design, size) { asks_for(needs[at], color, size) }
}

proof fn sound_allotments_fill(
  allotments: [Allotment],
  needs: [Need],
  candidates: [Candidate],
  size: PatternSize,
  design: Design,
  stash: [Yarn],
  selection: Selection,
) {
  require are_needs_of(needs, design, size), come_from(candidates, design, stash, selection)
  require carry_choices(needs, design, stash, selection)
  require allotments.size == needs.size
  require every at, allotment in allotments {
    allocation.is_sound(allotment, needs[at], candidates)
  }

  claim fills(allotments, size, design, stash)
  claim are_as_selected(allotments, selection)
}

proof fn fills_leave_held_meters(
  allotments: [Allotment],
  size: PatternSize,
  design: Design,
  stash: [Yarn],
) {
  require fills(allotments, size, design, stash)
  claim leaves_held_meters(allotments, stash)
}

proof fn fills_follow_swatches(
  allotments: [Allotment],
  shown: Source?,
  size: PatternSize,
  design: Design,
  stash: [Yarn],
) {
  require fills(allotments, size, design, stash), is_least_trusted(shown, allotments)
  claim overlooks_no_swatch(allotments, design, stash)
  claim if shown == :measured { are_all_swatched(allotments, design, stash) }
}

proof fn given_and_short_add_up(allotments: [Allotment]) {
  require every allotment in allotments {
    allotment.lots.sum(portion => portion.meters) + allotment.short_meters
      == allotment.needed_meters
  }

  claim allotments.sum(allotment => allotment.lots.sum(portion => portion.meters).units)
      + allotments.sum(allotment => allotment.short_meters.units)
    == allotments.sum(allotment => allotment.needed_meters.units)

  if not allotments.is_empty() { given_and_short_add_up(allotments[..allotments.size - 1]) }
}

// ## Why no use of the stash lacks less
// Each allowed allotment lacks at least what its yarn's candidate would, or else the color's whole
// length. So any use of the stash is matched by an assignment, and `allocate` beats all of those.

spec fn is_used_up(yarn: Yarn) -> Bool {
  every lot in yarn.lots { yarn.label.free_length(lot) == 0 }
}

spec fn is_best_of(candidate: Candidate, yarn: Yarn, design: Design) -> Bool {
  stands_for(candidate, yarn, design) and every way: Fabric {
    if suits(yarn, way, design) { candidate.offer.fabric.strands <= way.strands }
  }
}

spec fn is_useless(yarn: Yarn, design: Design) -> Bool {
  is_used_up(yarn) or every way: Fabric { not suits(yarn, way, design) }
}

// Whether there's a candidate for each yarn that the colors may share, once `needs` have their
// chosen ones.
spec fn miss_nothing(
  candidates: [Candidate],
  needs: [Need],
  design: Design,
  stash: [Yarn],
  selection: Selection,
) -> Bool {
  every yarn in stash {
    not is_shared(yarn.id, selection)
      or allocation.is_taken(yarn.id, needs)
      or is_useless(yarn, design)
      or any candidate in candidates { is_best_of(candidate, yarn, design) }
  }
}

proof fn unchosen_miss_nothing(
  candidates: [Candidate],
  needs: [Need],
  design: Design,
  stash: [Yarn],
  selection: Selection,
) {
  require come_from(candidates, design, stash, selection)
  require miss_nothing(candidates, [], design, stash, selection)
  claim come_from(unchosen(candidates, needs), design, stash, selection)
  claim miss_nothing(unchosen(candidates, needs), needs, design, stash, selection)
}

spec fn does_as_well(candidate: Candidate, allotment: Allotment, need: Need) -> Bool {
  allotment.yarn?.id == candidate.offer.id
    and allocation.lacking_in(need, candidate) <= allotment.short_meters.units
}

spec fn is_matched(allotment: Allotment, need: Need, candidates: [Candidate]) -> Bool {
  if need.chosen is some(chosen) { return does_as_well(chosen, allotment, need) }
  need.meters <= allotment.short_meters
    or any candidate in candidates { does_as_well(candidate, allotment, need) }
}

proof fn portions_are_within(lots: [supply.DyeLot], portions: [Portion]) {
  require every portion in portions {
    portion.at < lots.size and portion.meters <= lots[portion.at].meters
  }

  require every b in 0..portions.size {
    every a in 0..b { portions[a].at < portions[b].at }
  }

  claim portions.sum(portion => portion.meters) <= lots.sum(lot => lot.meters)

  if portions.last() is some(last) {
    portions_are_within(lots[..last.at], portions[..portions.size - 1])
  }
}

proof fn best_does_as_well(
  candidate: Candidate,
  yarn: Yarn,
  allotment: Allotment,
  need: Need,
  design: Design,
) {
  require is_best_of(candidate, yarn, design), has_portions(yarn, allotment.lots)
  require need.allows_mixing or allotment.lots.size <= 1
  require allotment.yarn is some(offer)
    and offer.id == yarn.id
    and suits(yarn, offer.fabric, design)
    and allotment.lots.sum(portion => portion.meters).units + allotment.short_meters.units
      == need.meters.units * offer.fabric.strands
  claim does_as_well(candidate, allotment, need)

  portions_are_within(candidate.supply.lots, allotment.lots)
}

proof fn allowed_is_matched(
  allotment: Allotment,
  need: Need,
  needs: [Need],
  candidates: [Candidate],
  color: Color,
  size: PatternSize,
  design: Design,
  stash: [Yarn],
  selection: Selection,
) {
  require is_allowed(allotment, color, size, design, stash), asks_for(need, color, size)
  require miss_nothing(candidates, needs, design, stash, selection)
  require is_as_selected(allotment, selection), carries_choice(need, design, stash, selection)
  require selection.chosen.is_empty() or are_distinct(stash)
  require if need.chosen is none and allotment.yarn is some(offer) {
    not allocation.is_taken(offer.id, needs)
  }

  claim is_matched(allotment, need, candidates)

  if allotment.yarn is some(offer) {
    if stash.first_where(
      yarn => yarn.id == offer.id
        and suits(yarn, offer.fabric, design)
        and has_portions(yarn, allotment.lots)
    ) is some(yarn) {
      if need.chosen is some(chosen) {
        best_does_as_well(chosen, yarn, allotment, need, design)
      } else if candidates.first_where(candidate => is_best_of(candidate, yarn, design))
          is some(candidate) {
        // The yarn is one that the colors share, so it has a candidate unless it's used up.
        best_does_as_well(candidate, yarn, allotment, need, design)
      } else {
        prove is_used_up(yarn)
        prove every portion in allotment.lots { portion.meters == 0 }
      }
    }
  }
}

// An assignment for the first `count` colors that lacks no more than these allotments do.
spec fn picks_for(
  allotments: [Allotment],
  needs: [Need],
  candidates: [Candidate],
  count: Int,
) -> List<Int> {
  range_list(0, count).map(at => pick_for(allotments, needs, candidates, at))
}

spec fn pick_for(allotments: [Allotment], needs: [Need], candidates: [Candidate], at: Int) -> Int {
  allotment = allotments.get(at) else return 0
  need = needs.get(at) else return 0
  candidates.find_where(candidate => does_as_well(candidate, allotment, need))
    else candidates.size + at
}

proof fn lacking_adds_up(
  allotments: [Allotment],
  needs: [Need],
  candidates: [Candidate],
  picks: [Size],
  count: Int,
) {
  require 0 <= count <= needs.size, allotments.size == needs.size, picks.size == needs.size
  require every at, need in needs {
    allocation.lacking(need, candidates, picks[at]) <= allotments[at].short_meters.units
  }

  claim allocation.all_lacking(needs, candidates, picks, count)
    <= allotments[..count].sum(allotment => allotment.short_meters.units)

  if count > 0 {
    lacking_adds_up(allotments, needs, candidates, picks, count - 1)
  }
}

spec fn no_assignment_lacks_less(least: Amount, needs: [Need], candidates: [Candidate]) -> Bool {
  every picks: List<Size> {
    if assignment.is_assignment(picks, needs.size, candidates.size + needs.size) {
      least.units <= allocation.all_lacking(needs, candidates, picks, needs.size)
    }
  }
}

proof fn use_lacks_no_less(
  least: Amount,
  other: [Allotment],
  needs: [Need],
  candidates: [Candidate],
  size: PatternSize,
  design: Design,
  stash: [Yarn],
  selection: Selection,
) {
  require needs.size <= 1 << 48, candidates.size <= 1 << 48
  require are_needs_of(needs, design, size),
    miss_nothing(candidates, needs, design, stash, selection)
  require carry_choices(needs, design, stash, selection)
  require selection.chosen.is_empty() or are_distinct(stash)
  require fills(other, size, design, stash),
    are_as_selected(other, selection),
    allocation.shares_no_yarn(other)
  require no_assignment_lacks_less(least, needs, candidates)
  claim least.units <= other.sum(allotment => allotment.short_meters.units)

  // A chosen yarn is on its own color, so no other has it.
  prove every at, need in needs {
    if need.chosen is some(chosen) { other[at].yarn?.id == chosen.offer.id }
  }

  prove every at, need in needs { is_matched(other[at], need, candidates) } by {
    allowed_is_matched(
      other[at],
      need,
      needs,
      candidates,
      used_colors(design, size)[at],
      size,
      design,
      stash,
      selection,
    )
  }

  picks = picks_for(other, needs, candidates, needs.size)
  prove assignment.is_assignment(picks, needs.size, candidates.size + needs.size)
  lacking_adds_up(other, needs, candidates, picks, needs.size)
}

proof fn best_assignment_is_best_use(
  least: Amount,
  needs: [Need],
  candidates: [Candidate],
  size: PatternSize,
  design: Design,
  stash: [Yarn],
  selection: Selection,
) {
  require needs.size <= 1 << 48, candidates.size <= 1 << 48
  require are_needs_of(needs, design, size),
    miss_nothing(candidates, needs, design, stash, selection)
  require carry_choices(needs, design, stash, selection)
  require no_assignment_lacks_less(least, needs, candidates)
  require selection.chosen.is_empty() or are_distinct(stash)
  claim none_lacks_less(least, size, design, stash, selection)

  prove every other: List<Allotment> {
    if fills(other, size, design, stash)
        and are_as_selected(other, selection)
        and allocation.shares_no_yarn(other) {
      least.units <= other.sum(allotment => allotment.short_meters.units)
    }
  } by {
    if fills(other, size, design, stash)
        and are_as_selected(other, selection)
        and allocation.shares_no_yarn(other) {
      use_lacks_no_less(least, other, needs, candidates, size, design, stash, selection)
    }
  }
}
