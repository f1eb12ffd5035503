// Matches a knitter's stash to each size of a pattern. The terms that the claims use are in
// matching_rules.stet, and the lemmas in proofs/matching.stet.
part matching_rules, proofs/matching

import json { Json }
import ./allocation { Allotment, Candidate, Need, Offer }
import ./design { Color, Design, PatternSize }
import ./fabric { Fabric, Source, Target, knits_to, may_offer, off_by }
import ./measures { Amount, Length }
import ./names { Name }
import ./supply { Portion, Supply }
import ./yarn { Swatch, Yarn, are_distinct }

pub type Verdict = can_make | near_miss | too_short

// `gauge_source` is the least trusted among the colors' yarns, or none if no color has a yarn.
pub data SizeMatch {
  name: Name,
  verdict: Verdict,
  short_meters: Amount,
  gauge_source: Source?,
  colors: List<Allotment>,
}

pub SizeMatch is Json { writes_null = true }

// Whether a yarn suits a pattern's gauge, and how near it comes.
pub data GaugeCheck { id: Int, name: Name, color: Name, fits: Bool, fabric: Fabric? }
pub GaugeCheck is Json { writes_null = true }

// Which yarns go where. `chosen` has a yarn's id for each color that she chose one for. The other
// colors share the yarns in `only`, or the whole stash if that's empty.
pub data Selection { chosen: Map<Text, Int> = Map(), only: List<Int> = [] }

fn Selection.shares(self, yarn_id: Int) -> Bool { @only.is_empty() or @only.has(yarn_id) }

// ## A whole pattern

// The sizes are alternatives, so each may use the whole stash. The chosen yarns have to be
// different ones from the stash, which fit the gauge.
pub fn match_sizes(
  design: Design,
  stash: [Yarn],
  within: Length?,
  selection: Selection = Selection {},
) -> List<SizeMatch> {
  // ### What each color is given
  // Every color of every size is in the answer, with a yarn and lots that the rules allow. `fills`
  // has the rules on strands, on mixing dye lots, on gauge and on how much a lot can give.
  claim result.size == design.sizes.size
  claim every at, size in design.sizes {
    result[at].name == size.name and fills(result[at].colors, size, design, stash)
  }

  // No yarn is assigned to two colors.
  claim if are_distinct(stash) {
    every size in result { allocation.shares_no_yarn(size.colors) }
  }

  // She's never offered meters that a project holds.
  claim every size in result { leaves_held_meters(size.colors, stash) }

  // ### Her choices
  // A yarn that she chose goes to that color, and the others only get yarns that she asked about.
  claim every size in result { are_as_selected(size.colors, selection) }

  // ### What she lacks
  // She's told the fewest meters that she lacks, so if her yarn is enough, she's told so. A choice
  // is by id, so it only means one yarn if the ids differ.
  claim every at, size in design.sizes {
    if selection.chosen.is_empty() or are_distinct(stash) {
      none_lacks_less(result[at].short_meters, size, design, stash, selection)
    }
  }

  // She can make a size exactly if nothing is lacking.
  claim every size in result {
    size.short_meters == size.colors.sum(color => color.short_meters)
      and (size.verdict == :can_make) == (size.short_meters == 0)
      and (size.verdict == :can_make) == every color in size.colors {
        color.lots.sum(portion => portion.meters) == color.needed_meters
      }
  }

  // A miss is near unless it's past her limit, or a tenth of what's needed if she gave none.
  claim every size in result { (size.verdict == :too_short) == is_far(size, within) }

  // Unless she set a limit, she misses no size for which she's given nine tenths of the yarn, and
  // is shown none for which she's given less.
  claim every size in result {
    if within is none {
      (size.verdict != :too_short) == gives_nine_tenths(size.colors)
    }
  }

  // ### Gauges
  // She's never offered an estimate for a yarn that she has knitted to the pattern's gauge.
  claim every size in result { overlooks_no_swatch(size.colors, design, stash) }

  // A size rests on its least trusted yarn, and never says `measured` of one she hasn't knitted.
  claim every size in result { is_least_trusted(size.gauge_source, size.colors) }
  claim every size in result {
    if size.gauge_source == :measured { are_all_swatched(size.colors, design, stash) }
  }

  candidates = stash.filter_map(yarn => {
    if selection.shares(yarn.id) { candidate_with_free_meters(design, yarn) } else { none }
  })

  prove if are_distinct(stash) { allocation.are_different(candidates) }

  // Each candidate is a yarn held in a way that may be offered.
  prove come_from(candidates, design, stash, selection)

  // No yarn that the colors may share is left out, and nor is a better way of holding it.
  prove miss_nothing(candidates, [], design, stash, selection)

  design.sizes.map(size => {
    needs = needs_of(design, size, stash, selection)
    found = match_size(size.name, needs, candidates, within)
    spec others = unchosen(candidates, needs)
    proof unchosen_miss_nothing(candidates, needs, design, stash, selection)
    proof sound_allotments_fill(found.colors, needs, others, size, design, stash, selection)
    proof fills_leave_held_meters(found.colors, size, design, stash)
    proof fills_follow_swatches(found.colors, found.gauge_source, size, design, stash)
    prove if selection.chosen.is_empty() or are_distinct(stash) {
      none_lacks_less(found.short_meters, size, design, stash, selection)
    } by {
      best_assignment_is_best_use(found.short_meters, needs, others, size, design, stash, selection)
    }

    found
  })
}

// ## One yarn

fn target_of(design: Design) -> Target {
  Target { gauge: design.gauge, tolerance: design.gauge_tolerance }
}

pub fn check_gauge(design: Design, yarn: Yarn) -> GaugeCheck {
  claim result.id == yarn.id and result.name == yarn.label.name and result.color == yarn.label.color

  // The gauge that's shown is this yarn's, and it's said to fit exactly if some way of knitting it
  // does.
  claim (result.fabric is none) == (yarn.swatches.is_empty() and yarn.label.label_gauge is none)
  claim if result.fabric is some(shown) { knits_to(yarn, shown) }
  claim result.fits == (result.fabric is some(shown) and suits(yarn, shown, design))
  claim every way: Fabric {
    if knits_to(yarn, way) and off_by(way, design.gauge) <= design.gauge_tolerance.units {
      result.fits
    }
  }

  target = target_of(design)
  nearest = fabric.nearest(yarn, target)
  fits = nearest is some(found) and target.accepts(found.gauge)
  GaugeCheck { id: yarn.id, name: yarn.label.name, color: yarn.label.color, fits, fabric: nearest }
}

// Returns none if the yarn is off the pattern's gauge. It may be used up.
fn candidate_on_gauge(design: Design, yarn: Yarn) -> Candidate? {
  claim if result is some(candidate) {
    is_best_of(candidate, yarn, design) and candidate.supply == Supply.of(yarn)
  }

  checked = check_gauge(design, yarn)
  if not checked.fits { return none }

  offer = Offer {
    id: yarn.id,
    name: checked.name,
    color: checked.color,
    fabric: try checked.fabric,
  }

  Candidate { offer, supply: Supply.of(yarn) }
}

// Returns none if the yarn is off the pattern's gauge, or is used up.
fn candidate_with_free_meters(design: Design, yarn: Yarn) -> Candidate? {
  claim if result is some(candidate) {
    candidate.offer.id == yarn.id
      and candidate.supply == Supply.of(yarn)
      and fabric.nearest(yarn, target_of(design)) == candidate.offer.fabric
      and (candidate.offer.fabric.gauge - design.gauge).abs() <= design.gauge_tolerance
  }

  claim if fabric.nearest(yarn, target_of(design)) is some(found)
      and (found.gauge - design.gauge).abs() <= design.gauge_tolerance {
    result is not none or Supply.of(yarn).total == 0
  }

  claim if result is some(candidate) {
    is_best_of(candidate, yarn, design)
  } else {
    is_useless(yarn, design)
  }

  candidate = try candidate_on_gauge(design, yarn)
  if candidate.supply.total == 0 { return none }
  candidate
}

// A yarn that she chose goes to its color even if it's used up.
fn chosen_candidate(design: Design, stash: [Yarn], yarn_id: Int) -> Candidate {
  claim is_candidate_of(result, yarn_id, design, stash)
  claim any yarn in stash {
    yarn.id == result.offer.id and result.supply == Supply.of(yarn)
  }

  own = stash.first_where(yarn => yarn.id == yarn_id) else panic("a chosen yarn is in the stash")
  candidate_on_gauge(design, own) else panic("a chosen yarn that's off the gauge has been refused")
}

// ## One size

// Leaves out the colors that this size doesn't use.
fn needs_of(design: Design, size: PatternSize, stash: [Yarn], selection: Selection) -> List<Need> {
  // `are_needs_of` would let a color with no length pass for one that isn't used.
  claim every color in design.colors { size.meters.has(color.name) }
  claim are_needs_of(result, design, size)
  claim carry_choices(result, design, stash, selection)
  claim every need in result {
    if need.chosen is some(chosen) {
      any yarn in stash {
        yarn.id == chosen.offer.id and chosen.supply == Supply.of(yarn)
      }
    }
  }

  design.colors.filter_map(color => {
    meters = size.meters.get(color.name) else panic("a design with a flaw is never saved")
    if meters == 0 { return none }
    chosen = selection.chosen.get(color.name).map(id => chosen_candidate(design, stash, id))
    Need { color: color.name, meters, allows_mixing: color.allows_mixing, chosen }
  })
}

// A miss is near if it's by at most `within`, or if that's none, a tenth of what's needed.
fn verdict_for(short: Amount, needed: Amount, within: Length?) -> Verdict {
  if short == 0 { return :can_make }

  is_near = if within is some(most) { short <= most } else { short * 10 <= needed }
  if is_near { :near_miss } else { :too_short }
}

fn least_trusted(colors: [Allotment]) -> Source? {
  claim is_least_trusted(result, colors)

  colors.filter_map(color => color.yarn?.fabric.gauge_source).max_by(source => Int(source))
}

// Leaves the yarns that were chosen for this size's colors out of what the others share.
fn allocate_around_choices(needs: [Need], candidates: [Candidate]) -> List<Allotment> {
  claim result == allocation.allocate(needs, unchosen(candidates, needs))

  // Copying the candidates for each size would slow down a page of matches, which has no choices.
  if needs.all(need => need.chosen is none) { return allocation.allocate(needs, candidates) }

  others = candidates.filter(candidate => not allocation.is_chosen(candidate.offer.id, needs))
  allocation.allocate(needs, others)
}

fn match_size(name: Name, needs: [Need], candidates: [Candidate], within: Length?) -> SizeMatch {
  claim result.colors == allocation.allocate(needs, unchosen(candidates, needs))
  claim if allocation.are_different(candidates) { allocation.shares_no_yarn(result.colors) }
  claim result.short_meters == result.colors.sum(color => color.short_meters)
  claim is_least_trusted(result.gauge_source, result.colors)

  // Nobody is told that she can make something and then runs out.
  claim (result.verdict == :can_make)
    == result.colors.all(color => color.lots.sum(portion => portion.meters) == color.needed_meters)

  claim no_assignment_lacks_less(result.short_meters, needs, unchosen(candidates, needs))
  claim result.name == name and (result.verdict == :can_make) == (result.short_meters == 0)
  claim (result.verdict == :too_short) == is_far(result, within)
  claim if within is none {
    (result.verdict != :too_short) == gives_nine_tenths(result.colors)
  }

  colors = allocate_around_choices(needs, candidates)
  short_meters = colors.sum(color => color.short_meters)
  proof given_and_short_add_up(colors)
  verdict = verdict_for(short_meters, colors.sum(color => color.needed_meters), within)
  SizeMatch { name, verdict, short_meters, gauge_source: least_trusted(colors), colors }
}
