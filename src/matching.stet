// Matches a knitter's stash to each size of a pattern.
part proofs/matching

import json { Json }
import ./allocation { Allotment, Candidate, Choice, Need }
import ./design { Color, Design, PatternSize }
import ./fabric { Fabric, Source, Target, knits_to, may_offer, off_by }
import ./measures { Amount, Length }
import ./names { Name }
import ./supply { Portion, Supply }
import ./yarn { Swatch, Yarn, are_distinct }

pub type Verdict = can_make | near_miss | too_short

// `gauge_source` is the least trusted among the colors' yarns, or none if no color has a yarn.
pub data SizeMatch {
  name: Name,
  verdict: Verdict,
  short_meters: Amount,
  gauge_source: Source?,
  colors: List<Allotment>,
}

pub SizeMatch is Json { writes_null = true }

// Whether a yarn suits a pattern's gauge, and how near it comes.
pub data GaugeCheck { id: Int, name: Name, color: Name, fits: Bool, fabric: Fabric? }
pub GaugeCheck is Json { writes_null = true }

// Which yarns go where. `chosen` has a yarn's id for each color that she chose one for. The other
// colors share the yarns in `only`, or the whole stash if that's empty.
pub data Selection { chosen: Map<Text, Int> = Map(), only: List<Int> = [] }

fn Selection.shares(self, yarn_id: Int) -> Bool { @only.is_empty() or @only.has(yarn_id) }

// ## The rules, for proofs
// These are about the design and the stash as they were entered. Lengths are in centimeters.

// Whether the yarn may be offered this way, at the designer's gauge and tolerance.
pub spec fn suits(yarn: Yarn, way: Fabric, design: Design) -> Bool {
  may_offer(yarn, way, Target { gauge: design.gauge, tolerance: design.gauge_tolerance })
}

pub spec fn entered_length(size: PatternSize, color: Color) -> Int {
  size.meters.get(color.name)?.units else 0
}

pub spec fn used_colors(design: Design, size: PatternSize) -> [Color] {
  design.colors.filter(color => entered_length(size, color) > 0)
}

// Whether a miss is past the knitter's own limit, or if she gave none, a tenth of what the size is
// said to need.
pub spec fn is_far(size: SizeMatch, within: Length?) -> Bool {
  if within is some(most) { return size.short_meters > most }
  size.short_meters.units * 10 > size.colors.sum(color => color.needed_meters.units)
}

// The code goes by the order of Source's cases, so this spells the order out to check that too.
pub spec fn trust(source: Source) -> Int {
  match source {
    :measured => 4
    :estimated_from_swatch => 3
    :label => 2
    :estimated_from_label => 1
  }
}

// Whether `shown` is the source of an assigned yarn, and no assigned yarn's is less trusted.
pub spec fn is_least_trusted(shown: Source?, colors: [Allotment]) -> Bool {
  source = shown else return every color in colors { color.yarn is none }
  (any color in colors { color.yarn?.fabric.gauge_source == source }) and every color in colors {
    if color.yarn is some(choice) { trust(source) <= trust(choice.fabric.gauge_source) }
  }
}

// Whether each portion is within its dye lot, beside what her projects hold of that, and no lot
// gives two.
pub spec fn has_portions(yarn: Yarn, portions: [Portion]) -> Bool {
  (every portion in portions {
    portion.at < yarn.lots.size
      and portion.dye_lot == yarn.lots[portion.at].dye_lot
      and portion.meters + yarn.lots[portion.at].held
        <= yarn.label.length_of(yarn.lots[portion.at].grams)
  })
    and every b in 0..portions.size {
      every a in 0..b { portions[a].at < portions[b].at }
    }
}

// Whether the rules let this color be knitted so, with what's said to be short still to be found.
pub spec fn is_allowed(
  allotment: Allotment,
  color: Color,
  size: PatternSize,
  design: Design,
  stash: [Yarn],
) -> Bool {
  allotment.color == color.name
    and allotment.needed_meters.units
      == entered_length(size, color) * (allotment.yarn?.fabric.strands else 1)
    and allotment.lots.sum(portion => portion.meters) + allotment.short_meters
      == allotment.needed_meters
    and (color.allows_mixing or allotment.lots.size <= 1)
    and if allotment.yarn is some(choice) {
      any yarn in stash {
        yarn.id == choice.id
          and yarn.label.name == choice.name
          and yarn.label.color == choice.color
          and suits(yarn, choice.fabric, design)
          and has_portions(yarn, allotment.lots)
      }
    } else {
      allotment.lots.is_empty()
    }
}

// Whether there's an allotment for each color that the size uses, in order, and each is allowed.
pub spec fn fills(
  allotments: [Allotment],
  size: PatternSize,
  design: Design,
  stash: [Yarn],
) -> Bool {
  opaque
  allotments.size == used_colors(design, size).size
    and every at, color in used_colors(design, size) {
      is_allowed(allotments[at], color, size, design, stash)
    }
}

// Whether the color has the yarn that she chose for it, or if she chose none, no yarn that she left
// out.
pub spec fn is_as_selected(allotment: Allotment, selection: Selection) -> Bool {
  if selection.chosen.get(allotment.color) is some(id) { return allotment.yarn?.id == id }
  choice = allotment.yarn else return true
  selection.only.is_empty() or selection.only.has(choice.id)
}

pub spec fn are_as_selected(allotments: [Allotment], selection: Selection) -> Bool {
  opaque
  every allotment in allotments { is_as_selected(allotment, selection) }
}

// Whether every use of the stash that the rules and her selection allow lacks at least this much.
pub spec fn none_lacks_less(
  short: Amount,
  size: PatternSize,
  design: Design,
  stash: [Yarn],
  selection: Selection,
) -> Bool {
  opaque
  every other: List<Allotment> {
    if fills(other, size, design, stash)
        and are_as_selected(other, selection)
        and allocation.shares_no_yarn(other) {
      short.units <= other.sum(allotment => allotment.short_meters.units)
    }
  }
}

// Whether the lots come to at least nine tenths of what the colors need.
pub spec fn gives_nine_tenths(colors: [Allotment]) -> Bool {
  opaque
  10 * colors.sum(color => color.lots.sum(portion => portion.meters).units)
    >= 9 * colors.sum(color => color.needed_meters.units)
}

pub spec fn is_on_gauge(swatch: Swatch, design: Design) -> Bool {
  (swatch.gauge().units - design.gauge.units).abs() <= design.gauge_tolerance.units
}

// Whether each yarn that's offered unmeasured has no swatch at the pattern's gauge.
pub spec fn overlooks_no_swatch(colors: [Allotment], design: Design, stash: [Yarn]) -> Bool {
  opaque
  every color in colors {
    if color.yarn is some(choice) and choice.fabric.gauge_source != :measured {
      any yarn in stash {
        yarn.id == choice.id and every swatch in yarn.swatches { not is_on_gauge(swatch, design) }
      }
    }
  }
}

// Whether she has knitted each assigned yarn to the pattern's gauge, held as it's offered.
pub spec fn are_all_swatched(colors: [Allotment], design: Design, stash: [Yarn]) -> Bool {
  opaque
  every color in colors {
    if color.yarn is some(choice) {
      any yarn in stash {
        yarn.id == choice.id and any swatch in yarn.swatches {
          swatch.strands == choice.fabric.strands and is_on_gauge(swatch, design)
        }
      }
    }
  }
}

// Whether each lot that's drawn on would still have all that her projects hold of it.
pub spec fn leaves_held_meters(colors: [Allotment], stash: [Yarn]) -> Bool {
  opaque
  every color in colors {
    every portion in color.lots {
      any yarn in stash {
        color.yarn?.id == yarn.id and any lot in yarn.lots {
          lot.dye_lot == portion.dye_lot
            and (portion.meters.units + lot.held.units) * yarn.label.ball_grams.units
              <= lot.grams.units * yarn.label.ball_meters.units
        }
      }
    }
  }
}

// ## Matching

fn target_of(design: Design) -> Target {
  Target { gauge: design.gauge, tolerance: design.gauge_tolerance }
}

pub fn check_gauge(design: Design, yarn: Yarn) -> GaugeCheck {
  claim result.id == yarn.id and result.name == yarn.label.name and result.color == yarn.label.color

  // The gauge that's shown is this yarn's, and it's said to fit exactly if some way of knitting it
  // does.
  claim (result.fabric is none) == (yarn.swatches.is_empty() and yarn.label.label_gauge is none)
  claim if result.fabric is some(shown) { knits_to(yarn, shown) }
  claim result.fits == (result.fabric is some(shown) and suits(yarn, shown, design))
  claim every way: Fabric {
    if knits_to(yarn, way) and off_by(way, design.gauge) <= design.gauge_tolerance.units {
      result.fits
    }
  }

  target = target_of(design)
  nearest = fabric.nearest(yarn, target)
  fits = nearest is some(found) and target.accepts(found.gauge)
  GaugeCheck { id: yarn.id, name: yarn.label.name, color: yarn.label.color, fits, fabric: nearest }
}

// Returns none if the yarn is off the pattern's gauge.
fn fitting(design: Design, yarn: Yarn) -> Candidate? {
  claim if result is some(candidate) {
    is_best_of(candidate, yarn, design) and candidate.supply == Supply.of(yarn)
  }

  checked = check_gauge(design, yarn)
  if not checked.fits { return none }

  choice = Choice {
    id: yarn.id,
    name: checked.name,
    color: checked.color,
    fabric: try checked.fabric,
  }

  Candidate { choice, supply: Supply.of(yarn) }
}

// Returns none if the yarn is off the pattern's gauge, or is used up.
fn candidate_for(design: Design, yarn: Yarn) -> Candidate? {
  claim if result is some(candidate) {
    candidate.choice.id == yarn.id
      and candidate.supply == Supply.of(yarn)
      and fabric.nearest(yarn, target_of(design)) == candidate.choice.fabric
      and (candidate.choice.fabric.gauge - design.gauge).abs() <= design.gauge_tolerance
  }

  claim if fabric.nearest(yarn, target_of(design)) is some(found)
      and (found.gauge - design.gauge).abs() <= design.gauge_tolerance {
    result is not none or Supply.of(yarn).total == 0
  }

  claim if result is some(candidate) {
    is_best_of(candidate, yarn, design)
  } else {
    is_useless(yarn, design)
  }

  candidate = try fitting(design, yarn)
  if candidate.supply.total == 0 { return none }
  candidate
}

// A yarn that she chose goes to its color even if it's used up.
fn chosen_candidate(design: Design, stash: [Yarn], yarn_id: Int) -> Candidate {
  claim is_candidate_of(result, yarn_id, design, stash)
  claim any yarn in stash {
    yarn.id == result.choice.id and result.supply == Supply.of(yarn)
  }

  own = stash.first_where(yarn => yarn.id == yarn_id) else panic("a chosen yarn is in the stash")
  fitting(design, own) else panic("a chosen yarn that's off the gauge has been refused")
}

// Leaves out the colors that this size doesn't use.
fn needs_of(design: Design, size: PatternSize, stash: [Yarn], selection: Selection) -> List<Need> {
  claim every need in result {
    size.meters.get(need.color) == need.meters
      and design.colors.any(
        color => color.name == need.color and color.allows_mixing == need.allows_mixing
      )
  }

  claim every color in design.colors {
    size.meters.get(color.name) == 0 or result.any(need => need.color == color.name)
  }

  claim are_needs_of(result, design, size)
  claim carry_choices(result, design, stash, selection)
  claim every need in result {
    if need.chosen is some(chosen) {
      any yarn in stash {
        yarn.id == chosen.choice.id and chosen.supply == Supply.of(yarn)
      }
    }
  }

  design.colors.filter_map(color => {
    meters = size.meters.get(color.name) else panic("a design with a flaw is never saved")
    if meters == 0 { return none }
    chosen = selection.chosen.get(color.name).map(id => chosen_candidate(design, stash, id))
    Need { color: color.name, meters, allows_mixing: color.allows_mixing, chosen }
  })
}

// A miss is near if it's by at most `within`, or if that's none, a tenth of what's needed.
fn verdict_for(short: Amount, needed: Amount, within: Length?) -> Verdict {
  if short == 0 { return :can_make }

  is_near = if within is some(most) { short <= most } else { short * 10 <= needed }
  if is_near { :near_miss } else { :too_short }
}

fn least_trusted(colors: [Allotment]) -> Source? {
  claim is_least_trusted(result, colors)

  colors.filter_map(color => color.yarn?.fabric.gauge_source).max_by(source => Int(source))
}

// Leaves the yarns that were chosen for this size's colors out of what the others share.
fn allocate_around_choices(needs: [Need], candidates: [Candidate]) -> List<Allotment> {
  claim result == allocation.allocate(needs, unchosen(candidates, needs))

  // Copying the candidates for each size would slow down a page of matches, which has no choices.
  if needs.all(need => need.chosen is none) { return allocation.allocate(needs, candidates) }

  others = candidates.filter(candidate => not allocation.is_chosen(candidate.choice.id, needs))
  allocation.allocate(needs, others)
}

fn match_size(name: Name, needs: [Need], candidates: [Candidate], within: Length?) -> SizeMatch {
  claim result.colors == allocation.allocate(needs, unchosen(candidates, needs))
  claim if allocation.are_different(candidates) { allocation.shares_no_yarn(result.colors) }
  claim result.short_meters == result.colors.sum(color => color.short_meters)
  claim is_least_trusted(result.gauge_source, result.colors)

  // Nobody is told that she can make something and then runs out.
  claim (result.verdict == :can_make)
    == result.colors.all(color => color.lots.sum(portion => portion.meters) == color.needed_meters)

  claim no_assignment_lacks_less(result.short_meters, needs, unchosen(candidates, needs))
  claim result.name == name and (result.verdict == :can_make) == (result.short_meters == 0)
  claim (result.verdict == :too_short) == is_far(result, within)
  claim if within is none {
    (result.verdict != :too_short) == gives_nine_tenths(result.colors)
  }

  colors = allocate_around_choices(needs, candidates)
  short_meters = colors.sum(color => color.short_meters)
  proof given_and_short_add_up(colors)
  verdict = verdict_for(short_meters, colors.sum(color => color.needed_meters), within)
  SizeMatch { name, verdict, short_meters, gauge_source: least_trusted(colors), colors }
}

// The sizes are alternatives, so each may use the whole stash. The chosen yarns have to be
// different ones from the stash, which fit the gauge.
pub fn match_sizes(
  design: Design,
  stash: [Yarn],
  within: Length?,
  selection: Selection = Selection {},
) -> List<SizeMatch> {
  claim result.size == design.sizes.size

  // Every color of every size is in the answer, with a yarn and lots that the rules allow.
  claim every at, size in design.sizes {
    result[at].name == size.name and fills(result[at].colors, size, design, stash)
  }

  // A yarn that she chose goes to that color, and the others only get yarns that she asked about.
  claim every size in result { are_as_selected(size.colors, selection) }

  // She's told the fewest meters that she lacks, so if her yarn is enough, she's told so. A choice
  // is by id, so it only means one yarn if the ids differ.
  claim every at, size in design.sizes {
    if selection.chosen.is_empty() or are_distinct(stash) {
      none_lacks_less(result[at].short_meters, size, design, stash, selection)
    }
  }

  // She can make a size exactly if nothing is lacking.
  claim every size in result {
    size.short_meters == size.colors.sum(color => color.short_meters)
      and (size.verdict == :can_make) == (size.short_meters == 0)
      and (size.verdict == :can_make) == every color in size.colors {
        color.lots.sum(portion => portion.meters) == color.needed_meters
      }
  }

  claim every size in result { (size.verdict == :too_short) == is_far(size, within) }

  // Unless she set a limit, she misses no size for which she's given nine tenths of the yarn, and
  // is shown none for which she's given less.
  claim every size in result {
    if within is none {
      (size.verdict != :too_short) == gives_nine_tenths(size.colors)
    }
  }

  // Dye lots are only mixed where the designer allows it.
  claim every size in result {
    every color in size.colors {
      color.lots.size <= 1
        or design.colors.any(own => own.name == color.color and own.allows_mixing)
    }
  }

  // Each strand needs the designer's whole length.
  claim every at, size in result {
    every color in size.colors {
      design.sizes[at].meters.get(color.color) is some(meters)
        and color.needed_meters == meters * (color.yarn?.fabric.strands else 1)
    }
  }

  // No yarn is assigned to two colors.
  claim if are_distinct(stash) {
    every size in result { allocation.shares_no_yarn(size.colors) }
  }

  // What's assigned is at the pattern's gauge, and is in her stash.
  claim every size in result {
    every color in size.colors {
      if color.yarn is some(choice) {
        off_by(choice.fabric, design.gauge) <= design.gauge_tolerance.units
          and any yarn in stash { yarn.id == choice.id and Supply.of(yarn).covers(color.lots) }
      }
    }
  }

  // She's never offered meters that a project holds.
  claim every size in result { leaves_held_meters(size.colors, stash) }

  // She's never offered an estimate for a yarn that she has knitted to the pattern's gauge.
  claim every size in result { overlooks_no_swatch(size.colors, design, stash) }

  // A size rests on its least trusted yarn, and never says `measured` of one she hasn't knitted.
  claim every size in result { is_least_trusted(size.gauge_source, size.colors) }
  claim every size in result {
    if size.gauge_source == :measured { are_all_swatched(size.colors, design, stash) }
  }

  candidates = stash.filter_map(yarn => {
    if selection.shares(yarn.id) { candidate_for(design, yarn) } else { none }
  })

  prove if are_distinct(stash) { allocation.are_different(candidates) }

  // Each candidate is a yarn held in a way that may be offered.
  prove come_from(candidates, design, stash, selection)

  // No yarn that the colors may share is left out, and nor is a better way of holding it.
  prove miss_nothing(candidates, [], design, stash, selection)

  design.sizes.map(size => {
    needs = needs_of(design, size, stash, selection)
    found = match_size(size.name, needs, candidates, within)
    spec others = unchosen(candidates, needs)
    proof unchosen_miss_nothing(candidates, needs, design, stash, selection)
    proof sound_allotments_fill(found.colors, needs, others, size, design, stash, selection)
    prove every color in found.colors {
      if color.yarn is some(choice) {
        any yarn in stash { yarn.id == choice.id and Supply.of(yarn).covers(color.lots) }
      }
    }

    proof fills_leave_held_meters(found.colors, size, design, stash)
    proof fills_follow_swatches(found.colors, found.gauge_source, size, design, stash)
    prove if selection.chosen.is_empty() or are_distinct(stash) {
      none_lacks_less(found.short_meters, size, design, stash, selection)
    } by {
      best_assignment_is_best_use(found.short_meters, needs, others, size, design, stash, selection)
    }

    found
  })
}
