// Matches a knitter's stash to each size of a pattern.
import json { Json }
import ./allocation { Allotment, Candidate, Choice, Need }
import ./design { Design, PatternSize }
import ./fabric { Fabric, Target, knits_to, off_by }
import ./measures { Amount, Length }
import ./names { Name }
import ./supply { Supply }
import ./yarn { Yarn }

pub type Verdict = can_make | near_miss | too_short

pub data SizeMatch { name: Name, verdict: Verdict, short_meters: Amount, colors: List<Allotment> }
pub SizeMatch is Json

// Whether a yarn suits a pattern's gauge, and how near it comes.
pub data GaugeCheck { id: Int, name: Name, color: Name, fits: Bool, fabric: Fabric? }
pub GaugeCheck is Json { writes_null = true }

fn target_of(design: Design) -> Target {
  Target { gauge: design.gauge, tolerance: design.gauge_tolerance }
}

// Whether the yarn can be knitted this way, and is then within the designer's tolerance.
pub spec fn suits(yarn: Yarn, way: Fabric, design: Design) -> Bool {
  knits_to(yarn, way) and off_by(way, design.gauge) <= design.gauge_tolerance.units
}

pub fn check_gauge(design: Design, yarn: Yarn) -> GaugeCheck {
  claim result.id == yarn.id and result.name == yarn.label.name and result.color == yarn.label.color

  // The gauge that's shown is this yarn's, and it's said to fit exactly if some way of knitting it
  // does.
  claim if result.fabric is some(shown) { knits_to(yarn, shown) }
  claim result.fits == (result.fabric is some(shown) and suits(yarn, shown, design))
  claim every way: Fabric {
    if suits(yarn, way, design) { result.fits }
  }

  target = target_of(design)
  nearest = fabric.nearest(yarn, target)
  fits = nearest is some(found) and target.accepts(found.gauge)
  GaugeCheck { id: yarn.id, name: yarn.label.name, color: yarn.label.color, fits, fabric: nearest }
}

// Returns none if the yarn is off the pattern's gauge, or is used up.
fn candidate_for(design: Design, yarn: Yarn) -> Candidate? {
  claim if result is some(candidate) {
    candidate.choice.id == yarn.id
      and candidate.supply == Supply.of(yarn)
      and fabric.nearest(yarn, target_of(design)) == candidate.choice.fabric
      and (candidate.choice.fabric.gauge - design.gauge).abs() <= design.gauge_tolerance
  }

  claim if fabric.nearest(yarn, target_of(design)) is some(found)
      and (found.gauge - design.gauge).abs() <= design.gauge_tolerance {
    result is not none or Supply.of(yarn).total == 0
  }

  checked = check_gauge(design, yarn)
  if not checked.fits { return none }

  supply = Supply.of(yarn)
  if supply.total == 0 { return none }

  choice = Choice {
    id: yarn.id,
    name: checked.name,
    color: checked.color,
    fabric: try checked.fabric,
  }

  Candidate { choice, supply }
}

// Leaves out the colors that this size doesn't use.
fn needs_of(design: Design, size: PatternSize) -> List<Need> {
  claim every need in result {
    size.meters.get(need.color) == need.meters
      and design.colors.any(
        color => color.name == need.color and color.allows_mixing == need.allows_mixing
      )
  }

  claim every color in design.colors {
    size.meters.get(color.name) == 0 or result.any(need => need.color == color.name)
  }

  design.colors.filter_map(color => {
    meters = size.meters.get(color.name) else panic("a design with a flaw is never saved")
    if meters == 0 { return none }
    Need { color: color.name, meters, allows_mixing: color.allows_mixing }
  })
}

// A miss is near if it's by at most `within`, or if that's none, a tenth of the size's length.
fn verdict_for(short: Amount, length: Amount, within: Length?) -> Verdict {
  if short == 0 { return :can_make }

  is_near = if within is some(most) { short <= most } else { short * 10 <= length }
  if is_near { :near_miss } else { :too_short }
}

fn match_size(name: Name, needs: [Need], candidates: [Candidate], within: Length?) -> SizeMatch {
  claim result.colors == allocation.allocate(needs, candidates)
  claim if allocation.are_different(candidates) { allocation.shares_no_yarn(result.colors) }
  claim result.short_meters == result.colors.sum(color => color.short_meters)

  // Nobody is told that she can make something and then runs out.
  claim (result.verdict == :can_make)
    == result.colors.all(color => color.lots.sum(portion => portion.meters) == color.needed_meters)

  colors = allocation.allocate(needs, candidates)
  short_meters = colors.sum(color => color.short_meters)
  verdict = verdict_for(short_meters, needs.sum(need => need.meters), within)
  SizeMatch { name, verdict, short_meters, colors }
}

// The sizes are alternatives, so each may use the whole stash.
pub fn match_sizes(design: Design, stash: [Yarn], within: Length?) -> List<SizeMatch> {
  claim result.size == design.sizes.size

  // Dye lots are only mixed where the designer allows it.
  claim every size in result {
    every color in size.colors {
      color.lots.size <= 1
        or design.colors.any(own => own.name == color.color and own.allows_mixing)
    }
  }

  // Each strand needs the designer's whole length.
  claim every at, size in result {
    every color in size.colors {
      design.sizes[at].meters.get(color.color) is some(meters)
        and color.needed_meters == meters * (color.yarn?.fabric.strands else 1)
    }
  }

  // No yarn is assigned to two colors.
  claim if every b in 0..stash.size {
    every a in 0..b { stash[a].id != stash[b].id }
  } {
    every size in result { allocation.shares_no_yarn(size.colors) }
  }

  // What's assigned is at the pattern's gauge, and is in her stash.
  claim every size in result {
    every color in size.colors {
      if color.yarn is some(choice) {
        (choice.fabric.gauge - design.gauge).abs() <= design.gauge_tolerance
          and any yarn in stash { yarn.id == choice.id and Supply.of(yarn).covers(color.lots) }
      }
    }
  }

  candidates = stash.filter_map(yarn => candidate_for(design, yarn))
  prove if every b in 0..stash.size {
    every a in 0..b { stash[a].id != stash[b].id }
  } {
    allocation.are_different(candidates)
  }

  design.sizes.map(size => match_size(size.name, needs_of(design, size), candidates, within))
}
