// Matches a knitter's stash to each size of a pattern.
import json { Json }
import ./allocation { Allotment, Candidate, Choice, Need }
import ./design { Design, PatternSize }
import ./fabric { Fabric, Target }
import ./measures { Amount, Length }
import ./names { Name }
import ./supply { Supply }
import ./yarn { Yarn }

pub type Verdict = can_make | near_miss | too_short

pub data SizeMatch { name: Name, verdict: Verdict, short_meters: Amount, colors: List<Allotment> }
pub SizeMatch is Json

// Whether a yarn suits a pattern's gauge, and how near it comes.
pub data GaugeCheck { id: Int, name: Name, color: Name, fits: Bool, fabric: Fabric? }
pub GaugeCheck is Json { writes_null = true }

fn target_of(design: Design) -> Target {
  Target { gauge: design.gauge, tolerance: design.gauge_tolerance }
}

pub fn check_gauge(design: Design, yarn: Yarn) -> GaugeCheck {
  target = target_of(design)
  nearest = fabric.nearest(yarn, target)
  fits = nearest is some(found) and target.accepts(found.gauge)
  GaugeCheck { id: yarn.id, name: yarn.label.name, color: yarn.label.color, fits, fabric: nearest }
}

// Returns none if the yarn is off the pattern's gauge, or is used up.
fn candidate_for(design: Design, yarn: Yarn) -> Candidate? {
  checked = check_gauge(design, yarn)
  if not checked.fits { return none }

  supply = Supply.of(yarn)
  if supply.total == 0 { return none }

  choice = Choice {
    id: yarn.id,
    name: checked.name,
    color: checked.color,
    fabric: try checked.fabric,
  }

  Candidate { choice, supply }
}

// Leaves out the colors that this size doesn't use.
fn needs_of(design: Design, size: PatternSize) -> List<Need> {
  design.colors.filter_map(color => {
    meters = size.meters.get(color.name) else panic("a design with a flaw is never saved")
    if meters == 0 { return none }
    Need { color: color.name, meters, allows_mixing: color.allows_mixing }
  })
}

// A miss is near if it's by at most `within`, or if that's none, a tenth of the size's length.
fn verdict_for(short: Amount, length: Amount, within: Length?) -> Verdict {
  if short == 0 { return :can_make }

  is_near = if within is some(most) { short <= most } else { short * 10 <= length }
  if is_near { :near_miss } else { :too_short }
}

fn match_size(name: Name, needs: [Need], candidates: [Candidate], within: Length?) -> SizeMatch {
  colors = allocation.allocate(needs, candidates)
  short_meters = colors.sum(color => color.short_meters)
  verdict = verdict_for(short_meters, needs.sum(need => need.meters), within)
  SizeMatch { name, verdict, short_meters, colors }
}

// The sizes are alternatives, so each may use the whole stash.
pub fn match_sizes(design: Design, stash: [Yarn], within: Length?) -> List<SizeMatch> {
  candidates = stash.filter_map(yarn => candidate_for(design, yarn))
  design.sizes.map(size => match_size(size.name, needs_of(design, size), candidates, within))
}
