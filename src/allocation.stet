// Gives each color of one size a yarn of its own, so that the fewest meters are lacking.
import json { Json }
import ./assignment { is_assignment }
import ./fabric { Fabric, Source }
import ./measures { Amount, Length }
import ./names { Name }
import ./supply { Portion, Supply }

// What one color of a size calls for, in a single strand, and the yarn that she chose for it.
pub data Need { color: Name, meters: Length, allows_mixing: Bool, chosen: Candidate? = none }

// A yarn, and the way that it's offered to be knitted, whether she chose it or the matching did.
pub data Offer { id: Int, name: Name, color: Name, fabric: Fabric }
pub Offer is Json

// A yarn that knits to the pattern's gauge.
pub data Candidate { offer: Offer, supply: Supply }

// What one color gets. If it has no yarn, all of its length is lacking.
pub data Allotment {
  color: Name,
  yarn: Offer?,
  needed_meters: Amount,
  lots: List<Portion>,
  short_meters: Amount,
}

// A project saves its colors in this form, so it has to go on reading what earlier releases wrote.
pub Allotment is Json {
  writes_null = true
  is_saved = true
}

// ## The rules, for proofs

// Whether this allotment is for the right length, and only takes yarn that's there.
pub spec fn is_sound(allotment: Allotment, need: Need, candidates: [Candidate]) -> Bool {
  allotment.color == need.color
    and allotment.lots.sum(portion => portion.meters) + allotment.short_meters
      == allotment.needed_meters
    and (need.allows_mixing or allotment.lots.size <= 1)
    and if allotment.yarn is some(offer) {
      allotment.needed_meters
          == (if offer.fabric.strands == 2 { need.meters + need.meters } else { need.meters })
        and if need.chosen is some(chosen) {
          chosen.offer == offer and chosen.supply.covers(allotment.lots)
        } else {
          any candidate in candidates {
            candidate.offer == offer and candidate.supply.covers(allotment.lots)
          }
        }
    } else {
      need.chosen is none and allotment.needed_meters == need.meters and allotment.lots.is_empty()
    }
}

pub spec fn are_different(candidates: [Candidate]) -> Bool {
  every b in 0..candidates.size {
    every a in 0..b { candidates[a].offer.id != candidates[b].offer.id }
  }
}

pub spec fn is_taken(yarn_id: Int, needs: [Need]) -> Bool {
  any need in needs { need.chosen?.offer.id == yarn_id }
}

pub spec fn are_unchosen(candidates: [Candidate], needs: [Need]) -> Bool {
  every candidate in candidates { not is_taken(candidate.offer.id, needs) }
}

pub spec fn shares_no_yarn(allotments: [Allotment]) -> Bool {
  every b in 0..allotments.size {
    every a in 0..b {
      if allotments[a].yarn is some(first) and allotments[b].yarn is some(second) {
        first.id != second.id
      }
    }
  }
}

// The centimeters that a color would lack in this yarn.
pub spec fn lacking_in(need: Need, candidate: Candidate) -> Int {
  has = if need.allows_mixing { candidate.supply.total } else { candidate.supply.longest }
  max(need.meters.units * candidate.offer.fabric.strands - has.units, 0)
}

// The same with this pick.
pub spec fn lacking(need: Need, candidates: [Candidate], pick: Int) -> Int {
  if need.chosen is some(chosen) { return lacking_in(need, chosen) }
  candidate = candidates.get(pick) else return need.meters.units
  lacking_in(need, candidate)
}

// The same for the first `count` colors together.
pub spec fn all_lacking(needs: [Need], candidates: [Candidate], picks: [Size], count: Int) -> Int {
  need = needs.get(count - 1) else return 0
  all_lacking(needs, candidates, picks, count - 1)
    + lacking(need, candidates, picks.get(count - 1) else 0)
}

// ## Choosing

fn needed(need: Need, candidate: Candidate) -> Amount {
  need.meters * candidate.offer.fabric.strands
}

// `pick` is a candidate's position, and any past the last stands for no yarn. A color whose yarn
// was chosen gets that whatever its pick, so it never competes for a candidate.
fn yarn_for(need: Need, candidates: [Candidate], pick: Size) -> read Candidate? {
  if need.chosen is some(chosen) { return chosen }
  candidates.get(pick)
}

fn shortfall(need: Need, candidates: [Candidate], pick: Size) -> Amount {
  candidate = yarn_for(need, candidates, pick) else return need.meters
  max(needed(need, candidate) - candidate.supply.usable(need.allows_mixing), 0)
}

// Doubt only breaks ties, in favor of the gauges that are most trusted.
const most_doubt = Source.all.size

fn doubt(need: Need, candidates: [Candidate], pick: Size) -> Int {
  candidate = yarn_for(need, candidates, pick) else return most_doubt
  Int(candidate.offer.fabric.gauge_source)
}

// Returns a different pick for each need. There are enough picks for every need to go without yarn.
fn best_picks(needs: [Need], candidates: [Candidate]) -> List<Size> {
  claim is_assignment(result, needs.size, candidates.size + needs.size)
  claim every other: List<Size> {
    if is_assignment(other, needs.size, candidates.size + needs.size) {
      all_lacking(needs, candidates, result, needs.size)
        <= all_lacking(needs, candidates, other, needs.size)
    }
  }

  width = candidates.size + needs.size

  // One centimeter outweighs the doubts of all the colors together.
  weight = most_doubt * needs.size + 1
  costs = needs.map(need => List.filled_by(width, pick => {
    shortfall(need, candidates, pick).units * weight + doubt(need, candidates, pick)
  }))

  picks = assignment.cheapest(costs, width)

  prove every other: List<Size> {
    if is_assignment(other, needs.size, width) {
      all_lacking(needs, candidates, picks, needs.size)
        <= all_lacking(needs, candidates, other, needs.size)
    }
  } by {
    if is_assignment(other, needs.size, width) {
      cost_follows_lack(needs, candidates, costs, weight, picks, needs.size)
      cost_follows_lack(needs, candidates, costs, weight, other, needs.size)
    }
  }

  picks
}

// An assignment's cost is what it lacks times the weight, and a little for its doubts.
proof fn cost_follows_lack(
  needs: [Need],
  candidates: [Candidate],
  costs: [List<Int>],
  weight: Int,
  picks: [Size],
  count: Int,
) {
  require 0 <= count <= needs.size, costs.size == needs.size
  require is_assignment(picks, needs.size, candidates.size + needs.size)
  require every row in costs { row.size == candidates.size + needs.size }
  require every at in 0..needs.size {
    0 <= costs[at][picks[at]] - lacking(needs[at], candidates, picks[at]) * weight <= most_doubt
  }

  claim 0
    <= assignment.total(costs, picks, count) - all_lacking(needs, candidates, picks, count) * weight
    <= most_doubt * count

  if count > 0 {
    cost_follows_lack(needs, candidates, costs, weight, picks, count - 1)
  }
}

fn allot(need: Need, candidates: [Candidate], pick: Size) -> Allotment {
  claim is_sound(result, need, candidates)
  claim result.short_meters.units == lacking(need, candidates, pick)
  claim result.yarn == (need.chosen?.offer else candidates.get(pick)?.offer)

  short_meters = shortfall(need, candidates, pick)
  candidate = yarn_for(need, candidates, pick) else return Allotment {
    color: need.color,
    yarn: none,
    needed_meters: need.meters,
    lots: [],
    short_meters,
  }

  needed_meters = needed(need, candidate)
  lots = candidate.supply.draw(needed_meters, need.allows_mixing)
  Allotment { color: need.color, yarn: candidate.offer, needed_meters, lots, short_meters }
}

pub fn is_chosen(yarn_id: Int, needs: [Need]) -> Bool {
  claim result == is_taken(yarn_id, needs)

  needs.any(need => need.chosen?.offer.id == yarn_id)
}

fn chooses_no_yarn_twice(needs: [Need]) -> Bool {
  every at in 0..needs.size {
    not (needs[at].chosen is some(chosen) and is_chosen(chosen.offer.id, needs[..at]))
  }
}

// Returns an allotment for each need, in order. The candidates are for the colors whose yarn wasn't
// chosen.
pub fn allocate(needs: [Need], candidates: [Candidate]) -> List<Allotment> {
  require chooses_no_yarn_twice(needs)
  claim result.size == needs.size
  claim every at, allotment in result { is_sound(allotment, needs[at], candidates) }
  claim if are_different(candidates) and are_unchosen(candidates, needs) { shares_no_yarn(result) }

  // No other way of handing out these yarns would lack less.
  claim every other: List<Size> {
    if is_assignment(other, needs.size, candidates.size + needs.size) {
      result.sum(allotment => allotment.short_meters.units)
        <= all_lacking(needs, candidates, other, needs.size)
    }
  }

  picks = best_picks(needs, candidates)
  var allotments = List<Allotment>()
  for at, need in needs {
    invariant allotments.size == at
    invariant every done, allotment in allotments {
      is_sound(allotment, needs[done], candidates)
        and allotment.yarn == (needs[done].chosen?.offer else candidates.get(picks[done])?.offer)
    }

    invariant allotments.sum(allotment => allotment.short_meters.units)
      == all_lacking(needs, candidates, picks, at)

    allotments.push(allot(need, candidates, picks[at]))
  }

  allotments
}
