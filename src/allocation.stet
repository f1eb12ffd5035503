// Gives each color of one size a yarn of its own, so that the fewest meters are lacking.
import json { Json }
import ./assignment
import ./fabric { Fabric, Source }
import ./measures { Amount, Length }
import ./names { Name }
import ./supply { Portion, Supply }

// What one color of a size calls for, in a single strand.
pub data Need { color: Name, meters: Length, allows_mixing: Bool }

// A yarn, and the way to knit it.
pub data Choice { id: Int, name: Name, color: Name, fabric: Fabric }
pub Choice is Json

// A yarn that knits to the pattern's gauge.
pub data Candidate { choice: Choice, supply: Supply }

// What one color gets. If it has no yarn, all of its length is lacking.
pub data Allotment {
  color: Name,
  yarn: Choice?,
  needed_meters: Amount,
  lots: List<Portion>,
  short_meters: Amount,
}

pub Allotment is Json { writes_null = true }

fn needed(need: Need, candidate: Candidate) -> Amount {
  need.meters * candidate.choice.fabric.strands
}

// `pick` is a candidate's position, and any past the last stands for no yarn.
fn shortfall(need: Need, candidates: [Candidate], pick: Size) -> Amount {
  candidate = candidates.get(pick) else return need.meters
  max(needed(need, candidate) - candidate.supply.usable(need.allows_mixing), 0)
}

// Doubt only breaks ties, in favor of the gauges that are most trusted.
const most_doubt = Source.all.size

fn doubt(candidates: [Candidate], pick: Size) -> Int {
  candidate = candidates.get(pick) else return most_doubt
  Int(candidate.choice.fabric.gauge_source)
}

// Returns a different pick for each need. There are enough picks for every need to go without yarn.
fn best_picks(needs: [Need], candidates: [Candidate]) -> List<Size> {
  width = candidates.size + needs.size

  // One centimeter outweighs the doubts of all the colors together.
  weight = most_doubt * needs.size + 1
  costs = needs.map(need => List.filled_by(width, pick => {
    shortfall(need, candidates, pick).units * weight + doubt(candidates, pick)
  }))

  assignment.cheapest(costs, width)
}

fn allot(need: Need, candidates: [Candidate], pick: Size) -> Allotment {
  short_meters = shortfall(need, candidates, pick)
  candidate = candidates.get(pick) else return Allotment {
    color: need.color,
    yarn: none,
    needed_meters: need.meters,
    lots: [],
    short_meters,
  }

  needed_meters = needed(need, candidate)
  lots = candidate.supply.draw(needed_meters, need.allows_mixing)
  Allotment { color: need.color, yarn: candidate.choice, needed_meters, lots, short_meters }
}

// Returns an allotment for each need, in order.
pub fn allocate(needs: [Need], candidates: [Candidate]) -> List<Allotment> {
  picks = best_picks(needs, candidates)
  List.filled_by(needs.size, at => allot(needs[at], candidates, picks[at]))
}
