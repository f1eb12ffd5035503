// How much of one yarn a color can have, and which dye lots it comes from.
import json { Json }
import ./measures { Amount }
import ./names { Name }
import ./yarn { Yarn }

pub data DyeLot { name: Name, meters: Amount }

// A yarn's free lengths. The total and the longest are asked for by every color of every size.
pub type Supply {
  pub readonly lots: List<DyeLot>,
  pub readonly total: Amount,
  pub readonly longest: Amount,
}
  claim @total == @lots.sum(lot => lot.meters)
  claim every lot in @lots { lot.meters <= @longest }
  claim @longest == 0 or @lots.any(lot => lot.meters == @longest)

// What's taken from one dye lot. `at` is the lot's position in the supply that `draw` took it from,
// which is how a match's claims tell lots apart. It's only for those proofs: it isn't sent or
// saved, and code can't read it. A project's portions go by `dye_lot` alone.
pub data Portion { at: ProofOnly<Size> = proof_only(0), dye_lot: Name, meters: Amount }
pub Portion is Json { skip at }

// Whether these portions are really there: each is within its lot, and no lot gives two.
pub spec fn Supply.covers(self, portions: [Portion]) -> Bool {
  (every portion in portions {
    portion.at < @lots.size
      and portion.dye_lot == @lots[portion.at].name
      and portion.meters <= @lots[portion.at].meters
  })
    and every b in 0..portions.size {
      every a in 0..b { portions[a].at < portions[b].at }
    }
}

// Puts a yarn's lots in the order that they're mixed in: the most free meters first, then the
// heavier, and then by name. `draw` and `resizing.resize` go through a supply in the order that its
// yarn had, so `stash.load_stash` calls this, once for all the patterns that it's matched to.
//
// The database's collation orders the names, so lots of one weight have to come in that order
// already. The sort is stable, and keeps it.
pub fn sort_for_mixing(edit own: Yarn) {
  own.lots.sort_by(lot => (-own.label.free_length(lot).units, -lot.grams.units))
}

pub fn Supply.of(yarn: Yarn) -> Supply {
  claim result.lots.size == yarn.lots.size
  claim every at, lot in yarn.lots {
    result.lots[at].name == lot.dye_lot and result.lots[at].meters == yarn.label.free_length(lot)
  }

  lots = yarn.lots.map(lot => DyeLot { name: lot.dye_lot, meters: yarn.label.free_length(lot) })
  total = lots.sum(lot => lot.meters)
  longest = lots.max_by(lot => lot.meters)?.meters else 0
  Supply { lots, total, longest }
}

// The most that one color can be given.
pub fn Supply.usable(self, allows_mixing: Bool) -> Amount {
  if allows_mixing { @total } else { @longest }
}

// Takes as much of `wanted` as a color can be given. Even where mixing is allowed, one lot is
// better, and the shortest that's enough leaves the longer ones for other projects.
pub fn Supply.draw(self, wanted: Amount, allows_mixing: Bool) -> List<Portion> {
  claim @covers(result)
  claim allows_mixing or result.size <= 1
  claim result.sum(portion => portion.meters)
    == min(wanted, if allows_mixing { @total } else { @longest })

  // If any lot is enough, it takes just one, and no shorter one would do.
  claim every lot in @lots {
    if 0 < wanted <= lot.meters {
      result.size == 1 and @lots[result[0].at].meters <= lot.meters
    }
  }

  if allows_mixing and wanted > @longest { return @draw_mixed(wanted) }

  meters = min(wanted, @longest)
  if meters == 0 { return [] }
  at = @lots.find_min_by(lot => (lot.meters < meters, lot.meters))
    else panic("a supply with some length has a lot")
  [Portion { at: proof_only(at), dye_lot: @lots[at].name, meters }]
}

// Uses up the lots in their order, which comes from `sort_for_mixing`.
fn Supply.draw_mixed(self, wanted: Amount) -> List<Portion> {
  claim @covers(result)
  claim result.sum(portion => portion.meters) == min(wanted, @total)

  var portions = List<Portion>(), left = wanted
  for at, lot in @lots {
    invariant @covers(portions) and every portion in portions { portion.at < at }
    invariant portions.sum(portion => portion.meters) == wanted - left
    invariant wanted - left == min(wanted, @lots[..at].sum(each => each.meters))

    meters = min(left, lot.meters)
    if meters > 0 {
      portions.push(Portion { at: proof_only(at), dye_lot: lot.name, meters })
    }

    left -= meters
  }

  portions
}
