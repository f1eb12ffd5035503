// Gives a color of a project a new length, in the yarn and the strands that it has.
import unicode
import ./allocation { Allotment }
import ./measures { Amount, Length }
import ./names { Name }
import ./supply { Portion, Supply }

// A dye lot, with what the color holds of it and what no project does.
data Stake { dye_lot: Name, held: Amount, free: Amount }

// A project shows a lot's name as it was, and she may have spelled it another way since.
fn is_same_lot(shown: Name, current: Name) -> Bool {
  unicode.name_key(shown) == unicode.name_key(current)
}

// ## The rules, for proofs

spec fn is_shown(dye_lot: Name, shown: [Portion]) -> Bool {
  any portion in shown {
    unicode.name_key(portion.dye_lot) == unicode.name_key(dye_lot)
  }
}

spec fn are_named_once(supply: Supply) -> Bool {
  every a in supply.lots {
    every b in supply.lots {
      if unicode.name_key(a.name) == unicode.name_key(b.name) { a == b }
    }
  }
}

// Whether taking this much of a dye lot needs no more than the color had of it and what's free.
spec fn is_available(dye_lot: Name, meters: Amount, shown: [Portion], supply: Supply) -> Bool {
  any lot in supply.lots {
    unicode.name_key(lot.name) == unicode.name_key(dye_lot)
      and (meters <= lot.meters or any had in shown {
        had.dye_lot == dye_lot and meters.units <= had.meters.units + lot.meters.units
      })
  }
}

spec fn is_drawn_from(portion: Portion, stakes: [Stake], extra: Amount) -> Bool {
  any stake in stakes {
    portion.dye_lot == stake.dye_lot
      and 0 < portion.meters.units <= stake.held.units + min(extra, stake.free).units
  }
}

// ## Resizing

// The lots that the color may draw on, in the order that it does.
fn stakes_of(shown: [Portion], supply: Supply, allows_mixing: Bool) -> List<Stake> {
  claim result.size >= shown.size and (allows_mixing or result.size == shown.size)
  claim every at, portion in shown {
    result[at].dye_lot == portion.dye_lot and result[at].held == portion.meters
  }

  claim result.sum(stake => stake.held) == shown.sum(portion => portion.meters)
  claim every at in shown.size..result.size { result[at].held == 0 }
  claim every stake in result {
    any lot in supply.lots {
      unicode.name_key(lot.name) == unicode.name_key(stake.dye_lot) and lot.meters == stake.free
    }
  }

  claim every lot in supply.lots {
    if (allows_mixing or is_shown(lot.name, shown)) and are_named_once(supply) {
      any stake in result { stake.free == lot.meters }
    }
  }

  own = shown.map(portion => {
    lot = supply.lots.first_where(each => is_same_lot(portion.dye_lot, each.name))
      else panic("a lot that's held can't be deleted")
    Stake { dye_lot: portion.dye_lot, held: portion.meters, free: lot.meters }
  })

  if not allows_mixing { return own }
  others = supply.lots.filter(lot => not shown.any(each => is_same_lot(each.dye_lot, lot.name)))
  own + others.map(lot => Stake { dye_lot: lot.name, held: 0, free: lot.meters })
}

// Keeps the first `kept` meters that are held, and adds up to `extra` from the first that are free.
fn redraw(stakes: [Stake], kept: Amount, extra: Amount) -> List<Portion> {
  claim result.sum(portion => portion.meters)
    == min(kept, stakes.sum(stake => stake.held)) + min(extra, stakes.sum(stake => stake.free))
  claim result.size <= stakes.size
  claim every portion in result { is_drawn_from(portion, stakes, extra) }

  var portions = List<Portion>(), to_keep = kept, to_add = extra
  for at, stake in stakes {
    invariant portions.sum(portion => portion.meters) == kept - to_keep + extra - to_add
    invariant kept - to_keep == min(kept, stakes[..at].sum(each => each.held))
    invariant extra - to_add == min(extra, stakes[..at].sum(each => each.free))

    (stays, added) = (min(to_keep, stake.held), min(to_add, stake.free))
    if stays + added > 0 {
      portions.push(Portion { dye_lot: stake.dye_lot, meters: stays + added })
    }

    to_keep -= stays
    to_add -= added
  }

  portions
}

// `meters` is for a single strand, and `supply` is what's free of the color's yarn, in the order of
// `supply.sort_for_mixing`. The result has `short_meters` if there isn't enough.
pub fn resize(color: Allotment, meters: Length, supply: Supply, allows_mixing: Bool) -> Allotment {
  // It keeps its yarn, and each strand needs the whole length.
  claim result.color == color.color and result.yarn == color.yarn
  claim color.yarn is some(held) and result.needed_meters == meters * held.fabric.strands
  claim result.lots.sum(portion => portion.meters) + result.short_meters == result.needed_meters

  // She never gets a stripe from a second dye lot that the designer didn't allow.
  claim if not allows_mixing {
    result.lots.size <= color.lots.size
      and every portion in result.lots { is_shown(portion.dye_lot, color.lots) }
  }

  // It never takes what another project holds, and shows no lot that gives nothing.
  claim every portion in result.lots {
    portion.meters > 0 and is_available(portion.dye_lot, portion.meters, color.lots, supply)
  }

  // A color that gets no longer is never refused, and takes no more of any lot than it had.
  claim if result.needed_meters <= color.lots.sum(portion => portion.meters) {
    result.short_meters == 0 and every portion in result.lots {
      any had in color.lots {
        had.dye_lot == portion.dye_lot and portion.meters <= had.meters
      }
    }
  }

  // A longer one isn't refused if a lot that it shows has the extra, or any lot if it may mix.
  claim every lot in supply.lots {
    if (allows_mixing or is_shown(lot.name, color.lots)) and are_named_once(supply) {
      result.lots.sum(portion => portion.meters)
        >= min(result.needed_meters, color.lots.sum(portion => portion.meters) + lot.meters)
    }
  }

  offer = color.yarn else panic("a project's color has its yarn")
  needed_meters = meters * offer.fabric.strands
  kept = min(needed_meters, color.lots.sum(portion => portion.meters))
  lots = redraw(stakes_of(color.lots, supply, allows_mixing), kept, needed_meters - kept)
  short_meters = needed_meters - lots.sum(portion => portion.meters)
  Allotment { ..color, needed_meters, lots, short_meters }
}
