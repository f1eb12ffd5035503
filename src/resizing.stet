// Gives a color of a project a new length, in the yarn and the strands that it has.
import unicode
import ./allocation { Allotment }
import ./measures { Amount, Length }
import ./names { Name }
import ./supply { Portion, Supply }

// A dye lot, with what the color holds of it and what no project does.
data Stake { dye_lot: Name, held: Amount, free: Amount }

// A project shows a lot's name as it was, and she may have spelled it another way since.
fn is_same_lot(shown: Name, current: Name) -> Bool {
  unicode.name_key(shown) == unicode.name_key(current)
}

// The lots that the color may draw on, in the order that it does.
fn stakes_of(shown: [Portion], supply: Supply, allows_mixing: Bool) -> List<Stake> {
  own = shown.map(portion => {
    lot = supply.lots.first_where(each => is_same_lot(portion.dye_lot, each.name))
      else panic("a lot that's held can't be deleted")
    Stake { dye_lot: portion.dye_lot, held: portion.meters, free: lot.meters }
  })

  if not allows_mixing { return own }
  others = supply.lots.filter(lot => not shown.any(each => is_same_lot(each.dye_lot, lot.name)))
  own + others.map(lot => Stake { dye_lot: lot.name, held: 0, free: lot.meters })
}

// Keeps the first `kept` meters that are held, and adds up to `extra` from the first that are free.
fn redraw(stakes: [Stake], kept: Amount, extra: Amount) -> List<Portion> {
  var portions = List<Portion>(), to_keep = kept, to_add = extra
  for at, stake in stakes {
    (stays, added) = (min(to_keep, stake.held), min(to_add, stake.free))
    if stays + added > 0 {
      portions.push(Portion { at, dye_lot: stake.dye_lot, meters: stays + added })
    }

    to_keep -= stays
    to_add -= added
  }

  portions
}

// `meters` is for a single strand, and `supply` is what's free of the color's yarn, in the order
// that its lots are mixed in. The result has `short_meters` if there isn't enough.
pub fn resize(color: Allotment, meters: Length, supply: Supply, allows_mixing: Bool) -> Allotment {
  choice = color.yarn else panic("a project's color has its yarn")
  needed_meters = meters * choice.fabric.strands
  kept = min(needed_meters, color.lots.sum(portion => portion.meters))
  lots = redraw(stakes_of(color.lots, supply, allows_mixing), kept, needed_meters - kept)
  short_meters = needed_meters - lots.sum(portion => portion.meters)
  Allotment { ..color, needed_meters, lots, short_meters }
}
