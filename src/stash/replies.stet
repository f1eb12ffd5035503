// A yarn as the routes in this folder show it.
import format { Flat }
import json { Json }
import server/db { Tx }
import ../access { Knitter }
import ../measures { Amount, Density, Meters, Weight }
import ../names { Name }
import ../stash
import ../yarn { Label, Swatch, Yarn }

pub data LotView is Json { dye_lot: Name, grams: Weight, meters: Amount, free_meters: Meters }
pub data SwatchView is Json { swatch: Flat<Swatch>, gauge: Density }

pub data YarnView is Json {
  id: Int,
  label: Flat<Label>,
  lots: List<LotView>,
  swatches: List<SwatchView>,
}

pub fn view(yarn: Yarn) -> YarnView {
  YarnView {
    id: yarn.id,
    label: Flat(yarn.label),
    lots: yarn.lots.map(lot => LotView {
      dye_lot: lot.dye_lot,
      grams: lot.grams,
      meters: yarn.label.length_of(lot.grams),
      free_meters: yarn.label.free_length(lot),
    }),
    swatches: yarn.swatches.map(swatch => SwatchView {
      swatch: Flat(swatch),
      gauge: swatch.gauge(),
    }),
  }
}

// The yarn as it is now, which is also the reply to each change.
pub fn show(edit tx: Tx, me: Knitter, id: Int) -> YarnView {
  view(stash.load_yarn(edit tx, me, id))
}
