// What a knitter records about her yarn.
import json { Json }
import sql { Row }
import ./measures { Amount, Density, Gauge, Grams, Length, Meters, Weight }
import ./names { Name }

type BallWeight = Weight where it > 0
type BallLength = Length where it > 0

// What the ball band says. A yarn is one product in one color.
pub data Label {
  name: Name,
  color: Name,
  ball_grams: BallWeight,
  ball_meters: BallLength,
  label_gauge: Gauge?,
}

pub Label is Json
pub Label is Row

// All that she has of one dye lot, however many balls it's in. The weight includes the length
// that's `held` by her projects.
pub data Lot { dye_lot: Name, grams: Weight, held: Amount = 0 }
pub Lot is Row { skip held }

// Yarn is held single or double.
pub type Strands = Int where 1 <= it <= 2

pub type Hundredths = Decimal(2)
pub type NeedleSize = Hundredths where 0 < it <= 100
pub type StitchCount = Hundredths where 1 <= it <= 1_000
pub type Width = Hundredths where 1 <= it <= 1_000

// A test square, in which `stitches` were counted across `width_cm`.
pub data Swatch { strands: Strands, needle_mm: NeedleSize, stitches: StitchCount, width_cm: Width }
pub Swatch is Json
pub Swatch is Row

pub data Yarn { id: Int, label: Label, lots: List<Lot> = [], swatches: List<Swatch> = [] }

pub spec fn are_distinct(stash: [Yarn]) -> Bool {
  every b in 0..stash.size {
    every a in 0..b { stash[a].id != stash[b].id }
  }
}

// Rounds down to a centimeter, so that nobody is promised yarn that isn't there.
pub fn Label.length_of(self, grams: Weight) -> Amount {
  claim result.units * @ball_grams.units <= grams.units * @ball_meters.units
  claim (result.units + 1) * @ball_grams.units > grams.units * @ball_meters.units

  Meters.units(grams.units * @ball_meters.units / @ball_grams.units)
}

// This is only below 0 during a change that the database is about to refuse.
pub fn Label.free_length(self, lot: Lot) -> Meters {
  claim result + lot.held == @length_of(lot.grams)

  @length_of(lot.grams) - lot.held
}

// What a lot weighs once `used` is taken out of it. Rounding up keeps all of the rest.
pub fn Label.weight_after(self, grams: Weight, used: Amount) -> Weight {
  require used <= @length_of(grams)

  // It's the least weight that gives the lot's length less what was used.
  claim every other: Weight {
    (@length_of(other) >= @length_of(grams) - used) == (other >= result)
  }

  // The lot never gains weight, and still covers whatever else was held of it.
  claim result <= grams
  claim every others: Amount {
    if used + others <= @length_of(grams) { others <= @length_of(result) }
  }

  left = @length_of(grams) - used
  Grams.units((left.units * @ball_grams.units).ceil_div(@ball_meters.units))
}

// Stitches per ten centimeters, to the nearest hundredth.
pub fn Swatch.gauge(self) -> Density {
  claim 2 * (result.units * @width_cm.units - @stitches.units * 1_000).abs() <= @width_cm.units

  Density.units((@stitches.units * 2_000 + @width_cm.units) / (2 * @width_cm.units))
}
