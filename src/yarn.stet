// What a knitter records about her yarn.
import json { Json }
import sql { Row }
import ./measures { Amount, Gauge, Length, Meters, Weight }
import ./names { Name }

type BallWeight = Weight where it > 0
type BallLength = Length where it > 0

// What the ball band says. A yarn is one product in one color.
pub data Label {
  name: Name,
  color: Name,
  ball_grams: BallWeight,
  ball_meters: BallLength,
  label_gauge: Gauge?,
}

pub Label is Json
pub Label is Row

// All that she has of one dye lot, however many balls it's in.
pub data Lot { dye_lot: Name, grams: Weight }
pub Lot is Row

pub data Yarn { id: Int, label: Label, lots: List<Lot> }

// Rounds down to a centimeter, so that nobody is promised yarn that isn't there.
pub fn Label.length_of(self, grams: Weight) -> Amount {
  claim result.units * @ball_grams.units <= grams.units * @ball_meters.units
  claim (result.units + 1) * @ball_grams.units > grams.units * @ball_meters.units

  Meters.units(grams.units * @ball_meters.units / @ball_grams.units)
}
