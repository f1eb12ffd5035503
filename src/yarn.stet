// What a knitter records about her yarn.
import json { Json }
import sql { Row }
import ./measures { Gauge, Length, Weight }
import ./names { Name }

type BallWeight = Weight where it > 0
type BallLength = Length where it > 0

// What the ball band says. A yarn is one product in one color.
pub data Label {
  name: Name,
  color: Name,
  ball_grams: BallWeight,
  ball_meters: BallLength,
  label_gauge: Gauge?,
}

pub Label is Json
pub Label is Row

pub data Yarn { id: Int, label: Label }
