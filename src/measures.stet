// The units, which are exact to two places. Their ranges are far wider than any real knitting's.

pub type Meters = Decimal(2)

pub type Amount = Meters where it >= 0

// A length that a person enters.
pub type Length = Meters where 0 <= it <= 100_000

pub type Grams = Decimal(2)
pub type Weight = Grams where 0 <= it <= 100_000

// Stitches per ten centimeters.
pub type Density = Decimal(2)

// A gauge that a person enters.
pub type Gauge = Density where 0 < it <= 1_000
