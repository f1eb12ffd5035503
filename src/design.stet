// What the designer enters about a pattern.
import json { Json }
import unicode
import ./measures { Density, Gauge, Length }
import ./names { Name }

const max_colors = 24
const max_sizes = 20

pub type Tolerance = Density where 0 <= it <= 1_000

// Mixing is of one yarn's dye lots, and never of different yarns.
pub data Color { name: Name, allows_mixing: Bool = false }
pub Color is Json { is_saved = true }

// `meters` has the length of a single strand for each color's name. It's 0 if this size doesn't
// use that color.
pub data PatternSize { name: Name, meters: Map<Text, Length> }
pub PatternSize is Json { is_saved = true }

pub data Design {
  name: Name,
  gauge: Gauge,
  gauge_tolerance: Tolerance = 1,
  colors: List<Color>,
  sizes: List<PatternSize>,
}

pub Design is Json

pub data Flaw { field: Text, message: Literal }

// Returns why this design can't be accepted, if there's a reason.
pub fn Design.flaw(self) -> Flaw? {
  if not 1 <= @colors.size <= max_colors {
    return Flaw { field: "colors", message: "must have 1 to 24 colors" }
  }

  if not 1 <= @sizes.size <= max_sizes {
    return Flaw { field: "sizes", message: "must have 1 to 20 sizes" }
  }

  if has_repeat(@colors.map(color => color.name)) {
    return Flaw { field: "colors", message: "must have different names" }
  }

  if has_repeat(@sizes.map(size => size.name)) {
    return Flaw { field: "sizes", message: "must have different names" }
  }

  for at, size in @sizes {
    field = "sizes[{at}].meters"
    if size.meters.size != @colors.size or not @colors.all(color => size.meters.has(color.name)) {
      return Flaw { field, message: "must have a length for each color, and no other" }
    }

    if size.meters.all((_, length) => length == 0) {
      return Flaw { field, message: "must have a length above 0" }
    }
  }

  none
}

fn has_repeat(names: [Name]) -> Bool {
  Set.of(names.map(name => unicode.name_key(name))).size < names.size
}
