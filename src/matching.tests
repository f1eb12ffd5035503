import ./design { Color }
import ./measures { Density, Grams }
import ./yarn { Label, Lot, Swatch }

expect verdict_for(0, 100, 0) == :can_make
expect verdict_for(10, 100, none) == :near_miss and verdict_for(10.01, 100, none) == :too_short
expect verdict_for(50, 100, 50) == :near_miss and verdict_for(5, 100, 4.99) == :too_short

// ## A small world, and a slow model of it in whole numbers
// The model tries every yarn, held either way, for every color. The pattern's gauge is 21, give or
// take 1, and a gram is two meters.

table Stitches | count: Int {
  bulky        | 15
  aran         | 19
  dk           | 22
  fingering    | 30
}

type Small = Int where 0 <= it <= 12

// Swatches with the same number of strands, on different needles.
data Squares { first: Stitches, second: Stitches? }

data SmallYarn { label: Stitches?, single: Squares?, double: Squares?, grams: [Small; 3] }

// A yarn's position in the stash.
type Position = Int where 0 <= it <= 4

data SmallColor { meters: Small, allows_mixing: Bool, chosen: Position? }

fn SmallYarn.counts(self, strands: Int) -> List<Int> {
  squares = (if strands == 1 { @single } else { @double }) else return []
  [some(squares.first), squares.second].filter_map(square => square?.count)
}

fn SmallYarn.has_fitting_swatch(self, strands: Int) -> Bool {
  @counts(strands).any(count => 20 <= count <= 22)
}

fn SmallYarn.fits(self, strands: Int) -> Bool {
  if @has_fitting_swatch(1) or @has_fitting_swatch(2) { return @has_fitting_swatch(strands) }
  if not @counts(strands).is_empty() { return false }

  other = @counts(3 - strands)
  if not other.is_empty() {
    return other.any(count => {
      if strands == 1 { 140 <= count * 10 <= 154 } else { 200 <= count * 7 <= 220 }
    })
  }

  printed = @label else return false
  if strands == 1 { 20 <= printed.count <= 22 } else { 200 <= printed.count * 7 <= 220 }
}

// Where the gauge comes from, if the yarn is held this way.
fn SmallYarn.source(self, strands: Int) -> Source {
  if not @counts(strands).is_empty() { return :measured }
  if not @counts(3 - strands).is_empty() { return :estimated_from_swatch }
  if strands == 1 { :label } else { :estimated_from_label }
}

// The least that the color lacks in this yarn, or none if the yarn doesn't fit.
fn SmallYarn.short_for(self, color: SmallColor) -> Int? {
  grams = if color.allows_mixing { @grams.sum() } else { @grams.max() else 0 }
  [1, 2]
    .filter(strands => @fits(strands))
    .map(strands => max(color.meters * strands - grams * 2, 0))
    .min()
}

// `taken` has the yarns that a color can't have unless she chose them for it.
fn least_short(colors: [SmallColor], yarns: [SmallYarn], taken: [Int]) -> Int {
  color = colors.first() else return 0
  if color.chosen is some(at) {
    short = yarns[at].short_for(color) else panic("only yarns that fit are chosen")
    return short + least_short(colors[1..], yarns, taken)
  }

  var least = color.meters + least_short(colors[1..], yarns, taken)
  for at, yarn in yarns {
    if taken.has(at) { continue }
    short = yarn.short_for(color) else continue
    least = min(least, short + least_short(colors[1..], yarns, copy taken + [at]))
  }

  least
}

fn SmallYarn.real(self, id: Int) -> Yarn {
  var swatches = List<Swatch>()
  for strands in 1..=2 {
    for at, count in @counts(strands) {
      swatches.push(Swatch {
        strands,
        needle_mm: yarn.Hundredths(4 + at),
        stitches: yarn.Hundredths(count * 2),
        width_cm: 20,
      })
    }
  }

  label_gauge = @label.map(printed => Density(printed.count))
  label = Label { name: "Shetland", color: "{id}", ball_grams: 50, ball_meters: 100, label_gauge }
  lots = List.filled_by(3, at => Lot { dye_lot: "{at}", grams: Grams(@grams[at]) })
  Yarn { id, label, lots, swatches }
}

fn real_design(colors: [SmallColor]) -> Design {
  var meters = Map<Text, Length>()
  for at, color in colors { meters["{at}"] = measures.Meters(color.meters) }

  Design {
    name: "Hat",
    gauge: 21,
    colors: List.filled_by(colors.size, at => Color {
      name: "{at}",
      allows_mixing: colors[at].allows_mixing,
    }),
    sizes: [PatternSize { name: "S", meters }],
  }
}

// Matches the colors to the yarns, and compares the answer with the model's.
fn check_match(colors: [SmallColor], yarns: [SmallYarn], only: [Int]) {
  var selection = Selection { only: copy only }, taken = List<Int>()
  for at, color in colors {
    id = color.chosen else continue
    selection.chosen["{at}"] = id
    if color.meters > 0 { taken.push(id) }
  }

  for id in 0..yarns.size {
    if not only.is_empty() and not only.has(id) { taken.push(id) }
  }

  stash = List.filled_by(yarns.size, id => yarns[id].real(id))
  found = match_sizes(real_design(colors), stash, none, selection)[0]
  expect found.short_meters.units == 100 * least_short(colors, yarns, taken)
  expect (found.verdict == :can_make) == (found.short_meters == 0)
  expect found.colors.size == colors.count(color => color.meters > 0)

  var used = Set<(Int, Text)>(), sources = List<Source>(), needed = 0
  for allotment in found.colors {
    color = colors[allotment.color.to_int() else panic("it's a position")]
    strands = allotment.yarn?.fabric.strands else 1
    needed += 100 * color.meters * strands
    given = allotment.lots.sum(portion => portion.meters.units)
    expect given + allotment.short_meters.units == 100 * color.meters * strands
    expect color.allows_mixing or allotment.lots.size <= 1

    offer = allotment.yarn else {
      expect given == 0 and color.chosen is none
      continue
    }

    expect if color.chosen is some(id) { offer.id == id } else { not taken.has(offer.id) }
    own = yarns[offer.id]
    expect own.fits(strands) and (strands == 1 or not own.fits(1))
    sources.push(own.source(strands))

    shortest_enough = own.grams.filter(grams => 2 * grams >= color.meters * strands).min()
    for portion in allotment.lots {
      grams = own.grams[portion.dye_lot.to_int() else panic("it's a position")]
      expect shortest_enough is none or (grams == shortest_enough and allotment.lots.size == 1)
      expect portion.meters.units <= 200 * grams
      expect used.add((offer.id, portion.dye_lot))
    }
  }

  expect (found.verdict == :too_short) == (10 * found.short_meters.units > needed)

  least_first = [Source.estimated_from_label, :label, :estimated_from_swatch, :measured]
  expect found.gauge_source == least_first.first_where(source => sources.has(source))
}

test "a match keeps the rules, and lacks as little as the model's best" (
  colors: [SmallColor; 3],
  yarns: [SmallYarn; 5],
) {
  check_match(colors.map(color => SmallColor { ..color, chosen: none }), yarns, only: [])
}

test "a match keeps her choices too, and the other colors lack as little as they can" (
  colors: [SmallColor; 3],
  yarns: [SmallYarn; 5],
  only: List<Position>,
) {
  // The routes refuse a yarn that's off the gauge, or is chosen twice.
  var accepted = List<SmallColor>()
  for color in colors {
    is_accepted = color.chosen is some(id)
      and (yarns[id].fits(1) or yarns[id].fits(2))
      and not accepted.any(earlier => earlier.chosen == id)
    accepted.push(if is_accepted { color } else { SmallColor { ..color, chosen: none } })
  }

  check_match(accepted, yarns, only.map(id => Int(id)))
}
