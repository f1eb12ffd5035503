// Which gauge a yarn knits to, and whether that suits a pattern.
import json { Json }
import sql { Row }
import ./measures { Density, Gauge }
import ./yarn { NeedleSize, Strands, Swatch, Yarn }

// Where a gauge comes from, with the most trusted first. An estimate is made from the gauge for the
// other number of strands.
pub type Source = measured | estimated_from_swatch | label | estimated_from_label
pub Source is Row

// One way to knit a yarn. `needle_mm` is only known for one that was measured.
pub data Fabric {
  strands: Strands,
  gauge: Density,
  gauge_source: Source,
  needle_mm: NeedleSize? = none,
}

pub Fabric is Json

// The gauges that a pattern accepts.
pub data Target { gauge: Gauge, tolerance: Density }

pub fn Target.accepts(self, gauge: Density) -> Bool {
  claim result == (@gauge - @tolerance <= gauge <= @gauge + @tolerance)

  @distance_to(gauge) <= @tolerance
}

fn Target.distance_to(self, gauge: Density) -> Density { (gauge - @gauge).abs() }

// ## The rules, for proofs

// The gauge with this many strands, in hundredths, given the gauge with the other number.
pub spec fn estimate(other: Density, strands: Int) -> Int {
  if strands == 2 { (other.units * 70 + 50) / 100 } else { (other.units * 100 + 35) / 70 }
}

// Whether the yarn counts as knitting this way. An estimate only counts where there's no
// measurement, and the label only where there's no swatch at all.
pub spec fn knits_to(yarn: Yarn, way: Fabric) -> Bool {
  match way.gauge_source {
    :measured => any swatch in yarn.swatches {
      swatch.strands == way.strands
        and way.needle_mm == swatch.needle_mm
        and swatch.gauge() == way.gauge
    }
    :estimated_from_swatch => way.needle_mm is none
      and (every swatch in yarn.swatches { swatch.strands != way.strands })
      and any swatch in yarn.swatches { way.gauge.units == estimate(swatch.gauge(), way.strands) }
    :label => way.needle_mm is none
      and yarn.swatches.is_empty()
      and way.strands == 1
      and yarn.label.label_gauge == way.gauge
    :estimated_from_label => way.needle_mm is none
      and yarn.swatches.is_empty()
      and way.strands == 2
      and yarn.label.label_gauge is some(printed)
      and way.gauge.units == estimate(printed, 2)
  }
}

// How far this is from the pattern's gauge, in hundredths.
pub spec fn off_by(way: Fabric, gauge: Gauge) -> Int { (way.gauge.units - gauge.units).abs() }

// Whether she has knitted the yarn to the target, held either way.
pub spec fn is_swatched_to(yarn: Yarn, target: Target) -> Bool {
  any swatch in yarn.swatches {
    (swatch.gauge().units - target.gauge.units).abs() <= target.tolerance.units
  }
}

// Whether the yarn may be offered this way. If any of its swatches fits, only those that fit may.
pub spec fn may_offer(yarn: Yarn, way: Fabric, target: Target) -> Bool {
  knits_to(yarn, way)
    and off_by(way, target.gauge) <= target.tolerance.units
    and (way.gauge_source == :measured or not is_swatched_to(yarn, target))
}

// ## Choosing

// The knitters' rule of thumb is that two strands give 70% as many stitches as one.
fn doubled(gauge: Density) -> Density { (gauge * 7).div(10, :half_up) }
fn undoubled(gauge: Density) -> Density { (gauge * 10).div(7, :half_up) }

// Returns all that's known of how the yarn knits with this many strands.
fn fabrics(yarn: Yarn, strands: Strands) -> List<Fabric> {
  claim every way in result { way.strands == strands and knits_to(yarn, way) }
  claim every way: Fabric {
    if way.strands == strands and knits_to(yarn, way) { result.has(way) }
  }

  claim result.is_empty() == (yarn.swatches.is_empty() and yarn.label.label_gauge is none)

  measured = yarn.swatches.filter(swatch => swatch.strands == strands)
  if not measured.is_empty() {
    return measured.map(swatch => Fabric {
      strands,
      gauge: swatch.gauge(),
      gauge_source: :measured,
      needle_mm: swatch.needle_mm,
    })
  }

  if not yarn.swatches.is_empty() {
    return yarn.swatches.map(swatch => Fabric {
      strands,
      gauge: if strands == 2 { doubled(swatch.gauge()) } else { undoubled(swatch.gauge()) },
      gauge_source: :estimated_from_swatch,
    })
  }

  printed = yarn.label.label_gauge else return []
  if strands == 1 {
    return [Fabric { strands, gauge: printed, gauge_source: :label }]
  }

  [Fabric { strands, gauge: doubled(printed), gauge_source: :estimated_from_label }]
}

fn Target.is_met_by_swatch(self, fabric: Fabric) -> Bool {
  fabric.gauge_source == :measured and @accepts(fabric.gauge)
}

// Returns the way to knit this yarn that comes nearest to the target, which may still not accept
// it. A swatch that's accepted wins over any estimate. After that a single strand that's accepted
// wins, since it needs half the yarn. Returns none if the yarn has no swatch, and no gauge on its
// label.
pub fn nearest(yarn: Yarn, target: Target) -> Fabric? {
  claim (result is none) == (yarn.swatches.is_empty() and yarn.label.label_gauge is none)

  // If she has measured the yarn held that way, the gauge is one that she measured.
  claim if result is some(found) and yarn.swatches.any(swatch => swatch.strands == found.strands) {
    yarn.swatches.any(swatch => swatch.strands == found.strands and swatch.gauge() == found.gauge)
  }

  // A yarn that she has knitted to the pattern's gauge is never turned down, or left to an
  // estimate.
  claim every swatch in yarn.swatches {
    if target.accepts(swatch.gauge()) {
      result is some(found) and target.accepts(found.gauge) and found.gauge_source == :measured
    }
  }

  claim if result is some(found) { knits_to(yarn, found) }

  // If any way of knitting it fits, this one may be offered.
  claim every way: Fabric {
    if knits_to(yarn, way) and off_by(way, target.gauge) <= target.tolerance.units {
      result is some(found) and may_offer(yarn, found, target)
    }
  }

  // No way that may be offered takes fewer strands.
  claim every way: Fabric {
    if may_offer(yarn, way, target) { result is some(found) and found.strands <= way.strands }
  }

  // No other way is nearer, unless it's double and a single strand fits, or it's an estimate and a
  // swatch fits.
  claim every way: Fabric {
    if knits_to(yarn, way) and result is some(found) {
      off_by(found, target.gauge) <= off_by(way, target.gauge)
        or (found.strands < way.strands and off_by(found, target.gauge) <= target.tolerance.units)
        or (way.gauge_source != :measured and is_swatched_to(yarn, target))
    }
  }

  single = try fabrics(yarn, 1).min_by(fabric => target.distance_to(fabric.gauge))
  if target.is_met_by_swatch(single) { return single }

  double = try fabrics(yarn, 2).min_by(fabric => target.distance_to(fabric.gauge))
  if target.is_met_by_swatch(double) { return double }
  if target.accepts(single.gauge) { return single }
  if target.distance_to(double.gauge) < target.distance_to(single.gauge) { double } else { single }
}

// Once a yarn has a swatch, its label makes no difference.
pub proof fn swatch_overrides_label(a: Yarn, b: Yarn, target: Target) {
  require not a.swatches.is_empty(), a.swatches == b.swatches

  claim nearest(a, target) == nearest(b, target)
}
