// The rules that matching.stet's claims are written in. They're about the design and the stash as
// they were entered, and lengths are in centimeters. None of this runs, and it stays apart from the
// code that it checks even where the two look alike.
part of matching

// ## What a color may be given

pub spec fn entered_length(size: PatternSize, color: Color) -> Int {
  size.meters.get(color.name)?.units else 0
}

pub spec fn used_colors(design: Design, size: PatternSize) -> [Color] {
  design.colors.filter(color => entered_length(size, color) > 0)
}

// Whether each portion is within its dye lot, beside what her projects hold of that, and no lot
// gives two.
pub spec fn has_portions(yarn: Yarn, portions: [Portion]) -> Bool {
  (every portion in portions {
    portion.at < yarn.lots.size
      and portion.dye_lot == yarn.lots[portion.at].dye_lot
      and portion.meters + yarn.lots[portion.at].held
        <= yarn.label.length_of(yarn.lots[portion.at].grams)
  })
    and every b in 0..portions.size {
      every a in 0..b { portions[a].at < portions[b].at }
    }
}

// Whether the rules let this color be knitted so, with what's said to be short still to be found.
pub spec fn is_allowed(
  allotment: Allotment,
  color: Color,
  size: PatternSize,
  design: Design,
  stash: [Yarn],
) -> Bool {
  allotment.color == color.name
    // Each strand needs the designer's whole length.
    and allotment.needed_meters.units
      == entered_length(size, color) * (allotment.yarn?.fabric.strands else 1)
    and allotment.lots.sum(portion => portion.meters) + allotment.short_meters
      == allotment.needed_meters
    // Dye lots are only mixed where the designer allows it.
    and (color.allows_mixing or allotment.lots.size <= 1)
    // What's assigned is in her stash, and is at the pattern's gauge.
    and if allotment.yarn is some(offer) {
      any yarn in stash {
        yarn.id == offer.id
          and yarn.label.name == offer.name
          and yarn.label.color == offer.color
          and suits(yarn, offer.fabric, design)
          and has_portions(yarn, allotment.lots)
      }
    } else {
      allotment.lots.is_empty()
    }
}

// Whether there's an allotment for each color that the size uses, in order, and each is allowed.
pub spec fn fills(
  allotments: [Allotment],
  size: PatternSize,
  design: Design,
  stash: [Yarn],
) -> Bool {
  opaque
  allotments.size == used_colors(design, size).size
    and every at, color in used_colors(design, size) {
      is_allowed(allotments[at], color, size, design, stash)
    }
}

// Whether each lot that's drawn on would still have all that her projects hold of it.
pub spec fn leaves_held_meters(colors: [Allotment], stash: [Yarn]) -> Bool {
  opaque
  every color in colors {
    every portion in color.lots {
      any yarn in stash {
        color.yarn?.id == yarn.id and any lot in yarn.lots {
          lot.dye_lot == portion.dye_lot
            and (portion.meters.units + lot.held.units) * yarn.label.ball_grams.units
              <= lot.grams.units * yarn.label.ball_meters.units
        }
      }
    }
  }
}

// ## Her choices

// Whether the color has the yarn that she chose for it, or if she chose none, no yarn that she left
// out.
pub spec fn is_as_selected(allotment: Allotment, selection: Selection) -> Bool {
  if selection.chosen.get(allotment.color) is some(id) { return allotment.yarn?.id == id }
  offer = allotment.yarn else return true
  selection.only.is_empty() or selection.only.has(offer.id)
}

pub spec fn are_as_selected(allotments: [Allotment], selection: Selection) -> Bool {
  opaque
  every allotment in allotments { is_as_selected(allotment, selection) }
}

// ## What she lacks

// Whether every use of the stash that the rules and her selection allow lacks at least this much.
pub spec fn none_lacks_less(
  short: Amount,
  size: PatternSize,
  design: Design,
  stash: [Yarn],
  selection: Selection,
) -> Bool {
  opaque
  every other: List<Allotment> {
    if fills(other, size, design, stash)
        and are_as_selected(other, selection)
        and allocation.shares_no_yarn(other) {
      short.units <= other.sum(allotment => allotment.short_meters.units)
    }
  }
}

// Whether a miss is past the knitter's own limit, or if she gave none, a tenth of what the size is
// said to need.
pub spec fn is_far(size: SizeMatch, within: Length?) -> Bool {
  if within is some(most) { return size.short_meters > most }
  size.short_meters.units * 10 > size.colors.sum(color => color.needed_meters.units)
}

// Whether the lots come to at least nine tenths of what the colors need.
pub spec fn gives_nine_tenths(colors: [Allotment]) -> Bool {
  opaque
  10 * colors.sum(color => color.lots.sum(portion => portion.meters).units)
    >= 9 * colors.sum(color => color.needed_meters.units)
}

// ## Gauges

// Whether the yarn may be offered this way, at the designer's gauge and tolerance.
pub spec fn suits(yarn: Yarn, way: Fabric, design: Design) -> Bool {
  may_offer(yarn, way, Target { gauge: design.gauge, tolerance: design.gauge_tolerance })
}

pub spec fn is_on_gauge(swatch: Swatch, design: Design) -> Bool {
  (swatch.gauge().units - design.gauge.units).abs() <= design.gauge_tolerance.units
}

// Whether each yarn that's offered unmeasured has no swatch at the pattern's gauge.
pub spec fn overlooks_no_swatch(colors: [Allotment], design: Design, stash: [Yarn]) -> Bool {
  opaque
  every color in colors {
    if color.yarn is some(offer) and offer.fabric.gauge_source != :measured {
      any yarn in stash {
        yarn.id == offer.id and every swatch in yarn.swatches { not is_on_gauge(swatch, design) }
      }
    }
  }
}

// Whether she has knitted each assigned yarn to the pattern's gauge, held as it's offered.
pub spec fn are_all_swatched(colors: [Allotment], design: Design, stash: [Yarn]) -> Bool {
  opaque
  every color in colors {
    if color.yarn is some(offer) {
      any yarn in stash {
        yarn.id == offer.id and any swatch in yarn.swatches {
          swatch.strands == offer.fabric.strands and is_on_gauge(swatch, design)
        }
      }
    }
  }
}

// The code goes by the order of Source's cases, so this spells the order out to check that too.
pub spec fn trust(source: Source) -> Int {
  match source {
    :measured => 4
    :estimated_from_swatch => 3
    :label => 2
    :estimated_from_label => 1
  }
}

// Whether `shown` is the source of an assigned yarn, and no assigned yarn's is less trusted.
pub spec fn is_least_trusted(shown: Source?, colors: [Allotment]) -> Bool {
  source = shown else return every color in colors { color.yarn is none }
  (any color in colors { color.yarn?.fabric.gauge_source == source }) and every color in colors {
    if color.yarn is some(offer) { trust(source) <= trust(offer.fabric.gauge_source) }
  }
}
