// The routes that answer "what can I make?" and "will my yarn work for this?".
import json { Json }
import server/db { Page }
import server/http
import ./access { Knitter, Login }
import ./catalog { Paging, Pattern }
import ./choices { Use }
import ./fabric { Source }
import ./matching { GaugeCheck, SizeMatch, Verdict }
import ./measures { Amount, Length }
import ./names { Name }
import ./routes
import ./stash
import ./yarn { Yarn }

// These are reads and not queries, so that the matching is done after the snapshot has given its
// connection back, and other requests get their turns meanwhile.
pub fn add_routes(edit router: http.Router<Login>) {
  // The largest page takes about a second, which is past a request's usual CPU limit.
  router.with(http.Options { slow: :cut }, slow => {
    routes.read(edit slow, "GET /matches", list_matches)
    routes.read(edit slow, "GET /patterns/:id/match", show_match)
  })
}

// Naming yarns leaves out the rest of the stash.
data Question is http.Query { yarn_id: List<Int> = [], within_meters: Length? = none }

// A list leaves out each color's yarn and lots, which can come to megabytes for one pattern.
data ListedSize { name: Name, verdict: Verdict, short_meters: Amount, gauge_source: Source? }
ListedSize is Json { writes_null = true }

data Listed is Json { pattern_id: Int, name: Name, sizes: List<ListedSize> }

// Returns the sizes that can be made or nearly can, or none if there aren't any.
fn listed(pattern: Pattern, yarns: [Yarn], within: Length?) -> Listed? {
  claim if matching.match_sizes(pattern.design.value, yarns, within) returns sizes {
    if result is some(found) {
      found.pattern_id == pattern.id
        and found.name == pattern.design.value.name
        and not found.sizes.is_empty()
        and found.sizes.map(size => (size.name, size.verdict, size.short_meters, size.gauge_source))
          == sizes
            .filter(size => size.verdict is :can_make | :near_miss)
            .map(size => (size.name, size.verdict, size.short_meters, size.gauge_source))
    } else {
      every size in sizes { size.verdict == :too_short }
    }
  }

  sizes = matching.match_sizes(pattern.design.value, yarns, within)
    .filter(size => size.verdict != :too_short)
    .map(size => ListedSize {
      name: size.name,
      verdict: size.verdict,
      short_meters: size.short_meters,
      gauge_source: size.gauge_source,
    })

  if sizes.is_empty() { return none }
  Listed { pattern_id: pattern.id, name: pattern.design.value.name, sizes }
}

// A page covers a page of the catalog, which bounds its work. So one that's short or empty may
// still have a `next`.
fn list_matches(
  me: Knitter,
  request: http.Request,
  question: Question,
  paging: Paging,
) -> Page<Listed> {
  claim before stash.load_stash(_, _, only, also) { only == question.yarn_id and also.is_empty() }
  claim before matching.match_sizes(_, _, within, _) { within == question.within_meters }

  (patterns, yarns) = db.snapshot(tx => {
    (catalog.load_page(edit tx, paging), stash.load_stash(edit tx, me, question.yarn_id))
  })

  items = request.compute(() => {
    patterns.items.filter_map(pattern => listed(pattern, yarns, question.within_meters))
  })

  Page { items, next: patterns.next }
}

data Chosen is http.Query { use: List<Use> = [] }

data Report is Json { pattern_id: Int, name: Name, yarns: List<GaugeCheck>, sizes: List<SizeMatch> }

// Shows every size however short it is, and every yarn's gauge, so that a "no" has its reason.
fn show_match(
  me: Knitter,
  request: http.Request,
  id: Int,
  question: Question,
  chosen: Chosen,
) -> Report {
  claim before matching.match_sizes(_, _, _, selection) {
    selection.only == question.yarn_id
      and every choice in chosen.use { selection.chosen.get(choice.color) == choice.yarn_id }
  }

  claim before matching.match_sizes(_, _, within, _) { within == question.within_meters }

  (design, selection, yarns) = db.snapshot(tx => {
    found = catalog.load_pattern(edit tx, id).design.value
    selected = choices.select(found, chosen.use, question.yarn_id, field: "use")
    (found, selected, choices.load_yarns(edit tx, me, found, selected))
  })

  request.compute(() => Report {
    pattern_id: id,
    name: design.name,
    yarns: yarns.map(yarn => matching.check_gauge(design, yarn)),
    sizes: matching.match_sizes(design, yarns, question.within_meters, selection),
  })
}
