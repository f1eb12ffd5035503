// The routes for patterns. The designer writes them, and every knitter reads them.
import error
import format { Flat }
import json { AsText, Json }
import unicode
import server/db { Page, Tx }
import server/http { Created, Staff }
import server/owned
import server/row
import ./access { Knitter, Login, PatternRow }
import ./design { Design }
import ./refusals { bad_field }
import ./routes

pub fn add_routes(edit router: http.Router<Login>) {
  routes.query(edit router, "GET /patterns", list_patterns)
  routes.query(edit router, "GET /patterns/:id", show_pattern)
  routes.change(edit router, "DELETE /patterns/:id", delete_pattern)

  // Each size repeats every color's name.
  router.with(http.Options { max_body: 1 << 20 }, large => {
    routes.change(edit large, "POST /patterns", add_pattern)
    routes.change(edit large, "PUT /patterns/:id", replace_pattern)
  })
}

pub data Pattern is Json { id: Int, design: Flat<Design> }

fn pattern_of(stored: PatternRow) -> Pattern {
  design = Design {
    name: stored.name,
    gauge: stored.gauge,
    gauge_tolerance: stored.gauge_tolerance,
    colors: stored.colors.value,
    sizes: stored.sizes.value,
  }

  Pattern { id: stored.id, design: Flat(design) }
}

// Reads a list's `after` and `limit` from the query string.
pub type Paging = owned.Wanted<50>

pub fn load_page(edit tx: Tx, paging: Paging) -> Page<Pattern> {
  rows = tx.page<PatternRow>(access.patterns(), "id", paging.page())
  Page { items: rows.items.map(pattern_of), next: rows.next }
}

pub fn load_pattern(edit tx: Tx, id: Int) -> Pattern {
  pattern_of(error.found(tx.find<PatternRow>(access.patterns(), id)))
}

fn list_patterns(_: Knitter, edit tx: Tx, paging: Paging) -> Page<Pattern> {
  load_page(edit tx, paging)
}

fn show_pattern(_: Knitter, edit tx: Tx, id: Int) -> Pattern { load_pattern(edit tx, id) }

// `replaced` is the pattern that this design will replace, which may have the same name.
fn check_design(edit tx: Tx, designer: Staff<Login>, design: Design, replaced: Int?) {
  if design.flaw() is some(flaw) { fail bad_field(flaw.field, flaw.message) }

  namesake = tx.one<Int>("""
    select id from {access.patterns_for_designer(designer)}
    where name_key = {unicode.name_key(design.name)}
    """)
  if namesake is not none and namesake != replaced {
    fail error.conflict("Another pattern has that name.", code: "name_taken")
  }
}

fn add_pattern(designer: Staff<Login>, edit tx: Tx, design: Design) -> Created<Pattern> {
  check_design(edit tx, designer, design, replaced: none)
  id = row.required(tx.execute_one<Int>("""
    insert into {access.patterns_for_designer(designer)}
      (name, name_key, gauge, gauge_tolerance, colors, sizes)
    values ({design.name}, {unicode.name_key(design.name)}, {design.gauge},
      {design.gauge_tolerance}, {AsText(design.colors)}, {AsText(design.sizes)})
    returning id
    """))
  Created(Pattern { id, design: Flat(design) })
}

fn replace_pattern(designer: Staff<Login>, edit tx: Tx, id: Int, design: Design) -> Pattern {
  check_design(edit tx, designer, design, replaced: id)
  tx.must_change("""
    update {access.patterns_for_designer(designer)}
    set name = {design.name}, name_key = {unicode.name_key(design.name)}, gauge = {design.gauge},
      gauge_tolerance = {design.gauge_tolerance},
      colors = {AsText(design.colors)}, sizes = {AsText(design.sizes)}
    where id = {id}
    """)
  Pattern { id, design: Flat(design) }
}

fn delete_pattern(designer: Staff<Login>, edit tx: Tx, id: Int) {
  tx.must_change("delete from {access.patterns_for_designer(designer)} where id = {id}")
}
