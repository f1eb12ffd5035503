// The routes for a knitter's own yarn.
import error
import format { Flat }
import json { Json }
import sql { Row }
import unicode
import server/db { Page, Tx }
import server/http { Created, WithSlashes }
import server/owned
import server/row
import ./access { Knitter, Login }
import ./holds
import ./measures { Amount, Density, Meters, Weight }
import ./names { Name, look_key }
import ./routes
import ./supply
import ./yarn { Label, Lot, NeedleSize, Strands, Swatch, Yarn }

pub fn add_routes(edit router: http.Router<Login>) {
  routes.query(edit router, "GET /yarns", list_yarns)
  routes.query(edit router, "GET /yarns/:id", show_yarn)
  routes.change(edit router, "POST /yarns", add_yarn)
  routes.change(edit router, "PUT /yarns/:id", replace_label)
  routes.change(edit router, "DELETE /yarns/:id", delete_yarn)
  routes.change(edit router, "PUT /yarns/:id/lots/:dye_lot*", weigh_lot)
  routes.change(edit router, "DELETE /yarns/:id/lots/:dye_lot*", delete_lot)
  routes.change(edit router, "POST /yarns/:id/swatches", record_swatch)
  routes.change(edit router, "DELETE /yarns/:id/swatches/:strands/:needle_mm", delete_swatch)
}

// ## Loading

data YarnRow is Row { id: Int, label: Label }
data LotRow is Row { yarn_id: Int, dye_lot_key: Text, lot: Lot }
data SwatchRow is Row { yarn_id: Int, swatch: Swatch }

// Adds what's recorded under each of these yarns.
fn load_details(edit tx: Tx, me: Knitter, rows: [YarnRow]) -> List<Yarn> {
  claim if succeeds { yarn.are_distinct(result) }

  var yarns = Map.of(rows, each => (each.id, Yarn { id: each.id, label: each.label }))
  ids = yarns.keys()
  held = holds.totals(edit tx, me, ids)

  // They're listed heaviest first and then by name, which `supply.sort_for_mixing` keeps for a tie.
  lots = tx.all<LotRow>("""
    select * from {access.own_lots(me)} where yarn_id = any({ids}) order by grams desc, dye_lot_key
    """)
  for stored in lots {
    edit owner = yarns.get(stored.yarn_id) else panic("only these yarns' lots were selected")
    owner.lots.push(Lot {
      ..stored.lot,
      held: held.get((stored.yarn_id, stored.dye_lot_key)) else 0,
    })
  }

  swatches = tx.all<SwatchRow>("""
    select * from {access.own_swatches(me)} where yarn_id = any({ids}) order by strands, needle_mm
    """)
  for stored in swatches {
    edit owner = yarns.get(stored.yarn_id) else panic("only these yarns' swatches were selected")
    owner.swatches.push(stored.swatch)
  }

  yarns.values()
}

// Someone else's yarn gets 404, as if it didn't exist.
fn load_yarn(edit tx: Tx, me: Knitter, id: Int) -> Yarn {
  stored = error.found(tx.find<YarnRow>(access.own_yarns(me), id))
  load_details(edit tx, me, [stored])[0]
}

// Returns the yarns in `only`, or all of hers if that's empty, and those in `also`. Each is
// returned once, with its lots in the order that they're mixed in. Any that's named has to be hers.
pub fn load_stash(edit tx: Tx, me: Knitter, only: [Int], also: [Int] = []) -> List<Yarn> {
  claim if succeeds { yarn.are_distinct(result) }

  named = only + also
  rows = tx.all<YarnRow>("""
    select * from {access.own_yarns(me)} where {only.is_empty()} or id = any({named}) order by id
    """)
  found = Set.of(rows.map(stored => stored.id))
  if not named.all(id => found.has(id)) { fail error.not_found("One of those yarns wasn't found.") }

  var yarns = load_details(edit tx, me, rows)
  for edit own in yarns { supply.sort_for_mixing(edit own) }
  yarns
}

// ## Replies

data LotView is Json { dye_lot: Name, grams: Weight, meters: Amount, free_meters: Meters }
data SwatchView is Json { swatch: Flat<Swatch>, gauge: Density }

data YarnView is Json {
  id: Int,
  label: Flat<Label>,
  lots: List<LotView>,
  swatches: List<SwatchView>,
}

fn view(yarn: Yarn) -> YarnView {
  YarnView {
    id: yarn.id,
    label: Flat(yarn.label),
    lots: yarn.lots.map(lot => LotView {
      dye_lot: lot.dye_lot,
      grams: lot.grams,
      meters: yarn.label.length_of(lot.grams),
      free_meters: yarn.label.free_length(lot),
    }),
    swatches: yarn.swatches.map(swatch => SwatchView {
      swatch: Flat(swatch),
      gauge: swatch.gauge(),
    }),
  }
}

// ## Yarns

fn list_yarns(me: Knitter, edit tx: Tx, paging: owned.Wanted<100>) -> Page<YarnView> {
  page = tx.page<YarnRow>(access.own_yarns(me), "id", paging.page())
  Page { items: load_details(edit tx, me, page.items).map(view), next: page.next }
}

fn show_yarn(me: Knitter, edit tx: Tx, id: Int) -> YarnView { view(load_yarn(edit tx, me, id)) }

data YarnName is Row { id: Int, name: Name, color: Name }

// A yarn that was recorded twice could be given to two colors. `replaced` is the yarn that will get
// this label, which may have it already.
fn refuse_duplicate(edit tx: Tx, me: Knitter, label: Label, replaced: Int?) {
  twin = tx.one<Int>("""
    select id from {access.own_yarns(me)}
    where name_key = {unicode.name_key(label.name)} and color_key = {unicode.name_key(label.color)}
    """)
  if twin is not none {
    // It can keep its own name, even if that looks like another's.
    if twin == replaced { return }
    fail error.conflict("You already have that yarn in that color.", code: "yarn_exists")
  }

  (name, color) = (look_key(label.name), look_key(label.color))
  for own in tx.all<YarnName>("select id, name, color from {access.own_yarns(me)} order by id") {
    if own.id != replaced and look_key(own.color) == color and look_key(own.name) == name {
      fail error.conflict(
        "That name and color look like your yarn {own.id}'s.",
        code: "yarn_exists",
      )
    }
  }
}

fn add_yarn(me: Knitter, edit tx: Tx, label: Label) -> Created<YarnView> {
  refuse_duplicate(edit tx, me, label, replaced: none)
  id = row.required(tx.execute_one<Int>("""
    insert into {access.own_yarns(me)}
      (name, name_key, color, color_key, ball_grams, ball_meters, label_gauge)
    values ({label.name}, {unicode.name_key(label.name)},
      {label.color}, {unicode.name_key(label.color)},
      {label.ball_grams}, {label.ball_meters}, {label.label_gauge})
    returning id
    """))
  Created(view(load_yarn(edit tx, me, id)))
}

fn replace_label(me: Knitter, edit tx: Tx, id: Int, label: Label) -> YarnView {
  refuse_duplicate(edit tx, me, label, replaced: id)
  tx.must_change("""
    update {access.own_yarns(me)}
    set name = {label.name}, name_key = {unicode.name_key(label.name)},
      color = {label.color}, color_key = {unicode.name_key(label.color)},
      ball_grams = {label.ball_grams}, ball_meters = {label.ball_meters},
      label_gauge = {label.label_gauge}
    where id = {id}
    """)
  view(load_yarn(edit tx, me, id))
}

fn delete_yarn(me: Knitter, edit tx: Tx, id: Int) {
  tx.must_change("delete from {access.own_yarns(me)} where id = {id}")
}

// ## Dye lots

data Weighing is Json { grams: Weight, includes_projects: Bool = false }

// Finishing takes a project's yarn off its lots. If she has weighed just what's left in the ball,
// that would take it off twice.
fn refuse_leftovers(edit tx: Tx, me: Knitter, id: Int, name: Name, grams: Weight) {
  lowered = tx.one<Int>("""
    select yarn_id from {access.own_lots(me)} join {access.own_holds(me)} using (yarn_id, dye_lot_key)
    where yarn_id = {id} and dye_lot_key = {unicode.name_key(name)} and grams > {grams} limit 1
    """)
  if lowered is not none {
    fail error.conflict(
      "One of your projects holds some of that dye lot. Finish it first, or count the yarn in the knitting and send includes_projects as true.",
      code: "lot_is_held",
    )
  }
}

// A lot that she already has can be weighed, even if it looks like another.
fn refuse_look_alike(edit tx: Tx, me: Knitter, id: Int, name: Name) {
  recorded = tx.all<Name>("select dye_lot from {access.own_lots(me)} where yarn_id = {id}")
  if recorded.any(other => unicode.name_key(other) == unicode.name_key(name)) { return }
  if recorded.any(other => look_key(other) == look_key(name)) {
    fail error.conflict(
      "That looks like another of this yarn's dye lots. To weigh that one, spell it as it's listed.",
      code: "lot_exists",
    )
  }
}

// A new weight replaces the lot's last one, however its name is capitalized, so that the same yarn
// is never counted twice.
fn weigh_lot(
  me: Knitter,
  edit tx: Tx,
  id: Int,
  dye_lot: WithSlashes,
  weighing: Weighing,
) -> YarnView {
  name = error.check_field("dye_lot", Name.of(dye_lot.text), "must have 1 to 100 characters")
  refuse_look_alike(edit tx, me, id, name)
  if not weighing.includes_projects { refuse_leftovers(edit tx, me, id, name, weighing.grams) }
  tx.execute("""
    insert into {access.own_lots(me).under_parent(id)} (dye_lot, dye_lot_key, grams)
    values ({name}, {unicode.name_key(name)}, {weighing.grams})
    on conflict (yarn_id, dye_lot_key) do update set dye_lot = {name}, grams = {weighing.grams}
    """)
  view(load_yarn(edit tx, me, id))
}

fn delete_lot(me: Knitter, edit tx: Tx, id: Int, dye_lot: WithSlashes) {
  tx.must_change("""
    delete from {access.own_lots(me)}
    where yarn_id = {id} and dye_lot_key = {unicode.name_key(dye_lot.text)}
    """)
}

// ## Swatches

// Measuring again with the same strands and needles replaces the earlier measurement.
fn record_swatch(me: Knitter, edit tx: Tx, id: Int, swatch: Swatch) -> YarnView {
  tx.execute("""
    insert into {access.own_swatches(me).under_parent(id)} (strands, needle_mm, stitches, width_cm)
    values ({swatch.strands}, {swatch.needle_mm}, {swatch.stitches}, {swatch.width_cm})
    on conflict (yarn_id, strands, needle_mm)
      do update set stitches = {swatch.stitches}, width_cm = {swatch.width_cm}
    """)
  view(load_yarn(edit tx, me, id))
}

fn delete_swatch(me: Knitter, edit tx: Tx, id: Int, strands: Strands, needle_mm: NeedleSize) {
  tx.must_change("""
    delete from {access.own_swatches(me)}
    where yarn_id = {id} and strands = {strands} and needle_mm = {needle_mm}
    """)
}
