// Loads a knitter's yarns, with their dye lots and swatches. The routes that change them are in
// stash/.
import error
import sql { Row }
import server/db { Page, Tx }
import server/owned
import ./access { Knitter }
import ./holds
import ./supply
import ./yarn { Label, Lot, Swatch, Yarn }

data YarnRow is Row { id: Int, label: Label }
data LotRow is Row { yarn_id: Int, dye_lot_key: Text, lot: Lot }
data SwatchRow is Row { yarn_id: Int, swatch: Swatch }

// Adds what's recorded under each of these yarns.
fn load_details(edit tx: Tx, me: Knitter, rows: [YarnRow]) -> List<Yarn> {
  claim if succeeds { yarn.are_distinct(result) }

  var yarns = Map.of(rows, each => (each.id, Yarn { id: each.id, label: each.label }))
  ids = yarns.keys()
  held = holds.totals(edit tx, me, ids)

  // They're listed heaviest first and then by name, which `supply.sort_for_mixing` keeps for a tie.
  lots = tx.all<LotRow>("""
    select * from {access.own_lots(me)} where yarn_id = any({ids}) order by grams desc, dye_lot_key
    """)
  for stored in lots {
    edit owner = yarns.get(stored.yarn_id) else panic("only these yarns' lots were selected")
    owner.lots.push(Lot {
      ..stored.lot,
      held: held.get((stored.yarn_id, stored.dye_lot_key)) else 0,
    })
  }

  swatches = tx.all<SwatchRow>("""
    select * from {access.own_swatches(me)} where yarn_id = any({ids}) order by strands, needle_mm
    """)
  for stored in swatches {
    edit owner = yarns.get(stored.yarn_id) else panic("only these yarns' swatches were selected")
    owner.swatches.push(stored.swatch)
  }

  yarns.values()
}

// Someone else's yarn gets 404, as if it didn't exist.
pub fn load_yarn(edit tx: Tx, me: Knitter, id: Int) -> Yarn {
  stored = error.found(tx.find<YarnRow>(access.own_yarns(me), id))
  load_details(edit tx, me, [stored])[0]
}

// Reads a list's `after` and `limit` from the query string.
pub type Paging = owned.Wanted<100>

pub fn load_page(edit tx: Tx, me: Knitter, paging: Paging) -> Page<Yarn> {
  rows = tx.page<YarnRow>(access.own_yarns(me), "id", paging.page())
  Page { items: load_details(edit tx, me, rows.items), next: rows.next }
}

// Returns the yarns in `only`, or all of hers if that's empty, and those in `also`. Each is
// returned once, with its lots in the order that they're mixed in. Any that's named has to be hers.
pub fn load_stash(edit tx: Tx, me: Knitter, only: [Int], also: [Int] = []) -> List<Yarn> {
  claim if succeeds { yarn.are_distinct(result) }

  named = only + also
  rows = tx.all<YarnRow>("""
    select * from {access.own_yarns(me)} where {only.is_empty()} or id = any({named}) order by id
    """)
  found = Set.of(rows.map(stored => stored.id))
  if not named.all(id => found.has(id)) { fail error.not_found("One of those yarns wasn't found.") }

  var yarns = load_details(edit tx, me, rows)
  for edit own in yarns { supply.sort_for_mixing(edit own) }
  yarns
}
