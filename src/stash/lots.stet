// The routes for a yarn's dye lots, which she records by weight.
import error
import json { Json }
import unicode
import server/db { Tx }
import server/http { WithSlashes }
import ../access { Knitter, Login }
import ../measures { Weight }
import ../names { Name }
import ../routes
import ./duplicates
import ./replies { YarnView }

pub fn add_routes(edit router: http.Router<Login>) {
  routes.change(edit router, "PUT /yarns/:id/lots/:dye_lot*", weigh_lot)
  routes.change(edit router, "DELETE /yarns/:id/lots/:dye_lot*", delete_lot)
}

data Weighing is Json { grams: Weight, includes_projects: Bool = false }

// Finishing takes a project's yarn off its lots. If she has weighed just what's left in the ball,
// that would take it off twice.
fn refuse_leftovers(edit tx: Tx, me: Knitter, id: Int, name: Name, grams: Weight) {
  lowered = tx.one<Int>("""
    select yarn_id from {access.own_lots(me)} join {access.own_holds(me)} using (yarn_id, dye_lot_key)
    where yarn_id = {id} and dye_lot_key = {unicode.name_key(name)} and grams > {grams} limit 1
    """)
  if lowered is not none {
    fail error.conflict(
      "One of your projects holds some of that dye lot. Finish it first, or count the yarn in the knitting and send includes_projects as true.",
      code: "lot_is_held",
    )
  }
}

// A new weight replaces the lot's last one, however its name is capitalized, so that the same yarn
// is never counted twice.
fn weigh_lot(
  me: Knitter,
  edit tx: Tx,
  id: Int,
  dye_lot: WithSlashes,
  weighing: Weighing,
) -> YarnView {
  name = error.check_field("dye_lot", Name.of(dye_lot.text), "must have 1 to 100 characters")
  duplicates.refuse_duplicate_lot(edit tx, me, id, name)
  if not weighing.includes_projects { refuse_leftovers(edit tx, me, id, name, weighing.grams) }
  tx.execute("""
    insert into {access.own_lots(me).under_parent(id)} (dye_lot, dye_lot_key, grams)
    values ({name}, {unicode.name_key(name)}, {weighing.grams})
    on conflict (yarn_id, dye_lot_key) do update set dye_lot = {name}, grams = {weighing.grams}
    """)
  replies.show(edit tx, me, id)
}

fn delete_lot(me: Knitter, edit tx: Tx, id: Int, dye_lot: WithSlashes) {
  tx.must_change("""
    delete from {access.own_lots(me)}
    where yarn_id = {id} and dye_lot_key = {unicode.name_key(dye_lot.text)}
    """)
}
