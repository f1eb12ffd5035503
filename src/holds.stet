// The meters that projects have set aside. The database refuses a hold that its lot can't cover.
import sql { Row }
import unicode
import server/db { Tx }
import ./access { Knitter }
import ./allocation { Allotment }
import ./measures { Amount, Weight }
import ./yarn { Label }

// What's set aside of one dye lot.
data Hold is Row { yarn_id: Int, dye_lot_key: Text, meters: Amount }

// A project holds just what it shows.
fn holds_for(colors: [Allotment]) -> List<Hold> {
  colors.flat_map(color => color.lots.map(portion => Hold {
    yarn_id: color.yarn?.id else panic("a color only draws on its yarn"),
    dye_lot_key: unicode.name_key(portion.dye_lot),
    meters: portion.meters,
  }))
}

pub fn add(edit tx: Tx, me: Knitter, project_id: Int, colors: [Allotment]) {
  _ = tx.insert_all(access.own_holds(me).under_parent(project_id), holds_for(colors))
}

// Holds what this color now shows, in place of what it did.
pub fn replace_color(edit tx: Tx, me: Knitter, project_id: Int, color: Allotment) {
  yarn_id = color.yarn?.id else panic("a project's color has its yarn")

  // No other color of the project has this yarn, so its holds are this color's.
  tx.execute("""
    delete from {access.own_holds(me)} where project_id = {project_id} and yarn_id = {yarn_id}
    """)
  add(edit tx, me, project_id, [color])
}

// Returns what all of her projects hold of these yarns, by the yarn's id and the lot's key.
pub fn totals(edit tx: Tx, me: Knitter, yarn_ids: [Int]) -> Map<(Int, Text), Amount> {
  sums = tx.all<Hold>("""
    select yarn_id, dye_lot_key, sum(meters) as meters from {access.own_holds(me)}
    where yarn_id = any({yarn_ids}) group by yarn_id, dye_lot_key
    """)
  Map.of(sums, sum => ((sum.yarn_id, sum.dye_lot_key), sum.meters))
}

data HeldLot is Row { hold: Hold, grams: Weight, label: Label }

// Takes what a project holds off its lots' weights. The project has to be deleted in the same
// transaction, or it would still hold those meters.
pub fn use_up(edit tx: Tx, me: Knitter, project_id: Int) {
  lots = tx.all<HeldLot>("""
    select * from {access.own_holds(me)}
    join {access.own_lots(me)} using (yarn_id, dye_lot_key)
    join {access.own_yarns(me)} on yarn.id = yarn_id
    where project_id = {project_id}
    """)
  for lot in lots {
    tx.must_change("""
      update {access.own_lots(me)} set grams = {lot.label.weight_after(lot.grams, lot.hold.meters)}
      where yarn_id = {lot.hold.yarn_id} and dye_lot_key = {lot.hold.dye_lot_key}
      """)
  }
}
