// Keeps a yarn or a dye lot from being recorded twice.
import error
import sql { Row }
import unicode
import server/db { Tx }
import ../access { Knitter }
import ../names { Name, look_key }
import ../yarn { Label }

data YarnName is Row { id: Int, name: Name, color: Name }

// A yarn that was recorded twice could be given to two colors. `replaced` is the yarn that will get
// this label, which may have it already.
pub fn refuse_duplicate(edit tx: Tx, me: Knitter, label: Label, replaced: Int?) {
  twin = tx.one<Int>("""
    select id from {access.own_yarns(me)}
    where name_key = {unicode.name_key(label.name)} and color_key = {unicode.name_key(label.color)}
    """)
  if twin is not none {
    // It can keep its own name, even if that looks like another's.
    if twin == replaced { return }
    fail error.conflict("You already have that yarn in that color.", code: "yarn_exists")
  }

  (name, color) = (look_key(label.name), look_key(label.color))
  for own in tx.all<YarnName>("select id, name, color from {access.own_yarns(me)} order by id") {
    if own.id != replaced and look_key(own.color) == color and look_key(own.name) == name {
      fail error.conflict(
        "That name and color look like your yarn {own.id}'s.",
        code: "yarn_exists",
      )
    }
  }
}

// A lot that she already has can be weighed, even if it looks like another.
pub fn refuse_look_alike(edit tx: Tx, me: Knitter, id: Int, name: Name) {
  recorded = tx.all<Name>("select dye_lot from {access.own_lots(me)} where yarn_id = {id}")
  if recorded.any(other => unicode.name_key(other) == unicode.name_key(name)) { return }
  if recorded.any(other => look_key(other) == look_key(name)) {
    fail error.conflict(
      "That looks like another of this yarn's dye lots. To weigh that one, spell it as it's listed.",
      code: "lot_exists",
    )
  }
}
