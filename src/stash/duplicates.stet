// Keeps a yarn or a dye lot from being recorded twice, and so from being assigned twice. Both
// take the same two steps. A name that's already its own may stay, since earlier releases let
// look-alikes in. Any other name is refused if it looks like one that's recorded.
import error
import sql { Row }
import unicode
import server/db { Tx }
import ../access { Knitter }
import ../names { Name, look_key }
import ../yarn { Label }

// Returns the position of the first of `recorded` that looks like `new` in every part. A yarn's
// name has two parts, and a lot's has one.
fn find_look_alike<n>(new: [Str; n], recorded: [[Str; n]]) -> Size? {
  looks = new.map(part => look_key(part))
  recorded.find_where(other => every at in 0..n { look_key(other[at]) == looks[at] })
}

data YarnName is Row { id: Int, name: Name, color: Name }

// `replaced` is the yarn that will get this label, if it isn't a new one.
pub fn refuse_duplicate_yarn(edit tx: Tx, me: Knitter, label: Label, replaced: Int?) {
  // She may have 500, so the same name is found by the index before they're all read.
  namesake = tx.one<Int>("""
    select id from {access.own_yarns(me)}
    where name_key = {unicode.name_key(label.name)} and color_key = {unicode.name_key(label.color)}
    """)
  if namesake is not none {
    if namesake == replaced { return }
    fail error.conflict("You already have that yarn in that color.", code: "yarn_exists")
  }

  var others = tx.all<YarnName>("select id, name, color from {access.own_yarns(me)} order by id")
  others.retain(other => other.id != replaced)
  recorded = others.map(other => [other.color[..], other.name[..]])
  if find_look_alike([label.color[..], label.name[..]], recorded) is some(at) {
    fail error.conflict(
      "That name and color look like your yarn {others[at].id}'s.",
      code: "yarn_exists",
    )
  }
}

// A lot is known by its name, so one with the same name is the lot that's being weighed.
pub fn refuse_duplicate_lot(edit tx: Tx, me: Knitter, yarn_id: Int, name: Name) {
  lots = tx.all<Name>("select dye_lot from {access.own_lots(me)} where yarn_id = {yarn_id}")
  if lots.any(other => unicode.name_key(other) == unicode.name_key(name)) { return }

  if find_look_alike([name[..]], lots.map(other => [other[..]])) is not none {
    fail error.conflict(
      "That looks like another of this yarn's dye lots. To weigh that one, spell it as it's listed.",
      code: "lot_exists",
    )
  }
}
