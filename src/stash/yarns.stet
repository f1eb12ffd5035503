// The routes for a knitter's yarns and their labels.
import unicode
import server/db { Page, Tx }
import server/http { Created }
import server/row
import ../access { Knitter, Login }
import ../routes
import ../stash { Paging }
import ../yarn { Label }
import ./duplicates
import ./replies { YarnView }

pub fn add_routes(edit router: http.Router<Login>) {
  routes.query(edit router, "GET /yarns", list_yarns)
  routes.query(edit router, "GET /yarns/:id", show_yarn)
  routes.change(edit router, "POST /yarns", add_yarn)
  routes.change(edit router, "PUT /yarns/:id", replace_label)
  routes.change(edit router, "DELETE /yarns/:id", delete_yarn)
}

fn list_yarns(me: Knitter, edit tx: Tx, paging: Paging) -> Page<YarnView> {
  page = stash.load_page(edit tx, me, paging)
  Page { items: page.items.map(replies.view), next: page.next }
}

fn show_yarn(me: Knitter, edit tx: Tx, id: Int) -> YarnView { replies.show(edit tx, me, id) }

fn add_yarn(me: Knitter, edit tx: Tx, label: Label) -> Created<YarnView> {
  duplicates.refuse_duplicate_yarn(edit tx, me, label, replaced: none)
  id = row.required(tx.execute_one<Int>("""
    insert into {access.own_yarns(me)}
      (name, name_key, color, color_key, ball_grams, ball_meters, label_gauge)
    values ({label.name}, {unicode.name_key(label.name)},
      {label.color}, {unicode.name_key(label.color)},
      {label.ball_grams}, {label.ball_meters}, {label.label_gauge})
    returning id
    """))
  Created(replies.show(edit tx, me, id))
}

fn replace_label(me: Knitter, edit tx: Tx, id: Int, label: Label) -> YarnView {
  duplicates.refuse_duplicate_yarn(edit tx, me, label, replaced: id)
  tx.must_change("""
    update {access.own_yarns(me)}
    set name = {label.name}, name_key = {unicode.name_key(label.name)},
      color = {label.color}, color_key = {unicode.name_key(label.color)},
      ball_grams = {label.ball_grams}, ball_meters = {label.ball_meters},
      label_gauge = {label.label_gauge}
    where id = {id}
    """)
  replies.show(edit tx, me, id)
}

fn delete_yarn(me: Knitter, edit tx: Tx, id: Int) {
  tx.must_change("delete from {access.own_yarns(me)} where id = {id}")
}
