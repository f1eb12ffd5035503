// The routes for a knitter's own yarn.
import error
import format { Flat }
import json { Json }
import sql { Row }
import unicode
import server/db { Page, Tx }
import server/http { Created, SignedIn }
import server/owned
import server/row
import server/verbs { Verbs }
import ./access
import ./yarn { Label, Yarn }

pub fn add_routes(edit router: http.Router<Text>) {
  router.query("GET /yarns", list_yarns)
  router.query("GET /yarns/:id", show_yarn)
  router.change("POST /yarns", add_yarn)
  router.change("PUT /yarns/:id", replace_label)
  router.change("DELETE /yarns/:id", delete_yarn)
}

// ## Loading

data YarnRow is Row { id: Int, label: Label }

// Someone else's yarn gets 404, as if it didn't exist.
fn load_yarn(edit tx: Tx, me: SignedIn<Text>, id: Int) -> Yarn {
  stored = error.found(tx.find<YarnRow>(access.own_yarns(me), id))
  Yarn { id, label: stored.label }
}

// ## Replies

data YarnView is Json { id: Int, label: Flat<Label> }

fn view(yarn: Yarn) -> YarnView { YarnView { id: yarn.id, label: Flat(yarn.label) } }

// ## Yarns

fn list_yarns(me: SignedIn<Text>, edit tx: Tx, paging: owned.Wanted<100>) -> Page<YarnView> {
  page = tx.page<YarnRow>(access.own_yarns(me), "id", paging.page())
  Page {
    items: page.items.map(stored => view(Yarn { id: stored.id, label: stored.label })),
    next: page.next,
  }
}

fn show_yarn(me: SignedIn<Text>, edit tx: Tx, id: Int) -> YarnView {
  view(load_yarn(edit tx, me, id))
}

// A yarn that was recorded twice could be given to two colors. `replaced` is the yarn that will get
// this label, which may have it already.
fn refuse_duplicate(edit tx: Tx, me: SignedIn<Text>, label: Label, replaced: Int?) {
  twin = tx.one<Int>("""
    select id from {access.own_yarns(me)}
    where name_key = {unicode.name_key(label.name)} and color_key = {unicode.name_key(label.color)}
    """)
  if twin is not none and twin != replaced {
    fail error.conflict("You already have that yarn in that color.", code: "yarn_exists")
  }
}

fn add_yarn(me: SignedIn<Text>, edit tx: Tx, label: Label) -> Created<YarnView> {
  refuse_duplicate(edit tx, me, label, replaced: none)
  id = row.required(tx.execute_one<Int>("""
    insert into {access.own_yarns(me)}
      (name, name_key, color, color_key, ball_grams, ball_meters, label_gauge)
    values ({label.name}, {unicode.name_key(label.name)},
      {label.color}, {unicode.name_key(label.color)},
      {label.ball_grams}, {label.ball_meters}, {label.label_gauge})
    returning id
    """))
  Created(view(load_yarn(edit tx, me, id)))
}

fn replace_label(me: SignedIn<Text>, edit tx: Tx, id: Int, label: Label) -> YarnView {
  refuse_duplicate(edit tx, me, label, replaced: id)
  tx.must_change("""
    update {access.own_yarns(me)}
    set name = {label.name}, name_key = {unicode.name_key(label.name)},
      color = {label.color}, color_key = {unicode.name_key(label.color)},
      ball_grams = {label.ball_grams}, ball_meters = {label.ball_meters},
      label_gauge = {label.label_gauge}
    where id = {id}
    """)
  view(load_yarn(edit tx, me, id))
}

fn delete_yarn(me: SignedIn<Text>, edit tx: Tx, id: Int) {
  tx.must_change("delete from {access.own_yarns(me)} where id = {id}")
}
