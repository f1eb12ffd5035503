// The routes for a knitter's projects, each of which is one size of a pattern that she has started.
import error
import json { AsText, Json, RawJson }
import sql { Row }
import server/db { Page, Tx }
import server/http { Created }
import server/owned
import server/repeats
import server/row
import ./access { Knitter, Login }
import ./allocation { Allotment }
import ./catalog
import ./choices { Use }
import ./design { Design }
import ./fabric { Source }
import ./holds
import ./matching { SizeMatch }
import ./measures { Amount, Length }
import ./names { Name }
import ./resizing
import ./routes
import ./stash
import ./supply { Supply }

pub fn add_routes(edit router: http.Router<Login>) {
  routes.query(edit router, "GET /projects", list_projects)
  routes.query(edit router, "GET /projects/:id", show_project)
  routes.change(edit router, "POST /projects", start_project)
  routes.change(edit router, "PUT /projects/:id/length", change_length)
  routes.change(edit router, "DELETE /projects/:id", give_up_project)
  routes.change(edit router, "POST /projects/:id/finish", finish_project)
}

// The colors that the report would have had, with any lengths that she has changed. They stay JSON
// until one is changed, since decoding a page of projects just to send it would be slow.
type SavedColors = AsText<RawJson>

fn encode_colors(colors: [Allotment]) -> SavedColors { AsText(json.encode_raw(colors)) }

fn decode_colors(saved: SavedColors) -> List<Allotment> {
  json.try_decode<List<Allotment>>(saved.value.text()) else panic("they were saved as that type")
}

// All of this is copied when she starts, so later changes to the pattern or her yarn don't show.
data Project is Json, Row {
  id: Int,
  pattern_id: Int,
  name: Name,
  size: Name,
  gauge_source: Source,
  colors: SavedColors,
}

fn list_projects(me: Knitter, edit tx: Tx, paging: owned.Wanted<100>) -> Page<Project> {
  tx.page<Project>(access.own_projects(me), "id", paging.page())
}

fn show_project(me: Knitter, edit tx: Tx, id: Int) -> Project {
  error.found(tx.find<Project>(access.own_projects(me), id))
}

// ## Starting

// `yarns` has a yarn's id for each color that she chooses one for.
data NewProject is Json { pattern_id: Int, size: Text, yarns: Map<Text, Int> = Map() }

// Returns the size as the report would show it.
fn match_wanted_size(edit tx: Tx, me: Knitter, design: Design, new: NewProject) -> SizeMatch {
  claim before matching.match_sizes(_, _, _, selection) {
    selection.only.is_empty()
      and every color, yarn_id in new.yarns { selection.chosen.get(color) == yarn_id }
  }

  named = design.sizes.find_where(size => size.name == new.size)
  at = error.check_field("size", named, "must be one of the pattern's sizes")

  uses = new.yarns.map((color, yarn_id) => Use { yarn_id, color })
  selection = choices.select(design, uses, only: [], field: "yarns")
  yarns = choices.load_yarns(edit tx, me, design, selection)
  matching.match_sizes(Design { ..design, sizes: [design.sizes[at]] }, yarns, none, selection)[0]
}

data Retry is http.Header { idempotency_key: Text? }

// Keys have to last a day. The extra hour is for slow replies, and clocks that disagree.
const key_lifetime = 25h

fn start_project(
  me: Knitter,
  edit tx: Tx,
  request: http.Request,
  retry: Retry,
  new: NewProject,
) -> Created<Project> {
  // The order of her choices doesn't make it a different start.
  compared = (new.pattern_id, new.size, new.yarns.map((color, id) => (color, id)).sorted())
  key = retry.idempotency_key.map(
    text => repeats.key(request, whose: me.owner, text, compared, lifetime: key_lifetime)
  )

  id = match tx.once(key, same => add_project(edit same, me, new)) {
    :first(added) | :repeat(added) => added
    :different => fail error.conflict("That key was for a different start.", code: "key_reused")
    :running => fail repeats.still_running()
  }

  project = tx.find<Project>(access.own_projects(me), id)
    else fail error.conflict("The project that this key started has ended.", code: "project_ended")
  Created(project)
}

// Returns its id.
fn add_project(edit tx: Tx, me: Knitter, new: NewProject) -> Int {
  // Nobody casts on and then runs out.
  claim before holds.add(_, _, _, colors) {
    every color in colors {
      color.lots.sum(portion => portion.meters) == color.needed_meters
    }
  }

  design = catalog.load_pattern(edit tx, new.pattern_id).design.value
  size = match_wanted_size(edit tx, me, design, new)
  if size.verdict != :can_make {
    fail error.conflict("You lack {size.short_meters} m for that size.", code: "not_enough_yarn")
  }

  gauge_source = size.gauge_source else panic("every size uses a color, which has its yarn")
  colors = encode_colors(size.colors)
  mixing = design.colors.filter(color => color.allows_mixing).map(color => color.name)
  id = row.required(tx.execute_one<Int>("""
    insert into {access.own_projects(me)} (pattern_id, name, size, gauge_source, colors, mixing_colors)
    values ({new.pattern_id}, {design.name}, {size.name}, {gauge_source}, {colors}, {mixing}::text[])
    returning id
    """))
  holds.add(edit tx, me, id, size.colors)
  id
}

// ## Changing a length

type PositiveLength = Length where it > 0
data NewLength is Json { color: Text, meters: PositiveLength }

// A project, and the colors that the designer allowed to mix when it was started.
data ProjectWithMixing is Row { project: Project, mixing_colors: List<Text> }

// Returns the color at its new length, or fails if too little of its yarn is free.
fn resize_from_stash(
  edit tx: Tx,
  me: Knitter,
  color: Allotment,
  meters: Length,
  allows_mixing: Bool,
) -> Allotment {
  yarn_id = color.yarn?.id else panic("a project's color has its yarn")
  supply = Supply.of(stash.load_stash(edit tx, me, [yarn_id])[0])
  resized = resizing.resize(color, meters, supply, allows_mixing)
  if resized.short_meters > 0 { fail too_little_free(resized.short_meters, allows_mixing) }
  resized
}

fn too_little_free(short_meters: Amount, allows_mixing: Bool) -> error.Error {
  source: Literal = if allows_mixing {
    "that yarn"
  } else {
    "that dye lot, and the color can't mix lots"
  }

  error.conflict("You lack {short_meters} m of {source}.", code: "not_enough_yarn")
}

// Saves a change to the color that's `at` this position, in both what's held and what's shown.
fn save_change(edit tx: Tx, me: Knitter, id: Int, colors: [Allotment], at: Size) -> SavedColors {
  holds.replace_color(edit tx, me, id, colors[at])
  saved = encode_colors(colors)
  tx.must_change("update {access.own_projects(me)} set colors = {saved} where id = {id}")
  saved
}

fn change_length(me: Knitter, edit tx: Tx, id: Int, new: NewLength) -> Project {
  // A change is only saved with all the meters that the color now needs.
  claim before holds.add(_, _, _, held) {
    every color in held {
      color.lots.sum(portion => portion.meters) == color.needed_meters
        and color.color == new.color
        and color.needed_meters == new.meters * (color.yarn?.fabric.strands else 1)
    }
  }

  stored = error.found(tx.find<ProjectWithMixing>(access.own_projects(me), id))
  var colors = decode_colors(stored.project.colors)
  named = colors.find_where(each => each.color == new.color)
  at = error.check_field("color", named, "must be one of the project's colors")

  allows_mixing = stored.mixing_colors.has(new.color)
  colors[at] = resize_from_stash(edit tx, me, colors[at], new.meters, allows_mixing)
  saved = save_change(edit tx, me, id, colors, at)
  Project { ..stored.project, colors: saved }
}

// ## Ending

// However a project ends, it's deleted, and its holds go with it. It's a 404 if it isn't hers.
fn delete_project(edit tx: Tx, me: Knitter, id: Int) {
  tx.must_change("delete from {access.own_projects(me)} where id = {id}")
}

fn give_up_project(me: Knitter, edit tx: Tx, id: Int) { delete_project(edit tx, me, id) }

fn finish_project(me: Knitter, edit tx: Tx, id: Int) {
  holds.use_up(edit tx, me, id)
  delete_project(edit tx, me, id)
}
