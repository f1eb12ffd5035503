// Takes generated steps on the server and on plain lists, and compares the two after each. The
// proofs start from a design and a stash, so this tests that those are what people entered.
import format { Flat }
import json { Json }
import keys { KeyChecks }
import server/scenarios { TestClient }
import ./allocation { Allotment }
import ./design { Color, Design, PatternSize }
import ./fabric { Source }
import ./helpers { designer, sign_up, test_keys, with_server }
import ./matching { Selection }
import ./measures { Density, Grams, Length, Meters, Weight }
import ./names { Name }
import ./supply { Portion }
import ./yarn { Hundredths, Label, Lot, Strands, Swatch, Yarn }

with scenarios
with Keys, KeyChecks = test_keys()

// ## Steps
// There are few values of each kind, so that steps often meet, and gauges often fit.

type Member = ann | bo
type Dye = a | b | c
type Needle = Int where 3 <= it <= 4
type Stitches = Int where 20 <= it <= 23
type Small = Int where 0 <= it <= 40
type Slack = Int where 0 <= it <= 2

// A position in a list, which wraps around.
type Pick = Int where 0 <= it <= 5

data SmallLabel { is_fine: Bool, extra_grams: Small, extra_meters: Small, gauge: Stitches? }
data SmallDesign { gauge: Stitches, tolerance: Slack, mixes: [Bool; 2], meters: [[Small; 2]; 2] }

type YarnChange =
  | relabel(SmallLabel)
  | weigh(Dye, Small, includes_projects: Bool)
  | delete_lot(Dye)
  | measure(Strands, Needle, Stitches, Slack)
  | delete_swatch(Strands, Needle)
  | delete

type SizeAt = Int where 0 <= it <= 1

// The yarns that she chooses for the colors, among her own.
data SmallChoices { main: Pick?, trim: Pick? }

type Part = main | trim
type Ending = give_up | finish

type Change =
  | add_yarn(Member, SmallLabel)
  | as_owner(Pick, YarnChange)
  | as_stranger(Pick, YarnChange)
  | add_pattern(SmallDesign)
  | replace_pattern(Pick, SmallDesign)
  | delete_pattern(Pick)
  | start(Member, Pick, SizeAt, SmallChoices)
  | set_length(Member, Pick, Part, Small)
  | end(Member, Pick, Ending)

// After a change, each knitter asks about all of her yarn, or all but the first, and then asks
// again with choices.
data Step { change: Change, skips_first: Bool, within: Small?, choices: SmallChoices }

// A fine yarn has to be held double.
fn SmallLabel.real(self, color: Name) -> Label {
  Label {
    name: if @is_fine { "Lace" } else { "DK" },
    color,
    ball_grams: Grams(25 + @extra_grams),
    ball_meters: Meters(50 + @extra_meters),
    label_gauge: @gauge.map(gauge => Density(if @is_fine { gauge + 9 } else { gauge })),
  }
}

fn SmallDesign.real(self, name: Name) -> Design {
  Design {
    name,
    gauge: Density(@gauge),
    gauge_tolerance: Density(@tolerance),
    colors: [
      Color { name: "main", allows_mixing: @mixes[0] },
      Color { name: "trim", allows_mixing: @mixes[1] },
    ],
    sizes: List.filled_by(2, at => {
      var meters = Map<Text, Length>()
      meters["main"] = Meters(20 + @meters[at][0])
      meters["trim"] = Meters(@meters[at][1])
      PatternSize { name: "{at}", meters }
    }),
  }
}

// ## The model

data OwnedYarn { owner: Member, yarn: Yarn }
data Entry is Json { id: Int, design: Flat<Design> }

data Held { yarn_id: Int, dye_lot: Name, meters: Meters }

// `design` is the pattern as it was when she started.
data Project { owner: Member, id: Int, reply: Text, design: Design, colors: List<Allotment> }

fn Project.holds(self) -> List<Held> {
  @colors.flat_map(color => color.lots.map(portion => Held {
    yarn_id: color.yarn?.id else panic("a size that she can make has its yarns"),
    dye_lot: portion.dye_lot,
    meters: portion.meters,
  }))
}

type World {
  clients: [TestClient; 2],
  yarns: List<OwnedYarn> = [],
  patterns: List<Entry> = [],
  projects: List<Project> = [],
  names_used: Int = 0,
}

fn World.held(self, yarn_id: Int, dye_lot: Str) -> Meters {
  @projects
    .flat_map(project => project.holds())
    .filter(held => held.yarn_id == yarn_id and held.dye_lot == dye_lot)
    .sum(held => held.meters)
}

// Whether the yarn would still have every lot that's held, and enough of each.
fn World.covers_holds(self, changed: Yarn) -> Bool {
  Dye.all.all(dye => {
    grams: Weight = changed.lots.first_where(lot => lot.dye_lot == dye.name)?.grams else 0
    @held(changed.id, dye.name) <= changed.label.length_of(grams)
  })
}

// Whether this lowers a lot that's held, and doesn't say that it includes her projects.
fn World.may_be_leftovers(self, own: Yarn, change: YarnChange) -> Bool {
  change is :weigh(dye, grams, false)
    and @held(own.id, dye.name) > 0
    and own.lots.any(lot => lot.dye_lot == dye.name and lot.grams > Grams(grams))
}

// Her yarns, with what's held of each lot.
fn World.stash_of(self, member: Member) -> List<Yarn> {
  @yarns.filter(each => each.owner == member).map(each => Yarn {
    ..each.yarn,
    lots: each.yarn.lots.map(lot => Lot { ..lot, held: @held(each.yarn.id, lot.dye_lot) }),
  })
}

// Puts the lots in the order that they're mixed in.
fn most_free_first(stash: [Yarn]) -> List<Yarn> {
  stash.map(own => Yarn {
    ..own,
    lots: own.lots.sorted_by(lot => {
      ((lot.held - own.label.length_of(lot.grams)).units, -lot.grams.units, lot.dye_lot[..])
    }),
  })
}

fn SmallChoices.real(self, stash: [Yarn]) -> Map<Text, Int> {
  var chosen = Map<Text, Int>()
  if stash.is_empty() { return chosen }
  if @main is some(pick) { chosen["main"] = stash[pick % stash.size].id }
  if @trim is some(pick) { chosen["trim"] = stash[pick % stash.size].id }
  chosen
}

// The status that these choices are refused with, if they are.
fn refusal(chosen: Map<Text, Int>, entered: Design, stash: [Yarn]) -> Int? {
  ids = chosen.values()
  if Set.of(ids).size < ids.size { return 400 }
  if stash.any(own => ids.has(own.id) and not matching.check_gauge(entered, own).fits) {
    return 409
  }

  none
}

fn World.new_name(edit self) -> Name {
  @names_used += 1
  "name {@names_used}"
}

fn World.apply(edit self, change: Change) {
  match change {
    :add_yarn(owner, small) => {
      label = small.real(@new_name())
      id = @clients[Int(owner)].post("/yarns", json.encode(label)).int_at("id")
      @yarns.push(OwnedYarn { owner, yarn: Yarn { id, label } })
    }
    :as_owner(pick, yarn_change) => @change_yarn(pick, yarn_change, is_owner: true)
    :as_stranger(pick, yarn_change) => @change_yarn(pick, yarn_change, is_owner: false)
    :add_pattern(small) => {
      entered = small.real(@new_name())
      id = designer().post("/patterns", json.encode(entered)).int_at("id")
      @patterns.push(Entry { id, design: Flat(entered) })
    }
    :replace_pattern(pick, small) => if not @patterns.is_empty() {
      entered = small.real(@new_name())
      edit entry = @patterns[pick % @patterns.size]
      expect designer().put("/patterns/{entry.id}", json.encode(entered)).status() == 200
      entry.design = Flat(entered)
    }
    :delete_pattern(pick) => if not @patterns.is_empty() {
      entry = @patterns.remove(pick % @patterns.size)
      expect designer().delete("/patterns/{entry.id}").status() == 204
    }
    :start(owner, pick, size_at, choices) => if not @patterns.is_empty() {
      @start(owner, @patterns[pick % @patterns.size], size_at, choices)
    }
    :set_length(member, pick, part, small) => if not @projects.is_empty() {
      @set_length(member, pick % @projects.size, part.name, Meters(2 * small))
    }
    :end(member, pick, ending) => if not @projects.is_empty() {
      @end(member, pick % @projects.size, ending)
    }
  }
}

fn World.start(edit self, owner: Member, entry: Entry, size_at: SizeAt, choices: SmallChoices) {
  (entered, stash) = (entry.design.value, most_free_first(@stash_of(owner)))
  chosen = choices.real(stash)
  body = json.object().put("pattern_id", entry.id).put("size", "{size_at}").put("yarns", chosen)
  reply = @clients[Int(owner)].post("/projects", body.finish())
  if refusal(chosen, entered, stash) is some(status) {
    expect reply.status() == status
    return
  }

  size = matching.match_sizes(entered, stash, none, Selection { chosen })[size_at]
  if size.short_meters > 0 {
    expect reply.status() == 409 and reply.text_at("error").contains(" {size.short_meters} m")
    return
  }

  expect reply.status() == 201 and reply.json_at("colors") == json.encode(size.colors)
  expect size.gauge_source is some(source) and reply.text_at("gauge_source") == source.name
  id = reply.int_at("id")
  @projects.push(Project { owner, id, reply: reply.body, design: entered, colors: size.colors })
}

fn World.set_length(edit self, member: Member, at: Size, name: Str, meters: Meters) {
  before = copy @projects[at]
  body = json.object().put("color", name).put("meters", meters).finish()
  reply = @clients[Int(member)].put("/projects/{before.id}/length", body)
  color_at = before.colors.find_where(each => each.color == name)
  if meters == 0 or member != before.owner or color_at is none {
    expect reply.status() == if meters > 0 and member != before.owner { 404 } else { 400 }
    return
  }

  var colors = copy before.colors
  edit color = colors[color_at else panic("it was found")]
  offer = color.yarn else panic("a project has its yarns")
  stash = most_free_first(@stash_of(member))
  own = stash.first_where(each => each.id == offer.id) else panic("it's held")
  mixes = before.design.colors.any(each => each.name == name and each.allows_mixing)
  missing = move_to(edit color, meters * offer.fabric.strands, own, mixes)
  if missing > 0 {
    expect reply.status() == 409 and reply.text_at("error").contains(" {missing} m")
    return
  }

  expect reply.status() == 200
  expect reply.body == before.reply.replace(json.encode(before.colors), json.encode(colors))
  @projects[at] = Project { ..before, reply: reply.body, colors }
}

// Gives back or takes a centimeter at a time, and returns what couldn't be found.
fn move_to(edit color: Allotment, needed: Meters, own: Yarn, mixes: Bool) -> Meters {
  while color.needed_meters > needed {
    last = color.lots.size - 1
    color.lots[last].meters -= 0.01
    color.needed_meters -= 0.01
    color.lots.retain(portion => portion.meters > 0)
  }

  var free = Map.of(own.lots, lot => (lot.dye_lot, own.label.length_of(lot.grams) - lot.held))
  while color.needed_meters < needed {
    if color.lots.find_where(portion => free.get(portion.dye_lot) != 0) is some(at) {
      color.lots[at].meters += 0.01
      color.needed_meters += 0.01
      free.get_or_insert(color.lots[at].dye_lot, 0) -= 0.01
    } else if mixes and own.lots.first_where(lot => free.get(lot.dye_lot) != 0) is some(next) {
      color.lots.push(Portion { dye_lot: next.dye_lot, meters: 0 })
    } else {
      break
    }
  }

  needed - color.needed_meters
}

fn World.end(edit self, member: Member, at: Size, ending: Ending) {
  (client, path) = (@clients[Int(member)], "/projects/{@projects[at].id}")
  reply = if ending is :finish { client.post("{path}/finish", "") } else { client.delete(path) }
  if member != @projects[at].owner {
    expect reply.status() == 404
    return
  }

  expect reply.status() == 204
  ended = @projects.remove(at)
  if ending is :give_up { return }
  for held in ended.holds() {
    edit owned = @yarns.first_where(each => each.yarn.id == held.yarn_id) else panic("it was held")
    use_up(edit owned.yarn, held)
  }
}

// Tries each weight, from nothing upward.
fn use_up(edit own: Yarn, held: Held) {
  edit lot = own.lots.first_where(each => each.dye_lot == held.dye_lot) else panic("it was held")
  left = own.label.length_of(lot.grams) - held.meters
  lot.grams = 0
  while own.label.length_of(lot.grams) < left { lot.grams += 0.01 }
  own.lots.sort_by(each => (-each.grams.units, each.dye_lot[..]))
}

fn World.change_yarn(edit self, pick: Pick, change: YarnChange, is_owner: Bool) {
  if @yarns.is_empty() { return }
  at = pick % @yarns.size
  owner = Int(@yarns[at].owner)
  client = @clients[if is_owner { owner } else { 1 - owner }]

  var changed = copy @yarns[at].yarn
  (status, expected) = send(client, edit changed, change, @new_name())
  is_allowed = @covers_holds(changed) and not @may_be_leftovers(@yarns[at].yarn, change)
  expect status == if not is_owner { 404 } else if is_allowed { expected } else { 409 }
  if not is_owner or not is_allowed { return }

  if change is :delete { _ = @yarns.remove(at) } else { @yarns[at].yarn = changed }
}

// Sends the change and makes it to `own`. Returns the status, and the one that its owner should
// get.
fn send(client: TestClient, edit own: Yarn, change: YarnChange, color: Name) -> (Int, Int) {
  path = "/yarns/{own.id}"
  match change {
    :relabel(small) => {
      own.label = small.real(color)
      (client.put(path, json.encode(own.label)).status(), 200)
    }
    :weigh(dye, grams, includes_projects) => {
      own.lots.retain(lot => lot.dye_lot != dye.name)
      own.lots.push(Lot { dye_lot: dye.name, grams: Grams(grams) })
      own.lots.sort_by(lot => (-lot.grams.units, lot.dye_lot[..]))
      body = json.object().put("grams", grams).put("includes_projects", includes_projects).finish()
      (client.put("{path}/lots/{dye.name}", body).status(), 200)
    }
    :delete_lot(dye) => {
      had = own.lots.size
      own.lots.retain(lot => lot.dye_lot != dye.name)
      (
        client.delete("{path}/lots/{dye.name}").status(),
        if own.lots.size < had { 204 } else { 404 },
      )
    }
    :measure(strands, needle, stitches, extra_cm) => {
      swatch = Swatch {
        strands,
        needle_mm: Hundredths(needle),
        stitches: Hundredths(stitches + 2 * extra_cm),
        width_cm: Hundredths(10 + extra_cm),
      }

      _ = remove_swatch(edit own, strands, needle)
      own.swatches.push(swatch)
      own.swatches.sort_by(each => (each.strands, each.needle_mm.units))
      (client.post("{path}/swatches", json.encode(swatch)).status(), 200)
    }
    :delete_swatch(strands, needle) => {
      expected = if remove_swatch(edit own, strands, needle) { 204 } else { 404 }
      (client.delete("{path}/swatches/{strands}/{needle}").status(), expected)
    }
    :delete => {
      own.lots.clear()
      (client.delete(path).status(), 204)
    }
  }
}

fn remove_swatch(edit own: Yarn, strands: Strands, needle: Needle) -> Bool {
  had = own.swatches.size
  own.swatches.retain(swatch => (swatch.strands, swatch.needle_mm) != (strands, Hundredths(needle)))
  own.swatches.size < had
}

// ## Comparing

data ShownLot is Json { dye_lot: Name, grams: Weight, meters: Meters, free_meters: Meters }
data ShownYarn is Json { id: Int, label: Flat<Label>, lots: List<ShownLot>, swatches: List<Swatch> }

data ShownSize {
  name: Name,
  verdict: matching.Verdict,
  short_meters: Meters,
  gauge_source: Source?,
}

ShownSize is Json { writes_null = true }
data ShownMatch is Json { pattern_id: Int, name: Name, sizes: List<ShownSize> }

fn shown_stash(client: TestClient) -> List<Yarn> {
  json.decode<List<ShownYarn>>(client.get("/yarns").json_at("items")).map(shown => Yarn {
    id: shown.id,
    label: shown.label.value,
    lots: shown.lots.map(lot => Lot {
      dye_lot: lot.dye_lot,
      grams: lot.grams,
      held: lot.meters - lot.free_meters,
    }),
    swatches: shown.swatches,
  })
}

fn World.compare(self, member: Member, step: Step) {
  client = @clients[Int(member)]
  expect shown_stash(client) == @stash_of(member)
  replies = @projects.filter(project => project.owner == member).map(project => project.reply)
  expect client.get("/projects").json_at("items") == "[{replies.join(",")}]"
  expect client.get("/patterns").json_at("items") == json.encode(@patterns)

  whole = most_free_first(@stash_of(member))
  var stash = copy whole, query = List<Text>(), only = List<Int>()
  within: Length? = step.within.map(meters => Meters(meters))
  if within is some(meters) { query.push("within_meters={meters}") }
  if step.skips_first and stash.size > 1 {
    _ = stash.remove(0)
    only = stash.map(each => each.id)
    for id in only { query.push("yarn_id={id}") }
  }

  selection = Selection { chosen: step.choices.real(whole), only }
  if @patterns.first() is some(entry) and not selection.chosen.is_empty() {
    compare_chosen(client, entry, whole, selection, within, query)
  }

  var listed = List<ShownMatch>()
  for entry in @patterns {
    entered = entry.design.value
    sizes = matching.match_sizes(entered, stash, within)
    report = client.get("/patterns/{entry.id}/match?{query.join("&")}")
    expect report.json_at("sizes") == json.encode(sizes)
    expect report.json_at("yarns")
      == json.encode(stash.map(each => matching.check_gauge(entered, each)))

    close = sizes.filter(size => size.verdict is :can_make | :near_miss).map(size => ShownSize {
      name: size.name,
      verdict: size.verdict,
      short_meters: size.short_meters,
      gauge_source: size.gauge_source,
    })

    if not close.is_empty() {
      listed.push(ShownMatch { pattern_id: entry.id, name: entered.name, sizes: close })
    }
  }

  expect client.get("/matches?{query.join("&")}").json_at("items") == json.encode(listed)
}

// `query` already has the selection's `only`, and `within`.
fn compare_chosen(
  client: TestClient,
  entry: Entry,
  whole: [Yarn],
  selection: Selection,
  within: Length?,
  query: [Text],
) {
  (entered, uses) = (entry.design.value, selection.chosen.map((color, id) => "use={id}:{color}"))
  report = client.get("/patterns/{entry.id}/match?{(uses + query).join("&")}")
  if refusal(selection.chosen, entered, whole) is some(status) {
    expect report.status() == status
    return
  }

  expect report.json_at("sizes")
    == json.encode(matching.match_sizes(entered, whole, within, selection))
  named = selection.only + selection.chosen.values()
  listed = whole.filter(own => selection.only.is_empty() or named.has(own.id))
  expect report.json_at("yarns")
    == json.encode(listed.map(own => matching.check_gauge(entered, own)))
}

// There's a pattern, and Ann has two yarns and Bo has one, each with two lots. Two have a swatch.
// Ann has started a project.
fn stocked_world() -> World {
  var world = World { clients: [sign_up("ann"), sign_up("bo")] }
  hat = SmallDesign { gauge: 22, tolerance: 1, mixes: [false, true], meters: [[0, 10], [25, 40]] }
  world.apply(:add_pattern(hat))
  for at, owner in [Member.ann, :ann, :bo] {
    label = SmallLabel { is_fine: at == 0, extra_grams: 0, extra_meters: 0, gauge: 22 }
    world.apply(:add_yarn(owner, label))
    world.apply(:as_owner(at, :weigh(:a, 10, false)))
    world.apply(:as_owner(at, :weigh(:b, 20, false)))
    if at > 0 { world.apply(:as_owner(at, :measure(1, 3, 21, 0))) }
  }

  world.apply(:start(:ann, 0, 0, SmallChoices { main: 1, trim: none }))
  expect world.projects.size == 1
  world
}

test "the server agrees with plain lists of patterns, yarns and projects" (steps: [Step; 10]) {
  set_time_limit(5m)
  with_server(() => {
    var world = stocked_world()
    for step in steps {
      world.apply(step.change)
      for member in Member.all { world.compare(member, step) }
    }
  })
}

// Steps of every kind seldom change one color twice, so here two projects compete for three lots.
test "the server agrees with the lists over many changes of length" (
  grams: [Small; 3],
  changes: [(Pick, Part, Small); 12],
) {
  set_time_limit(5m)
  with_server(() => {
    var world = stocked_world()
    for at in 0..2 { world.apply(:as_owner(at, :weigh(:c, grams[at], false))) }
    world.apply(:as_owner(0, :weigh(:a, 20 + grams[2] / 2, false)))
    choices = SmallChoices { main: 1, trim: none }
    world.apply(:start(:ann, 0, 0, choices))
    expect world.projects.size == 2

    for (pick, part, small) in changes {
      change: Change = :set_length(:ann, pick, part, small)
      world.apply(change)
      world.compare(:ann, Step { change, skips_first: false, within: none, choices })
    }
  })
}
