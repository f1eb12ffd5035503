// Takes generated steps on the server and on plain lists, and compares the two after each. The
// proofs start from a design and a stash, so this tests that those are what people entered.
import format { Flat }
import json { Json }
import keys { KeyChecks }
import server/scenarios { TestClient }
import ./design { Color, Design, PatternSize }
import ./fabric { Source }
import ./main
import ./matching
import ./measures { Density, Grams, Length, Meters, Weight }
import ./names { Name }
import ./yarn { Hundredths, Label, Lot, Strands, Swatch, Yarn }

with scenarios
with Keys, KeyChecks = main.test_keys()

// ## Steps
// There are few values of each kind, so that steps often meet, and gauges often fit.

type Member = ann | bo
type Dye = a | b | c
type Needle = Int where 3 <= it <= 4
type Stitches = Int where 20 <= it <= 23
type Small = Int where 0 <= it <= 40
type Slack = Int where 0 <= it <= 2

// A position in a list, which wraps around.
type Pick = Int where 0 <= it <= 5

data SmallLabel { is_fine: Bool, extra_grams: Small, extra_meters: Small, gauge: Stitches? }
data SmallDesign { gauge: Stitches, tolerance: Slack, mixes: [Bool; 2], meters: [[Small; 2]; 2] }

type YarnChange =
  | relabel(SmallLabel)
  | weigh(Dye, Small)
  | delete_lot(Dye)
  | measure(Strands, Needle, Stitches, Slack)
  | delete_swatch(Strands, Needle)
  | delete

type Change =
  | add_yarn(Member, SmallLabel)
  | as_owner(Pick, YarnChange)
  | as_stranger(Pick, YarnChange)
  | add_pattern(SmallDesign)
  | replace_pattern(Pick, SmallDesign)
  | delete_pattern(Pick)

// After a change, each knitter asks about all of her yarn, or all but the first.
data Step { change: Change, skips_first: Bool, within: Small? }

// A fine yarn has to be held double.
fn SmallLabel.real(self, color: Name) -> Label {
  Label {
    name: if @is_fine { "Lace" } else { "DK" },
    color,
    ball_grams: Grams(25 + @extra_grams),
    ball_meters: Meters(50 + @extra_meters),
    label_gauge: @gauge.map(gauge => Density(if @is_fine { gauge + 9 } else { gauge })),
  }
}

fn SmallDesign.real(self, name: Name) -> Design {
  Design {
    name,
    gauge: Density(@gauge),
    gauge_tolerance: Density(@tolerance),
    colors: [
      Color { name: "main", allows_mixing: @mixes[0] },
      Color { name: "trim", allows_mixing: @mixes[1] },
    ],
    sizes: List.filled_by(2, at => {
      var meters = Map<Text, Length>()
      meters["main"] = Meters(20 + @meters[at][0])
      meters["trim"] = Meters(@meters[at][1])
      PatternSize { name: "{at}", meters }
    }),
  }
}

// ## The model

data OwnedYarn { owner: Member, yarn: Yarn }
data Entry is Json { id: Int, design: Flat<Design> }

type World {
  clients: [TestClient; 2],
  yarns: List<OwnedYarn> = [],
  patterns: List<Entry> = [],
  names_used: Int = 0,
}

fn World.new_name(edit self) -> Name {
  @names_used += 1
  "name {@names_used}"
}

fn World.apply(edit self, change: Change) {
  match change {
    :add_yarn(owner, small) => {
      label = small.real(@new_name())
      id = @clients[Int(owner)].post("/yarns", json.encode(label)).int_at("id")
      @yarns.push(OwnedYarn { owner, yarn: Yarn { id, label } })
    }
    :as_owner(pick, yarn_change) => @change_yarn(pick, yarn_change, is_owner: true)
    :as_stranger(pick, yarn_change) => @change_yarn(pick, yarn_change, is_owner: false)
    :add_pattern(small) => {
      entered = small.real(@new_name())
      id = main.designer().post("/patterns", json.encode(entered)).int_at("id")
      @patterns.push(Entry { id, design: Flat(entered) })
    }
    :replace_pattern(pick, small) => if not @patterns.is_empty() {
      entered = small.real(@new_name())
      edit entry = @patterns[pick % @patterns.size]
      expect main.designer().put("/patterns/{entry.id}", json.encode(entered)).status() == 200
      entry.design = Flat(entered)
    }
    :delete_pattern(pick) => if not @patterns.is_empty() {
      entry = @patterns.remove(pick % @patterns.size)
      expect main.designer().delete("/patterns/{entry.id}").status() == 204
    }
  }
}

fn World.change_yarn(edit self, pick: Pick, change: YarnChange, is_owner: Bool) {
  if @yarns.is_empty() { return }
  at = pick % @yarns.size
  owner = Int(@yarns[at].owner)
  client = @clients[if is_owner { owner } else { 1 - owner }]

  var changed = copy @yarns[at].yarn
  (status, expected) = send(client, edit changed, change, @new_name())
  expect status == if is_owner { expected } else { 404 }
  if not is_owner { return }

  if change is :delete { _ = @yarns.remove(at) } else { @yarns[at].yarn = changed }
}

// Sends the change and makes it to `own`. Returns the status, and the one that its owner should
// get.
fn send(client: TestClient, edit own: Yarn, change: YarnChange, color: Name) -> (Int, Int) {
  path = "/yarns/{own.id}"
  match change {
    :relabel(small) => {
      own.label = small.real(color)
      (client.put(path, json.encode(own.label)).status(), 200)
    }
    :weigh(dye, grams) => {
      own.lots.retain(lot => lot.dye_lot != dye.name)
      own.lots.push(Lot { dye_lot: dye.name, grams: Grams(grams) })
      own.lots.sort_by(lot => (-lot.grams.units, lot.dye_lot[..]))
      body = json.object().put("grams", grams).finish()
      (client.put("{path}/lots/{dye.name}", body).status(), 200)
    }
    :delete_lot(dye) => {
      had = own.lots.size
      own.lots.retain(lot => lot.dye_lot != dye.name)
      (
        client.delete("{path}/lots/{dye.name}").status(),
        if own.lots.size < had { 204 } else { 404 },
      )
    }
    :measure(strands, needle, stitches, extra_cm) => {
      swatch = Swatch {
        strands,
        needle_mm: Hundredths(needle),
        stitches: Hundredths(stitches + 2 * extra_cm),
        width_cm: Hundredths(10 + extra_cm),
      }

      _ = remove_swatch(edit own, strands, needle)
      own.swatches.push(swatch)
      own.swatches.sort_by(each => (each.strands, each.needle_mm.units))
      (client.post("{path}/swatches", json.encode(swatch)).status(), 200)
    }
    :delete_swatch(strands, needle) => {
      expected = if remove_swatch(edit own, strands, needle) { 204 } else { 404 }
      (client.delete("{path}/swatches/{strands}/{needle}").status(), expected)
    }
    :delete => (client.delete(path).status(), 204)
  }
}

fn remove_swatch(edit own: Yarn, strands: Strands, needle: Needle) -> Bool {
  had = own.swatches.size
  own.swatches.retain(swatch => (swatch.strands, swatch.needle_mm) != (strands, Hundredths(needle)))
  own.swatches.size < had
}

// ## Comparing

data ShownLot is Json { dye_lot: Name, grams: Weight }
data ShownYarn is Json { id: Int, label: Flat<Label>, lots: List<ShownLot>, swatches: List<Swatch> }

data ShownSize {
  name: Name,
  verdict: matching.Verdict,
  short_meters: Meters,
  gauge_source: Source?,
}

ShownSize is Json { writes_null = true }
data ShownMatch is Json { pattern_id: Int, name: Name, sizes: List<ShownSize> }

fn shown_stash(client: TestClient) -> List<Yarn> {
  json.decode<List<ShownYarn>>(client.get("/yarns").json_at("items")).map(shown => Yarn {
    id: shown.id,
    label: shown.label.value,
    lots: shown.lots.map(lot => Lot { dye_lot: lot.dye_lot, grams: lot.grams }),
    swatches: shown.swatches,
  })
}

fn World.compare(self, member: Member, step: Step) {
  client = @clients[Int(member)]
  var stash = @yarns.filter(each => each.owner == member).map(each => each.yarn)
  expect shown_stash(client) == stash
  expect client.get("/patterns").json_at("items") == json.encode(@patterns)

  var query = List<Text>()
  within: Length? = step.within.map(meters => Meters(meters))
  if within is some(meters) { query.push("within_meters={meters}") }
  if step.skips_first and stash.size > 1 {
    _ = stash.remove(0)
    for each in stash { query.push("yarn_id={each.id}") }
  }

  var listed = List<ShownMatch>()
  for entry in @patterns {
    entered = entry.design.value
    sizes = matching.match_sizes(entered, stash, within)
    report = client.get("/patterns/{entry.id}/match?{query.join("&")}")
    expect report.json_at("sizes") == json.encode(sizes)
    expect report.json_at("yarns")
      == json.encode(stash.map(each => matching.check_gauge(entered, each)))

    close = sizes.filter(size => size.verdict is :can_make | :near_miss).map(size => ShownSize {
      name: size.name,
      verdict: size.verdict,
      short_meters: size.short_meters,
      gauge_source: size.gauge_source,
    })

    if not close.is_empty() {
      listed.push(ShownMatch { pattern_id: entry.id, name: entered.name, sizes: close })
    }
  }

  expect client.get("/matches?{query.join("&")}").json_at("items") == json.encode(listed)
}

// There's a pattern, and Ann has two yarns and Bo has one, each with two lots. Two have a swatch.
fn stocked_world() -> World {
  var world = World { clients: [main.sign_up("ann"), main.sign_up("bo")] }
  hat = SmallDesign { gauge: 22, tolerance: 1, mixes: [false, true], meters: [[0, 10], [25, 40]] }
  world.apply(:add_pattern(hat))
  for at, owner in [Member.ann, :ann, :bo] {
    label = SmallLabel { is_fine: at == 0, extra_grams: 0, extra_meters: 0, gauge: 22 }
    world.apply(:add_yarn(owner, label))
    world.apply(:as_owner(at, :weigh(:a, 10)))
    world.apply(:as_owner(at, :weigh(:b, 20)))
    if at > 0 { world.apply(:as_owner(at, :measure(1, 3, 21, 0))) }
  }

  world
}

test "the server agrees with plain lists of patterns and yarns" (steps: [Step; 8]) {
  set_time_limit(5m)
  main.with_server(() => {
    var world = stocked_world()
    for step in steps {
      world.apply(step.change)
      for member in Member.all { world.compare(member, step) }
    }
  })
}
