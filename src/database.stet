// The tables. Every statement in the program is checked against them.
import server/db
import server/db_rules
import server/idempotency_sql

pub type Migrations {}

// At startup the server runs any of these that it hasn't run before. To change a table, add a step
// at the end, and never edit one that has run.
pub Migrations is db.Schema {
  steps = [
    // Another app has another id, so neither starts on the other's database.
    db.app_id("1807f1657f3a871d"),
    db.step(
      "create_knitter",
      """
        create table knitter (
          id bigserial primary key,
          name text not null,
          token_hash bytea unique);
        insert into knitter (name) values ('The designer')
        """,
    ),
    db.step(
      "create_pattern",
      """
        create table pattern (
          id bigserial primary key,
          name text not null,
          name_key text not null unique,
          gauge numeric(6, 2) not null check (gauge > 0),
          gauge_tolerance numeric(6, 2) not null check (gauge_tolerance >= 0),
          colors jsonb not null,
          sizes jsonb not null)
        """,
    ),
    db.step(
      "create_yarn",
      """
        create table yarn (
          id bigserial primary key,
          knitter_id bigint not null references knitter,
          name text not null,
          name_key text not null,
          color text not null,
          color_key text not null,
          ball_grams numeric(8, 2) not null check (ball_grams > 0),
          ball_meters numeric(8, 2) not null check (ball_meters > 0),
          label_gauge numeric(6, 2) check (label_gauge > 0),
          constraint yarn_recorded_once unique (knitter_id, name_key, color_key));
        create index yarn_by_knitter on yarn (knitter_id, id)
        """,
    ),
    db_rules.always(
      "yarn_quota",
      "knitter",
      "(select count(*) from yarn where knitter_id = knitter.id) <= 500",
      message: "A knitter can have at most 500 yarns.",
    ),
    db.step(
      "create_lot",
      """
        create table lot (
          yarn_id bigint not null references yarn on delete cascade,
          dye_lot text not null,
          dye_lot_key text not null,
          grams numeric(8, 2) not null check (grams >= 0),
          primary key (yarn_id, dye_lot_key))
        """,
    ),
    db_rules.always(
      "lot_quota",
      "yarn",
      "(select count(*) from lot where yarn_id = yarn.id) <= 20",
      message: "A yarn can have at most 20 dye lots.",
    ),
    db.step(
      "create_swatch",
      """
        create table swatch (
          yarn_id bigint not null references yarn on delete cascade,
          strands bigint not null check (strands in (1, 2)),
          needle_mm numeric(5, 2) not null check (needle_mm > 0),
          stitches numeric(6, 2) not null check (stitches >= 1),
          width_cm numeric(6, 2) not null check (width_cm >= 1),
          primary key (yarn_id, strands, needle_mm))
        """,
    ),
    db_rules.always(
      "swatch_quota",
      "yarn",
      "(select count(*) from swatch where yarn_id = yarn.id) <= 20",
      message: "A yarn can have at most 20 swatches.",
    ),
    // A project outlives its pattern, so pattern_id isn't a foreign key.
    db.step(
      "create_project",
      """
        create table project (
          id bigserial primary key,
          knitter_id bigint not null references knitter,
          pattern_id bigint not null,
          name text not null,
          size text not null,
          gauge_source text not null,
          colors text not null);
        create index project_by_knitter on project (knitter_id, id)
        """,
    ),
    db_rules.always(
      "project_quota",
      "knitter",
      "(select count(*) from project where knitter_id = knitter.id) <= 100",
      message: "A knitter can have at most 100 projects at once.",
    ),
    // What a project has set aside of one dye lot. The rule below stands in for a foreign key to
    // the lot, so that the refusal can give its reason.
    db.step(
      "create_hold",
      """
        create table hold (
          project_id bigint not null references project on delete cascade,
          yarn_id bigint not null,
          dye_lot_key text not null,
          meters numeric(8, 2) not null check (meters > 0),
          primary key (project_id, yarn_id, dye_lot_key));
        create index hold_by_lot on hold (yarn_id, dye_lot_key)
        """,
    ),
    db_rules.always(
      "held_lot_exists",
      "hold",
      "exists (select 1 from lot where yarn_id = hold.yarn_id and dye_lot_key = hold.dye_lot_key)",
      message: "One of your projects draws on that yarn. Finish it or give it up first.",
    ),
    // This multiplies in place of dividing by the ball's weight, so nothing is rounded.
    db_rules.always(
      "lot_covers_holds",
      "lot",
      """
        (select coalesce(sum(meters), 0) from hold
            where yarn_id = lot.yarn_id and dye_lot_key = lot.dye_lot_key)
          * (select ball_grams from yarn where id = lot.yarn_id)
        <= grams * (select ball_meters from yarn where id = lot.yarn_id)
        """,
      message: "That would leave a dye lot with fewer meters than your projects hold.",
    ),
    // The colors whose dye lots the designer allowed to be mixed, when the project was started.
    db.step(
      "add_mixing_colors",
      "alter table project add column mixing_colors text[] not null default array[]::text[]",
    ),
    // Earlier projects didn't record that, so they go by their pattern as it is now. A color that
    // has several lots must have been allowed to mix, whatever has become of the pattern.
    db.step(
      "fill_mixing_colors",
      """
        update project set mixing_colors = array(
          select shown ->> 'color' from jsonb_array_elements(project.colors::jsonb) shown
          where (jsonb_array_length(shown -> 'lots') > 1 or exists (
            select 1 from pattern, jsonb_array_elements(pattern.colors) entered
            where pattern.id = project.pattern_id
              and entered -> 'name' = shown -> 'color'
              and entered -> 'allows_mixing' = 'true')))
        """,
    ),
    // The keys that projects were started under.
    idempotency_sql.create_table,
  ]
}
