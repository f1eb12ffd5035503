// The tables. Every statement in the program is checked against them.
import server/db

pub type Migrations {}

// At startup the server runs any of these that it hasn't run before. To change a table, add a step
// at the end, and never edit one that has run.
pub Migrations is db.Schema {
  steps = [
    // Another app has another id, so neither starts on the other's database.
    db.app_id("1807f1657f3a871d"),
    db.step(
      "create_knitter",
      """
        create table knitter (
          id bigserial primary key,
          name text not null,
          token_hash bytea unique);
        insert into knitter (name) values ('The designer')
        """,
    ),
    db.step(
      "create_pattern",
      """
        create table pattern (
          id bigserial primary key,
          name text not null,
          name_key text not null unique,
          gauge numeric(6, 2) not null check (gauge > 0),
          gauge_tolerance numeric(6, 2) not null check (gauge_tolerance >= 0),
          colors jsonb not null,
          sizes jsonb not null)
        """,
    ),
  ]
}
