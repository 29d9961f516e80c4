// The tables, and the rules that the database itself keeps.
import server/db
import server/idempotency_sql

pub type Migrations {}

// At startup the server runs any of these that it hasn't run before. To change a table, add a step
// at the end, and never edit one that has run.
pub Migrations is db.Schema {
  steps = [
    // Another app has another id, so neither starts on the other's database.
    db.app_id("ff9fec34a62574cc"),
    idempotency_sql.create_table,
    db.step(
      "create_account",
      """
        create table account (
          id bigserial primary key,
          name text not null,
          role text not null check (role in ('landowner', 'hand', 'office', 'farmer')),
          token_hash bytea unique);
        insert into account (name, role) values ('admin', 'farmer')
        """,
    ),
    db.step(
      "create_pond",
      """
        create table pond (
          id bigserial primary key,
          name text not null unique,
          landowner_id bigint references account);
        create index pond_by_landowner on pond (landowner_id, id)
        """,
    ),
    db.step(
      "create_price",
      """
        create table price (
          item text not null,
          from_day date not null,
          price numeric(7, 3) not null check (price between 0 and 1000),
          primary key (item, from_day))
        """,
    ),
    db.step(
      "create_run",
      """
        create table run (
          id bigserial primary key,
          pond_id bigint not null references pond,
          day date not null,
          traps integer not null check (traps between 1 and 100000),
          sacks integer not null check (sacks between 0 and 10000),
          bait text not null,
          bait_pounds numeric(8, 2) not null check (bait_pounds between 0 and 100000),
          fuel_gallons numeric(8, 2) not null check (fuel_gallons between 0 and 100000),
          labor_hours numeric(8, 2) not null check (labor_hours between 0 and 100000),
          water_f integer check (water_f between 32 and 110),
          logged_by bigint not null references account,
          constraint one_run_a_day unique (pond_id, day));
        create index run_by_day on run (day, id)
        """,
    ),
  ]
}
