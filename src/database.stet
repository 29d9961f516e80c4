// The tables, and the rules that the database itself keeps.
import server/db
import server/db_rules
import server/idempotency_sql

// These are part of steps that have run, so they can't be edited either.
const run_has_prices: Literal = """
  exists (select 1 from price where item = new.bait and from_day <= new.day)
  and exists (select 1 from price where item = 'fuel' and from_day <= new.day)
  and exists (select 1 from price where item = 'labor' and from_day <= new.day)
  """

// No run needs the item between the old price's day and the first day that still has a price.
const old_price_is_covered: Literal = """
  not exists (
    select 1 from run
    where old.item in (run.bait, 'fuel', 'labor') and run.day >= old.from_day
      and run.day < (select coalesce(min(from_day), 'infinity') from price where item = old.item))
  """

// A lease that has ended stays ended, so only a write can make this false.
const lease_is_ended_or_with_landowner: Literal = """
  new.last_day < (now() at time zone 'America/Chicago')::date
  or exists (select 1 from pond where pond.id = new.pond_id and pond.landowner_id = new.landowner_id)
  """

pub type Migrations {}

// At startup the server runs any of these that it hasn't run before. To change a table, add a step
// at the end, and never edit one that has run.
pub Migrations is db.Schema {
  steps = [
    // Another app has another id, so neither starts on the other's database.
    db.app_id("ff9fec34a62574cc"),
    idempotency_sql.create_table,
    db.step(
      "create_account",
      """
        create table account (
          id bigserial primary key,
          name text not null,
          role text not null check (role in ('landowner', 'hand', 'office', 'farmer')),
          token_hash bytea unique);
        insert into account (name, role) values ('admin', 'farmer')
        """,
    ),
    db.step(
      "create_pond",
      """
        create table pond (
          id bigserial primary key,
          name text not null unique,
          landowner_id bigint references account);
        create index pond_by_landowner on pond (landowner_id, id)
        """,
    ),
    db.step(
      "create_price",
      """
        create table price (
          item text not null,
          from_day date not null,
          price numeric(7, 3) not null check (price between 0 and 1000),
          primary key (item, from_day))
        """,
    ),
    db.step(
      "create_run",
      """
        create table run (
          id bigserial primary key,
          pond_id bigint not null references pond,
          day date not null,
          traps integer not null check (traps between 1 and 100000),
          sacks integer not null check (sacks between 0 and 10000),
          bait text not null,
          bait_pounds numeric(8, 2) not null check (bait_pounds between 0 and 100000),
          fuel_gallons numeric(8, 2) not null check (fuel_gallons between 0 and 100000),
          labor_hours numeric(8, 2) not null check (labor_hours between 0 and 100000),
          water_f integer check (water_f between 32 and 110),
          logged_by bigint not null references account,
          constraint one_run_a_day unique (pond_id, day));
        create index run_by_day on run (day, id)
        """,
    ),
    db.step(
      "create_load",
      """
        create table load (
          id bigserial primary key,
          day date not null,
          buyer text not null,
          pounds numeric(8, 2) not null check (pounds > 0),
          revenue numeric(11, 2) not null);
        create index load_by_day on load (day, id);
        create table load_line (
          load_id bigint not null references load on delete cascade,
          grade text not null,
          pounds numeric(8, 2) not null check (pounds > 0 and pounds <= 100000),
          price numeric(7, 3) not null check (price between 0 and 1000),
          primary key (load_id, grade));
        create table share (
          load_id bigint not null references load on delete cascade,
          run_id bigint not null references run,
          sacks integer not null check (sacks > 0),
          pounds numeric(8, 2) not null check (pounds >= 0),
          revenue numeric(11, 2) not null check (revenue >= 0),
          primary key (load_id, run_id));
        create index share_by_run on share (run_id)
        """,
    ),
    db_rules.always(
      "load_adds_up",
      "load",
      """
        pounds = (select sum(pounds) from load_line where load_id = load.id)
        and pounds = (select sum(pounds) from share where load_id = load.id)
        and revenue = (select sum(round(pounds * price, 2)) from load_line where load_id = load.id)
        and revenue = (select sum(revenue) from share where load_id = load.id)
        """,
    ),
    db_rules.always(
      "sacks_are_sold_once",
      "run",
      "sacks >= (select coalesce(sum(sacks), 0) from share where run_id = run.id)",
      message: "A run would have more sacks sold than it landed.",
    ),
    db_rules.always(
      "landed_before_sold",
      "run",
      """
        not exists (
          select 1 from share join load on load.id = share.load_id
          where share.run_id = run.id and load.day < run.day)
        """,
      message: "A run's sacks would be sold before the day that they were landed.",
    ),
    // Each share is less than a hundredth of a pound, and a cent, from its part of the sacks.
    db_rules.always(
      "shares_go_by_sacks",
      "load",
      """
        not exists (
          select 1
          from share, (select sum(sacks) as sacks from share where load_id = load.id) whole
          where share.load_id = load.id and (
            abs(share.pounds * whole.sacks - load.pounds * share.sacks) >= 0.01 * whole.sacks
            or abs(share.revenue * whole.sacks - load.revenue * share.sacks) >= 0.01 * whole.sacks))
        """,
    ),
    // Every run has its three prices. As one `always` rule, that would check all the later runs
    // whenever a past price was entered, which takes ten seconds on the largest farm.
    db_rules.on_insert("new_run_has_prices", "run", run_has_prices),
    db_rules.on_update("changed_run_has_prices", "run", run_has_prices),
    db_rules.on_update("changed_price_is_covered", "price", old_price_is_covered),
    db_rules.on_delete("removed_price_is_covered", "price", old_price_is_covered),
    // An older build would count each boat toward a verdict, and couldn't log a run.
    db.step(
      "add_run_boat",
      """
        alter table run
          add column boat integer not null default 1 check (boat between 1 and 20),
          drop constraint one_run_a_day,
          add constraint one_run_a_day unique (pond_id, day, boat)
        """,
    ).block_rollback(),
    // An older build would leave rent out of its margins. A pond's id is compared as a range, since
    // that needs no extension.
    db.step(
      "create_lease",
      """
        create table lease (
          id bigserial primary key,
          pond_id bigint not null references pond,
          landowner_id bigint not null references account,
          first_day date not null,
          last_day date not null check (last_day >= first_day),
          percent numeric(5, 2) not null check (percent between 0 and 100),
          per_pound numeric(7, 3) not null check (per_pound between 0 and 1000),
          constraint one_lease_a_day exclude using gist (
            int8range(pond_id, pond_id, '[]') with &&, daterange(first_day, last_day, '[]') with &&));
        create index lease_by_pond on lease (pond_id, last_day);
        create index lease_by_landowner on lease (landowner_id, id)
        """,
    ).block_rollback(),
    db_rules.on_insert(
      "new_lease_is_with_landowner",
      "lease",
      lease_is_ended_or_with_landowner,
      message: "A lease that hasn't ended has to be with the pond's landowner.",
    ),
    db_rules.on_update(
      "changed_lease_is_with_landowner",
      "lease",
      lease_is_ended_or_with_landowner,
      message: "A lease that hasn't ended has to be with the pond's landowner.",
    ),
    db_rules.on_update(
      "leased_pond_keeps_landowner",
      "pond",
      """
        not exists (
          select 1 from lease
          where lease.pond_id = new.id and lease.landowner_id is distinct from new.landowner_id
            and lease.last_day >= (now() at time zone 'America/Chicago')::date)
        """,
      message: "That pond has a lease with its landowner that hasn't ended.",
    ),
    db.step(
      "create_payment",
      """
        create table payment (
          id bigserial primary key,
          landowner_id bigint not null references account,
          day date not null,
          amount numeric(19, 2) not null check (amount > 0));
        create index payment_by_day on payment (day, id);
        create index payment_by_landowner on payment (landowner_id, day, id)
        """,
    ),
  ]
}
