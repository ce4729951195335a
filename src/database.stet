// The tables.
import server/db
import server/idempotency_sql

pub type Migrations {}

// At startup the server runs any of these that it hasn't run before. To change a table, add a step
// at the end, and never edit one that has run.
pub Migrations is db.Schema {
  steps = [
    // Another app has another id, so neither starts on the other's database. Only change it if you
    // copy this project to begin a new app.
    db.app_id("a6d5d96a9138dd98"),
    idempotency_sql.create_table,
    db.step(
      "create_building",
      "create table building (id bigserial primary key, name text not null unique)",
    ),
    db.step(
      "create_apartment_and_person",
      """
        create table apartment (
          id bigserial primary key,
          building_id bigint not null references building,
          name text not null,
          unique (building_id, id),
          unique (building_id, name));
        create table person (
          id bigserial primary key,
          building_id bigint not null references building,
          name text not null,
          role text not null check (role in ('caretaker', 'resident')),
          apartment_id bigint,
          token_hash bytea unique,
          foreign key (building_id, apartment_id) references apartment (building_id, id),
          check ((role = 'resident') = (apartment_id is not null)));
        create index person_by_building on person (building_id, id)
        """,
    ),
    db.step(
      "create_plumbing",
      """
        create table section (
          id bigserial primary key,
          building_id bigint not null references building,
          name text not null,
          unique (building_id, id),
          unique (building_id, name));
        create table tank (
          id bigserial primary key,
          building_id bigint not null references building,
          name text not null,
          section_id bigint not null,
          capacity_liters bigint not null check (capacity_liters > 0),
          tolerance_liters bigint not null check (tolerance_liters >= 0),
          unique (building_id, id),
          unique (building_id, name),
          foreign key (building_id, section_id) references section (building_id, id));
        create table pipe (
          id bigserial primary key,
          building_id bigint not null references building,
          name text not null,
          from_section_id bigint,
          to_section_id bigint,
          to_apartment_id bigint,
          unique (building_id, id),
          unique (building_id, name),
          foreign key (building_id, from_section_id) references section (building_id, id),
          foreign key (building_id, to_section_id) references section (building_id, id),
          foreign key (building_id, to_apartment_id) references apartment (building_id, id),
          check (from_section_id is distinct from to_section_id),
          check (to_section_id is null or to_apartment_id is null))
        """,
    ),
    db.step(
      "create_level_and_delivery",
      """
        create table level (
          id bigserial primary key,
          building_id bigint not null references building,
          tank_id bigint not null,
          earliest timestamptz not null,
          latest timestamptz not null check (latest >= earliest),
          liters bigint not null check (liters >= 0),
          unique (building_id, tank_id, earliest, latest),
          foreign key (building_id, tank_id) references tank (building_id, id));
        create table delivery (
          id bigserial primary key,
          building_id bigint not null references building,
          tank_id bigint not null,
          earliest timestamptz not null,
          latest timestamptz not null check (latest >= earliest),
          liters bigint not null check (liters > 0),
          tolerance_percent numeric(3, 1) not null check (tolerance_percent between 0 and 50),
          bill numeric(10, 2) not null check (bill >= 0),
          receipt text,
          unique (building_id, receipt),
          foreign key (building_id, tank_id) references tank (building_id, id));
        create index delivery_by_time on delivery (building_id, earliest)
        """,
    ),
    db.step(
      "create_reading",
      """
        create table reading (
          id bigserial primary key,
          building_id bigint not null references building,
          pipe_id bigint not null,
          earliest timestamptz not null,
          latest timestamptz not null check (latest >= earliest),
          liters bigint not null check (liters >= 0),
          serial text,
          rolls_over_at_liters bigint check (rolls_over_at_liters > liters),
          resolution_liters bigint check (resolution_liters > 0),
          tolerance_percent numeric(3, 1) check (tolerance_percent between 0 and 50),
          old_meter_liters bigint check (old_meter_liters >= 0),
          foreign key (building_id, pipe_id) references pipe (building_id, id),
          check (num_nulls(serial, rolls_over_at_liters, resolution_liters, tolerance_percent) in (0, 4)),
          check (serial is not null or old_meter_liters is null));
        create index reading_by_time on reading (building_id, pipe_id, earliest);
        create index reading_with_fitting on reading (building_id) where serial is not null
        """,
    ),
    db.step(
      "create_shutoff",
      """
        create table shutoff (
          id bigserial primary key,
          building_id bigint not null references building,
          from_earliest timestamptz,
          from_latest timestamptz check (from_latest >= from_earliest),
          until_earliest timestamptz check (until_earliest > from_latest),
          until_latest timestamptz check (until_latest >= until_earliest),
          dated timestamptz not null generated always as (coalesce(from_earliest, until_earliest)) stored,
          unique (building_id, id),
          check (num_nulls(from_earliest, from_latest) in (0, 2)),
          check (num_nulls(until_earliest, until_latest) in (0, 2)));
        create index shutoff_by_time on shutoff (building_id, dated, id);
        create table shut_pipe (
          building_id bigint not null references building,
          shutoff_id bigint not null,
          pipe_id bigint not null,
          primary key (building_id, shutoff_id, pipe_id),
          foreign key (building_id, shutoff_id) references shutoff (building_id, id) on delete cascade,
          foreign key (building_id, pipe_id) references pipe (building_id, id));
        create index shut_pipe_by_pipe on shut_pipe (building_id, pipe_id)
        """,
    ),
    db.step(
      "add_tank_depth",
      "alter table tank add column depth_cm bigint check (depth_cm between 1 and 2000)",
    ),
    db.step(
      "add_level_cm",
      """
        alter table level
          alter column liters drop not null,
          add column cm bigint,
          add constraint level_has_one_figure
            check (num_nulls(liters, cm) = 1 and (cm is null or cm between 0 and 2000)) not valid
        """,
    ),
    db.step("validate_level_cm", "alter table level validate constraint level_has_one_figure"),
    db.step(
      "add_tank_days",
      """
        alter table tank
          add column first_day date,
          add column last_day date check (last_day >= first_day)
        """,
    ),
  ]
}
