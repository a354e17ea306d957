// The tables.
import server/db
import server/idempotency_sql

pub type Migrations {}

// At startup the server runs any of these that it hasn't run before. To change a table, add a step
// at the end, and never edit one that has run.
pub Migrations is db.Schema {
  steps = [
    // Another app has another id, so neither starts on the other's database.
    db.app_id("0c855957b81af9c6"),
    idempotency_sql.create_table,
    db.step(
      "create_crew",
      """
        create table crew (
          id bigserial primary key,
          name text not null,
          name_key text not null unique)
        """,
    ),
    db.step(
      "create_account",
      """
        create table account (
          id bigserial primary key,
          name text not null,
          role text not null,
          crew_id bigint references crew,
          token_hash bytea unique,
          check ((role = 'crew') = (crew_id is not null)));
        insert into account (name, role) values ('owner', 'owner')
        """,
    ),
    db.step(
      "create_property_and_drain",
      """
        create table property (
          id bigserial primary key,
          address text not null,
          address_key text not null constraint address_is_unique unique);
        create table drain (
          id bigserial primary key,
          property_id bigint not null references property,
          label text not null,
          label_key text not null,
          constraint label_is_unique unique (property_id, label_key))
        """,
    ),
    db.step(
      "create_call",
      """
        create table call (
          id bigserial primary key,
          drain_id bigint not null references drain,
          received_at timestamptz not null,
          problem text not null,
          crew_id bigint references crew);
        create index call_by_drain on call (drain_id, id);
        create index call_by_crew on call (crew_id, id)
        """,
    ),
    // A visit repeats its call's drain, crew and time, so that a drain's history is read from one
    // table. The foreign key keeps the two the same.
    db.step(
      "create_visit",
      """
        alter table call add unique (id, drain_id, crew_id, received_at);
        create table visit (
          id bigserial primary key,
          call_id bigint not null unique,
          drain_id bigint not null,
          crew_id bigint not null,
          called_at timestamptz not null,
          visited_at timestamptz not null,
          guarantee_days integer not null check (guarantee_days between 1 and 3650),
          cause text not null,
          method text not null,
          advised_repair text,
          notes text not null,
          foreign key (call_id, drain_id, crew_id, called_at)
            references call (id, drain_id, crew_id, received_at),
          constraint visit_follows_call check (visited_at >= called_at),
          constraint one_visit_at_a_time unique (drain_id, visited_at));
        create index visit_by_crew on visit (crew_id, id)
        """,
    ),
    db.step(
      "add_repair_decision",
      """
        alter table visit
          add column repair_decision text,
          add constraint decision_needs_advice
            check (repair_decision is null or advised_repair is not null)
        """,
    ),
  ]
}
