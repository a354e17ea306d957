// The tables.
import server/db
import server/idempotency_sql

pub type Migrations {}

// At startup the server runs any of these that it hasn't run before. To change a table, add a step
// at the end, and never edit one that has run.
pub Migrations is db.Schema {
  steps = [
    // Another app has another id, so neither starts on the other's database.
    db.app_id("0c855957b81af9c6"),
    idempotency_sql.create_table,
    db.step(
      "create_crew",
      """
        create table crew (
          id bigserial primary key,
          name text not null,
          name_key text not null unique)
        """,
    ),
    db.step(
      "create_account",
      """
        create table account (
          id bigserial primary key,
          name text not null,
          role text not null,
          crew_id bigint references crew,
          token_hash bytea unique,
          check ((role = 'crew') = (crew_id is not null)));
        insert into account (name, role) values ('owner', 'owner')
        """,
    ),
    db.step(
      "create_property_and_drain",
      """
        create table property (
          id bigserial primary key,
          address text not null,
          address_key text not null constraint address_is_unique unique);
        create table drain (
          id bigserial primary key,
          property_id bigint not null references property,
          label text not null,
          label_key text not null,
          constraint label_is_unique unique (property_id, label_key))
        """,
    ),
    db.step(
      "create_call",
      """
        create table call (
          id bigserial primary key,
          drain_id bigint not null references drain,
          received_at timestamptz not null,
          problem text not null,
          crew_id bigint references crew);
        create index call_by_drain on call (drain_id, id);
        create index call_by_crew on call (crew_id, id)
        """,
    ),
    // A visit repeats its call's drain, crew and time, so that a drain's history is read from one
    // table. The foreign key keeps the two the same.
    db.step(
      "create_visit",
      """
        alter table call add unique (id, drain_id, crew_id, received_at);
        create table visit (
          id bigserial primary key,
          call_id bigint not null unique,
          drain_id bigint not null,
          crew_id bigint not null,
          called_at timestamptz not null,
          visited_at timestamptz not null,
          guarantee_days integer not null check (guarantee_days between 1 and 3650),
          cause text not null,
          method text not null,
          advised_repair text,
          notes text not null,
          foreign key (call_id, drain_id, crew_id, called_at)
            references call (id, drain_id, crew_id, received_at),
          constraint visit_follows_call check (visited_at >= called_at),
          constraint one_visit_at_a_time unique (drain_id, visited_at));
        create index visit_by_crew on visit (crew_id, id)
        """,
    ),
    db.step(
      "add_repair_decision",
      """
        alter table visit
          add column repair_decision text,
          add constraint decision_needs_advice
            check (repair_decision is null or advised_repair is not null)
        """,
    ),
    // Earlier keys kept invisible characters, and spaces outside ASCII. A row whose new key is
    // taken was entered twice. This step leaves it with its old key, which a crew keeps for good.
    // The `number_twin` steps below replace that key for a property or a drain.
    db.step(
      "rekey_names",
      """
        create function rekey(old_key text) returns text language sql
          return normalize(btrim(regexp_replace(
            regexp_replace(old_key,
              '[\\u00ad\\u034f\\u061c\\u115f\\u1160\\u17b4\\u17b5\\u180b-\\u180f\\u200b-\\u200f'
              || '\\u202a-\\u202e\\u2060-\\u206f\\u3164\\ufe00-\\ufe0f\\ufeff\\uffa0\\ufff0-\\ufff8'
              || '\\U0001bca0-\\U0001bca3\\U0001d173-\\U0001d17a\\U000e0000-\\U000e0fff]', '', 'g'),
            '[\\t-\\r \\u0085\\u00a0\\u1680\\u2000-\\u200a\\u2028\\u2029\\u202f\\u205f\\u3000]+',
            ' ', 'g')));
        update crew set name_key = rekey(name_key) where id in (
          select min(id) from crew group by rekey(name_key)
          having every(name_key <> rekey(name_key)));
        update property set address_key = rekey(address_key) where id in (
          select min(id) from property group by rekey(address_key)
          having every(address_key <> rekey(address_key)));
        update drain set label_key = rekey(label_key) where id in (
          select min(id) from drain group by property_id, rekey(label_key)
          having every(label_key <> rekey(label_key)));
        drop function rekey
        """,
    ),
    // The first account's only token is OWNER_TOKEN. One that was stored for it moves to an account
    // of its own, where it still works and can be revoked.
    db.step(
      "move_first_owners_stored_token",
      """
        with moved as (
          update account set token_hash = null from account was
          where account.id = 1 and was.id = 1 and was.token_hash is not null
          returning was.token_hash)
        insert into account (name, role, token_hash)
          select 'owner (issued token)', 'owner', token_hash from moved
        """,
    ),
    db.step(
      "create_repair",
      """
        create table repair (
          id bigserial primary key,
          drain_id bigint not null references drain,
          repair text not null,
          repaired_at timestamptz not null,
          notes text not null,
          constraint repair_is_unique unique (drain_id, repair, repaired_at));
        create index repair_by_drain on repair (drain_id, id)
        """,
    ),
    // This turns any earlier key into today's, which also straightens apostrophes.
    db.step(
      "create_rekey",
      """
        create function rekey(old_key text) returns text language sql
          return normalize(btrim(regexp_replace(
            regexp_replace(translate(old_key, U&'\\2018\\2019', repeat('''', 2)),
              '[\\u00ad\\u034f\\u061c\\u115f\\u1160\\u17b4\\u17b5\\u180b-\\u180f\\u200b-\\u200f'
              || '\\u202a-\\u202e\\u2060-\\u206f\\u3164\\ufe00-\\ufe0f\\ufeff\\uffa0\\ufff0-\\ufff8'
              || '\\U0001bca0-\\U0001bca3\\U0001d173-\\U0001d17a\\U000e0000-\\U000e0fff]', '', 'g'),
            '[\\t-\\r \\u0085\\u00a0\\u1680\\u2000-\\u200a\\u2028\\u2029\\u202f\\u205f\\u3000]+',
            ' ', 'g')))
        """,
    ),
    // A crew is never searched for or corrected, so a duplicate can keep its old key.
    db.step(
      "rekey_crews",
      """
        update crew set name_key = rekey(name_key) where id in (
          select min(id) from crew group by rekey(name_key)
          having every(name_key <> rekey(name_key)))
        """,
    ),
    // These give every row its name's key, even a duplicate. duplicates.stet explains `twin`.
    db.step(
      "number_twin_properties",
      """
        alter table property
          add column twin integer not null default 0, drop constraint address_is_unique;
        update property set address_key = fresh.key, twin = fresh.twin
        from (
          select id, key, row_number() over (partition by key order by key <> address_key, id) - 1
            as twin
          from property, rekey(address_key) key) fresh
        where fresh.id = property.id and (fresh.key <> address_key or fresh.twin > 0);
        alter table property add constraint address_is_unique unique (address_key, twin)
        """,
    ),
    db.step(
      "number_twin_drains",
      """
        alter table drain
          add column twin integer not null default 0, drop constraint label_is_unique;
        update drain set label_key = fresh.key, twin = fresh.twin
        from (
          select id, key,
            row_number() over (partition by property_id, key order by key <> label_key, id) - 1
              as twin
          from drain, rekey(label_key) key) fresh
        where fresh.id = drain.id and (fresh.key <> label_key or fresh.twin > 0);
        alter table drain add constraint label_is_unique unique (property_id, label_key, twin)
        """,
    ),
    db.step("drop_rekey", "drop function rekey"),
  ]
}
