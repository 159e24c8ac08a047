// The tables. Every statement in the program is checked against them when the tests run.
import server/db

pub type Migrations {}

// At startup the server runs any of these that it hasn't run before. To change a table, add a step
// at the end, and never edit one that has run.
pub Migrations is db.Schema {
  steps = [
    db.app_id("ab0e76a669eb1f77"),
    db.step(
      "create_account",
      """
        create table account (
          id bigserial primary key,
          name text not null,
          name_key text not null unique,
          role text not null check (role in ('student', 'collaborator', 'owner')),
          token_hash bytea unique,
          constraint one_owner check ((role = 'owner') = (id = 1)));
        insert into account (name, name_key, role) values ('the owner', 'the owner', 'owner')
        """,
    ),
    // Its one row is the lock that editors take turns by.
    db.step(
      "create_cabinet",
      "create table cabinet (id int primary key check (id = 1)); insert into cabinet values (1)",
    ),
    db.step(
      "create_property",
      """
        create table property (
          id bigserial primary key,
          name text not null,
          name_key text not null unique,
          description text not null,
          affirmed text,
          denied text,
          constraint both_phrases check ((affirmed is null) = (denied is null)))
        """,
    ),
    db.step(
      "create_object",
      """
        create table object (
          id bigserial primary key,
          name text not null,
          name_key text not null unique,
          description text not null)
        """,
    ),
    // A withdrawn theorem keeps its row, so that a number in someone's notes can be looked up.
    db.step(
      "create_theorem",
      """
        create table theorem (
          number bigserial primary key,
          conclusion_id bigint not null references property,
          source text not null,
          recorded_by bigint not null references account,
          withdrawn_by bigint references account);
        create table premise (
          theorem_number bigint not null references theorem,
          property_id bigint not null references property,
          primary key (theorem_number, property_id));
        create index premise_by_property on premise (property_id)
        """,
    ),
    // A property that has no row for an object isn't false of it. That takes a row that says so.
    db.step(
      "create_fact",
      """
        create table fact (
          number bigserial primary key,
          object_id bigint not null references object,
          property_id bigint not null references property,
          holds boolean not null,
          source text not null,
          recorded_by bigint not null references account,
          withdrawn_by bigint references account);
        create unique index one_standing_fact on fact (object_id, property_id)
          where withdrawn_by is null
        """,
    ),
    db.step(
      "create_suggestion",
      """
        create table suggestion (
          number bigserial primary key,
          entry jsonb not null,
          suggested_by bigint not null references account,
          status text not null default 'pending',
          decided_by bigint references account,
          reason text not null default '',
          constraint decided_by_someone check ((status = 'pending') = (decided_by is null)));
        create index suggestion_by_status on suggestion (status, number);
        create index pending_by_author on suggestion (suggested_by) where status = 'pending'
        """,
    ),
    // Where two names become the same, the one with an invisible character is renamed, or else the
    // later one. It keeps its facts and theorems.
    db.step(
      "drop_invisible_characters_from_keys",
      """
        do $$
        declare
          invisible constant text := '[\\u00ad\\u034f\\u061c\\u115f\\u1160\\u17b4\\u17b5\\u180b-\\u180f'
            '\\u200b-\\u200f\\u202a-\\u202e\\u2060-\\u206f\\u3164\\ufe00-\\ufe0f\\ufeff\\uffa0\\ufff0-\\ufff8'
            '\\U0001bca0-\\U0001bca3\\U0001d173-\\U0001d17a\\U000e0000-\\U000e0fff]';
          new_key constant text := format(
            $sql$btrim(regexp_replace(regexp_replace(name_key, %L, '', 'g'), ' +', ' ', 'g'))$sql$,
            invisible);
          each_table text;
        begin
          foreach each_table in array array['property', 'object'] loop
            execute format($sql$
              update %1$I set
                name = 'duplicate ' || id || case when length(name) <= 60 then ' of ' || name else '' end,
                name_key = 'duplicate ' || id || case when length(name) <= 60 then ' of ' || name_key else '' end
              where id not in (select distinct on (%2$s) id from %1$I order by %2$s, name_key <> %2$s, id);
              update %1$I set name_key = %2$s where name_key <> %2$s
              $sql$, each_table, new_key);
          end loop;
        end $$
        """,
    ),
    // A repeated suggestion is found by its JSON, so the stored ones gain each new field.
    db.step(
      "conclude_absences",
      """
        alter table theorem add column holds boolean not null default true;
        update suggestion set entry = entry || jsonb_build_object('holds', true)
          where entry ->> 'kind' = 'theorem'
        """,
    ),
    db.step(
      "absences_as_premises",
      """
        alter table premise add column is_absence boolean not null default false;
        update suggestion set entry = entry || jsonb_build_object('lacks', jsonb_build_array())
          where entry ->> 'kind' = 'theorem'
        """,
    ),
    // src/upgrade.stet does the work. An older build would store keys that this one can't find.
    db.step(
      "hear_dashes_alike",
      "alter table cabinet add column has_old_keys boolean not null default true",
    ).block_rollback(),
  ]
}
