// The tables. Every statement in the program is checked against them.
import server/db
import server/db_group
import server/idempotency_sql
import server/session_sql

pub type Migrations {}

// At startup the server runs any of these that it hasn't run before. To change a table, add a step
// at the end, and never edit one that has run.
pub Migrations is db.Schema {
  steps = [
    // Another app has another id, so neither starts on the other's database.
    db.app_id("4f078c6e0dffc9b6"),
    session_sql.create_table,
    idempotency_sql.create_table,
    db_group.create_table,
    db.step(
      "create_account",
      """
        create table account (
          name text primary key,
          role text not null check (role in ('coach', 'secretary')),
          password_hash text not null)
        """,
    ),
    db.step(
      "create_club",
      """
        create table club (id bigserial primary key, name text not null unique);
        alter table account
          add column club_id bigint references club,
          add constraint coach_has_club check ((role = 'coach') = (club_id is not null))
        """,
    ),
    db.step(
      "create_athlete",
      """
        create table athlete (
          id bigserial primary key,
          club_id bigint not null references club,
          name text not null,
          unique (club_id, id));
        create index athlete_by_name on athlete (club_id, name, id)
        """,
    ),
    db.step(
      "create_meet",
      """
        create table meet (id bigserial primary key, name text not null, day date not null);
        create index meet_by_day on meet (day, id);
        create table event (
          id bigserial primary key,
          meet_id bigint not null references meet,
          name text not null,
          lanes bigint not null check (lanes between 1 and 20),
          unique (meet_id, name))
        """,
    ),
    db.step(
      "create_entry",
      """
        create table entry (
          event_id bigint not null references event,
          athlete_id bigint not null,
          club_id bigint not null,
          mark text not null,
          primary key (event_id, athlete_id),
          constraint entered_by_own_club
            foreign key (club_id, athlete_id) references athlete (club_id, id))
        """,
    ),
    db.step(
      "create_place",
      """
        alter table event
          add column status text not null default 'open'
            check (status in ('open', 'seeded', 'published')),
          add column revision bigint not null default 0;
        create table place (
          event_id bigint not null,
          athlete_id bigint not null,
          seed bigint not null,
          heat bigint not null,
          lane bigint not null,
          primary key (event_id, athlete_id),
          foreign key (event_id, athlete_id) references entry,
          constraint lane_used_once unique (event_id, heat, lane) deferrable initially deferred)
        """,
    ),

    // An id is like `7-ann`, so that the audit log says who it was. An older account has no number,
    // and keeps its name as its id, along with its sessions. No name begins with a digit.
    db.step(
      "add_account_id",
      """
        alter table account add column number bigint;
        create sequence account_number owned by account.number;
        alter table account
          alter column number set default nextval('account_number'),
          add column id text not null unique
            generated always as (coalesce(number::text || '-', '') || name) stored
        """,
    ),

    // An older build would show a later rename on a published sheet, so it must not start.
    db.step(
      "add_place_name",
      """
        alter table place add column name text;
        update place set name = athlete.name from athlete where athlete.id = place.athlete_id;
        alter table place alter column name set not null
        """,
    ).block_rollback(),

    // An older build can't read a started event.
    db.step(
      "add_started_status",
      """
        alter table event
          drop constraint event_status_check,
          add constraint event_status_check
            check (status in ('open', 'seeded', 'published', 'started'))
        """,
    ).block_rollback(),

    // An older build would undo the start of an event that has results.
    db.step(
      "create_finish",
      """
        create table finish (
          event_id bigint not null,
          athlete_id bigint not null,
          result text not null,
          place bigint,
          primary key (event_id, athlete_id),
          foreign key (event_id, athlete_id) references place)
        """,
    ).block_rollback(),

    // An older build would let a coach enter anyone in a later round.
    db.step(
      "create_qualifier",
      """
        alter table event add column previous_id bigint unique references event;
        create table qualifier (
          event_id bigint not null,
          athlete_id bigint not null,
          qualified text not null check (qualified in ('by_place', 'by_time')),
          primary key (event_id, athlete_id),
          foreign key (event_id, athlete_id) references finish)
        """,
    ).block_rollback(),
    db.step(
      "add_qualifier_is_reserve",
      "alter table qualifier add column is_reserve boolean not null default false",
    ),

    // An older build would remove a round without saving its revision, and then repeat it.
    db.step(
      "create_last_revision",
      """
        create table last_revision (
          meet_id bigint not null references meet,
          name text not null,
          revision bigint not null,
          primary key (meet_id, name))
        """,
    ).block_rollback(),
  ]
}
