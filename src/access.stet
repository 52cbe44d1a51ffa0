// Who is calling, and which rows they may reach. A statement takes each table from one of these
// functions, so a handler can't forget whose rows it's allowed.
import error
import json { Json }
import sql { Row }
import server/db { Tx }
import server/http { SignedIn }
import server/rate
import server/row_ids
import server/tables
import server/verbs
import ./actors { Actor }
import ./field { Status }
import ./finishes { Outcome }
import ./marks { Mark }
import ./qualifying { Qualified }

// ## Callers

// In order of rank, since the library knows a role by its number.
pub type Role = coach | secretary
pub Role is Row

pub type Secretary = http.Staff<Text>

// A coach or the secretary. Only this file makes one, and only from a caller who has been let in,
// so a handler can't act for anyone but its caller.
pub check User { pub readonly actor: Actor }

pub User is verbs.Caller<Text> {
  checks = ["account"]

  fn enter(by: SignedIn<Text>, request: http.Request) { limit_keys(by, request) }

  fn admit(take by: SignedIn<Text>, _given: (), edit tx: Tx) -> User {
    User { actor: find_actor(edit tx, by) }
  }
}

// The secretary has no club, and gets 403 from a route that takes this.
pub check Coach { pub readonly club_id: Int }

pub Coach is verbs.Caller<Text> {
  checks = ["coach"]

  fn enter(by: SignedIn<Text>, request: http.Request) { limit_keys(by, request) }

  fn admit(take by: SignedIn<Text>, _given: (), edit tx: Tx) -> Coach {
    :coach(club_id) = find_actor(edit tx, by) else fail error.forbidden("Only a coach may do that.")
    Coach { club_id }
  }
}

pub fn User.of_coach(coach: Coach) -> User { User { actor: :coach(coach.club_id) } }

pub fn User.of_secretary(_: Secretary, has_confirmed: Bool = false) -> User {
  User { actor: :secretary(has_confirmed) }
}

fn find_actor(edit tx: Tx, caller: SignedIn<Text>) -> Actor {
  if caller.role == Int(Role.secretary) { return :secretary(has_confirmed: false) }
  club_id = tx.one<Int>("""
    select club_id from {accounts()} where id = {caller.id} and club_id is not null
    """)
  :coach(club_id else fail error.new(401, "That account has been removed."))
}

// A change's idempotency key is stored for a day, so without a limit one coach could fill the disk.
// This is enough to list the largest club, and enter a full team in 50 events.
const keyed_changes = rate.Rate { name: "keyed changes", n: 20_000, per: 24h }

fn limit_keys(caller: SignedIn<Text>, request: http.Request) {
  if caller.role == Int(Role.secretary) or request.method == "GET" { return }
  if request.header("idempotency-key") is not none { rate.enforce(keyed_changes, caller.id) }
}

// ## Accounts and clubs

pub type Accounts {}

Accounts is tables.Shared {
  name = "account"
  fixed = ["name", "number", "role", "club_id"]
}

// Everyone's, with their password hashes. package.stet lets only accounts.stet call this.
pub fn accounts() -> sql.Writable<Accounts, sql.Everyone> { Accounts.rows() }

pub type Clubs {}
Clubs is tables.Shared { name = "club" }

// This allows an `Id<Clubs>`, which a change needs in order to reply with a row's text.
pub Clubs is row_ids.Table {
  Key = Int
  fn column() -> row_ids.Column { Clubs.whole().ids_in("id") }
}

pub fn clubs() -> sql.Rows<Clubs> { Clubs.rows().read_only() }

pub fn editable_clubs(_: Secretary) -> sql.Writable<Clubs, sql.Everyone> { Clubs.rows() }

// Has the changes that call this for one club take turns.
pub fn lock_club(edit tx: Tx, coach: Coach) {
  _ = tx.find_for_update<ClubKey>(Clubs.rows(), coach.club_id)
}

data ClubKey is Row { id: Int }

// ## Athletes

pub type Athletes {}

Athletes is tables.Shared {
  name = "athlete"
  fixed = ["club_id"]
}

pub Athletes is row_ids.Table {
  Key = Int
  fn column() -> row_ids.Column { Athletes.whole().ids_in("id") }
}

pub fn own_athletes(coach: Coach) -> sql.Writable<Athletes, sql.Everyone> {
  Athletes.rows().restrict_to("club_id = {coach.club_id}")
}

pub fn visible_athletes(user: User) -> sql.Rows<Athletes> {
  match user.actor {
    :coach(club_id) => Athletes.rows().where("club_id = {club_id}").read_only()
    :secretary(_) => Athletes.rows().read_only()
  }
}

// ## Meets and events

pub type Meets {}
Meets is tables.Shared { name = "meet" }

pub Meets is row_ids.Table {
  Key = Int
  fn column() -> row_ids.Column { Meets.whole().ids_in("id") }
}

pub fn meets() -> sql.Rows<Meets> { Meets.rows().read_only() }

pub fn editable_meets(_: Secretary) -> sql.Writable<Meets, sql.Everyone> { Meets.rows() }

// No statement may update an event, so that every change is one that locked_field.stet's claims
// cover.
pub type Events {}

Events is tables.Shared {
  name = "event"
  fixed = ["meet_id", "name", "lanes", "status", "revision", "previous_id"]
}

pub Events is row_ids.Table {
  Key = Int
  fn column() -> row_ids.Column { Events.whole().ids_in("id") }
}

pub fn events() -> sql.Rows<Events> { Events.rows().read_only() }

pub fn editable_events(_: Secretary) -> sql.Writable<Events, sql.Everyone> { Events.rows() }

pub type LastRevisions {}

LastRevisions is tables.Shared {
  name = "last_revision"
  fixed = ["meet_id", "name"]
}

pub fn last_revisions(_: Secretary) -> sql.Writable<LastRevisions, sql.Everyone> {
  LastRevisions.rows()
}

// ## Entries
// These are only for reading, since every change goes through locked_field.stet.

pub type Entries {}
Entries is tables.Shared { name = "entry" }

pub fn visible_entries(user: User) -> sql.Rows<Entries> {
  match user.actor {
    :coach(club_id) => Entries.rows().where("club_id = {club_id}").read_only()
    :secretary(_) => Entries.rows().read_only()
  }
}

type Places {}
Places is tables.Shared { name = "place" }

type Finishes {}
Finishes is tables.Shared { name = "finish" }

type Qualifiers {}
Qualifiers is tables.Shared { name = "qualifier" }

// An athlete's line on a heat sheet, with their result once it's in.
pub data Lane is Row {
  lane: Int,
  seed: Int,
  athlete_id: Int,
  athlete: Text,
  club: Text,
  mark: Mark,
  result: Outcome?,
  place: Int?,
  qualified: Qualified?,
}

pub Lane is Json { writes_null = true }

pub data Starter is Row { event_id: Int, heat: Int, lane: Lane }

pub fn all_starters(_: Secretary) -> sql.Rows<Starter> { starters() }

fn starters() -> sql.Rows<Starter> {
  """
    select place.event_id, heat, lane, seed, place.athlete_id, place.name as athlete,
      club.name as club, mark, result, finish.place, qualified
    from {Places.rows()}
      join {Entries.rows()} using (event_id, athlete_id)
      join {Clubs.rows()} on club.id = entry.club_id
      left join {Finishes.rows()} using (event_id, athlete_id)
      left join {Qualifiers.rows()} using (event_id, athlete_id)
    """
}

// ## What the public sees

pub fn published_events() -> sql.Rows<Events> {
  events().where("status in ({Status.published}, {Status.started})")
}

pub fn events_with_results() -> sql.Rows<Events> {
  published_events().where("id in (select finish.event_id from {Finishes.rows()})")
}

pub fn published_meets() -> sql.Rows<Meets> {
  meets().where("id in (select event.meet_id from {published_events()})")
}

pub fn published_starters() -> sql.Rows<Starter> {
  starters().where("event_id in (select event.id from {published_events()})")
}
