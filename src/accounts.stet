// Passwords, sessions and the coaches' accounts.
import error
import json { Json }
import sql { Row }
import server/account { Password }
import server/auth
import server/db { Page, Tx }
import server/http { Anyone, NoLimit, Request, Response, SignedIn }
import server/owned
import server/session
import server/verbs { Verbs }
import ./access { Role, Secretary }

const session_rules = session.Rules { token_transport: :bearer }
const password_rules = account.PasswordRules {}
const secretary_name: Str = "secretary"

pub fn add_routes(edit router: http.Router<Text>) {
  // Hashing a password is slow, so a rush of these calls waits its turn.
  router.with(http.Options { time_limit: 60s, cancel_on_disconnect: true }, group => {
    group.write("POST /session", log_in)
    group.write("PUT /password", change_password)
    group.write("POST /coaches", add_coach)
  })

  router.write("DELETE /session", log_out)
  router.read("GET /coaches", list_coaches)
  router.change("DELETE /coaches/:name", remove_coach)
}

// A name is only for signing in, since a removed coach's may be given to someone else. Sessions,
// callers and idempotency keys go by the id, which is never used again.
data Account is Row { id: Text, role: Role, password_hash: Text }

fn find_by_id(id: Str) -> Account? {
  db.one<Account>("select id, role, password_hash from {access.accounts()} where id = {id}")
}

fn find_by_name(name: Str) -> Account? {
  db.one<Account>("select id, role, password_hash from {access.accounts()} where name = {name}")
}

fn Account.credentials(take self) -> (Text, Text) { (@id, @password_hash) }

// Makes the secretary's account, or gives it a new password if the setting has changed.
pub fn set_up_secretary() {
  last = find_by_name(secretary_name)?.password_hash
  hash = match last {
    some(stored) =>
      account.hash_env_password_if_changed("SECRETARY_PASSWORD", password_rules, stored) else return
    none => account.hash_env_password("SECRETARY_PASSWORD", password_rules)
  }

  db.transaction(tx => tx.execute("""
    insert into {access.accounts()} (name, role, password_hash)
    values ({secretary_name}, {Role.secretary}, {hash})
    on conflict (name) do update set password_hash = excluded.password_hash
    """))
}

// Says whose session a request has. A session ends when its account's password changes.
pub fn identify(request: http.SignInRequest) -> auth.SignIn<Text> {
  session.identify(request, session_rules, id => {
    found = find_by_id(id) else return session.Account<Text>.unknown
    session.Account<Text>.found(session.Stamp { hash: found.password_hash }, id, Int(found.role))
  })
}

data Login is Json { name: Text, password: Password }

fn log_in(_: Anyone<NoLimit>, request: Request, login: Login) -> Response {
  user = account.authenticate(request, login.name, login.password, name => {
    find_by_name(name.lower_ascii())?.credentials()
  })

  session.begin(request, user, session_rules, http.empty(201))
}

fn log_out(_: SignedIn<Text>, request: Request) -> Response {
  session.end_current(request, session_rules, http.empty(204))
}

data PasswordChange is Json { old_password: Password, new_password: Password }

// Ends all of the coach's sessions, and replies with the token of a new one.
fn change_password(caller: SignedIn<Text>, request: Request, change: PasswordChange) -> Response {
  if caller.role == Int(Role.secretary) {
    fail error.forbidden("The secretary's password is set by SECRETARY_PASSWORD.")
  }

  user = account.change_password_with_rules(
    request,
    caller.owner(),
    change.old_password,
    change.new_password,
    password_rules,
    id => find_by_id(id)?.credentials(),
    (id, old_hash, new_hash) => db.transaction(tx => tx.must_change("""
      update {access.accounts()} set password_hash = {new_hash}
      where id = {id} and password_hash = {old_hash}
      """)),
  )

  // The new hash stops their next request. This also stops a change that's already under way.
  session.end_all(caller.id)
  session.begin(request, user, session_rules, http.empty(200))
}

// ## Coaches

const login_letters = ascii_set("abcdefghijklmnopqrstuvwxyz0123456789._-")

type LoginName = Text
  where is_login_name(it),
    "must be 1 to 64 lower-case letters, digits, dots, hyphens or underscores, and begin with a letter"

fn is_login_name(name: Str) -> Bool {
  1 <= name.size <= 64 and name[0].is_letter() and name.bytes.all(byte => login_letters.has(byte))
}

data NewCoach is Json { name: LoginName, password: Password, club_id: Int }
data ListedCoach is Json, Row { name: Text, club_id: Int }

fn add_coach(_: Secretary, request: Request, new: NewCoach) -> Response {
  _ = account.sign_up_with_rules(request, new.name, new.password, password_rules, (name, hash) => {
    db.transaction(tx => {
      if tx.one<Int>("select id from {access.clubs()} where id = {new.club_id}") is none {
        fail error.not_found("There's no such club.")
      }

      added = tx.execute_and_count("""
        insert into {access.accounts()} (name, role, password_hash, club_id)
        values ({name}, {Role.coach}, {hash}, {new.club_id})
        on conflict (name) do nothing
        """)
      if added == 0 {
        fail error.conflict("That name is taken.", code: "name_taken")
      }
    })
  })

  http.json(201, json.encode(ListedCoach { name: new.name, club_id: new.club_id }))
}

fn list_coaches(_: Secretary, paging: owned.Wanted<500>) -> Page<ListedCoach> {
  coaches: sql.Rows<ListedCoach> =
    "select name, club_id from {access.accounts()} where club_id is not null"
  db.page<ListedCoach>(coaches, "name", paging.page())
}

// The coach's sessions end with the account. Their club keeps its athletes and entries.
fn remove_coach(_: Secretary, edit tx: Tx, name: Str) {
  tx.must_change("delete from {access.accounts()} where name = {name} and role = {Role.coach}")
}
