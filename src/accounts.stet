// Passwords and sessions.
import json { Json }
import sql { Row }
import server/account { Password }
import server/auth
import server/db
import server/http { Anyone, NoLimit, Request, Response }
import server/session
import server/verbs { Verbs }
import ./access { Role }

const session_rules = session.Rules { token_transport: :bearer }
const password_rules = account.PasswordRules {}
const secretary_name: Str = "secretary"

pub fn add_routes(edit router: http.Router<Text>) {
  // Hashing a password is slow, so a rush of these calls waits its turn.
  router.with(http.Options { time_limit: 60s, cancel_on_disconnect: true }, group => {
    group.write("POST /session", log_in)
  })
}

data Account is Row { name: Text, role: Role, password_hash: Text }

fn find_account(name: Str) -> Account? {
  db.one<Account>("select name, role, password_hash from {access.accounts()} where name = {name}")
}

fn find_credentials(name: Str) -> (Text, Text)? {
  found = try find_account(name.lower_ascii())
  (found.name, found.password_hash)
}

// Makes the secretary's account, or gives it a new password if the setting has changed.
pub fn set_up_secretary() {
  last = find_account(secretary_name)?.password_hash
  hash = match last {
    some(stored) =>
      account.hash_env_password_if_changed("SECRETARY_PASSWORD", password_rules, stored) else return
    none => account.hash_env_password("SECRETARY_PASSWORD", password_rules)
  }

  db.transaction(tx => tx.execute("""
    insert into {access.accounts()} (name, role, password_hash)
    values ({secretary_name}, {Role.secretary}, {hash})
    on conflict (name) do update set password_hash = excluded.password_hash
    """))
}

// Says whose session a request has. A session ends when its account's password changes.
pub fn identify(request: http.SignInRequest) -> auth.SignIn<Text> {
  session.identify(request, session_rules, name => {
    found = find_account(name) else return session.Account<Text>.unknown
    session.Account<Text>.found(session.Stamp { hash: found.password_hash }, name, Int(found.role))
  })
}

data Login is Json { name: Text, password: Password }

fn log_in(_: Anyone<NoLimit>, request: Request, login: Login) -> Response {
  user = account.authenticate(request, login.name, login.password, name => find_credentials(name))
  session.begin(request, user, session_rules, http.empty(201))
}
