// Who is calling, and which rows they may reach. A statement takes each table from one of these
// functions, so a handler can't forget whose rows it's allowed.
import sql { Row }
import server/http
import server/row_ids
import server/tables

// ## Callers

// In order of rank, since the library knows a role by its number.
pub type Role = coach | secretary
pub Role is Row

pub type Secretary = http.Staff<Text>

// ## Accounts and clubs

pub type Accounts {}

Accounts is tables.Shared {
  name = "account"
  fixed = ["name", "role", "club_id"]
}

// Everyone's, with their password hashes. package.stet lets only accounts.stet call this.
pub fn accounts() -> sql.Writable<Accounts, sql.Everyone> { Accounts.rows() }

pub type Clubs {}
Clubs is tables.Shared { name = "club" }

// This allows an `Id<Clubs>`, which a change needs in order to reply with a row's text.
pub Clubs is row_ids.Table {
  Key = Int
  fn column() -> row_ids.Column { Clubs.whole().ids_in("id") }
}

pub fn clubs() -> sql.Rows<Clubs> { Clubs.rows().read_only() }

pub fn editable_clubs(_: Secretary) -> sql.Writable<Clubs, sql.Everyone> { Clubs.rows() }
