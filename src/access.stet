// Who is calling, and which rows they may reach. A statement takes each table from one of these
// functions, so a handler can't forget whose rows it's allowed.
import sql { Row }
import server/tables

// ## Callers

// In order of rank, since the library knows a role by its number.
pub type Role = coach | secretary
pub Role is Row

// ## Tables

pub type Accounts {}

Accounts is tables.Shared {
  name = "account"
  fixed = ["name", "role"]
}

// Everyone's, with their password hashes. package.stet lets only accounts.stet call this.
pub fn accounts() -> sql.Writable<Accounts, sql.Everyone> { Accounts.rows() }
