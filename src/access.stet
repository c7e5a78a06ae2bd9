// Who is calling, and which rows they may reach. A statement can only name a table through one of
// these functions.
import error
import json { Json }
import sql
import server/http { Staff }
import server/members
import server/row_ids
import server/tables
import server/verbs

// ## Callers

// Each role includes those above it in this table. Ranks are saved, so one can't be given a new
// meaning.
pub table Role | rank: Int {
  respondent   | 0
  analyst      | 1
  supervisor   | 2
  admin        | 3
}

pub Role is Json

pub type Analyst = Staff<Text>
pub type Supervisor = verbs.HasRole<Text, 2>

// The library also refuses a change to an admin's role, so there's always one left.
pub fn permission_to_set_roles(staff: Staff<Text>) -> members.Permission {
  if staff.role < Role.admin.rank { fail error.forbidden() }
  members.as_staff(staff)
}

// ## Tables

pub type Consultations {}
Consultations is tables.Shared { name = "consultation" }

pub Consultations is row_ids.Table {
  Key = Int
  fn column() -> row_ids.Column { Consultations.whole().ids_in("id") }
}

pub fn consultations() -> sql.Rows<Consultations> { Consultations.rows().read_only() }

pub fn editable_consultations(_: Supervisor) -> sql.Writable<Consultations, sql.Everyone> {
  Consultations.rows()
}
