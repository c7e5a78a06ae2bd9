// Who is calling, and which rows they may reach. A statement can only name a table through one of
// these functions.
import sql
import server/tables

pub type Consultations {}
Consultations is tables.Shared { name = "consultation" }

pub fn consultations() -> sql.Rows<Consultations> { Consultations.rows().read_only() }
