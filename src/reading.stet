// What analysts read: the groups, and the responses in them.
import json { Json }
import sql { Row }
import server/db { Page, Tx }
import server/http
import server/owned
import server/verbs { Verbs }
import ./access { Analyst }
import ./consultations

pub fn add_routes(edit router: http.Router<Text>) {
  router.query("GET /consultations/:consultation/groups", list_groups)
}

type Paging = owned.Wanted<100>

data Group is Json, Row { id: Int, responses: Int }

fn list_groups(_: Analyst, edit tx: Tx, consultation: Int, paging: Paging) -> Page<Group> {
  consultations.check_exists(edit tx, consultation)
  rows: sql.Rows<Group> = """
    select group_id as id, count(*) as responses from {access.memberships(consultation)}
    group by group_id
    """
  tx.page<Group>(rows, "responses desc, id desc", paging.page())
}
