// The consultations that people can respond to.
import json { Json }
import sql { Row }
import server/db { Page, Tx }
import server/http { Anyone, Created }
import server/owned
import server/row
import server/row_ids { Id }
import server/verbs { Verbs }
import ./access { Consultations, Supervisor }
import ./labels { Heading }

pub fn add_routes(edit router: http.Router<Text>) {
  router.read("GET /consultations", list)
  router.change("POST /consultations", add)
}

data Consultation is Json, Row { id: Id<Consultations>, title: Text }

fn list(_: Anyone, paging: owned.Wanted<100>) -> Page<Consultation> {
  db.page<Consultation>(access.consultations(), "id", paging.page())
}

data NewConsultation is Json { title: Heading }

fn add(supervisor: Supervisor, edit tx: Tx, new: NewConsultation) -> Created<Consultation> {
  Created(row.required(tx.execute_one<Consultation>("""
    insert into {access.editable_consultations(supervisor)} (title) values ({new.title}) returning *
    """)))
}
