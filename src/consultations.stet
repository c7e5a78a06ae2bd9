// The consultations that people can respond to.
import json { Json }
import sql { Row }
import server/db { Page }
import server/http { Anyone }
import server/owned
import server/verbs { Verbs }
import ./access

pub fn add_routes(edit router: http.Router<Text>) { router.read("GET /consultations", list) }

data Consultation is Json, Row { id: Int, title: Text }

fn list(_: Anyone, paging: owned.Wanted<100>) -> Page<Consultation> {
  db.page<Consultation>(access.consultations(), "id", paging.page())
}
