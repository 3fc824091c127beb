// The routes for settlement partners.
import error
import json { Json }
import sql { Row }
import server/db { Page, Tx }
import server/http { Created, SignedIn, Staff }
import server/owned
import server/row_ids { Id }
import server/verbs { Verbs }
import ./access { Partners }
import ./names { Name }

pub fn add_routes(edit router: http.Router<Text>) {
  router.change("POST /partners", add_partner)
  router.read("GET /partners", list_partners)
}

data NewPartner is Json { name: Name }
data Partner is Json, Row { id: Id<Partners>, name: Text }

fn add_partner(admin: Staff<Text>, edit tx: Tx, new: NewPartner) -> Created<Partner> {
  added = tx.execute_one<Partner>("""
    insert into {access.partners_for_admin(admin)} (name) values ({new.name})
    on conflict (name) do nothing returning *
    """)
  Created(added else fail error.conflict("A partner has that name already.", code: "name_taken"))
}

fn list_partners(operator: SignedIn<Text>, paging: owned.Wanted<100>) -> Page<Partner> {
  db.page<Partner>(access.partners_for_operator(operator), "id", paging.page())
}
