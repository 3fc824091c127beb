// The routes by which the admin issues and revokes the keys of partners' systems.
//
// To the library a partner is a "device": an id of ours whose keys outlast whoever issued them.
import error
import json { Json }
import server/account { Password }
import server/api_keys_sql { Key }
import server/auth
import server/db { Tx }
import server/http { Request, Response, Staff }
import server/idempotency_sql
import server/members
import server/verbs { Verbs }
import ./access { accounts }

pub fn add_routes(edit router: http.Router<Text>) {
  router.with(members.slow, group => group.write("POST /partners/:partner/keys", issue_key))
  router.read_with_access("GET /partners/:partner/keys", list_keys)
  router.change("DELETE /partners/:partner/keys/:id", revoke_key)
}

// A key outlasts a session, so a stolen session mustn't be enough to issue one.
data NewKey is Json { label: Text, password: Password }

fn issue_key(admin: Staff<Text>, request: Request, partner: Int, new: NewKey) -> Response {
  caller = http.caller_of_staff(admin)
  members.confirm_caller(request, caller, new.password, accounts)
  idempotency_sql.write(request, caller, tx => {
    owners = access.keys_for_admin(edit tx, admin, partner)
    token = auth.new_prefixed_token("key_")
    options = api_keys_sql.Options { sessions: accounts.sessions() }
    rights = api_keys_sql.device_key_rights("{partner}")
    key = api_keys_sql.add(edit tx, caller, new.label, token, options, rights)
    tx.execute("insert into {owners} (key_id) values ({key.id})")
    http.json(201, json.encode(key)).with_token("key", token)
  })
}

data IssuedKeys is Json { items: List<Key> }

fn list_keys(admin: Staff<Text>, partner: Int) -> IssuedKeys {
  _ = error.found(
    db.one<Int>("select id from {access.partners_for_admin(admin)} where id = {partner}")
  )
  IssuedKeys { items: api_keys_sql.list_device_keys("{partner}") }
}

fn revoke_key(admin: Staff<Text>, edit tx: Tx, partner: Int, id: Str) {
  owners = access.keys_for_admin(edit tx, admin, partner)
  tx.must_change("delete from {owners} where key_id = {id}")
  api_keys_sql.revoke_device_keys(edit tx, "{partner}", id)
}
