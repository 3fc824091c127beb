// Who is calling, and which rows they may reach. A statement takes each table from one of these
// functions, and the library adds the partner's condition, so a handler can't forget it.

import error
import sql
import server/api_keys_sql
import server/auth
import server/db { Tx }
import server/db_group
import server/http { SignedIn, Staff }
import server/members
import server/members_sql
import server/owned
import server/row
import server/row_ids
import server/tables
import server/verbs

// ## Callers

// The team's accounts. Each is an operator, and an admin has a role above 0 too. Admins can all do
// the same things, and their roles only say who may remove whom.
pub const accounts = members_sql.Accounts { options: members.Options { lifetime: 12h } }
pub const lowest_admin_role = 1
pub const highest_admin_role = 100

pub fn sign_in(request: http.SignInRequest) -> auth.SignIn<Text> {
  session = members_sql.identify_caller(request, accounts)
  if session is not :unknown { return session }
  api_keys_sql.by_api_key(request.bearer(), members_sql.account_of)
}

// A partner's key works only on the routes that have these options, and each takes a Reader or a
// Payer.
pub const open_to_partners = http.Options { caller_kinds: ["_", "device"] }

// Gives access to one partner's rows.
pub type PartnerRows = owned.TenantOf<OfPartner>

data InPartner { partner: Int }

fn find_partner(edit tx: Tx, id: Int) -> PartnerRows {
  error.found(owned.owner_by_row_in(edit tx, Partners.whole(), "id", id))
}

// Fails with 404 unless the key is that partner's.
fn find_own_partner(edit tx: Tx, key_id: Str, id: Int) -> PartnerRows {
  partner = error.found(owned.owner_by_row_in(edit tx, PartnerKeys.whole(), "key_id", key_id))
  if partner.id != "{id}" { fail error.not_found() }
  partner
}

// An operator, at work for the partner in the path.
pub check Operator { pub readonly partner: PartnerRows }

pub Operator is verbs.Caller<Text> {
  checks = ["operator"]

  fn admit(take by: SignedIn<Text>, given: InPartner, edit tx: Tx) -> Operator {
    // Whatever a route's options say, a key never gets the means to edit a batch.
    claim if succeeds { api_keys_sql.caller_key_id(by) is none }

    if api_keys_sql.caller_key_id(by) is not none { panic("an operator's route took a key") }
    Operator { partner: find_partner(edit tx, given.partner) }
  }
}

// An operator, or a system of the partner in the path. Another partner's gets 404.
pub check Reader { pub readonly partner: PartnerRows }

pub Reader is verbs.Caller<Text> {
  checks = ["operator or own partner"]
  may_write = false

  fn admit(take by: SignedIn<Text>, given: InPartner, edit tx: Tx) -> Reader {
    // A key is let in only as the partner that it was looked up to belong to.
    claim if succeeds and api_keys_sql.caller_key_id(by) is not none {
      last owned.owner_by_row_in<PartnerKeys, OfPartner> returned some(owner)
        and owner.id == result.partner.id
        and owner.id == "{given.partner}"
    }

    key_id = api_keys_sql.caller_key_id(by)
      else return Reader { partner: find_partner(edit tx, given.partner) }
    Reader { partner: find_own_partner(edit tx, key_id, given.partner) }
  }
}

// A system of the partner in the path. An operator gets 403, and another partner's system gets 404.
pub check Payer { pub readonly partner: PartnerRows }

pub Payer is verbs.Caller<Text> {
  checks = ["own partner"]

  fn admit(take by: SignedIn<Text>, given: InPartner, edit tx: Tx) -> Payer {
    // Only a key is let in, and only as the partner that it was looked up to belong to.
    claim if succeeds {
      api_keys_sql.caller_key_id(by) is not none
        and last owned.owner_by_row_in<PartnerKeys, OfPartner> returned some(owner)
        and owner.id == result.partner.id
        and owner.id == "{given.partner}"
    }

    key_id = api_keys_sql.caller_key_id(by)
      else fail error.forbidden("Only the partner's own key may do that.")
    Payer { partner: find_own_partner(edit tx, key_id, given.partner) }
  }
}

// ## Tables
// Every row belongs to a settlement partner.

pub type OfPartner {}
pub OfPartner is auth.TenantKind { name = "partner" }

pub type Partners {}

Partners is tables.OfTenant {
  Tenant = OfPartner
  name = "partner"
  tenant_column = "id"
}

pub Partners is row_ids.Table {
  Key = Int
  fn column() -> row_ids.Column { Partners.whole().ids_in("id") }
}

pub fn partners_for_admin(admin: Staff<Text>) -> sql.Writable<Partners, sql.Everyone> {
  Partners.whole().for_staff(admin)
}

// Every operator works for every partner.
pub fn partners_for_operator(_operator: SignedIn<Text>) -> sql.Rows<Partners> {
  Partners.whole().shared().read_only()
}

// Until the commit, no program can give the partner another batch, since its foreign key waits.
pub fn lock_partner_row(edit tx: Tx, partner: PartnerRows) {
  _ = tx.all<Int>("select id from {Partners.writable(partner)} for update")
}

// Says whose each key is, in a table that a caller's `admit` may read.
pub type PartnerKeys {}

PartnerKeys is tables.OfTenant {
  Tenant = OfPartner
  name = "partner_key"
  tenant_column = "partner_id"
}

// Fails with 404 if there's no such partner.
pub fn keys_for_admin(edit tx: Tx, _admin: Staff<Text>, partner: Int) -> sql.Writable<PartnerKeys> {
  PartnerKeys.writable(find_partner(edit tx, partner))
}

pub type Batches {}

Batches is tables.OfTenant {
  Tenant = OfPartner
  name = "batch"
  tenant_column = "partner_id"
}

pub Batches is row_ids.Table {
  Key = Int
  fn column() -> row_ids.Column { Batches.whole().ids_in("id") }
}

pub fn batches(partner: PartnerRows) -> sql.Rows<Batches> { Batches.readable(partner) }

// Returns the new batch's id.
pub fn add_batch(edit tx: Tx, operator: Operator, name: Str) -> Int {
  rows = Batches.writable(operator.partner)
  row.required(tx.execute_one<Int>("insert into {rows} (name) values ({name}) returning id"))
}

// Other programs wait for this too, since each write to a payment updates its batch's row.
pub fn lock_batch_row(edit tx: Tx, partner: PartnerRows, batch: Int) {
  rows = Batches.writable(partner)
  _ = error.found(tx.one<Int>("select id from {rows} where id = {batch} for no key update"))
}

// Like lock_batch_row, but passes over a batch that's gone.
pub fn lock_batch_rows(edit tx: Tx, partner: PartnerRows, ids: [Int]) {
  rows = Batches.writable(partner)
  _ = tx.all<Int>("select id from {rows} where id = any({ids}) order by id for no key update")
}

pub type Payments {}

Payments is tables.OfTenant {
  Tenant = OfPartner
  name = "payment"
  tenant_column = "partner_id"
}

pub fn payments(partner: PartnerRows, batch: Int) -> sql.Rows<Payments> {
  Payments.readable(partner).where("batch_id = {batch}")
}

pub type Rejections {}

Rejections is tables.OfTenant {
  Tenant = OfPartner
  name = "rejection"
  tenant_column = "partner_id"
}

pub fn rejections(partner: PartnerRows, batch: Int) -> sql.Rows<Rejections> {
  Rejections.readable(partner).where("batch_id = {batch}")
}

// These are the only ways to change a batch, a payment or a rejection, and package.stet says which
// modules may use each.
pub fn editable_payments(operator: Operator) -> sql.Writable<Payments> {
  Payments.writable(operator.partner)
}

pub fn editable_tables(operator: Operator) -> db_group.OwnedTables {
  db_group.owned_tables(Batches.writable(operator.partner)).with_table(editable_payments(operator))
}

// A partner can write a batch's own row and its rejections, and never its payments.
pub fn payers_tables(payer: Payer) -> db_group.OwnedTables {
  db_group.owned_tables(Batches.writable(payer.partner))
}

pub fn payers_rejections(payer: Payer) -> sql.Writable<Rejections> {
  Rejections.writable(payer.partner)
}
