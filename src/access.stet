// Who is calling, and which rows they may reach. A statement takes each table from one of these
// functions, and the library adds the partner's condition, so a handler can't forget it.

import sql
import server/auth
import server/http { SignedIn, Staff }
import server/members
import server/members_sql
import server/row_ids
import server/tables

// ## Callers

// The team's accounts. Each is an operator, and the admin has a higher role too.
pub const accounts = members_sql.Accounts { options: members.Options { lifetime: 12h } }
pub const admin_role = 1

pub fn sign_in(request: http.SignInRequest) -> auth.SignIn<Text> {
  members_sql.identify_caller(request, accounts)
}

// ## Tables
// Every row belongs to a settlement partner.

pub type OfPartner {}
pub OfPartner is auth.TenantKind { name = "partner" }

pub type Partners {}

Partners is tables.OfTenant {
  Tenant = OfPartner
  name = "partner"
  tenant_column = "id"
}

pub Partners is row_ids.Table {
  Key = Int
  fn column() -> row_ids.Column { Partners.whole().ids_in("id") }
}

pub fn partners_for_admin(admin: Staff<Text>) -> sql.Writable<Partners, sql.Everyone> {
  Partners.whole().for_staff(admin)
}

// Every operator works for every partner.
pub fn partners_for_operator(_operator: SignedIn<Text>) -> sql.Rows<Partners> {
  Partners.whole().shared().read_only()
}
