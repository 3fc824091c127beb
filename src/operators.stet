// The routes for the team's own accounts. The admin adds and removes operators, and nobody can sign
// up by themselves.
import json { Json }
import server/account { Password }
import server/db { Tx }
import server/http { Anyone, NoLimit, Request, Response, SignedIn, Staff }
import server/members { Member }
import server/members_sql
import server/verbs { Verbs }
import ./access { accounts }

pub fn add_routes(edit router: http.Router<Text>) {
  // These hash a password.
  router.with(members.slow, group => {
    group.write("POST /login", log_in)
    group.write("POST /password", change_password)
    group.change_after("POST /operators", hash_first_password, add_operator)
  })

  router.write("POST /logout", log_out)
  router.read("GET /operators", list_operators)
  router.change("DELETE /operators/:id", remove_operator)
}

// The library limits guesses by itself.
fn log_in(_: Anyone<NoLimit>, request: Request) -> Response {
  members.log_in_by_name(request, accounts)
}

fn log_out(caller: SignedIn<Text>, request: Request) -> Response {
  members.log_out(request, caller, accounts)
}

data NewPassword is Json { old_password: Password, new_password: Password }

// This ends all of the caller's sessions, and the reply has the token of a new one.
fn change_password(caller: SignedIn<Text>, request: Request, new: NewPassword) -> Response {
  members.new_password(
    request,
    caller,
    new.old_password,
    new.new_password,
    accounts,
    (_, member) => { member.to_response() },
  )
}

data NewOperator is Json { name: Text, password: Text }
data HashedOperator { name: Text, password: members.PasswordHash }

fn hash_first_password(
  _: Staff<Text>,
  take _key: http.CallKey,
  new: NewOperator,
) -> HashedOperator {
  HashedOperator { name: new.name, password: members.hash_password(new.password, accounts) }
}

fn add_operator(_: Staff<Text>, edit tx: Tx, new: HashedOperator) -> Response {
  members.add_account(edit tx, new.name, new.password, accounts).to_member().to_response(201)
}

data Operators is Json { items: List<Member> }

fn list_operators(_: Staff<Text>) -> Operators { Operators { items: members_sql.list().items } }

fn remove_operator(admin: Staff<Text>, edit tx: Tx, id: Str) {
  members.remove_account(edit tx, id, members.as_staff(admin), accounts)
}
