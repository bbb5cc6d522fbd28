// Signing up, logging in and logging out.
import unicode
import server/http { Anyone, NoLimit, Request, Response, SignedIn }
import server/members { Members }
import server/verbs { Verbs }
import ./state { database }

pub fn add_routes(edit router: http.Router<Text>) {
  router.write("POST /logout", log_out)

  // These hash a password, so they get a longer time limit.
  router.with(members.slow, group => {
    group.write("POST /join", join)
    group.write("POST /login", log_in)
  })
}

pub fn name_of(accounts: Members, person_id: Str) -> Text {
  accounts.get(person_id)?.name else panic("accounts are never removed")
}

// The id of the account with that name. `by_name` doesn't find one that's named like an email
// address, since nothing confirms that. But its owner may have founded an orchestra, and may leave
// it.
pub fn id_of_self_or_other(accounts: Members, caller_id: Str, name: Str) -> Text? {
  if accounts.by_name(name) is some(person) { return person.id }
  is_own = unicode.name_key(name) == unicode.name_key(name_of(accounts, caller_id))
  if is_own { caller_id } else { none }
}

// server/members limits the rate of these two itself.
fn join(_: Anyone<NoLimit>, request: Request) -> Response {
  members.sign_up_by_name(request, database)
}

fn log_in(_: Anyone<NoLimit>, request: Request) -> Response {
  members.log_in_by_name(request, database)
}

fn log_out(caller: SignedIn<Text>, request: Request) -> Response {
  members.log_out(request, caller, database)
}
