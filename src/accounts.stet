// Signing up, logging in and logging out.
import error
import server/http { Anyone, NoLimit, Request, Response, SignedIn }
import server/members { Members }
import server/verbs { Verbs }
import ./state { database }

pub fn add_routes(edit router: http.Router<Text>) {
  router.write("POST /logout", log_out)

  // These hash a password, so they get a longer time limit.
  router.with(members.slow, group => {
    group.write("POST /join", join)
    group.write("POST /login", log_in)
  })
}

pub fn name_of(accounts: Members, person_id: Str) -> Text {
  accounts.get(person_id)?.name else panic("accounts are never removed")
}

// The id of the account with that name. An older one may be named like an email address, which
// nothing confirms is its owner's, so it's found only if it already has a seat.
pub fn id_by_name(accounts: Members, name: Str, is_seated: fn(Str) -> Bool) -> Text? {
  if accounts.by_name(name) is some(person) { return person.id }
  unconfirmed = try accounts.any_by_name(name)
  if is_seated(unconfirmed.id) { unconfirmed.id } else { none }
}

// server/members limits the rate of these two itself.
fn join(_: Anyone<NoLimit>, request: Request) -> Response {
  if members.login_in(request, "name").name.has('@') {
    fail error.bad_request(
      "A name can't have an @. It could pass for an email address, which this server can't confirm.",
      code: "bad_name",
    )
  }

  members.sign_up_by_name(request, database)
}

fn log_in(_: Anyone<NoLimit>, request: Request) -> Response {
  members.log_in_by_name(request, database)
}

fn log_out(caller: SignedIn<Text>, request: Request) -> Response {
  members.log_out(request, caller, database)
}
