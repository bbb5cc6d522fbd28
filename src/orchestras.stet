// The routes for orchestras, and for the people in them.
import error
import json { Json }
import server/http { Created, Reply, Request, Response, SignedIn }
import server/members { Members }
import server/verbs { Verbs }
import ./accounts { id_by_name, name_of }
import ./founding
import ./name { Name }
import ./score { Section }
import ./state { database, Seat, State, Viewer }
import ./strict { NoBody }

pub fn add_routes(edit router: http.Router<Text>) {
  router.write("POST /orchestras", found)
  router.read("GET /orchestras", list)
  router.read("GET /orchestras/:orchestra_id/people", list_people)
  router.write("PUT /orchestras/:orchestra_id/people/:name", seat)
  router.write("DELETE /orchestras/:orchestra_id/people/:name", unseat)
}

data NewOrchestra is Json { name: Name, founding_key: Text? }
data OrchestraView is Json { id: Text, name: Text }

fn found(caller: SignedIn<Text>, request: Request, new: NewOrchestra) -> Response {
  invitation = founding.invitation_for(new.founding_key)
  database.write(request, caller, (state, tx) => {
    id = state.found_orchestra(edit tx, invitation, new.name)
    Created(OrchestraView { id, name: new.name }).respond()
  })
}

data Cursor is http.Query { from: Text = "" }
data OrchestraList is Json { orchestras: List<OrchestraView>, next: Text? }

fn list(caller: SignedIn<Text>, request: Request, cursor: Cursor) -> OrchestraList {
  page = database.read(request, state => state.orchestras_of(caller, cursor.from))
  orchestras = page.items.map(((id, name)) => OrchestraView { id, name })
  OrchestraList { orchestras, next: page.next }
}

data PersonView is Json { name: Text, is_librarian: Bool, leads: Section? }
data PersonList is Json { people: List<PersonView> }

fn person_view(accounts: Members, person_id: Str, seat: Seat) -> PersonView {
  PersonView {
    name: name_of(accounts, person_id),
    is_librarian: seat.is_librarian,
    leads: seat.leads,
  }
}

fn list_people(caller: SignedIn<Text>, request: Request, orchestra_id: Str) -> PersonList {
  people = database.read(request, state => state.people(state.reader(caller, orchestra_id)))
  accounts = database.members()
  PersonList { people: people.map(((id, seat)) => person_view(accounts, id, seat)) }
}

fn person_named(state: State, viewer: Viewer, accounts: Members, name: Str) -> Text {
  error.found(id_by_name(accounts, name, id => state.people(viewer).any(it => it.0 == id)))
}

data NewSeat is Json { is_librarian: Bool = false, leads: Section? }

fn seat(
  caller: SignedIn<Text>,
  request: Request,
  orchestra_id: Str,
  name: Str,
  new: NewSeat,
) -> Response {
  database.write(request, caller, (state, tx) => {
    viewer = state.writer(tx, orchestra_id)
    person_id = person_named(state, viewer, tx.members, name)
    given = Seat { is_librarian: new.is_librarian, leads: new.leads }
    state.seat(viewer, person_id, given)
    tx.withhold_stored_responses(person_id)  // They may have lost a right.
    http.json_of(200, person_view(tx.members, person_id, given))
  })
}

fn unseat(
  caller: SignedIn<Text>,
  request: Request,
  orchestra_id: Str,
  name: Str,
  _: NoBody,
) -> Response {
  database.write(request, caller, (state, tx) => {
    viewer = state.writer(tx, orchestra_id)
    person_id = person_named(state, viewer, tx.members, name)
    state.unseat(viewer, person_id)
    tx.withhold_stored_responses(person_id)
    http.empty(204)
  })
}
