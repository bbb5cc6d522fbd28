// The routes for the editions of a piece's parts.
import error
import json { Json }
import server/http { Created, Reply, Request, Response, SignedIn }
import server/members { Members }
import server/verbs { Verbs }
import ./accounts { name_of }
import ./booklet { HeldPage }
import ./edition { Edition, Flaw, Page, Pages }
import ./name { Name }
import ./score { Section }
import ./state { database }
import ./strict { NoBody }

pub fn add_routes(edit router: http.Router<Text>) {
  router.write("POST /orchestras/:orchestra_id/pieces/:piece_id/editions", add)
  router.read("GET /orchestras/:orchestra_id/pieces/:piece_id/editions", list)
  router.write("PATCH /orchestras/:orchestra_id/pieces/:piece_id/editions/:edition_id", correct)
  router.write("DELETE /orchestras/:orchestra_id/pieces/:piece_id/editions/:edition_id", remove)
}

data EditionView is Json { id: Text, name: Text, section: Section, pages: List<Page> }

fn edition_view(id: Str, printed: Edition) -> EditionView {
  EditionView { id, name: printed.name, section: printed.section, pages: printed.pages }
}

data NewEdition is Json { name: Name, section: Section, pages: Pages }

fn add(
  caller: SignedIn<Text>,
  request: Request,
  orchestra_id: Str,
  piece_id: Str,
  new: NewEdition,
) -> Response {
  database.write(request, caller, (state, tx) => {
    viewer = state.writer(tx, orchestra_id)
    measures = state.piece(viewer, piece_id).measures
    printed = Edition(new.name, new.section, new.pages, measures) catch flaw {
      fail explained(flaw)
    }

    id = tx.new_id()
    state.add_edition(viewer, piece_id, id, printed)
    Created(edition_view(id, printed)).respond()
  })
}

data NewPages is Json { pages: Pages }

fn correct(
  caller: SignedIn<Text>,
  request: Request,
  orchestra_id: Str,
  piece_id: Str,
  edition_id: Str,
  new: NewPages,
) -> Response {
  database.write(request, caller, (state, tx) => {
    viewer = state.writer(tx, orchestra_id)
    printed = state.correct_edition(viewer, piece_id, edition_id, new.pages) catch e {
      match e {
        Flaw(flaw) => fail explained(flaw)
        HeldPage(held) => return in_use(held, tx.members)
        error.Error(refusal) => fail refusal
      }
    }

    http.json_of(200, edition_view(edition_id, printed))
  })
}

// An Error's message is logged, and so can't have a name or a label in it.
fn in_use(held: HeldPage, accounts: Members) -> Response {
  helper = name_of(accounts, held.helper_id)
  message = "{helper} holds page {held.number} of {held.label}, which that would drop or change."
  http.json(409, json.object().put("error", "in_use").put("message", message).finish())
}

fn explained(flaw: Flaw) -> error.Error {
  match flaw {
    :out_of_order => error.bad_request("The pages' numbers have to rise.", code: "out_of_order")
    :broken_run => error.bad_request(
      "The pages have to start at measure 1, and each carry on from the one before.",
      code: "broken_run",
    )
    :wrong_end => error.bad_request("The last page has to end with the piece.", code: "wrong_end")
  }
}

data EditionList is Json { editions: List<EditionView> }

fn list(caller: SignedIn<Text>, request: Request, orchestra_id: Str, piece_id: Str) -> EditionList {
  database.read(request, state => {
    editions = state.editions_of(state.reader(caller, orchestra_id), piece_id)
    EditionList { editions: editions.map(((id, printed)) => edition_view(id, printed)) }
  })
}

fn remove(
  caller: SignedIn<Text>,
  request: Request,
  orchestra_id: Str,
  piece_id: Str,
  edition_id: Str,
  _: NoBody,
) -> Response {
  database.write(request, caller, (state, tx) => {
    state.remove_edition(state.writer(tx, orchestra_id), piece_id, edition_id)
    http.empty(204)
  })
}
