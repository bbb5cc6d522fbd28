// The routes through which helpers claim pages, finish them or give them up, and send them back.
import error
import json { Json }
import server/http { Request, Response, SignedIn }
import server/verbs { Verbs }
import ./booklet { Booklet, Standing }
import ./score { MarkedMeasure, Measure, Revision, Score }
import ./sheet { Refusal, Status }
import ./state { CopyId, database }
import ./strict { NoBody }

pub fn add_routes(edit router: http.Router<Text>) {
  router.write(
    "POST /orchestras/:orchestra_id/pieces/:piece_id/copies/:copy_id/pages/:page/claim",
    start,
  )
  router.write(
    "DELETE /orchestras/:orchestra_id/pieces/:piece_id/copies/:copy_id/pages/:page/claim",
    release,
  )
  router.write(
    "POST /orchestras/:orchestra_id/pieces/:piece_id/copies/:copy_id/pages/:page/done",
    finish,
  )
  router.write(
    "POST /orchestras/:orchestra_id/pieces/:piece_id/copies/:copy_id/pages/:page/redo",
    send_back,
  )
  router.read("GET /orchestras/:orchestra_id/claims", list_claims)
}

data JobView is Json { revision: Int, erase: List<Measure>, write: List<MarkedMeasure> }

fn start(
  caller: SignedIn<Text>,
  request: Request,
  orchestra_id: Str,
  piece_id: Str,
  copy_id: Str,
  page: Int,
  _: NoBody,
) -> Response {
  database.write(request, caller, (state, tx) => {
    viewer = state.writer(tx, orchestra_id)
    bowings = state.score(viewer, piece_id)
    job = state.change_booklet(viewer, CopyId { piece_id, copy_id }, booklet => {
      booklet.start(page, bowings, viewer.person_id, tx.now) catch why { fail explained(why) }
    })

    http.json_of(200, JobView { revision: bowings.revision, erase: job.erase, write: job.write })
  })
}

data Progress is Json { page_status: Status, copy_status: Standing }

fn progress(booklet: Booklet, page: Int, bowings: Score) -> Progress {
  page_status = error.found(booklet.sheet(page)).status(bowings, booklet.section)
  Progress { page_status, copy_status: booklet.standing(bowings) }
}

data Report is Json { revision: Revision }

fn finish(
  caller: SignedIn<Text>,
  request: Request,
  orchestra_id: Str,
  piece_id: Str,
  copy_id: Str,
  page: Int,
  report: Report,
) -> Response {
  database.write(request, caller, (state, tx) => {
    viewer = state.writer(tx, orchestra_id)
    bowings = state.score(viewer, piece_id)
    state.change_booklet(viewer, CopyId { piece_id, copy_id }, booklet => {
      booklet.finish(page, viewer.person_id, report.revision) catch why {
        fail explained(why, is_report: true)
      }

      http.json_of(200, progress(booklet, page, bowings))
    })
  })
}

fn release(
  caller: SignedIn<Text>,
  request: Request,
  orchestra_id: Str,
  piece_id: Str,
  copy_id: Str,
  page: Int,
  _: NoBody,
) -> Response {
  database.write(request, caller, (state, tx) => {
    viewer = state.writer(tx, orchestra_id)
    state.change_booklet(viewer, CopyId { piece_id, copy_id }, booklet => {
      held = error.found(booklet.sheet(page)).hold else fail explained(:not_held)
      if held.helper_id != viewer.person_id { viewer.must_be_librarian() }
      booklet.release(sheet => sheet.page.number == page)
    })

    http.empty(204)
  })
}

fn send_back(
  caller: SignedIn<Text>,
  request: Request,
  orchestra_id: Str,
  piece_id: Str,
  copy_id: Str,
  page: Int,
  _: NoBody,
) -> Response {
  database.write(request, caller, (state, tx) => {
    viewer = state.writer(tx, orchestra_id)
    bowings = state.score(viewer, piece_id)
    state.change_booklet(viewer, CopyId { piece_id, copy_id }, booklet => {
      booklet.send_back(page) catch why { fail explained(why) }
      http.json_of(200, progress(booklet, page, bowings))
    })
  })
}

// Someone who reports a page that they don't hold may have pencilled on it, and only they can tell.
fn explained(refusal: Refusal, is_report: Bool = false) -> error.Error {
  match refusal {
    :no_such_page => error.not_found()
    :taken_home => error.conflict("A player has taken that copy home.", code: "taken_home")
    :not_settled =>
      error.conflict("The leader hasn't settled all of that page.", code: "not_settled")
    :already_done => error.conflict("That page needs no work.", code: "already_done")
    :held_by_another if is_report => error.conflict(
      "Someone else has claimed that page. If you pencilled on it without holding it, send the page back once it's free.",
      code: "held_by_another",
    )
    :held_by_another =>
      error.conflict("Someone else has claimed that page.", code: "held_by_another")
    :not_held if is_report => error.conflict(
      "Nobody has claimed that page. If you pencilled on it without holding it, send the page back.",
      code: "not_held",
    )
    :not_held => error.conflict("Nobody has claimed that page.", code: "not_held")
    :other_revision => error.conflict(
      "Your claim is for another revision. Claim the page again to see its job.",
      code: "other_revision",
    )
    :in_use => error.conflict("A helper has claimed that page.", code: "in_use")
  }
}

data ClaimView is Json { piece_id: Text, copy_id: Text, label: Text, page: Int, revision: Int }
data ClaimList is Json { claims: List<ClaimView> }

// The pages that the caller holds.
fn list_claims(caller: SignedIn<Text>, request: Request, orchestra_id: Str) -> ClaimList {
  database.read(request, state => {
    viewer = state.reader(caller, orchestra_id)
    var claims = List<ClaimView>()
    for id in state.copies_held_by(viewer, viewer.person_id) {
      booklet = state.booklet(viewer, id)
      for sheet in booklet.sheets {
        if sheet.hold is some(held) and held.helper_id == viewer.person_id {
          claims.push(ClaimView {
            piece_id: id.piece_id,
            copy_id: id.copy_id,
            label: booklet.label,
            page: sheet.page.number,
            revision: held.revision,
          })
        }
      }
    }

    ClaimList { claims }
  })
}
