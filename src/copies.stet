// The routes for the physical copies of a piece's parts.
import error
import json { Json }
import server/http { Created, Reply, Request, Response, SignedIn }
import server/members { Members }
import server/verbs { Verbs }
import ./accounts { name_of }
import ./booklet { Booklet, InUse, Standing }
import ./name { Name }
import ./score { Score, Section }
import ./sheet { Sheet, Status }
import ./state { CopyId, database, State, Viewer }
import ./strict { NoBody }

pub fn add_routes(edit router: http.Router<Text>) {
  router.read("GET /orchestras/:orchestra_id/copies", list)
  router.write("POST /orchestras/:orchestra_id/pieces/:piece_id/copies", add)
  router.read("GET /orchestras/:orchestra_id/pieces/:piece_id/copies/:copy_id", show)
  router.write("DELETE /orchestras/:orchestra_id/pieces/:piece_id/copies/:copy_id", remove)
  router.write("PUT /orchestras/:orchestra_id/pieces/:piece_id/copies/:copy_id/loan", lend)
  router.write("DELETE /orchestras/:orchestra_id/pieces/:piece_id/copies/:copy_id/loan", take_back)
}

data PageView is Json {
  number: Int,
  first: Int,
  last: Int,
  status: Status,
  is_stale: Bool,
  claimed_by: Text?,
  claimed_at: Moment?,
}

fn page_view(sheet: Sheet, bowings: Score, section: Section, accounts: Members) -> PageView {
  PageView {
    number: sheet.page.number,
    first: sheet.page.first,
    last: sheet.page.last,
    status: sheet.status(bowings, section),
    is_stale: sheet.is_stale(bowings, section),
    claimed_by: sheet.hold.map(held => name_of(accounts, held.helper_id)),
    claimed_at: sheet.hold?.since,
  }
}

// A list of copies leaves out their pages.
data CopyView is Json {
  id: Text,
  piece_id: Text,
  edition_id: Text,
  section: Section,
  label: Text,
  status: Standing,
  borrower: Text?,
  pages: List<PageView>? = none,
}

fn summary(id: CopyId, booklet: Booklet, bowings: Score) -> CopyView {
  CopyView {
    id: id.copy_id,
    piece_id: id.piece_id,
    edition_id: booklet.edition_id,
    section: booklet.section,
    label: booklet.label,
    status: booklet.standing(bowings),
    borrower: booklet.borrower,
  }
}

fn detail(id: CopyId, booklet: Booklet, bowings: Score, accounts: Members) -> CopyView {
  pages = booklet.sheets.map(sheet => page_view(sheet, bowings, booklet.section, accounts))
  CopyView { ..summary(id, booklet, bowings), pages }
}

data Wanted is http.Query { piece_id: Text?, status: Standing? }
data CopyList is Json { copies: List<CopyView> }

fn list(caller: SignedIn<Text>, request: Request, orchestra_id: Str, wanted: Wanted) -> CopyList {
  database.read(request, state => CopyList {
    copies: wanted_copies(state, state.reader(caller, orchestra_id), wanted),
  })
}

// Whether it's a saved copy that was asked for, and has that status by its own piece's score.
spec fn Wanted.includes(
  self,
  piece_id: Str,
  copy_id: Str,
  status: Standing,
  state: State,
  viewer: Viewer,
) -> Bool {
  state.saved_piece(viewer, piece_id) is not none
    and state.saved_score(viewer, piece_id) is some(bowings)
    and state.saved_copy(viewer, piece_id, copy_id) is some(booklet)
    and status == booklet.standing(bowings)
    and (@piece_id else piece_id) == piece_id
    and (@status else status) == status
}

fn wanted_copies(state: State, viewer: Viewer, wanted: Wanted) -> List<CopyView> {
  claim if state.is_valid() {
    fails == (wanted.piece_id is some(id) and state.saved_piece(viewer, id) is none)
  }

  // No copy is called ready that isn't, and no stale one is left off the list.
  claim if succeeds {
    every piece_id: Text, copy_id: Text, status: Standing {
      has_copy(result, piece_id, copy_id, status)
        == wanted.includes(piece_id, copy_id, status, state, viewer)
    }
  }

  var copies = List<CopyView>()
  pieces = state.pieces_by_rehearsal(viewer, only: wanted.piece_id)
  for at, (piece_id, _) in pieces {
    invariant every view in copies {
      wanted.includes(view.piece_id, view.id, view.status, state, viewer)
    }

    invariant every i in 0..at {
      every copy_id: Text, status: Standing {
        if wanted.includes(pieces[i].0, copy_id, status, state, viewer) {
          has_copy(copies, pieces[i].0, copy_id, status)
        }
      }
    }

    bowings = state.score(viewer, piece_id)
    views =
      state.booklets_of(viewer, piece_id).map(((id, booklet)) => summary(id, booklet, bowings))
    copies.append(views.filter(view => wanted.status is none or wanted.status == view.status))
  }

  copies
}

spec fn has_copy(copies: [CopyView], piece_id: Str, copy_id: Str, status: Standing) -> Bool {
  any view in copies {
    view.piece_id == piece_id and view.id == copy_id and view.status == status
  }
}

data NewCopy is Json { edition_id: Text, label: Name, has_old_marks: Bool = false }

fn add(
  caller: SignedIn<Text>,
  request: Request,
  orchestra_id: Str,
  piece_id: Str,
  new: NewCopy,
) -> Response {
  database.write(request, caller, (state, tx) => {
    viewer = state.writer(tx, orchestra_id)
    printed = state.edition(viewer, piece_id, new.edition_id)
    booklet = Booklet(new.label, new.edition_id, printed, new.has_old_marks)
    id = CopyId { piece_id, copy_id: tx.new_id() }
    state.add_booklet(viewer, id, booklet)
    Created(detail(id, booklet, state.score(viewer, piece_id), tx.members)).respond()
  })
}

fn show(
  caller: SignedIn<Text>,
  request: Request,
  orchestra_id: Str,
  piece_id: Str,
  copy_id: Str,
) -> CopyView {
  id = CopyId { piece_id, copy_id }
  (booklet, bowings) = database.read(request, state => {
    viewer = state.reader(caller, orchestra_id)
    (state.booklet(viewer, id), state.score(viewer, piece_id))
  })

  detail(id, booklet, bowings, database.members())
}

fn remove(
  caller: SignedIn<Text>,
  request: Request,
  orchestra_id: Str,
  piece_id: Str,
  copy_id: Str,
  _: NoBody,
) -> Response {
  database.write(request, caller, (state, tx) => {
    state.remove_booklet(state.writer(tx, orchestra_id), CopyId { piece_id, copy_id })
    http.empty(204)
  })
}

data Loan is Json { borrower: Name }

fn lend(
  caller: SignedIn<Text>,
  request: Request,
  orchestra_id: Str,
  piece_id: Str,
  copy_id: Str,
  loan: Loan,
) -> Response {
  database.write(request, caller, (state, tx) => {
    viewer = state.writer(tx, orchestra_id)
    viewer.must_be_librarian()
    state.change_booklet(viewer, CopyId { piece_id, copy_id }, booklet => {
      booklet.lend(loan.borrower) catch InUse(_) {
        fail error.conflict("A helper has claimed a page of that copy.", code: "in_use")
      }
    })

    http.empty(204)
  })
}

fn take_back(
  caller: SignedIn<Text>,
  request: Request,
  orchestra_id: Str,
  piece_id: Str,
  copy_id: Str,
  _: NoBody,
) -> Response {
  database.write(request, caller, (state, tx) => {
    viewer = state.writer(tx, orchestra_id)
    viewer.must_be_librarian()
    state.change_booklet(viewer, CopyId { piece_id, copy_id }, booklet => booklet.take_back())
    http.empty(204)
  })
}
