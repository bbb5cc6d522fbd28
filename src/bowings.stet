// The routes through which the leaders decide bowings, and everyone reads them.
import error
import json { Json }
import server/http { Request, Response, SignedIn }
import server/verbs { Verbs }
import ./booklet { Booklet }
import ./score {
  Choice, How, Mark, MarkedMeasure, Measure, Proposal, Refusal, Revision, Score, Section,
}
import ./state { CopyId, database, State, Viewer }

pub fn add_routes(edit router: http.Router<Text>) {
  router.read("GET /orchestras/:orchestra_id/pieces/:piece_id/bowings/:section", show)
  router.write("POST /orchestras/:orchestra_id/pieces/:piece_id/bowings/:section", decide)
  router.write("POST /orchestras/:orchestra_id/pieces/:piece_id/bowings/:section/follow", follow)
}

// ## Reading a section's bowings

data Span is Json { first: Int, last: Int }
data BowingsView is Json { revision: Int, marks: List<MarkedMeasure>, unsettled: List<Span> }

// Joins ascending measures into runs.
fn spans(measures: [Measure]) -> List<Span> {
  var runs = List<Span>()
  for measure in measures {
    if edit runs.last() is some(run) and run.last == measure - 1 {
      run.last = measure
    } else {
      runs.push(Span { first: measure, last: measure })
    }
  }

  runs
}

fn show(
  caller: SignedIn<Text>,
  request: Request,
  orchestra_id: Str,
  piece_id: Str,
  section: Section,
) -> BowingsView {
  database.read(request, state => {
    bowings = state.score(state.reader(caller, orchestra_id), piece_id)
    measures = List.filled_by(bowings.size(), i => Measure(i + 1))
    BowingsView {
      revision: bowings.revision,
      marks: bowings.marks_on(section, measures),
      unsettled: spans(measures.filter(measure => not bowings.is_settled(section, measure))),
    }
  })
}

// ## Sending a decision, typed or followed

data Passage is Json {
  first: Measure,
  last: Measure,
  marks: List<MarkedMeasure> = [],
  seen: Revision = 0,
  preview: Bool = false,
}

fn check_order(first: Measure, last: Measure) {
  if last < first {
    fail error.bad_request("A passage can't end before it begins.")
  }
}

// A mark for each of the passage's measures, which is "" for those that it doesn't list.
fn Passage.mark_by_measure(self) -> List<Mark> {
  claim if succeeds {
    result.size == @last - @first + 1
      and (every item in @marks {
        @first <= item.measure <= @last and result[item.measure - @first] == item.mark
      })
      and every at, mark in result {
        mark == "" or any item in @marks { item.measure == @first + at }
      }
  }

  check_order(@first, @last)
  var marks = List<Mark>.filled(@last - @first + 1, "")
  for MarkedMeasure { measure, mark } in @marks {
    if not (@first <= measure <= @last) { fail error.bad_request("A mark is outside the passage.") }
    if mark.is_blank() {
      fail error.bad_request("Leave out a measure that has no mark.")
    }

    if marks[measure - @first] != "" { fail error.bad_request("A measure is listed twice.") }
    marks[measure - @first] = mark
  }

  marks
}

fn decide(
  caller: SignedIn<Text>,
  request: Request,
  orchestra_id: Str,
  piece_id: Str,
  section: Section,
  passage: Passage,
) -> Response {
  choice = Choice.typed(passage.first, passage.mark_by_measure())
  proposal = Proposal { section, choice, seen: passage.seen }
  respond(caller, request, orchestra_id, piece_id, proposal, is_preview: passage.preview)
}

data Following is Json {
  first: Measure,
  last: Measure,
  how: How,
  seen: Revision = 0,
  preview: Bool = false,
}

fn follow(
  caller: SignedIn<Text>,
  request: Request,
  orchestra_id: Str,
  piece_id: Str,
  section: Section,
  following: Following,
) -> Response {
  check_order(following.first, following.last)
  choice = Choice.follow(following.first, following.last, following.how)
  proposal = Proposal { section, choice, seen: following.seen }
  respond(caller, request, orchestra_id, piece_id, proposal, is_preview: following.preview)
}

fn respond(
  caller: SignedIn<Text>,
  request: Request,
  orchestra_id: Str,
  piece_id: Str,
  proposal: Proposal,
  is_preview: Bool,
) -> Response {
  database.write(request, caller, (state, tx) => {
    viewer = state.writer(tx, orchestra_id)
    if is_preview {
      tx.rollback()  // This leaves its idempotency key free for the request itself.
      return http.json_of(200, preview(state, viewer, piece_id, proposal))
    }

    http.json_of(200, decide_and_report(edit state, viewer, piece_id, proposal))
  })
}

// ## Making the decision, or previewing it

// Only following says how many measures it `settled`.
data Decided is Json { revision: Int, reopened: List<Reopened>, settled: Int? }

fn decide_and_report(
  edit state: State,
  viewer: Viewer,
  piece_id: Str,
  proposal: Proposal,
) -> Decided {
  // The reply names a page exactly when a helper has worked on it, and the decision has changed a
  // mark that it follows.
  claim if succeeds {
    (old state).saved_score(viewer, piece_id) is some(before)
      and state.saved_score(viewer, piece_id) is some(after)
      and result.revision == after.revision
      and every copy_id: Text {
        if state.saved_copy(viewer, piece_id, copy_id) is some(booklet) {
          every sheet in booklet.sheets {
            names_page(result.reopened, copy_id, sheet.page.number)
              == (sheet.was_claimed() and any measure in sheet.page.first..=sheet.page.last {
                after.mark(booklet.section, measure) != before.mark(booklet.section, measure)
                  or after.mark(:violin_1, measure) != before.mark(:violin_1, measure)
              })
          }
        }
      }
  }

  // It names no other copy or page.
  claim if succeeds {
    (old state).saved_score(viewer, piece_id) is some(before)
      and state.saved_score(viewer, piece_id) is some(after)
      and every entry in result.reopened {
        state.saved_copy(viewer, piece_id, entry.copy_id) is some(booklet)
          and entry.describes(booklet, after, since: before.revision)
      }
  }

  applied = state.decide(viewer, piece_id, proposal) catch Refusal(why) { fail explained(why) }

  bowings = state.score(viewer, piece_id)
  Decided {
    revision: bowings.revision,
    reopened: reopened_copies(state, viewer, piece_id, bowings, applied.since),
    settled: if proposal.choice is :follow(..) { applied.settled } else { none },
  }
}

fn explained(refusal: Refusal) -> error.Error {
  match refusal {
    :past_the_end => error.bad_request("The piece ends before that.", code: "past_the_end")
    :unknown_revision => error.bad_request("There's no such revision.", code: "unknown_revision")
    :concertmaster_first => error.conflict(
      "The concertmaster hasn't settled all of that passage yet.",
      code: "concertmaster_first",
    )
    :lead_not_seen => error.conflict(
      "Read the concertmaster's latest marks, and send their revision as `seen`.",
      code: "lead_not_seen",
    )
    :nobody_to_follow =>
      error.bad_request("The concertmaster has nobody to follow.", code: "nobody_to_follow")
  }
}

// Makes the decision on a copy of the state, which shares its rows and is then dropped.
fn preview(state: State, viewer: Viewer, piece_id: Str, proposal: Proposal) -> Decided {
  var trial = copy state

  // allow(lost-edit): a preview isn't saved
  reply = decide_and_report(edit trial, viewer, piece_id, proposal)
  Decided { ..reply, revision: state.score(viewer, piece_id).revision }
}

// Nothing calls this. It proves that a preview gets the request's own refusal, or else its reply
// with the present revision.
pub fn preview_foretells_the_request(
  edit state: State,
  viewer: Viewer,
  piece_id: Str,
  proposal: Proposal,
) -> ProofOnly<Bool> fails nothing {
  claim result

  before = copy state
  reply = decide_and_report(edit state, viewer, piece_id, proposal) catch refusal {
    _ = preview(before, viewer, piece_id, proposal) catch foretold {
      return proof_only(identical(foretold, refusal))
    }

    return proof_only(false)
  }

  shown = preview(before, viewer, piece_id, proposal) catch _ { return proof_only(false) }

  proof_only(
    shown.reopened == reply.reopened
      and shown.settled == reply.settled
      and before.saved_score(viewer, piece_id)?.revision == shown.revision
  )
}

// ## The pages that a decision has reopened

data Reopened is Json {
  copy_id: Text,
  section: Section,
  label: Text,
  borrower: Text?,
  pages: List<Int>,
}

// Whether the entry is for that copy, and has just the pages that were reopened after that
// revision.
spec fn Reopened.describes(self, booklet: Booklet, bowings: Score, since: Revision) -> Bool {
  @section == booklet.section
    and @label == booklet.label
    and @borrower == booklet.borrower
    and not @pages.is_empty()
    and every number: Int {
      @pages.has(number) == any sheet in booklet.sheets {
        sheet.page.number == number and sheet.is_reopened(bowings, booklet.section, since)
      }
    }
}

// Returns none if the copy has no page that was reopened after that revision.
fn reopened_in(id: CopyId, booklet: Booklet, bowings: Score, since: Revision) -> Reopened? {
  claim match result {
    some(entry) => entry.copy_id == id.copy_id and entry.describes(booklet, bowings, since)
    none => every sheet in booklet.sheets { not sheet.is_reopened(bowings, booklet.section, since) }
  }

  sheets = booklet.sheets.filter(sheet => sheet.is_reopened(bowings, booklet.section, since))
  if sheets.is_empty() { return none }
  Reopened {
    copy_id: id.copy_id,
    section: booklet.section,
    label: booklet.label,
    borrower: booklet.borrower,
    pages: sheets.map(sheet => Int(sheet.page.number)),
  }
}

fn reopened_copies(
  state: State,
  viewer: Viewer,
  piece_id: Str,
  bowings: Score,
  since: Revision,
) -> List<Reopened> {
  claim every entry in result {
    state.saved_copy(viewer, piece_id, entry.copy_id) is some(booklet)
      and entry.describes(booklet, bowings, since)
  }

  claim every copy_id: Text {
    if state.saved_copy(viewer, piece_id, copy_id) is some(booklet) {
      every sheet in booklet.sheets {
        names_page(result, copy_id, sheet.page.number)
          == sheet.is_reopened(bowings, booklet.section, since)
      }
    }
  }

  // No copy is listed twice.
  claim every later in 0..result.size {
    every i in 0..later { result[i].copy_id < result[later].copy_id }
  }

  state.booklets_of(viewer, piece_id)
    .filter_map(((id, booklet)) => reopened_in(id, booklet, bowings, since))
}

spec fn names_page(reopened: [Reopened], copy_id: Str, number: Int) -> Bool {
  any entry in reopened { entry.copy_id == copy_id and entry.pages.has(number) }
}
