// The routes through which the leaders decide bowings, and everyone reads them.
import error
import json { Json }
import server/http { Request, Response, SignedIn }
import server/verbs { Verbs }
import ./booklet { Booklet }
import ./score { Mark, MarkedMeasure, Measure, Refusal, Revision, Score, Section }
import ./state { CopyId, database }

pub fn add_routes(edit router: http.Router<Text>) {
  router.read("GET /orchestras/:orchestra_id/pieces/:piece_id/bowings/:section", show)
  router.write("POST /orchestras/:orchestra_id/pieces/:piece_id/bowings/:section", decide)
}

data Span is Json { first: Int, last: Int }
data BowingsView is Json { revision: Int, marks: List<MarkedMeasure>, unsettled: List<Span> }

// Joins ascending measures into runs.
fn spans(measures: [Measure]) -> List<Span> {
  var runs = List<Span>()
  for measure in measures {
    if edit runs.last() is some(run) and run.last == measure - 1 {
      run.last = measure
    } else {
      runs.push(Span { first: measure, last: measure })
    }
  }

  runs
}

fn show(
  caller: SignedIn<Text>,
  request: Request,
  orchestra_id: Str,
  piece_id: Str,
  section: Section,
) -> BowingsView {
  database.read(request, state => {
    bowings = state.score(state.reader(caller, orchestra_id), piece_id)
    measures = List.filled_by(bowings.size(), i => Measure(i + 1))
    BowingsView {
      revision: bowings.revision,
      marks: bowings.marks_on(section, measures),
      unsettled: spans(measures.filter(measure => not bowings.is_settled(section, measure))),
    }
  })
}

data Passage is Json {
  first: Measure,
  last: Measure,
  marks: List<MarkedMeasure> = [],
  seen: Revision = 0,
}

// A mark for each of the passage's measures, which is "" for those that it doesn't list.
fn Passage.mark_by_measure(self) -> List<Mark> {
  if @last < @first {
    fail error.bad_request("A passage can't end before it begins.")
  }

  var marks = List<Mark>.filled(@last - @first + 1, "")
  for MarkedMeasure { measure, mark } in @marks {
    if not (@first <= measure <= @last) { fail error.bad_request("A mark is outside the passage.") }
    if mark.is_blank() {
      fail error.bad_request("Leave out a measure that has no mark.")
    }

    if marks[measure - @first] != "" { fail error.bad_request("A measure is listed twice.") }
    marks[measure - @first] = mark
  }

  marks
}

data Reopened is Json {
  copy_id: Text,
  section: Section,
  label: Text,
  borrower: Text?,
  pages: List<Int>,
}

data Decided is Json { revision: Int, reopened: List<Reopened> }

// Returns none if the copy has no page that was reopened after that revision.
fn reopened_in(id: CopyId, booklet: Booklet, bowings: Score, since: Revision) -> Reopened? {
  sheets = booklet.sheets.filter(sheet => sheet.is_reopened(bowings, booklet.section, since))
  if sheets.is_empty() { return none }
  Reopened {
    copy_id: id.copy_id,
    section: booklet.section,
    label: booklet.label,
    borrower: booklet.borrower,
    pages: sheets.map(sheet => Int(sheet.page.number)),
  }
}

fn decide(
  caller: SignedIn<Text>,
  request: Request,
  orchestra_id: Str,
  piece_id: Str,
  section: Section,
  passage: Passage,
) -> Response {
  marks = passage.mark_by_measure()
  database.write(request, caller, (state, tx) => {
    viewer = state.writer(tx, orchestra_id)
    state.decide(viewer, piece_id, section, passage.first, marks, passage.seen) catch Refusal(why) {
      fail explained(why)
    }

    bowings = state.score(viewer, piece_id)
    reopened = state.booklets_of(viewer, piece_id).filter_map(((id, booklet)) => {
      reopened_in(id, booklet, bowings, since: bowings.revision - 1)
    })

    http.json_of(200, Decided { revision: bowings.revision, reopened })
  })
}

fn explained(refusal: Refusal) -> error.Error {
  match refusal {
    :past_the_end => error.bad_request("The piece ends before that.", code: "past_the_end")
    :unknown_revision => error.bad_request("There's no such revision.", code: "unknown_revision")
    :concertmaster_first => error.conflict(
      "The concertmaster hasn't settled all of that passage yet.",
      code: "concertmaster_first",
    )
    :lead_not_seen => error.conflict(
      "Read the concertmaster's latest marks, and send their revision as `seen`.",
      code: "lead_not_seen",
    )
  }
}
