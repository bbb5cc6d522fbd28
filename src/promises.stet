// The promises that span a score and a page. Nothing calls these functions. Each acts out what can
// happen to a page with the server's own code, so that its claim covers every such story.
import ./score { Mark, Measure, Revision, Score, Section }
import ./sheet { Sheet }

// What a leader sends.
pub data Passage { section: Section, first: Measure, marks: List<Mark>, seen: Revision }

// A passage that's refused changes nothing.
fn try_to_decide(edit bowings: Score, passage: Passage) {
  bowings.decide(passage.section, passage.first, passage.marks, passage.seen) catch _ {}
}

spec fn marks_agree(one: Score, other: Score, section: Section, sheet: Sheet) -> Bool {
  every measure in sheet.page.first..=sheet.page.last {
    one.mark(section, measure) == other.mark(section, measure)
  }
}

// A helper claims a page and finishes it, while the leaders make any decisions at all. If the page
// is then called done, the marks that stood when it was claimed are still the leader's.
pub fn no_done_page_is_outdated(
  take sheet: Sheet,
  section: Section,
  at_claim: Score,
  passages: [Passage],
) -> ProofOnly<Bool> {
  claim if succeeds { result }

  _ = sheet.start(at_claim, section, "helper", Moment.epoch())
  var bowings = copy at_claim
  for passage in passages {
    invariant bowings.revision >= at_claim.revision
    invariant every measure: Int {
      bowings.has_changed(section, measure, at_claim.revision)
        or bowings.mark(section, measure) == at_claim.mark(section, measure)
    }

    try_to_decide(edit bowings, passage)
  }

  sheet.finish("helper", at_claim.revision)
  is_done = sheet.status(bowings, section) is :done
  proof_only(not is_done or marks_agree(bowings, at_claim, section, sheet))
}

// A page that's done stays done unless the decision changes a mark on one of its measures, in its
// own section or in the concertmaster's. If it does, the page is stale, and is reported as
// reopened.
pub fn change_reopens_exactly(
  sheet: Sheet,
  section: Section,
  before: Score,
  passage: Passage,
) -> ProofOnly<Bool> {
  require sheet.status(before, section) is :done
  require sheet.pencil is :copied(source) and source <= before.revision
  claim result

  var after = copy before
  try_to_decide(edit after, passage)
  prove every other: Section, measure: Int {
    after.has_changed(other, measure, before.revision)
      == (after.mark(other, measure) != before.mark(other, measure))
  }

  spec is_untouched =
    marks_agree(before, after, section, sheet) and marks_agree(before, after, :violin_1, sheet)
  is_done = sheet.status(after, section) is :done
  is_stale = sheet.is_stale(after, section)
  is_reported = sheet.is_reopened(after, section, since: before.revision)
  proof_only(is_done == is_untouched and is_stale != is_done and is_reported != is_done)
}
