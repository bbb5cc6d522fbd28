// A clean copy's whole life, with all of its pages, if none of them is ever sent back.
part of promises

pub type CopyEvent =
  | decide(Proposal)
  | start(number: Int, helper_id: Text, now: Moment)
  | finish(number: Int, helper_id: Text, revision: Revision)
  | give_up(number: Int)
  | correct(Edition)

fn has_no_empty_page(printed: Edition) -> Bool { printed.pages.all(it => it.first <= it.last) }

// Until a helper is given a measure, every page that lists it takes it for blank, so it makes none
// of them stale. No job erases it, up to and including the first that has it.
pub fn untouched_measure_is_never_erased(
  printed: Edition,
  measure: Measure,
  take bowings: Score,
  events: [CopyEvent],
) -> ProofOnly<Bool> {
  require has_no_empty_page(printed)
  claim result

  var booklet = Booklet("Desk", "edition", printed, has_old_marks: false)
  for event in events {
    invariant is_untouched(booklet, measure)

    match event {
      :decide(proposal) => try_to_decide(edit bowings, proposal)
      :start(number, helper_id, now) => {
        is_given = booklet.sheets.any(it => it.page.number == number and has_measure(it, measure))
        job = booklet.start(number, bowings, helper_id, now) catch _ { continue }
        if job.erase.has(measure) { return proof_only(false) }
        if is_given { return proof_only(true) }
      }
      :finish(number, helper_id, revision) => booklet.finish(number, helper_id, revision) catch _ {}
      :give_up(number) => booklet.release(sheet => sheet.page.number == number)
      :correct(corrected) => if has_no_empty_page(corrected) {
        try_to_correct(edit booklet, corrected, measure)
      }
    }
  }

  proof_only(
    booklet.sheets.all(it => not has_measure(it, measure) or it.revision_at(measure) is none)
  )
}

// Whether the copy has only ever had its jobs' marks, and records none over that measure.
spec fn is_untouched(booklet: Booklet, measure: Measure) -> Bool {
  booklet.history.oldest_at(measure) is none
    and every sheet in booklet.sheets { is_untouched_on(sheet, measure) }
}

spec fn is_untouched_on(sheet: Sheet, measure: Measure) -> Bool {
  sheet.page.first <= sheet.page.last
    and sheet.oldest_stray() is none
    and sheet.hold?.revision != before_any_decision
    and (not has_measure(sheet, measure)
      or (sheet.revision_at(measure) is none and sheet.first_given is none and sheet.hold is none))
}

fn try_to_correct(edit booklet: Booklet, printed: Edition, measure: Measure) {
  proved require is_untouched(booklet, measure) and has_no_empty_page(printed)
  claim is_untouched(booklet, measure)

  booklet.check_correction(printed.pages) catch _ { return }
  spec before = booklet
  booklet.correct(printed)
  prove booklet.history.oldest_at(measure) is none
  prove every sheet in booklet.sheets { sheet.oldest_stray() is none }

  proof numbers_rise(booklet)
  prove every sheet in booklet.sheets { before.sheets.has(sheet) or sheet.hold is none }
  prove every sheet in booklet.sheets {
    not has_measure(sheet, measure) or sheet.revision_at(measure) is none
  }
}
