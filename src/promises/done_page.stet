// When a page that a helper has finished stays done, through decisions and corrections.
part of promises

// A helper claims a page and finishes it, while the leaders make any decisions at all. If the page
// is then called done, the marks that stood when it was claimed are still the leader's.
pub fn no_done_page_is_outdated(
  take sheet: Sheet,
  section: Section,
  at_claim: Score,
  proposals: [Proposal],
) -> ProofOnly<Bool> {
  claim if succeeds { result }

  _ = sheet.start(at_claim, section, "helper", Moment.epoch())
  var bowings = copy at_claim
  for proposal in proposals {
    invariant bowings.revision >= at_claim.revision
    invariant every measure: Int {
      bowings.has_changed(section, measure, at_claim.revision)
        or bowings.mark(section, measure) == at_claim.mark(section, measure)
    }

    try_to_decide(edit bowings, proposal)
  }

  sheet.finish("helper", at_claim.revision)
  is_done = sheet.status(bowings, section) is :done
  proof_only(not is_done or marks_agree(bowings, at_claim, section, sheet))
}

// A page that's done stays done unless the decision changes a mark on one of its measures, in its
// own section or in the concertmaster's. If it does, the page is reported as reopened, and is stale
// unless the change is only to gained measures that can have no pencil on them.
pub fn change_reopens_exactly(
  sheet: Sheet,
  section: Section,
  before: Score,
  proposal: Proposal,
) -> ProofOnly<Bool> {
  require sheet.status(before, section) is :done
  require sheet.is_within(before.revision)  // `State.is_valid` says so of every saved page.
  claim result

  var after = copy before
  try_to_decide(edit after, proposal)
  spec is_untouched =
    marks_agree(before, after, section, sheet) and marks_agree(before, after, :violin_1, sheet)
  is_done = sheet.status(after, section) is :done
  is_stale = sheet.is_stale(after, section)
  is_reported = sheet.is_reopened(after, section, since: before.revision)
  spec is_under_pencil = any measure in sheet.page.first..=sheet.page.last {
    (not sheet.has_gained(measure) or sheet.revision_at(measure) is not none)
      and (before.mark(section, measure) != after.mark(section, measure)
        or before.mark(:violin_1, measure) != after.mark(:violin_1, measure))
  }

  proof_only(is_done == is_untouched and is_stale == is_under_pencil and is_reported != is_done)
}

// A correction reopens a done page only for a measure that it gains, and which has a mark, isn't
// settled, or may have pencil on it that has to go. A split measure counts as gained.
pub fn correction_keeps_finished_work(
  sheet: Sheet,
  section: Section,
  bowings: Score,
  page: Page,
  correction: Correction,
) -> ProofOnly<Bool> {
  require sheet.status(bowings, section) is :done
  require page.number == sheet.page.number and page != sheet.page
  proved require sheet.page.fits_among(correction.earlier) and page.fits_among(correction.later)
  claim result

  after = sheet.corrected(page, correction)
  spec gains_no_work = every measure in page.first..=page.last {
    (sheet.keeps(measure, correction) and not sheet.has_gained(measure))
      or (bowings.is_settled(section, measure)
        and bowings.mark(section, measure) == ""
        and not (after.revision_at(measure) is some(since)
          and bowings.has_changed(section, measure, since)))
  }

  // A measure that it gained before may since have been split, and worked on for another page.
  spec only_loses = every measure in page.first..=page.last {
    sheet.keeps(measure, correction)
      and (not sheet.has_gained(measure)
        or reaches_back_to(sheet.revision_at(measure), correction.history.oldest_at(measure)))
  }

  is_done = after.status(bowings, section) is :done
  proof_only(is_done == gains_no_work and (is_done or not only_loses))
}
