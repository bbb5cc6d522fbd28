// The rules on what a change may do to a copy that already exists. They compare the rows before and
// after, and call nothing that the routes use to edit a copy, so that one slip can't be in both.
// For the same reason, they write 0 for the revision that sheet.stet calls `before_any_decision`.
part of state

type WorkRule = pages | jobs | loans | claims | holds | pencil

fn keep_work_rules(before: State, after: State, edit tx: Tx) {
  // A helper who leaves may free pages in thousands of copies, so one pass tests all the rules. The
  // others only run to name the rule that was broken.
  all_hold = edits_keep(WorkRule.all, before, after, tx.user_id)

  keeps_pages = all_hold or edits_keep([:pages], before, after, tx.user_id)
  kept_pages =
    tx.keeps_rule("a copy keeps its pages, or its work through a correction", keeps_pages)
  proved require kept_pages

  jobs_stay_true = all_hold or edits_keep([:jobs], before, after, tx.user_id)
  kept_jobs = tx.keeps_rule("a correction leaves a held page alone", jobs_stay_true)
  proved require kept_jobs

  librarians_lend = all_hold or edits_keep([:loans], before, after, tx.user_id)
  kept_loans = tx.keeps_rule("only a librarian lends or labels a copy", librarians_lend)
  proved require kept_loans

  claims_are_fair = all_hold or edits_keep([:claims], before, after, tx.user_id)
  kept_claims = tx.keeps_rule("a helper claims only a free and settled page", claims_are_fair)
  proved require kept_claims

  holders_release = all_hold or edits_keep([:holds], before, after, tx.user_id)
  kept_holds = tx.keeps_rule("only its helper or a librarian ends a claim", holders_release)
  proved require kept_holds

  pencil_follows_work = all_hold or edits_keep([:pencil], before, after, tx.user_id)
  kept_pencil =
    tx.keeps_rule("a page's pencil changes only by work or by sending it back", pencil_follows_work)
  proved require kept_pencil
}

fn edits_keep(rules: [WorkRule], before: State, after: State, person_id: Str) -> Bool {
  after.booklets.all_changes(before.booklets, (key, old_copy, new_copy) => {
    match (old_copy, new_copy) {
      (some(was), some(now)) => {
        is_corrected = not all_pages(was, now, (earlier, later) => later.page == earlier.page)
        rules.all(rule => rule.allows(before, person_id, key, was, now, is_corrected))
      }
      else => true
    }
  })
}

// Whether this person may edit the copy under that key from what it was to what it is now.
fn WorkRule.allows(
  self,
  before: State,
  person_id: Str,
  key: InPiece,
  was: Booklet,
  now: Booklet,
  is_corrected: Bool,
) -> Bool {
  match self {
    :pages => now.edition_id == was.edition_id
      and now.section == was.section
      and (not is_corrected
        or (before.is_librarian(person_id, key.0) and carries_work_over(was, now)))
    // A helper may pencil at any time while they hold a page, so their job has to stay that page's.
    :jobs => not is_corrected or was.sheets.all(it => it.hold is none or now.sheets.has(it))
    :loans => (now.borrower == was.borrower and now.label == was.label)
      or before.is_librarian(person_id, key.0)
    // A correction does no work, as the rule on pages has tested.
    :claims | :holds | :pencil if is_corrected => true
    :claims => all_pages(was, now, (earlier, later) => {
      if later.hold is none or later.hold == earlier.hold { return true }
      before.scores.read(
        (key.0, key.1),
        bowings => is_fair_claim(earlier, later, person_id, bowings, now.section),
      ) == true
    })
    :holds => before.is_librarian(person_id, key.0)
      or all_pages(
        was,
        now,
        (earlier, later) => later.hold == earlier.hold or is_free_for(earlier, person_id),
      )
    :pencil => all_pages(was, now, (earlier, later) => {
      (is_pencil_earned(earlier, later, person_id) or is_sent_back(earlier, later))
        and is_gain_earned(earlier, later, person_id)
    })
  }
}

// Tests each page, as it was and as it is. A copy that has gained or lost a page fails.
fn all_pages(was: Booklet, now: Booklet, rule: fn(Sheet, Sheet) -> Bool) -> Bool {
  now.sheets.size == was.sheets.size
    and every at, sheet in now.sheets { rule(was.sheets[at], sheet) }
}

// A page keeps its pencil and its claim, and a new one has neither.
fn carries_work_over(was: Booklet, now: Booklet) -> Bool {
  now.sheets.all(later => {
    match was.sheets.first_where(it => it.page.number == later.page.number) {
      some(earlier) if earlier.page == later.page => later == earlier
      some(earlier) => later.pencil == earlier.pencil and later.hold == earlier.hold
      none => later.pencil is :clean and later.hold is none
    }
  })
}

fn is_free_for(sheet: Sheet, person_id: Str) -> Bool {
  (sheet.hold?.helper_id else person_id) == person_id
}

// A helper claims a page for themselves, and is given the latest marks.
fn is_fair_claim(was: Sheet, now: Sheet, person_id: Str, bowings: Score, section: Section) -> Bool {
  held = now.hold else return false
  held.helper_id == person_id
    and held.revision == bowings.revision
    and is_free_for(was, person_id)
    and now.pencil is :begun(_) | :copied(_)
    and every measure in was.page.first..was.page.last + 1 { bowings.is_settled(section, measure) }
}

// A page's first claim begins it, and it's copied when its helper finishes the job that they held.
fn is_pencil_earned(was: Sheet, now: Sheet, person_id: Str) -> Bool {
  if now.pencil == was.pencil { return true }
  match (was.pencil, now.pencil) {
    (:clean, :begun(revision)) => now.hold?.revision == revision
    (:old_marks, :begun(revision)) => now.hold is not none and revision == 0
    (_, :copied(revision)) => was.hold is some(held)
      and held.helper_id == person_id
      and held.revision == revision
      and now.hold is none
    else => false
  }
}

// What a page has gained goes into a job when it's claimed, and is its own once that's finished.
fn is_gain_earned(was: Sheet, now: Sheet, person_id: Str) -> Bool {
  if now.gain == was.gain { return true }
  gain = was.gain else return false
  if now.gain is some(given) {
    return given == Gain { ..gain, is_in_job: true } and now.hold?.helper_id == person_id
  }

  gain.is_in_job
    and was.hold?.helper_id == person_id
    and now.hold is none
    and now.pencil is :copied(_)
}

// A page that nobody holds can be marked for erasing throughout. It counts as claimed if it did.
fn is_sent_back(was: Sheet, now: Sheet) -> Bool {
  was.hold is none
    and now.hold is none
    and (was.pencil, now.pencil) is (:clean, :old_marks) | (:begun(_) | :copied(_), :begun(0))
}
