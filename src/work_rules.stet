// The rules on what a change may do to a copy that already exists. They compare the rows before and
// after, and call nothing that the routes use to edit a copy, so that one slip can't be in both.
part of state

fn keep_work_rules(before: State, after: State, edit tx: Tx) {
  keeps_pages = all_copy_edits(before, after, (_, was, now) => has_same_pages(was, now))
  kept_pages = tx.keeps_rule("a copy keeps its pages", keeps_pages)
  proved require kept_pages

  librarians_lend = all_copy_edits(before, after, (key, was, now) => {
    (now.borrower == was.borrower and now.label == was.label)
      or before.is_librarian(tx.user_id, key.0)
  })

  kept_loans = tx.keeps_rule("only a librarian lends or labels a copy", librarians_lend)
  proved require kept_loans

  claims_are_fair = all_page_edits(before, after, (key, booklet, was, now) => {
    now.hold is none
      or now.hold == was.hold
      or (before.scores.get((key.0, key.1)) is some(bowings)
        and is_fair_claim(was, now, tx.user_id, bowings, booklet.section))
  })

  kept_claims = tx.keeps_rule("a helper claims only a free and settled page", claims_are_fair)
  proved require kept_claims

  holders_release = all_page_edits(before, after, (key, _, was, now) => {
    now.hold == was.hold or is_free_for(was, tx.user_id) or before.is_librarian(tx.user_id, key.0)
  })

  kept_holds = tx.keeps_rule("only its helper or a librarian ends a claim", holders_release)
  proved require kept_holds

  pencil_follows_work =
    all_page_edits(before, after, (_, _, was, now) => is_pencil_earned(was, now, tx.user_id))
  kept_pencil = tx.keeps_rule("only a helper's work changes a page's pencil", pencil_follows_work)
  proved require kept_pencil
}

// Tests each copy that was edited, given its key, and the copy as it was and as it is.
fn all_copy_edits(
  before: State,
  after: State,
  rule: fn(InPiece, Booklet, Booklet) -> Bool,
) -> Bool {
  after.booklets.all_changes(before.booklets, (key, old_copy, new_copy) => {
    match (old_copy, new_copy) {
      (some(was), some(now)) => rule(key, was, now)
      else => true
    }
  })
}

// Tests each page that was edited, given its copy's key, its copy, and the page as it was and as it
// is. A copy that has gained or lost a page fails.
fn all_page_edits(
  before: State,
  after: State,
  rule: fn(InPiece, Booklet, Sheet, Sheet) -> Bool,
) -> Bool {
  all_copy_edits(before, after, (key, was, now) => {
    now.sheets.size == was.sheets.size and every at, sheet in now.sheets {
      sheet == was.sheets[at] or rule(key, now, was.sheets[at], sheet)
    }
  })
}

fn has_same_pages(was: Booklet, now: Booklet) -> Bool {
  now.edition_id == was.edition_id
    and now.section == was.section
    and now.sheets.size == was.sheets.size
    and every at, sheet in now.sheets { sheet.page == was.sheets[at].page }
}

fn is_free_for(sheet: Sheet, person_id: Str) -> Bool {
  (sheet.hold?.helper_id else person_id) == person_id
}

// A helper claims a page for themselves, and is given the latest marks.
fn is_fair_claim(was: Sheet, now: Sheet, person_id: Str, bowings: Score, section: Section) -> Bool {
  held = now.hold else return false
  held.helper_id == person_id
    and held.revision == bowings.revision
    and is_free_for(was, person_id)
    and now.pencil is :begun(_) | :copied(_)
    and every measure in was.page.first..was.page.last + 1 { bowings.is_settled(section, measure) }
}

// A page's first claim begins it, and it's copied when its helper finishes the job that they held.
fn is_pencil_earned(was: Sheet, now: Sheet, person_id: Str) -> Bool {
  if now.pencil == was.pencil { return true }
  match (was.pencil, now.pencil) {
    (:clean, :begun(revision)) => now.hold?.revision == revision
    (:old_marks, :begun(revision)) => now.hold is not none and revision == 0
    (_, :copied(revision)) => was.hold is some(held)
      and held.helper_id == person_id
      and held.revision == revision
      and now.hold is none
    else => false
  }
}
