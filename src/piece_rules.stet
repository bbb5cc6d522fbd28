// The rules that keep a piece's score, editions and copies in step. A page's status is worked out
// by comparing its revisions with its score's, and would be wrong if they had drifted apart.
part of state

// What's true of the saved data after any requests at all. The proofs about pages and about the
// queue start from this.
pub spec fn State.is_valid(self) -> Bool {
  (every key: (Text, Text) { @pieces.row(key)?.measures == @scores.row(key)?.size() })
    and (every key: InPiece {
      if @editions.row(key) is some(printed) {
        @scores.row((key.0, key.1)) is some(bowings) and printed.covers(bowings.size())
      }
    })
    and every key: InPiece {
      if @booklets.row(key) is some(booklet) {
        @scores.row((key.0, key.1)) is some(bowings)
          and booklet.covers(bowings.size())
          and booklet.is_within(bowings.revision)
      }
    }
}

// Whether every copy has exactly its edition's pages.
pub spec fn State.copies_match_editions(self) -> Bool {
  every key: InPiece {
    if @booklets.row(key) is some(booklet) {
      @editions.row(edition_key(key, booklet)) is some(printed) and has_pages_of(booklet, printed)
    }
  }
}

pub proof fn new_state_is_valid() {
  claim State {}.is_valid() and State {}.copies_match_editions()
}

fn keep_piece_rules(before: State, after: State, edit tx: Tx) {
  copies_start_fresh = after.booklets.all_changes(before.booklets, (key, old_copy, new_copy) => {
    match (old_copy, new_copy) {
      (none, some(added)) => after.editions.get((key.0, key.1, added.edition_id)) is some(printed)
        and is_fresh_from(added, printed)
      else => true
    }
  })

  kept_fresh = tx.keeps_rule("a new copy has its edition's pages, untouched", copies_start_fresh)
  proved require kept_fresh

  // Either a copy or its edition could be changed without the other.
  copies_match = after.booklets.all_changes(before.booklets, (key, old_copy, new_copy) => {
    match (old_copy, new_copy) {
      (some(was), some(now)) => all_pages(was, now, (earlier, later) => later.page == earlier.page)
        or (after.editions.get((key.0, key.1, now.edition_id)) is some(printed)
          and has_pages_of(now, printed))
      else => true
    }
  })
    and after.editions.all_changes(before.editions, (key, old_edition, new_edition) => {
      match (old_edition, new_edition) {
        (some(was), some(now)) => now.name == was.name
          and now.section == was.section
          and after.booklets
            .all_with_key(it => it.edition, key)
            .values()
            .all(booklet => has_pages_of(booklet, now))
        else => true
      }
    })

  kept_match = tx.keeps_rule("an edition and its copies are corrected together", copies_match)
  proved require kept_match

  scores_carry_on = after.scores.all_changes(before.scores, (key, old_score, new_score) => {
    match (old_score, new_score) {
      (some(earlier), some(later)) => later.carries_on_from(earlier)
      (some(_), none) => after.booklets.count_under(key) == 0
      (none, _) => true
    }
  })

  kept_history = tx.keeps_rule("a score keeps its history", scores_carry_on)
  proved require kept_history

  none_is_ahead = after.booklets.all_changes(before.booklets, (key, _, new_copy) => {
    booklet = new_copy else return true
    revision = after.scores.read((key.0, key.1), bowings => bowings.revision) else return false
    booklet.is_within(revision)
  })

  tx.guard_rule("no page is ahead of its score", none_is_ahead)

  if not tx.skips_proof {
    proved require if before.is_valid() { after.is_valid() }
    proved require if before.is_valid() { none_is_ahead }
    proved require if before.copies_match_editions() { after.copies_match_editions() }
  }
}

fn has_pages_of(booklet: Booklet, printed: Edition) -> Bool {
  booklet.sheets.size == printed.pages.size
    and every at, sheet in booklet.sheets { sheet.page == printed.pages[at] }
}

fn is_fresh_from(booklet: Booklet, printed: Edition) -> Bool {
  booklet.section == printed.section
    and has_pages_of(booklet, printed)
    and booklet.sheets.all(sheet => sheet.pencil is :clean | :old_marks and sheet.hold is none)
}
