// The rules that keep a piece's score, editions and copies in step. A page's status is worked out
// by comparing its revisions with its score's, and would be wrong if they had drifted apart.
part of state

// What's true of the saved data after any requests at all. The proofs about pages and about the
// queue start from this.
pub spec fn State.is_valid(self) -> Bool {
  (every key: (Text, Text) { @pieces.row(key)?.measures == @scores.row(key)?.size() })
    and (every key: InPiece {
      if @editions.row(key) is some(printed) {
        @scores.row((key.0, key.1)) is some(bowings) and printed.covers(bowings.size())
      }
    })
    and every key: InPiece {
      if @booklets.row(key) is some(booklet) {
        @scores.row((key.0, key.1)) is some(bowings)
          and booklet.covers(bowings.size())
          and every sheet in booklet.sheets { sheet.is_within(bowings.revision) }
      }
    }
}

pub proof fn new_state_is_valid() { claim State {}.is_valid() }

fn keep_piece_rules(before: State, after: State, edit tx: Tx) {
  copies_start_fresh = after.booklets.all_changes(before.booklets, (key, old_copy, new_copy) => {
    match (old_copy, new_copy) {
      (none, some(added)) => after.editions.get((key.0, key.1, added.edition_id)) is some(printed)
        and is_fresh_from(added, printed)
      else => true
    }
  })

  kept_fresh = tx.keeps_rule("a new copy has its edition's pages, untouched", copies_start_fresh)
  proved require kept_fresh

  scores_carry_on = after.scores.all_changes(before.scores, (key, old_score, new_score) => {
    match (old_score, new_score) {
      (some(earlier), some(later)) => later.carries_on_from(earlier)
      (some(_), none) => after.booklets.count_under(key) == 0
      (none, _) => true
    }
  })

  kept_history = tx.keeps_rule("a score keeps its history", scores_carry_on)
  proved require kept_history

  none_is_ahead = after.booklets.all_changes(before.booklets, (key, _, new_copy) => {
    booklet = new_copy else return true
    revision = after.scores.read((key.0, key.1), bowings => bowings.revision) else return false
    booklet.sheets.all(sheet => sheet.is_within(revision))
  })

  tx.guard_rule("no page is ahead of its score", none_is_ahead)

  if not tx.skips_proof {
    proved require if before.is_valid() { after.is_valid() }
    proved require if before.is_valid() { none_is_ahead }
  }
}

fn is_fresh_from(booklet: Booklet, printed: Edition) -> Bool {
  booklet.section == printed.section
    and booklet.sheets.size == printed.pages.size
    and every at, sheet in booklet.sheets {
      sheet.page == printed.pages[at] and sheet.pencil is :clean | :old_marks and sheet.hold is none
    }
}
