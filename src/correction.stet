// What a page has to know about the rest of its copy when the edition's pages are corrected.
// `Booklet.correct` works that out once, and passes it to each page.
import ./edition { Page }
import ./history { History, reaches_back_to, Work }
import ./score { Measure, Revision }
import ./sheet { before_any_decision, Sheet }

// A copy's pages before a correction and after it, and its history up to then.
pub data Correction {
  earlier: List<Page>,
  later: List<Page>,
  history: History,
  distrusted: List<Page>,  // the earlier pages that have had marks which no job put there
}

// `past` is the copy's history as of its last correction.
pub fn Correction.new(sheets: [Sheet], past: History, later: [Page]) -> Correction {
  claim result.earlier == sheets.map(it => it.page) and result.later == later
  claim result.distrusted.is_empty() or any sheet in sheets { sheet.oldest_stray() is not none }

  // The history forgets no marks, and makes none up.
  claim every measure: Measure {
    reaches_back_to(result.history.oldest_at(measure), past.oldest_at(measure))
      and every sheet in sheets {
        not (sheet.page.first <= measure <= sheet.page.last)
          or reaches_back_to(result.history.oldest_at(measure), sheet.oldest_stray_or_given())
      }
  }

  claim every measure: Measure {
    result.history.oldest_at(measure) == past.oldest_at(measure) or any sheet in sheets {
      sheet.page.first <= measure <= sheet.page.last
        and result.history.oldest_at(measure) == sheet.oldest_stray_or_given()
    }
  }

  claim every revision: Revision {
    if past.is_within(revision) and every sheet in sheets { sheet.is_within(revision) } {
      result.history.is_within(revision)
    }
  }

  works =
    sheets.filter_map(sheet => Work { page: sheet.page, oldest: try sheet.oldest_stray_or_given() })
  Correction {
    earlier: sheets.map(it => it.page),
    later: copy later,
    history: past.after(works),
    distrusted: sheets.filter(it => it.oldest_stray() == before_any_decision).map(it => it.page),
  }
}

// Whether a distrusted page had any of these measures. If so, a page that gains them may be the
// same piece of paper.
pub fn Correction.distrusts(self, first: Int, last: Int) -> Bool {
  @distrusted.any(page => max(first, page.first) <= min(last, page.last))
}
