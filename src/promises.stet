// The promises that span several requests, or several of the program's types. Nothing calls them.
// Each is a function that acts out what can happen with the server's own code, so that its claim
// covers every such story. They're in the parts, and this file has what those share.
part promises/clean_copy
part promises/done_page
part promises/page_life
part promises/paper
part promises/pending_list

import ./booklet { Booklet, numbers_rise }
import ./correction { Correction }
import ./edition { Edition, Page }
import ./history { earlier_of, History, reaches_back_to }
import ./score { Mark, Measure, Pending, Proposal, Revision, Score, Section }
import ./sheet { before_any_decision, Job, Sheet }

// A proposal that's refused changes nothing.
fn try_to_decide(edit bowings: Score, proposal: Proposal) {
  _ = bowings.apply(proposal) catch _ {}
}

fn has_measure(sheet: Sheet, measure: Int) -> Bool {
  sheet.page.first <= measure <= sheet.page.last
}

spec fn marks_agree(one: Score, other: Score, section: Section, sheet: Sheet) -> Bool {
  every measure in sheet.page.first..=sheet.page.last {
    one.mark(section, measure) == other.mark(section, measure)
  }
}
