// The formats in which earlier versions saved a page, newest first. The store upgrades a row as it
// reads it, so no other code sees them. src/saved.tests has real rows in both.
part of sheet

// Version 2 had one revision, `oldest`, for all of the measures that a page had or would gain.
data SheetV2 {
  page: Page,
  pencil: Pencil,
  hold: Hold? = none,
  gain: Gain? = none,
  oldest: Revision? = none,
}

pub SheetV2 is store.Row {
  version = 2
  fn upgrade(take old: SheetV1) -> SheetV2 { old.upgraded() }
}

fn SheetV2.upgraded(self) -> Sheet {
  // A page that was finished before there were corrections may have come with old marks.
  is_unknown = @pencil is :copied(_) and @oldest is none
  stray = if is_unknown { before_any_decision } else { earlier_of(@oldest, @pencil.revision()) }
  Sheet { page: @page, pencil: @pencil, hold: @hold, gain: @gain, stray }
}

// Version 1 saved a page with old marks as `begun`, both before and after it was claimed.
data SheetV1 { page: Page, pencil: Pencil, hold: Hold? = none }
pub SheetV1 is store.Row

// Only a hold shows that such a page was claimed, so one without a hold counts as never claimed.
fn SheetV1.upgraded(self) -> SheetV2 {
  // Its status and its job are what they were.
  spec as_saved = Sheet { page: @page, pencil: @pencil, hold: @hold }
  claim result.upgraded().page == as_saved.page and result.upgraded().hold == as_saved.hold
  claim every bowings: Score, section: Section, measure: Int {
    result.upgraded().status(bowings, section) == as_saved.status(bowings, section)
      and result.upgraded().is_stale(bowings, section) == as_saved.is_stale(bowings, section)
      and result.upgraded().must_erase(bowings, section, measure)
        == as_saved.must_erase(bowings, section, measure)
  }

  is_unclaimed = @pencil == :begun(before_any_decision) and @hold is none
  SheetV2 { page: @page, pencil: if is_unclaimed { :old_marks } else { @pencil }, hold: @hold }
}
