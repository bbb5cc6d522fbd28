// How old the pencil over each of a copy's measures may be, whichever pages have listed it.
//
// It gives each measure the earliest revision whose marks may ever have been there, or none if no
// marks can have been.
import server/store
import ./edition { Page }
import ./score { Measure, Revision }

// A run has the measures after the run before it, through `last`.
data Run { last: Measure, oldest: Revision? }

pub type History { runs: List<Run> = [] }
  claim every at in 1..@runs.size { @runs[at - 1].last < @runs[at].last }

pub History is store.Row

pub fn History.empty() -> History { History {} }

pub fn earlier_of(one: Revision?, other: Revision?) -> Revision? {
  if one is some(a) and other is some(b) { min(a, b) } else { one else other }
}

// Whether the marks date from that revision or before, or there are none.
pub fn is_no_later(made: Revision?, revision: Revision) -> Bool { (made else revision) <= revision }

// Whether pencil that dates from `since` allows for marks as old as `oldest`. None means no marks.
pub spec fn reaches_back_to(since: Revision?, oldest: Revision?) -> Bool {
  oldest is none or (since is some(own) and own <= (oldest else 0))
}

pub fn History.oldest_at(self, measure: Int) -> Revision? {
  claim every revision: Revision { not @is_within(revision) or (result else 0) <= revision }

  @runs.get(@position_of(measure))?.oldest
}

// The position of the measure's run, or the number of runs if it's past them all.
fn History.position_of(self, measure: Int) -> Size {
  claim result <= @runs.size
  claim every at, run in @runs { (run.last < measure) == (at < result) }

  @runs.partition_point(run => run.last < measure)
}

pub fn History.is_blank(self) -> Bool {
  claim if result {
    every measure: Int { @oldest_at(measure) is none }
  }

  @runs.all(run => run.oldest is none)
}

// Whether it names no later revision than that.
pub fn History.is_within(self, revision: Revision) -> Bool {
  @runs.all(run => is_no_later(run.oldest, revision))
}

// Just the part that a page needs.
pub fn History.of_page(self, page: Page) -> History {
  claim every measure in page.first..=page.last { result.oldest_at(measure) == @oldest_at(measure) }
  claim every revision: Revision { not @is_within(revision) or result.is_within(revision) }

  end = min(@position_of(page.last) + 1, @runs.size)
  History { runs: copy @runs[min(@position_of(page.first), end)..end] }
}

// Marks as old as `oldest` may be on any of that page's measures.
pub data Work { page: Page, oldest: Revision }

spec fn Work.has(self, measure: Int) -> Bool { @page.first <= measure <= @page.last }

// The oldest of these marks and of those that the work may have left on the measure.
spec fn oldest_with(start: Revision?, works: [Work], measure: Int) -> Revision? {
  claim reaches_back_to(result, start)
  claim every work in works {
    not work.has(measure) or reaches_back_to(result, work.oldest)
  }

  claim result == start or any work in works { work.has(measure) and result == work.oldest }

  last = works.last() else return start
  before = oldest_with(start, works[..works.size - 1], measure)
  if last.has(measure) { earlier_of(before, last.oldest) } else { before }
}

pub fn History.after(self, works: [Work]) -> History {
  claim every measure: Measure {
    result.oldest_at(measure) == oldest_with(@oldest_at(measure), works, measure)
  }

  claim every revision: Revision {
    if @is_within(revision) and every work in works { work.oldest <= revision } {
      result.is_within(revision)
    }
  }

  var oldest = List.filled_by(@runs.last()?.last else 0, at => @oldest_at(at + 1))
  for done, work in works {
    invariant every measure: Measure {
      item_for(oldest, measure) == oldest_with(@oldest_at(measure), works[..done], measure)
    }

    note(edit oldest, work)
  }

  in_runs(oldest)
}

// Below, `oldest` has an item for each measure from the first, and may stop short.
spec fn item_for(oldest: [Revision?], measure: Int) -> Revision? {
  if 1 <= measure <= oldest.size { oldest[measure - 1] } else { none }
}

fn note(edit oldest: List<Revision?>, work: Work) {
  claim oldest.size == max((old oldest).size, work.page.last)
  claim every measure: Measure {
    item_for(oldest, measure) == earlier_of(
      item_for(old oldest, measure),
      if work.has(measure) { work.oldest } else { none },
    )
  }

  oldest.grow_to(work.page.last, none)
  for at in work.page.first - 1..work.page.last { oldest[at] = earlier_of(oldest[at], work.oldest) }
}

fn in_runs(oldest: [Revision?]) -> History {
  require oldest.size <= 10_000
  claim every measure: Measure { result.oldest_at(measure) == item_for(oldest, measure) }
  claim every run in result.runs { run.oldest == item_for(oldest, run.last) }

  var runs = List<Run>()
  for at, value in oldest {
    invariant (runs.last()?.last else 0) == at
    invariant every i, run in runs {
      start = if i == 0 { 0 } else { runs[i - 1].last }
      start < run.last <= at and every j in start..run.last { oldest[j] == run.oldest }
    }

    if edit runs.last() is some(run) and run.oldest == value {
      run.last = at + 1
    } else {
      runs.push(Run { last: at + 1, oldest: value })
    }
  }

  History { runs }
}
