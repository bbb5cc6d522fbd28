// How one edition of a section's part breaks a piece into pages.
import json { Json }
import server/store
import ./name { Name }
import ./score { Measure, Section }

// The number that's printed on a page. Pages with no music aren't listed, so numbers may skip.
pub type PageNumber = Int where 1 <= it <= 9_999

// A page has the measures from `first` through `last`.
pub data Page is Json { number: PageNumber, first: Measure, last: Measure }

pub fn Page.measures(self) -> List<Measure> {
  claim every measure: Measure { result.has(measure) == (@first <= measure <= @last) }

  List.filled_by(@last - @first + 1, i => Measure(@first + i))
}

// Whether any of these pages, apart from the one with that number, has the measure.
pub spec fn is_on_another(pages: [Page], number: Int, measure: Int) -> Bool {
  any page in pages { page.number != number and page.first <= measure <= page.last }
}

// Whether the others that have lower numbers end by its first measure, and the rest begin no sooner
// than its last, as they do in an edition.
pub spec fn Page.fits_among(self, pages: [Page]) -> Bool {
  every other in pages {
    other.first <= other.last
      and (other.number >= @number or other.last <= @first)
      and (other.number <= @number or other.first >= @last)
  }
}

// The first and last of the measures that it shares with none of the others. There may be none.
pub fn Page.unshared(self, pages: [Page]) -> (Size, Size) {
  claim every measure in result.0..=result.1 {
    @first <= measure <= @last and not is_on_another(pages, @number, measure)
  }

  claim if @fits_among(pages) {
    every measure in @first..=@last {
      result.0 <= measure <= result.1 or is_on_another(pages, @number, measure)
    }
  }

  var first: Size = @first, last: Size = @last
  for other in pages {
    if other.number < @number { first = max(first, other.last + 1) }
    if other.number > @number { last = min(last, other.first - 1) }
  }

  (first, last)
}

pub type Pages = List<Page> where 1 <= it.size <= 300, "must have 1 to 300 pages"

pub type Edition {
  pub readonly name: Name,
  pub readonly section: Section,
  pub readonly pages: Pages,
}
  claim every at in 1..@pages.size { @pages[at - 1].number < @pages[at].number }

pub Edition is store.Row

// Whether each measure of a piece of that length is on one of its pages.
pub spec fn Edition.covers(self, measures: Int) -> Bool {
  every measure in 1..=measures {
    any page in @pages { page.first <= measure <= page.last }
  }
}

pub type Flaw = out_of_order | broken_run | wrong_end

// A measure that was on no page would never be copied, so each page has to carry on from the one
// before. It may begin with the measure that the other ended with, if the page break splits it.
pub fn Edition.new(name: Name, section: Section, pages: Pages, measures: Measure) -> Edition {
  claim if succeeds {
    result.name == name and result.section == section and result.pages == pages
  }

  // Every measure of the piece is on a page, and no page has one that's beyond the piece.
  claim if succeeds {
    every measure in 1..=measures {
      any page in pages { page.first <= measure <= page.last }
    }
  }

  claim if succeeds {
    every page in pages { page.first <= page.last <= measures }
  }

  // No two pages have the same number.
  claim if succeeds {
    every later in 0..pages.size {
      every i in 0..later { pages[i].number < pages[later].number }
    }
  }

  var last_number = 0, last_measure = 0
  for at, page in pages {
    invariant every done in pages[..at] { done.first <= done.last <= last_measure }
    invariant every measure in 1..=last_measure {
      any i in 0..at { pages[i].first <= measure <= pages[i].last }
    }

    if page.number <= last_number { fail Flaw.out_of_order }
    if page.last < page.first or not (last_measure <= page.first <= last_measure + 1) {
      fail Flaw.broken_run
    }

    last_number = page.number
    last_measure = page.last
  }

  if last_measure != measures { fail Flaw.wrong_end }
  Edition { name, section, pages }
}
