// An edition of a piece of 12 measures. Each page is its number, first measure and last measure.
fn edition_of(pages: [(PageNumber, Measure, Measure)]) -> Edition {
  Edition("Urtext", :viola, pages.map(((number, first, last)) => Page { number, first, last }), 12)
}

test "pages may skip numbers, and share a measure that's split between them" {
  expect edition_of([(1, 1, 12)]).pages.size == 1
  expect edition_of([(2, 1, 4), (3, 5, 8), (5, 8, 12)]).pages.size == 3
}

test "pages have to run through the whole piece, in order" {
  expect edition_of([(1, 1, 4), (1, 5, 12)]) fails :out_of_order
  expect edition_of([(1, 2, 12)]) fails :broken_run
  expect edition_of([(1, 1, 4), (2, 6, 12)]) fails :broken_run
  expect edition_of([(1, 1, 4), (2, 3, 12)]) fails :broken_run
  expect edition_of([(1, 1, 4), (2, 5, 4), (3, 5, 12)]) fails :broken_run
  expect edition_of([(1, 1, 11)]) fails :wrong_end
  expect edition_of([(1, 1, 13)]) fails :wrong_end
}
