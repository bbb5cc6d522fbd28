fn work(first: Measure, last: Measure, oldest: Revision) -> Work {
  Work { page: Page { number: 1, first, last }, oldest }
}

fn History.listed(self, first: Int, last: Int) -> List<Revision?> {
  List.filled_by(last - first + 1, i => @oldest_at(first + i))
}

test "each measure has the oldest work that was done to it" {
  history =
    History.empty().after([work(2, 3, 5), work(3, 4, 2)]).after([work(4, 5, 7), work(7, 7, 0)])
  expect history.listed(1, 8) == [none, 5, 2, 2, 7, none, 0, none]
  expect history.is_within(7) and not history.is_within(6)

  part = history.of_page(Page { number: 1, first: 4, last: 6 })
  expect part.listed(4, 6) == [2, 7, none] and part.runs.size == 3
}

test "it takes no room for untouched copies, and one run for measures that are alike" {
  expect History.empty().after([]).runs == []

  pages = List.filled_by(100, i => work(100 * i + 1, 100 * i + 100, 3))
  expect History.empty().after(pages).after(pages).runs == [Run { last: 10_000, oldest: 3 }]
}
