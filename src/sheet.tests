import ./booklet { Booklet }
import ./edition { Edition, Pages }

// The concertmaster has settled six measures, with marks on 2, 4 and 6.
fn settled_score() -> Score {
  var bowings = Score(6)
  bowings.decide(:violin_1, 1, ["", "down", "", "up", "", "up"], seen: 0)
  bowings
}

fn sheet_of(first: Measure, last: Measure, has_old_marks: Bool = false) -> Sheet {
  Sheet(Page { number: 1, first, last }, has_old_marks)
}

fn Sheet.start_as(edit self, helper_id: Str, bowings: Score, section: Section = :violin_1) -> Text {
  job = @start(bowings, section, helper_id, Moment.epoch())
  "erase {job.erase}, write {job.write.map(it => "{it.measure} {it.mark}").join("; ")}"
}

fn copied_sheet(bowings: Score, section: Section = :violin_1) -> Sheet {
  var sheet = sheet_of(1, 4)
  _ = sheet.start_as("ann", bowings, section)
  sheet.finish("ann", bowings.revision)
  sheet
}

test "a page waits until its last measure is settled" {
  var bowings = settled_score(), sheet = sheet_of(1, 4)
  bowings.decide(:viola, 1, ["", "", ""], seen: 1)
  expect sheet.status(bowings, :viola) == :waiting and not sheet.is_stale(bowings, :viola)
  expect sheet.start_as("ann", bowings, :viola) fails :not_settled

  bowings.decide(:viola, 4, ["up"], seen: 1)
  expect sheet.status(bowings, :viola) == :to_copy
}

test "one helper at a time copies a page" {
  bowings = settled_score()
  var sheet = sheet_of(1, 4)
  expect sheet.finish("ann", 1) fails :not_held
  expect sheet.start_as("ann", bowings) == "erase [], write 2 down; 4 up"
  expect sheet.start_as("bo", bowings) fails :held_by_another
  expect sheet.finish("bo", 1) fails :held_by_another
  expect sheet.finish("ann", 0) fails :other_revision

  sheet.finish("ann", 1)
  expect sheet.status(bowings, :violin_1) == :done
  expect sheet.start_as("bo", bowings) fails :already_done
}

test "a change reopens a page only if it has that measure, and only that measure is redone" {
  var bowings = settled_score()
  var sheet = copied_sheet(bowings)
  bowings.decide(:violin_1, 4, ["up", "down"], seen: 0)
  expect sheet.status(bowings, :violin_1) == :done

  bowings.decide(:violin_1, 1, ["up", ""], seen: 0)
  expect sheet.status(bowings, :violin_1) == :to_erase and sheet.is_stale(bowings, :violin_1)
  expect sheet.start_as("bo", bowings) == "erase [1, 2], write 1 up"
}

test "a page that's finished after a change still has to be erased" {
  var bowings = settled_score(), sheet = sheet_of(1, 4)
  _ = sheet.start_as("ann", bowings)
  bowings.decide(:violin_1, 2, ["up"], seen: 0)
  sheet.finish("ann", 1)
  expect sheet.start_as("bo", bowings) == "erase [2], write 2 up"
}

test "a page that was given up may carry some of the old marks" {
  var bowings = settled_score(), sheet = sheet_of(1, 4)
  _ = sheet.start_as("ann", bowings)
  sheet.release()
  expect sheet.status(bowings, :violin_1) == :to_copy

  bowings.decide(:violin_1, 2, [""], seen: 0)
  expect sheet.start_as("bo", bowings) == "erase [2], write 4 up"
}

test "a page that came with old marks is erased throughout" {
  var sheet = sheet_of(3, 5, has_old_marks: true)
  expect sheet.start_as("ann", settled_score()) == "erase [3, 4, 5], write 4 up"
}

test "a page that's sent back is erased throughout, however far it had got" {
  bowings = settled_score()
  var sheet = sheet_of(1, 4, has_old_marks: each(false, true))
  stage = each("untouched", "given up", "finished")
  if stage != "untouched" { _ = sheet.start_as("ann", bowings) }
  if stage == "finished" { sheet.finish("ann", 1) } else { sheet.release() }

  sheet.send_back()
  expect sheet.status(bowings, :violin_1) == :to_erase and sheet.is_stale(bowings, :violin_1)
  expect sheet.was_claimed() == (stage != "untouched")
  expect sheet.start_as("bo", bowings) == "erase [1, 2, 3, 4], write 2 down; 4 up"
  expect sheet.send_back() fails :in_use
}

test "after the concertmaster's change, another section's page waits for its own leader" {
  var bowings = settled_score()
  bowings.decide(:viola, 1, ["up", "", "", ""], seen: 1)
  sheet = copied_sheet(bowings, :viola)
  bowings.decide(:violin_1, 1, ["down"], seen: 0)
  expect sheet.status(bowings, :viola) == :waiting and sheet.is_stale(bowings, :viola)

  mark = each("up", "down")
  bowings.decide(:viola, 1, [mark], seen: 3)
  expect sheet.status(bowings, :viola) == if mark == "up" { :done } else { :to_erase }
}

// ## Corrections

// Each page is its number, its first measure and its last.
fn edition_of(pages: [(Int, Int, Int)]) -> Edition {
  listed = pages.map(((number, first, last)) => Page { number, first, last })
  Edition("Urtext", :violin_1, Pages(listed), 6)
}

// The numbers leave room for a new page on either side.
fn two_page_copy(has_old_marks: Bool = false) -> Booklet {
  Booklet("Desk", "e", edition_of([(2, 1, 4), (3, 5, 6)]), has_old_marks)
}

fn Booklet.copy_page(edit self, number: Int, bowings: Score) {
  _ = @start(number, bowings, "ann", Moment.epoch())
  @finish(number, "ann", bowings.revision)
}

// Page 2 is finished, and nobody has touched page 3.
fn half_done_copy(bowings: Score) -> Booklet {
  var booklet = two_page_copy()
  booklet.copy_page(2, bowings)
  booklet
}

// The page with that number, as it would be if the copy were corrected to these pages.
fn Booklet.page_after(self, pages: [(Int, Int, Int)], number: Int) -> Sheet {
  var booklet = copy self
  booklet.correct(edition_of(pages))
  booklet.sheet(number) else panic("the pages have that number")
}

test "a finished page stays done if it only loses measures, or gains blank ones" {
  bowings = settled_score()
  (first, last) = (each(1, 3), each(3, 4, 5))
  var pages: List<(Int, Int, Int)> = [(2, first, last), (3, last + 1, 6)]
  if first > 1 { pages.insert(0, (1, 1, first - 1)) }

  sheet = half_done_copy(bowings).page_after(pages, number: 2)
  expect sheet.status(bowings, :violin_1) == :done and not sheet.is_stale(bowings, :violin_1)
}

test "a finished page that gains a mark needs just that mark" {
  bowings = settled_score()
  var booklet = half_done_copy(bowings)
  booklet.correct(edition_of([(2, 1, 6)]))
  var sheet = copy booklet.sheets[0]
  expect sheet.status(bowings, :violin_1) == :to_copy and not sheet.is_stale(bowings, :violin_1)
  expect booklet.page_after([(2, 1, 4), (3, 5, 6)], number: 2).status(bowings, :violin_1) == :done

  expect sheet.start_as("bo", bowings) == "erase [], write 6 up"
  sheet.finish("bo", 1)
  expect sheet.status(bowings, :violin_1) == :done
}

// This test and the next are of pages that were corrected while held, as older data may have.
test "a helper gets no credit for what their page has gained, unless they claim it again" {
  bowings = settled_score()
  var booklet = two_page_copy()
  _ = booklet.start(2, bowings, "ann", Moment.epoch())
  var sheet = booklet.page_after([(2, 1, 6)], number: 2)
  if each(false, true) {
    expect sheet.start_as("ann", bowings) == "erase [], write 2 down; 4 up; 6 up"
  } else {
    sheet.finish("ann", 1)
    expect sheet.start_as("ann", bowings) == "erase [], write 6 up"
  }

  sheet.finish("ann", 1)
  expect sheet.status(bowings, :violin_1) == :done
}

test "a helper whose work has moved to another page gets an empty job" {
  var bowings = settled_score(), booklet = half_done_copy(bowings)
  bowings.decide(:violin_1, 4, ["down"], seen: 0)
  _ = booklet.start(2, bowings, "ann", Moment.epoch())
  var sheet = booklet.page_after([(2, 1, 3), (3, 4, 6)], number: 2)
  expect sheet.start_as("ann", bowings) == "erase [], write "
}

test "a mark that was pencilled for another page is erased once it changes" {
  var bowings = settled_score()
  number = each(3, 4)  // the page that's there, or a new one
  var sheet = half_done_copy(bowings).page_after([(2, 1, 3), (number, 4, 6)], number)
  expect sheet.status(bowings, :violin_1) == :to_copy and not sheet.is_stale(bowings, :violin_1)

  bowings.decide(:violin_1, 4, [""], seen: 0)
  expect sheet.is_stale(bowings, :violin_1) and not sheet.was_claimed()
  expect sheet.start_as("bo", bowings) == "erase [4], write 6 up"
}

test "measures from a page that had old marks, or was sent back, are erased even if it was finished" {
  bowings = settled_score()
  is_hired = each(false, true)
  var booklet = two_page_copy(has_old_marks: is_hired)
  booklet.copy_page(2, bowings)
  if not is_hired { booklet.send_back(3) }
  if each(false, true) { booklet.copy_page(3, bowings) }

  var grown = booklet.page_after([(2, 1, 6)], number: 2)
  var inserted = booklet.page_after([(2, 1, 4), (4, 5, 6)], number: 4)
  expect grown.is_stale(bowings, :violin_1) and inserted.is_stale(Score(6), :violin_1)
  expect grown.start_as("bo", bowings) == "erase [5, 6], write 6 up"
  expect inserted.start_as("bo", bowings) == "erase [5, 6], write 6 up"
}
