// One physical copy of a section's part. The API calls it a copy, which is a reserved word here.
import json { Json }
import server/store
import ./correction { Correction }
import ./edition { Edition, is_on_another, Page }
import ./history { History, reaches_back_to }
import ./name { Name }
import ./score { Measure, Revision, Score, Section }
import ./sheet { Job, Refusal, Sheet }

pub type Booklet {
  pub readonly label: Name,
  pub readonly edition_id: Text,
  pub readonly section: Section,
  pub readonly sheets: List<Sheet>,
  pub readonly borrower: Name? = none,              // the player who has taken it home
  pub readonly history: History = History.empty(),  // as of its last correction
}
  // Nobody holds a page of a copy that isn't in the library.
  claim if @borrower is not none {
    every sheet in @sheets { sheet.hold is none }
  }

  // The pages' numbers rise, so a number names just one page.
  claim every at in 1..@sheets.size { @sheets[at - 1].page.number < @sheets[at].page.number }

pub Booklet is store.Row

pub fn Booklet.new(label: Name, edition_id: Str, printed: Edition, has_old_marks: Bool) -> Booklet {
  claim result.section == printed.section and result.sheets.map(it => it.page) == printed.pages
  claim every sheet in result.sheets { sheet.pencil is not :copied(_) }
  claim every sheet in result.sheets { sheet == Sheet(sheet.page, has_old_marks) }

  sheets = printed.pages.map(page => Sheet(page, has_old_marks))
  Booklet { label, edition_id, section: printed.section, sheets }
}

// Whether each measure of a piece of that length is on one of its pages.
pub spec fn Booklet.covers(self, measures: Int) -> Bool {
  every measure in 1..=measures {
    any sheet in @sheets { sheet.page.first <= measure <= sheet.page.last }
  }
}

// Whether all that it records dates from that revision or before.
pub fn Booklet.is_within(self, revision: Revision) -> Bool {
  @history.is_within(revision) and @sheets.all(sheet => sheet.is_within(revision))
}

pub proof fn numbers_rise(booklet: Booklet) {
  claim every later in 0..booklet.sheets.size {
    every i in 0..later {
      booklet.sheets[i].page.number < booklet.sheets[later].page.number
    }
  }
}

pub fn Booklet.sheet(self, number: Int) -> Sheet? {
  claim if result is some(found) { found.page.number == number and @sheets.has(found) }
  claim every sheet in @sheets { sheet.page.number != number or result == sheet }

  @sheets.first_where(it => it.page.number == number)
}

pub type Standing = ready | stale | unfinished
pub Standing is Json

pub fn Booklet.standing(self, bowings: Score) -> Standing {
  claim (result is :ready) == every sheet in @sheets { sheet.status(bowings, @section) is :done }
  claim (result is :stale) == any sheet in @sheets { sheet.is_stale(bowings, @section) }

  if @sheets.any(sheet => sheet.is_stale(bowings, @section)) { return :stale }
  if @sheets.all(sheet => sheet.status(bowings, @section) is :done) { :ready } else { :unfinished }
}

// ## Working on its pages

pub type Task = copying | erasing
pub Task is Json

pub data Offer { page: Page, task: Task }

// The pages that a helper could claim now.
pub fn Booklet.offers(self, bowings: Score) -> List<Offer> {
  // Nobody is sent to a copy that's out, or to a page that's held or isn't settled.
  claim every offer in result {
    @borrower is none and any sheet in @sheets {
      sheet.page == offer.page and sheet.hold is none and sheet.all_settled(bowings, @section)
    }
  }

  // Erasing is offered only after a change, and a finished page isn't offered again without one.
  claim every offer in result {
    any sheet in @sheets {
      sheet.page == offer.page
        and sheet.status(bowings, @section)
          == if offer.task is :erasing { :to_erase } else { :to_copy }
    }
  }

  // No work is left out.
  claim if @borrower is none {
    every sheet in @sheets {
      match sheet.status(bowings, @section) {
        :to_copy => result.has(Offer { page: sheet.page, task: :copying })
        :to_erase => result.has(Offer { page: sheet.page, task: :erasing })
        :waiting | :claimed | :done => true
      }
    }
  }

  claim every later in 0..result.size {
    every i in 0..later { result[i].page.number < result[later].page.number }
  }

  proof numbers_rise(self)
  if @borrower is not none { return [] }
  @sheets.filter_map(sheet => match sheet.status(bowings, @section) {
    :to_copy => Offer { page: sheet.page, task: :copying }
    :to_erase => Offer { page: sheet.page, task: :erasing }
    :waiting | :claimed | :done => none
  })
}

pub spec fn Booklet.is_held_by(self, person_id: Str) -> Bool {
  any sheet in @sheets { sheet.hold?.helper_id == person_id }
}

// Whether it's the same copy, in the same place, whatever has been done to its pages.
spec fn Booklet.differs_only_in_work(self, earlier: Booklet) -> Bool {
  @label == earlier.label
    and @edition_id == earlier.edition_id
    and @section == earlier.section
    and @borrower == earlier.borrower
    and @history == earlier.history
    and @sheets.size == earlier.sheets.size
}

fn Booklet.position_of(self, number: Int) -> Size {
  claim every at, sheet in @sheets { (sheet.page.number == number) == (succeeds and result == at) }

  @sheets.find_where(it => it.page.number == number) else fail Refusal.no_such_page
}

pub fn Booklet.start(edit self, number: Int, bowings: Score, helper_id: Str, now: Moment) -> Job {
  claim if succeeds {
    @borrower is none and any sheet in old @sheets {
      sheet.page.number == number
        and sheet.all_settled(bowings, @section)
        and (sheet.hold?.helper_id else helper_id) == helper_id
    }
  }

  // Any page that's on offer can be claimed, and its helper can claim it again.
  claim succeeds
    == (@borrower is none and any sheet in old @sheets {
      sheet.page.number == number and sheet.is_open_to(helper_id, bowings, @section)
    })

  // That page and its job are as `Sheet.start` makes them, and nothing else changes.
  claim if fails { identical(self, old self) }
  claim @differs_only_in_work(old self)
  claim every at, was in old @sheets {
    if succeeds and was.page.number == number {
      (@sheets[at], result) == started(was, bowings, @section, helper_id, now)
    } else {
      @sheets[at] == was
    }
  }

  at = @position_of(number)
  if @borrower is not none { fail Refusal.taken_home }
  @sheets[at].start(bowings, @section, helper_id, now)
}

// A claim can't make a call that edits, so it calls this.
fn started(
  take sheet: Sheet,
  bowings: Score,
  section: Section,
  helper_id: Str,
  now: Moment,
) -> (Sheet, Job) {
  job = sheet.start(bowings, section, helper_id, now)
  (sheet, job)
}

pub fn Booklet.finish(edit self, number: Int, helper_id: Str, revision: Revision) {
  // The helper who holds a page can always finish it, and nobody else can.
  claim succeeds == any sheet in old @sheets {
    sheet.page.number == number
      and sheet.hold is some(held)
      and held.helper_id == helper_id
      and held.revision == revision
  }

  claim if fails { identical(self, old self) }
  claim every at, was in old @sheets {
    if succeeds and was.page.number == number {
      @sheets[at].page == was.page
        and @sheets[at].pencil == :copied(revision)
        and @sheets[at].hold is none
    }
  }

  // No other page gets the credit.
  claim @differs_only_in_work(old self)
  claim every at, was in old @sheets {
    @sheets[at] == was
      or (was.page.number == number
        and was.hold?.revision == revision
        and @sheets[at].pencil == :copied(revision))
  }

  at = @position_of(number)
  @sheets[at].finish(helper_id, revision)
}

// The copy may be at home, since a player may be the one who finds the slip.
pub fn Booklet.send_back(edit self, number: Int) {
  claim succeeds == any sheet in old @sheets { sheet.page.number == number and sheet.hold is none }
  claim if fails { identical(self, old self) }

  // That page is as `Sheet.send_back` makes it, and nothing else changes.
  claim @differs_only_in_work(old self)
  claim every at, was in old @sheets {
    @sheets[at] == if succeeds and was.page.number == number { sent_back(was) } else { was }
  }

  at = @position_of(number)
  @sheets[at].send_back()
}

fn sent_back(take sheet: Sheet) -> Sheet {
  sheet.send_back()
  sheet
}

// Whether the copy is as it was, except that some of its claims may have ended.
pub spec fn Booklet.has_only_lost_claims(self, earlier: Booklet) -> Bool {
  @differs_only_in_work(earlier) and every at, was in earlier.sheets {
    @sheets[at].page == was.page
      and @sheets[at].pencil == was.pencil
      and @sheets[at].gain == was.gain
      and @sheets[at].first_given == was.first_given
      and @sheets[at].stray == was.stray
      and (@sheets[at].hold is none or @sheets[at].hold == was.hold)
  }
}

// Whether every claim that the copy had still stands, except perhaps this person's.
pub spec fn Booklet.keeps_claims_of_others(self, earlier: Booklet, person_id: Str) -> Bool {
  @sheets.size == earlier.sheets.size and every at, was in earlier.sheets {
    was.hold?.helper_id == person_id or @sheets[at].hold == was.hold
  }
}

// Ends the claims on the chosen pages, which still need what they needed.
pub fn Booklet.release(edit self, is_chosen: fn(Sheet) -> Bool) {
  claim @has_only_lost_claims(old self)
  claim every at, was in old @sheets {
    @sheets[at].hold == if is_chosen(was) { none } else { was.hold }
  }

  for edit sheet in @sheets {
    if is_chosen(sheet) { sheet.release() }
  }
}

// ## Lending it

pub data InUse {}

pub fn Booklet.lend(edit self, borrower: Name) {
  claim succeeds == every sheet in old @sheets { sheet.hold is none }
  claim self == if succeeds { Booklet { ..old self, borrower } } else { old self }

  if @sheets.any(sheet => sheet.hold is not none) { fail InUse {} }
  @borrower = borrower
}

pub fn Booklet.take_back(edit self) {
  claim self == Booklet { ..old self, borrower: none }

  @borrower = none
}

// ## Correcting its pages

// A page that a helper holds, and the label of its copy.
pub data HeldPage { label: Name, number: Int, helper_id: Text }

// Whether it has that held page, and a correction to these pages would drop it or change it.
pub spec fn Booklet.would_disturb(self, held: HeldPage, pages: [Page]) -> Bool {
  @label == held.label and any sheet in @sheets {
    sheet.page.number == held.number
      and sheet.hold?.helper_id == held.helper_id
      and not pages.has(sheet.page)
  }
}

// Whether every page that's held is among these.
pub spec fn Booklet.allows_correction_to(self, pages: [Page]) -> Bool {
  every sheet in @sheets { sheet.hold is none or pages.has(sheet.page) }
}

pub spec fn Booklet.keeps_held_pages_of(self, earlier: Booklet) -> Bool {
  every was in earlier.sheets { was.hold is none or @sheets.has(was) }
}

// Nobody can tell when a helper pencils, so a page has to stay as it is for as long as they hold
// it.
pub fn Booklet.check_correction(self, pages: [Page]) {
  claim succeeds == @allows_correction_to(pages)
  claim if fails HeldPage(held) { @would_disturb(held, pages) }

  for sheet in @sheets {
    if sheet.hold is some(held) and not pages.has(sheet.page) {
      fail HeldPage { label: @label, number: sheet.page.number, helper_id: held.helper_id }
    }
  }
}

// Whether it's the same copy, in the same place, with that edition's pages and the work that it
// had.
pub spec fn Booklet.is_correction_of(self, earlier: Booklet, printed: Edition) -> Bool {
  @label == earlier.label
    and @edition_id == earlier.edition_id
    and @section == earlier.section
    and @borrower == earlier.borrower
    and (every revision: Revision { not earlier.is_within(revision) or @is_within(revision) })
    and @sheets.size == printed.pages.size
    and every at, sheet in @sheets {
      sheet.page == printed.pages[at] and sheet.carries_on_from(earlier.sheets)
    }
}

// Whether the measure can have no marks that are older than `since`, on any page.
spec fn Booklet.has_none_older(self, measure: Measure, since: Revision?) -> Bool {
  reaches_back_to(since, @history.oldest_at(measure)) and every sheet in @sheets {
    not (sheet.page.first <= measure <= sheet.page.last)
      or reaches_back_to(since, sheet.oldest_stray_or_given())
  }
}

// Gives the copy its edition's corrected pages. A page is known by its number.
pub fn Booklet.correct(edit self, printed: Edition) {
  claim @is_correction_of(old self, printed)
  claim if (old self).allows_correction_to(printed.pages) { @keeps_held_pages_of(old self) }
  spec made = Correction(old @sheets, old @history, printed.pages)
  claim @history == made.history
  claim every at, page in printed.pages { @sheets[at] == carried_over(page, old @sheets, made) }

  // A page that changes keeps the credit for a measure only if no other page had it, or has it now.
  spec listed = (old @sheets).map(it => it.page)
  claim every sheet in @sheets {
    listed.has(sheet.page) or every measure in sheet.page.first..=sheet.page.last {
      sheet.has_gained(measure)
        or not (is_on_another(listed, sheet.page.number, measure)
          or is_on_another(printed.pages, sheet.page.number, measure))
    }
  }

  // It has gained any other, and allows for whatever any page's helpers may have pencilled there.
  claim every sheet in @sheets {
    listed.has(sheet.page) or every measure in sheet.page.first..=sheet.page.last {
      if sheet.has_gained(measure) {
        (old self).has_none_older(measure, sheet.revision_at(measure))
      } else {
        any was in old @sheets {
          was.page.number == sheet.page.number
            and was.page.first <= measure <= was.page.last
            and not was.has_gained(measure)
        }
      }
    }
  }

  // It invents no marks.
  claim if every was in old @sheets { was.oldest_stray() is none } {
    every sheet in @sheets { (old @sheets).has(sheet) or sheet.knows_only(@history) }
  }

  correction = Correction(@sheets, @history, printed.pages)
  @sheets = printed.pages.map(page => carried_over(page, @sheets, correction))
  @history = correction.history
}

fn carried_over(page: Page, earlier: [Sheet], correction: Correction) -> Sheet {
  proved require every at in 0..earlier.size {
    every i in 0..at { earlier[i].page.number < earlier[at].page.number }
  }

  claim result.page == page and result.carries_on_from(earlier)
  claim if correction.distrusted.is_empty()
      and every was in earlier { was.oldest_stray() is none } {
    earlier.has(result) or result.knows_only(correction.history)
  }

  match earlier.first_where(it => it.page.number == page.number) {
    some(sheet) => sheet.corrected(page, correction)
    none => Sheet.inserted(page, correction)
  }
}
