// One page of one physical copy: what's pencilled on it, who is working on it, and what it needs.
//
// A page's status is never stored. It's worked out from the score each time, so a decision has no
// pages to update, and can't miss one.
part sheet_upgrades

import json { Json }
import server/store
import ./correction { Correction }
import ./edition { is_on_another, Page }
import ./history { earlier_of, History, is_no_later }
import ./score { MarkedMeasure, Measure, Revision, Score, Section }

// Until a helper first claims it, a page is `clean`, or has `old_marks` because it came with them
// or was sent back.
//
// `copied` has all the marks as they stood at that revision. `begun` may have any of them, since a
// helper was given them and hasn't finished. Either may also have later marks, but only on measures
// that have changed since.
pub type Pencil = clean | begun(Revision) | copied(Revision) | old_marks

// Marks that a page came with, or had when it was sent back, count as older than any decision, so
// they all get erased.
pub const before_any_decision: Revision = 0

// A helper's claim on a page. `revision` is that of the marks that they were given.
pub data Hold { helper_id: Text, revision: Revision, since: Moment }

// Corrections have given a page measures that none of its finished jobs is known to have had, so
// its pencil says nothing of them. They're all but those from `kept_first` through `kept_last`,
// which may be none.
pub data Gain {
  kept_first: Size,
  kept_last: Size,
  // Whether its latest job has them. Only in older data may it be held for a job that doesn't.
  is_in_job: Bool = false,
  history: History = History.empty(),  // the copy's, as of the page's last correction
}

// The service can't see the paper, so a page records which revision the marks over each measure may
// date from. A measure has to be erased if it has changed since then. `revision_at` gives that
// revision, from four fields.
//
// `pencil` dates all of the page's measures but those that it has gained, and moves forward with
// each finished job. If editions were never corrected, it would be all that's needed.
//
// A gained measure was listed on the wrong page, so nobody knows which jobs were done to it. It
// dates from the oldest of the other three, which a finished job doesn't move forward:
// - `gain.history` has what any page's helpers may have put there, up to this page's last
//   correction.
// - `first_given` has what this page's helpers may have put there since.
// - `stray` has marks that no job accounts for, such as those that the copy came with.
//
// A correction adds each page's `first_given` and `stray` to the copy's history, which is how the
// next page to list a measure learns of them.
pub type Sheet {
  pub readonly page: Page,
  pub readonly pencil: Pencil,
  pub readonly hold: Hold? = none,
  pub readonly gain: Gain? = none,
  // The revision of its first claim since it has had these measures.
  pub readonly first_given: Revision? = none,
  // Marks this old may be anywhere on the paper, even over measures that it has yet to gain. That's
  // so once it has had marks that no job put there, or if older data doesn't say where they are.
  pub readonly stray: Revision? = none,
}

pub Sheet is store.Row {
  version = 3
  fn upgrade(take old: SheetV2) -> Sheet { old.upgraded() }
}

pub fn Sheet.new(page: Page, has_old_marks: Bool) -> Sheet {
  Sheet { page, pencil: if has_old_marks { :old_marks } else { :clean } }
}

// Whether the page's pencil and its hold date from that revision or before. A page that was ahead
// of its score would take the next changes for ones that it already had.
pub fn Sheet.is_within(self, revision: Revision) -> Bool {
  is_no_later(@pencil.revision(), revision)
    and is_no_later(@hold?.revision, revision)
    and is_no_later(@first_given, revision)
    and is_no_later(@stray, revision)
    and @gain?.history.is_within(revision) != false
}

// ## What may be on the paper

// The revision that its marks date from, or none if it has none.
fn Pencil.revision(self) -> Revision? {
  match self {
    :clean => none
    :old_marks => before_any_decision
    :begun(made) | :copied(made) => made
  }
}

// The oldest marks that may be anywhere on the paper. Until a job that erases a page's old marks is
// finished, only `pencil` records them, and `finish` then moves them to `stray`.
pub fn Sheet.oldest_stray(self) -> Revision? {
  if @pencil.revision() == before_any_decision { before_any_decision } else { @stray }
}

// The oldest marks that this page may have brought to the measures that it lists now, which is what
// a correction adds to the copy's history.
pub fn Sheet.oldest_stray_or_given(self) -> Revision? { earlier_of(@oldest_stray(), @first_given) }

pub fn Sheet.has_gained(self, measure: Int) -> Bool {
  @gain is some(gain) and not (gain.kept_first <= measure <= gain.kept_last)
}

// The revision that any pencil over this measure dates from, or none if it's blank.
pub fn Sheet.revision_at(self, measure: Int) -> Revision? {
  if not @has_gained(measure) { return @pencil.revision() }
  earlier_of(@oldest_stray_or_given(), @gain?.history.oldest_at(measure))
}

// Whether no measure can have any pencil over it.
fn Sheet.is_blank(self) -> Bool {
  @pencil is :clean and @oldest_stray_or_given() is none and @gain?.history.is_blank() != false
}

// ## What a page needs

pub type Status = waiting | to_copy | to_erase | claimed | done
pub Status is Json

pub spec fn Sheet.all_settled(self, bowings: Score, section: Section) -> Bool {
  every measure in @page.first..=@page.last { bowings.is_settled(section, measure) }
}

// Whether a measure on the page has changed since pencil was put to it.
pub spec fn Sheet.any_changed(self, bowings: Score, section: Section) -> Bool {
  any measure in @page.first..=@page.last {
    @revision_at(measure) is some(since) and bowings.has_changed(section, measure, since)
  }
}

// Whether a helper has finished the page, and no measure that it has gained since has a mark.
pub spec fn Sheet.all_copied(self, bowings: Score, section: Section) -> Bool {
  @pencil is :copied(_) and every measure in @page.first..=@page.last {
    not @has_gained(measure) or (bowings.mark(section, measure) else "") == ""
  }
}

pub fn Sheet.status(self, bowings: Score, section: Section) -> Status {
  spec is_workable = @hold is none and @all_settled(bowings, section)
  spec is_outdated = @any_changed(bowings, section)
  claim (result is :claimed) == (@hold is not none)
  claim (result is :to_erase) == (is_workable and is_outdated)
  claim (result is :to_copy)
    == (is_workable and not is_outdated and not @all_copied(bowings, section))
  claim (result is :done) == (is_workable and not is_outdated and @all_copied(bowings, section))

  if @hold is not none { :claimed } else { @need(bowings, section) }
}

// The status that the page would have if nobody held it.
fn Sheet.need(self, bowings: Score, section: Section) -> Status {
  if not @is_settled(bowings, section) { return :waiting }
  if @is_outdated(bowings, section) { return :to_erase }
  if @is_copied(bowings, section) { :done } else { :to_copy }
}

// Whether the page carries pencil that no longer stands, or that its leader has yet to confirm.
pub fn Sheet.is_stale(self, bowings: Score, section: Section) -> Bool {
  claim result
    == (@any_changed(bowings, section) or any measure in @page.first..=@page.last {
      @revision_at(measure) is not none and not bowings.is_settled(section, measure)
    })

  // This is only for speed. A list of copies asks about every page, and many have no pencil yet.
  if @is_blank() { return false }
  for measure in @page.first..@page.last + 1 {
    since = @revision_at(measure) else continue
    if bowings.has_changed(section, measure, since) or not bowings.is_settled(section, measure) {
      return true
    }
  }

  false
}

// Whether a helper has claimed the page at any time, whatever came of it.
pub fn Sheet.was_claimed(self) -> Bool { @pencil is :begun(_) | :copied(_) }

// Whether a decision made after that revision has changed a mark that a helper's work on the page
// rests on, which is its own section's or the concertmaster's.
pub fn Sheet.is_reopened(self, bowings: Score, section: Section, since: Revision) -> Bool {
  claim result
    == (@was_claimed() and any measure in @page.first..=@page.last {
      bowings.has_changed(section, measure, since) or bowings.has_changed(:violin_1, measure, since)
    })

  if not @was_claimed() { return false }
  for measure in @page.first..@page.last + 1 {
    if bowings.has_changed(section, measure, since)
        or bowings.has_changed(:violin_1, measure, since) {
      return true
    }
  }

  false
}

fn Sheet.is_settled(self, bowings: Score, section: Section) -> Bool {
  claim result == @all_settled(bowings, section)

  for measure in @page.first..@page.last + 1 {
    if not bowings.is_settled(section, measure) { return false }
  }

  true
}

fn Sheet.is_outdated(self, bowings: Score, section: Section) -> Bool {
  claim result == @any_changed(bowings, section)

  for measure in @page.first..@page.last + 1 {
    if @must_erase(bowings, section, measure) { return true }
  }

  false
}

fn Sheet.must_erase(self, bowings: Score, section: Section, measure: Int) -> Bool {
  @revision_at(measure) is some(since) and bowings.has_changed(section, measure, since)
}

fn Sheet.is_copied(self, bowings: Score, section: Section) -> Bool {
  claim result == @all_copied(bowings, section)

  if @pencil is not :copied(_) { return false }
  if @gain is none { return true }
  for measure in @page.first..@page.last + 1 {
    if @has_gained(measure) and (bowings.mark(section, measure) else "") != "" { return false }
  }

  true
}

// ## Working on a page

// What a helper is to do: rub out whatever is over the measures in `erase`, and then pencil in the
// marks in `write`.
pub data Job { erase: List<Measure>, write: List<MarkedMeasure> }

pub type Refusal =
  | no_such_page
  | taken_home
  | not_settled
  | already_done
  | held_by_another
  | not_held
  | other_revision
  | in_use

// Whether the page is settled, and either this helper holds it, or it's free and needs work.
pub spec fn Sheet.is_open_to(self, helper_id: Str, bowings: Score, section: Section) -> Bool {
  (@hold?.helper_id else helper_id) == helper_id
    and @all_settled(bowings, section)
    and (@hold is not none or not @all_copied(bowings, section) or @any_changed(bowings, section))
}

// Claims the page. A helper who already holds it gets the job again, with the latest marks.
pub fn Sheet.start(
  edit self,
  bowings: Score,
  section: Section,
  helper_id: Str,
  now: Moment,
) -> Job {
  claim succeeds == (old self).is_open_to(helper_id, bowings, section)
  claim if fails { identical(self, old self) }
  claim if succeeds {
    @hold == Hold { helper_id, revision: bowings.revision, since: now }
  }

  claim @page == old @page and @stray == old @stray
  claim if succeeds { @first_given == (old @first_given else bowings.revision) }
  claim if succeeds {
    @gain == (old @gain).map(gain => Gain { ..gain, is_in_job: true })
  }

  claim if succeeds {
    @pencil == match old @pencil {
      :clean => :begun(bowings.revision)
      :old_marks => :begun(before_any_decision)
      else => old @pencil
    }
  }

  // The helper is told to erase just the changed measures, and to write only the leader's marks.
  claim if succeeds {
    every measure: Measure {
      result.erase.has(measure)
        == (@page.first <= measure <= @page.last
          and (old self).must_erase(bowings, section, measure))
    }
  }

  claim if succeeds {
    every item in result.write { bowings.mark(section, item.measure) == item.mark }
  }

  // They're given every mark on the page, or if it was copied before, every one that has changed
  // or that it has gained.
  claim if succeeds {
    every measure: Measure {
      result.write.any(item => item.measure == measure)
        == (@page.first <= measure <= @page.last
          and bowings.mark(section, measure) != ""
          and (old @pencil is not :copied(_) or result.erase.has(measure) or @has_gained(measure)))
    }
  }

  if @hold is some(held) and held.helper_id != helper_id { fail Refusal.held_by_another }
  match @need(bowings, section) {
    :waiting => fail Refusal.not_settled
    // In older data, a correction may have taken away all the work on a page that's held.
    :done if @hold is none => fail Refusal.already_done
    else => {}
  }

  measures = @page.measures()
  erase = measures.filter(measure => @must_erase(bowings, section, measure))
  write = bowings.marks_on(section, measures.filter(measure => {
    @pencil is not :copied(_) or @has_gained(measure) or @must_erase(bowings, section, measure)
  }))

  // The helper may give up halfway, so from here on the page can't be taken for clean, and any
  // old marks may still be there.
  if @pencil is :clean { @pencil = :begun(bowings.revision) }
  if @pencil is :old_marks { @pencil = :begun(before_any_decision) }
  if @first_given is none { @first_given = bowings.revision }
  @hold = Hold { helper_id, revision: bowings.revision, since: now }
  if edit @gain is some(gain) { gain.is_in_job = true }
  Job { erase, write }
}

// The page counts as copied from the marks that the helper was given, whatever has been decided
// since. They name that revision, so that a late repeat of one report can't finish a job with newer
// marks.
pub fn Sheet.finish(edit self, helper_id: Str, revision: Revision) {
  claim succeeds
    == (old @hold is some(was) and was.helper_id == helper_id and was.revision == revision)
  claim if fails { identical(self, old self) }
  claim if succeeds {
    @pencil == :copied(revision) and @hold is none and @page == old @page
  }

  // The helper gets no credit for measures that the page gained after they were given their job.
  claim if succeeds {
    @gain == if (old @gain)?.is_in_job == true { none } else { old @gain }
  }

  held = @hold else fail Refusal.not_held
  if held.helper_id != helper_id { fail Refusal.held_by_another }
  if held.revision != revision { fail Refusal.other_revision }
  if @gain?.is_in_job == true { @gain = none }
  @stray = @oldest_stray()
  @pencil = :copied(revision)
  @hold = none
}

pub fn Sheet.release(edit self) {
  claim self == Sheet { ..old self, hold: none }

  @hold = none
}

// Someone has found that the paper is wrong, so none of its marks can be trusted.
pub fn Sheet.send_back(edit self) {
  claim succeeds == (old @hold is none)
  claim if fails { identical(self, old self) }
  claim @page == old @page and @hold == old @hold and @was_claimed() == (old self).was_claimed()
  claim if succeeds { @has_unknown_marks() }

  // Sending it back again changes nothing.
  claim if (old self).has_unknown_marks() { self == old self }

  if @hold is not none { fail Refusal.in_use }
  @pencil = if @was_claimed() { :begun(before_any_decision) } else { :old_marks }
}

// Whether it's like a page that came with old marks, and that nobody has finished yet.
pub spec fn Sheet.has_unknown_marks(self) -> Bool {
  @pencil is :old_marks or @pencil == :begun(before_any_decision)
}

// ## Correcting its measures

// Whether the page has the pencil and the claim of the earlier one with its number, or neither if
// there's none. If its measures are the same too, so is everything else.
pub spec fn Sheet.carries_on_from(self, earlier: [Sheet]) -> Bool {
  (every was in earlier {
    if was.page.number == @page.number {
      @pencil == was.pencil and @hold == was.hold and (@page != was.page or self == was)
    }
  })
    and ((any was in earlier { was.page.number == @page.number })
      or (@pencil is :clean and @hold is none))
}

// Whether it allows for no marks on the measures that it has gained but those in that history.
pub spec fn Sheet.knows_only(self, history: History) -> Bool {
  @oldest_stray_or_given() is none and every measure in @page.first..=@page.last {
    not @has_gained(measure) or @revision_at(measure) == history.oldest_at(measure)
  }
}

// A page whose number is new to the copy.
pub fn Sheet.inserted(page: Page, correction: Correction) -> Sheet {
  claim result.page == page and result.pencil is :clean and result.hold is none
  claim every measure: Int { result.has_gained(measure) }

  // The range of measures that it keeps is empty, since it has gained them all.
  gain = Gain { kept_first: 1, kept_last: 0, history: correction.history.of_page(page) }
  stray = if correction.distrusts(page.first, page.last) { before_any_decision } else { none }
  Sheet { page, pencil: :clean, gain, stray }
}

// Whether the page alone had the measure, and no other has it once it's corrected. A list can't say
// which half of a split measure was copied, so a page that changes keeps no other.
pub spec fn Sheet.keeps(self, measure: Int, correction: Correction) -> Bool {
  @page.first <= measure <= @page.last
    and not is_on_another(correction.earlier, @page.number, measure)
    and not is_on_another(correction.later, @page.number, measure)
}

// The same page of the copy, with other measures.
pub fn Sheet.corrected(self, page: Page, correction: Correction) -> Sheet {
  require page.number == @page.number
  claim result.page == page and result.pencil == @pencil and result.hold == @hold
  claim if page == @page { result == self }
  claim page == @page or every measure in page.first..=page.last {
    result.has_gained(measure) or (@keeps(measure, correction) and not @has_gained(measure))
  }

  claim if @page.fits_among(correction.earlier) and page.fits_among(correction.later) {
    every measure in page.first..=page.last {
      not result.has_gained(measure) or @has_gained(measure) or not @keeps(measure, correction)
    }
  }

  if page == @page { return self }

  // It keeps the measures that are its alone both before and after, unless it had gained them.
  (before, after) = (@page.unshared(correction.earlier), page.unshared(correction.later))
  (first, last) = (max(before.0, after.0), min(before.1, after.1))
  gain = Gain {
    kept_first: max(first, @gain?.kept_first else first),
    kept_last: min(last, @gain?.kept_last else last),
    history: correction.history.of_page(page),
  }

  // It gains measures on either side of those. If a distrusted page had any of them, this one
  // may have its old marks, which are at least as old as any stray ones that it had already.
  is_distrusted = correction.distrusts(page.first, min(page.last, first - 1))
    or correction.distrusts(max(page.first, last + 1), page.last)
  stray = if is_distrusted { before_any_decision } else { @stray }

  // The history now has its claims, which weren't for the measures that it gains.
  Sheet { ..self, page, gain, first_given: none, stray }
}
