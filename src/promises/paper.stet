// What ends up on the paper. It takes a page through the events of page_life.stet, and also follows
// what the eraser and the pencil do to one measure.
part of promises

// What's over one measure of a page. A mark that's written over a different one is `illegible`, and
// so is whatever the copy came with.
type Spot = blank | marked(Mark) | illegible

// What a job says to do to that measure.
data Strokes { erases: Bool = false, writes: Mark? = none }

fn strokes_at(measure: Measure, job: Job) -> Strokes {
  Strokes {
    erases: job.erase.has(measure),
    writes: job.write.first_where(item => item.measure == measure)?.mark,
  }
}

fn Spot.erased(self, strokes: Strokes) -> Spot {
  if strokes.erases { :blank } else { self }
}

fn Spot.written(self, strokes: Strokes) -> Spot {
  mark = strokes.writes else return self
  if self is :blank or self == :marked(mark) { :marked(mark) } else { :illegible }
}

spec fn Spot.shows(self, mark: Str?) -> Bool {
  match self {
    :blank => mark == ""
    :marked(written) => mark == written
    :illegible => false
  }
}

// Whoever holds the page may use the eraser or the pencil at any time, as their job tells them.
// Anyone may `spoil` it at any time, by a slip or by pencilling in an old job.
//
// With `move`, a correction finds that the measure is on another page, and the story goes on with
// that one. It has a `receiver` unless its number is new. The measure has what this page's helpers
// did to it if their work strayed there, and otherwise what the copy came with. The story may be
// about one half of a split measure, which can turn out to be on any page whose measures change.
pub type Act =
  | event(Event)
  | erase
  | write
  | spoil
  | move(
    receiver: Sheet?,
    page: Page,
    earlier: List<Sheet>,
    later: List<Page>,
    did_work_stray: Bool,
  )

fn moved(
  giver: Sheet,
  measure: Measure,
  receiver: Sheet?,
  page: Page,
  correction: Correction,
) -> Sheet? {
  claim if result is some(taker) {
    has_measure(giver, measure)
      and has_measure(taker, measure)
      and taker.has_gained(measure)
      and taker.hold is none
      and reaches_back_to(taker.revision_at(measure), correction.history.oldest_at(measure))
  }

  claim every revision: Revision {
    if correction.history.is_within(revision) and receiver?.is_within(revision) != false {
      result?.is_within(revision) != false
    }
  }

  if giver.hold is not none or receiver?.hold is not none { return none }
  if not (has_measure(giver, measure) and page.first <= measure <= page.last) { return none }
  known = receiver else return Sheet.inserted(page, correction)
  if known.page.number != page.number or known.page == page { return none }

  is_split = [correction.earlier, correction.later].any(pages => {
    pages.any(it => it.number != page.number and it.first <= measure <= it.last)
  })

  if has_measure(known, measure) and not is_split { return none }
  known.corrected(page, correction)
}

// If a page is called done, each of its measures has the leader's present mark on paper, and no
// other. Helpers may stop anywhere in a job, but one who reports it as done has done all of it.
// A page that's been spoiled is only right again if it's sent back afterward. The measure may be
// listed on its page from the start, or only after a correction.
pub fn done_page_has_the_right_marks(
  page: Page,
  has_old_marks: Bool,
  section: Section,
  measure: Measure,
  take bowings: Score,
  acts: [Act],
) -> ProofOnly<Bool> {
  claim result

  var sheet = Sheet(page, has_old_marks), strokes = Strokes {}, is_spoiled = false
  untouched: Spot = if has_old_marks { :illegible } else { :blank }
  var spot = copy untouched, past = History.empty()
  for act in acts {
    invariant sheet.is_within(bowings.revision) and past.is_within(bowings.revision)
    invariant is_spoiled
      or is_no_older(oldest_known(sheet, past, measure), bowings, section, measure, spot)
    invariant not has_old_marks or oldest_known(sheet, past, measure) == before_any_decision
    invariant is_spoiled or is_on_paper(sheet, bowings, section, measure, spot)
    invariant is_spoiled or is_in_hand(sheet, bowings, section, measure, strokes)

    match act {
      :event(event) => match play(edit sheet, edit past, section, edit bowings, event) {
        :claimed(job) => strokes = strokes_at(measure, job)
        :finished => spot = spot.erased(strokes).written(strokes)
        :sent_back => is_spoiled = false
        :neither => {}
      }
      :erase => if sheet.hold is not none { spot = spot.erased(strokes) }
      :write => if sheet.hold is not none { spot = spot.written(strokes) }
      :spoil => {
        spot = :illegible
        is_spoiled = true
      }
      :move(receiver, corrected, earlier, later, did_work_stray) => {
        if not (is_possible(corrected, earlier, bowings) and earlier.has(sheet)) { continue }
        if receiver is some(known) and not earlier.has(known) { continue }
        correction = Correction(earlier, past, later)
        sheet = moved(sheet, measure, receiver, corrected, correction) else continue
        past = correction.history
        if not did_work_stray { spot = untouched }
      }
    }
  }

  is_done = has_measure(sheet, measure) and sheet.status(bowings, section) is :done
  proof_only(not is_done or is_spoiled or spot.shows(bowings.mark(section, measure)))
}

// How old the marks over the measure may be, by all that its copy records.
spec fn oldest_known(sheet: Sheet, past: History, measure: Measure) -> Revision? {
  own = if has_measure(sheet, measure) {
    sheet.oldest_stray_or_given()
  } else {
    sheet.oldest_stray()
  }

  earlier_of(past.oldest_at(measure), own)
}

// What it says about the paper that no marks are older than that.
spec fn is_no_older(
  oldest: Revision?,
  bowings: Score,
  section: Section,
  measure: Measure,
  spot: Spot,
) -> Bool {
  since = oldest else return spot is :blank
  since == before_any_decision
    or spot is :blank
    or spot.shows(bowings.mark(section, measure))
    or bowings.has_changed(section, measure, since)
}

// What a page's pencil says about the paper.
spec fn is_on_paper(
  sheet: Sheet,
  bowings: Score,
  section: Section,
  measure: Measure,
  spot: Spot,
) -> Bool {
  if not has_measure(sheet, measure) { return true }
  if sheet.has_gained(measure) {
    return is_no_older(sheet.revision_at(measure), bowings, section, measure, spot)
  }

  is_right = spot.shows(bowings.mark(section, measure))
  match sheet.pencil {
    :clean => spot is :blank
    :old_marks => true
    :begun(since) if since == before_any_decision => true
    :begun(since) => since <= bowings.revision
      and (bowings.has_changed(section, measure, since) or is_right or spot is :blank)
    :copied(since) =>
      since <= bowings.revision and (bowings.has_changed(section, measure, since) or is_right)
  }
}

// What a page's hold says about its helper's job, which is the right one until the measure changes.
spec fn is_in_hand(
  sheet: Sheet,
  bowings: Score,
  section: Section,
  measure: Measure,
  strokes: Strokes,
) -> Bool {
  held = sheet.hold else return true
  mark = bowings.mark(section, measure)
  is_gained = sheet.has_gained(measure)
  if not has_measure(sheet, measure) { return strokes.writes is none }
  if not reaches_back_to(sheet.first_given, held.revision) { return false }
  if is_gained and sheet.gain?.is_in_job == false { return false }
  if sheet.pencil is :clean | :old_marks { return false }
  since = sheet.revision_at(measure) else return false
  is_changed = bowings.has_changed(section, measure, since)
  must_write = mark != "" and (is_changed or is_gained or sheet.pencil is :begun(_))
  since <= held.revision <= bowings.revision
    and (bowings.has_changed(section, measure, held.revision)
      or (mark is not none
        and strokes.erases == is_changed
        and if must_write { strokes.writes == mark } else { strokes.writes is none }))
}
