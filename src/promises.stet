// The promises that span a score and a page. Nothing calls these functions. Each acts out what can
// happen to a page with the server's own code, so that its claim covers every such story.
import ./booklet { Booklet, numbers_rise }
import ./correction { Correction }
import ./edition { Edition, Page }
import ./history { earlier_of, History, reaches_back_to }
import ./score { Choice, Mark, Measure, Pending, Revision, Score, Section }
import ./sheet { before_any_decision, Job, Sheet }

// What a leader sends, whether they type the marks or follow the concertmaster's.
pub data Proposal { section: Section, choice: Choice, seen: Revision }

// A proposal that's refused changes nothing.
fn try_to_decide(edit bowings: Score, proposal: Proposal) {
  _ = bowings.apply(proposal.section, proposal.choice, proposal.seen) catch _ {}
}

fn has_measure(sheet: Sheet, measure: Int) -> Bool {
  sheet.page.first <= measure <= sheet.page.last
}

spec fn marks_agree(one: Score, other: Score, section: Section, sheet: Sheet) -> Bool {
  every measure in sheet.page.first..=sheet.page.last {
    one.mark(section, measure) == other.mark(section, measure)
  }
}

// A helper claims a page and finishes it, while the leaders make any decisions at all. If the page
// is then called done, the marks that stood when it was claimed are still the leader's.
pub fn no_done_page_is_outdated(
  take sheet: Sheet,
  section: Section,
  at_claim: Score,
  proposals: [Proposal],
) -> ProofOnly<Bool> {
  claim if succeeds { result }

  _ = sheet.start(at_claim, section, "helper", Moment.epoch())
  var bowings = copy at_claim
  for proposal in proposals {
    invariant bowings.revision >= at_claim.revision
    invariant every measure: Int {
      bowings.has_changed(section, measure, at_claim.revision)
        or bowings.mark(section, measure) == at_claim.mark(section, measure)
    }

    try_to_decide(edit bowings, proposal)
  }

  sheet.finish("helper", at_claim.revision)
  is_done = sheet.status(bowings, section) is :done
  proof_only(not is_done or marks_agree(bowings, at_claim, section, sheet))
}

// A page that's done stays done unless the decision changes a mark on one of its measures, in its
// own section or in the concertmaster's. If it does, the page is reported as reopened, and is stale
// unless the change is only to gained measures that can have no pencil on them.
pub fn change_reopens_exactly(
  sheet: Sheet,
  section: Section,
  before: Score,
  proposal: Proposal,
) -> ProofOnly<Bool> {
  require sheet.status(before, section) is :done
  require sheet.is_within(before.revision)  // `State.is_valid` says so of every saved page.
  claim result

  var after = copy before
  try_to_decide(edit after, proposal)
  spec is_untouched =
    marks_agree(before, after, section, sheet) and marks_agree(before, after, :violin_1, sheet)
  is_done = sheet.status(after, section) is :done
  is_stale = sheet.is_stale(after, section)
  is_reported = sheet.is_reopened(after, section, since: before.revision)
  spec is_under_pencil = any measure in sheet.page.first..=sheet.page.last {
    (not sheet.has_gained(measure) or sheet.revision_at(measure) is not none)
      and (before.mark(section, measure) != after.mark(section, measure)
        or before.mark(:violin_1, measure) != after.mark(:violin_1, measure))
  }

  proof_only(is_done == is_untouched and is_stale == is_under_pencil and is_reported != is_done)
}

// A correction reopens a done page only for a measure that it gains, and which has a mark, isn't
// settled, or may have pencil on it that has to go. A split measure counts as gained.
pub fn correction_keeps_finished_work(
  sheet: Sheet,
  section: Section,
  bowings: Score,
  page: Page,
  correction: Correction,
) -> ProofOnly<Bool> {
  require sheet.status(bowings, section) is :done
  require page.number == sheet.page.number and page != sheet.page
  proved require sheet.page.fits_among(correction.earlier) and page.fits_among(correction.later)
  claim result

  after = sheet.corrected(page, correction)
  spec gains_no_work = every measure in page.first..=page.last {
    (sheet.keeps(measure, correction) and not sheet.has_gained(measure))
      or (bowings.is_settled(section, measure)
        and bowings.mark(section, measure) == ""
        and not (after.revision_at(measure) is some(since)
          and bowings.has_changed(section, measure, since)))
  }

  // A measure that it gained before may since have been split, and worked on for another page.
  spec only_loses = every measure in page.first..=page.last {
    sheet.keeps(measure, correction)
      and (not sheet.has_gained(measure)
        or reaches_back_to(sheet.revision_at(measure), correction.history.oldest_at(measure)))
  }

  is_done = after.status(bowings, section) is :done
  proof_only(is_done == gains_no_work and (is_done or not only_loses))
}

// ## What a leader is told is left to do

// A measure is pending exactly when it isn't settled, and a decision on it would be accepted.
pub fn pending_is_what_can_be_settled(
  take bowings: Score,
  section: Section,
  measure: Measure,
  mark: Mark,
) -> ProofOnly<Bool> {
  claim result

  kind = bowings.pending(section, measure)
  if bowings.is_settled(section, measure) { return proof_only(kind is none) }
  is_new = bowings.mark(section, measure) is none
  bowings.decide(section, measure, [mark], seen: bowings.revision) catch _ {
    return proof_only(kind is none)
  }

  proof_only(kind == if is_new { Pending.new } else { :changed })
}

// Whatever is decided, `followed` is the concertmaster's mark from the last moment at which the
// section had the measure settled. Until there is one, it stays as it was, which may be unknown.
pub fn followed_mark_is_remembered(
  take bowings: Score,
  section: Section,
  measure: Measure,
  proposals: [Proposal],
) -> ProofOnly<Bool> {
  claim result

  var last_followed = bowings.followed(section, measure).map(mark => Text(mark))
  for proposal in proposals {
    invariant bowings.followed(section, measure) == last_followed

    try_to_decide(edit bowings, proposal)
    if bowings.is_settled(section, measure) {
      last_followed = bowings.mark(:violin_1, measure).map(mark => Text(mark))
    }
  }

  proof_only(bowings.followed(section, measure) == last_followed)
}

// ## A page's whole life, from the day that its copy is added

pub type Event =
  | decide(Proposal)
  | start(helper_id: Text, now: Moment)
  | finish(helper_id: Text, revision: Revision)
  | give_up
  | send_back
  | correct(page: Page, earlier: List<Sheet>, later: List<Page>)

// Whether a saved copy could have had these pages, and an edition could have that one.
fn is_possible(page: Page, earlier: [Sheet], bowings: Score) -> Bool {
  page.first <= page.last and earlier.all(it => it.is_within(bowings.revision))
}

// What a helper has done, as the replies to them would tell it.
type Outcome = claimed(Job) | finished | sent_back | neither

// `past` is the history of the page's copy.
fn play(
  edit sheet: Sheet,
  edit past: History,
  section: Section,
  edit bowings: Score,
  event: Event,
) -> Outcome {
  match event {
    :decide(proposal) => try_to_decide(edit bowings, proposal)
    :start(helper_id, now) => {
      job = sheet.start(bowings, section, helper_id, now) catch _ { return :neither }
      return :claimed(job)
    }
    :finish(helper_id, revision) => {
      sheet.finish(helper_id, revision) catch _ { return :neither }
      return :finished
    }
    :give_up => sheet.release()
    :send_back => {
      sheet.send_back() catch _ { return :neither }
      return :sent_back
    }
    :correct(page, earlier, later) => {
      if page.number != sheet.page.number or not earlier.has(sheet) { return :neither }
      if not is_possible(page, earlier, bowings) { return :neither }

      // `State.rules` says that a correction leaves a held page alone.
      if sheet.hold is not none and page != sheet.page { return :neither }
      correction = Correction(earlier, past, later)
      sheet = sheet.corrected(page, correction)
      past = correction.history
    }
  }

  :neither
}

// Whatever a page came with, and whatever has happened since, a decision reports it exactly when a
// helper has claimed it at some time and the decision changes a mark that it follows.
pub fn only_claimed_pages_are_reopened(
  page: Page,
  has_old_marks: Bool,
  section: Section,
  take bowings: Score,
  events: [Event],
  proposal: Proposal,
) -> ProofOnly<Bool> {
  claim if succeeds { result }

  var sheet = Sheet(page, has_old_marks), past = History.empty(), was_claimed = false
  for event in events {
    invariant sheet.was_claimed() == was_claimed
    invariant was_claimed or sheet.hold is none

    if play(edit sheet, edit past, section, edit bowings, event) is :claimed(_) {
      was_claimed = true
    }
  }

  var after = copy bowings
  _ = after.apply(proposal.section, proposal.choice, proposal.seen)
  spec is_untouched =
    marks_agree(bowings, after, section, sheet) and marks_agree(bowings, after, :violin_1, sheet)
  is_reported = sheet.is_reopened(after, section, since: bowings.revision)
  proof_only(is_reported == (was_claimed and not is_untouched))
}

// A page that came with old marks is stale, and isn't done, until a helper has finished a job that
// told them to erase all of it.
pub fn old_marks_are_stale_until_erased(
  page: Page,
  section: Section,
  take bowings: Score,
  events: [Event],
) -> ProofOnly<Bool> {
  require page.first <= page.last
  claim result

  is_stale_until_erased(Sheet(page, has_old_marks: true), History.empty(), section, bowings, events)
}

// So is a page that's sent back, whatever had happened to it before.
pub fn sent_back_page_is_stale_until_erased(
  take sheet: Sheet,
  take past: History,
  section: Section,
  take bowings: Score,
  events: [Event],
) -> ProofOnly<Bool> {
  require sheet.page.first <= sheet.page.last
  claim if succeeds { result }

  sheet.send_back()
  is_stale_until_erased(sheet, past, section, bowings, events)
}

fn is_stale_until_erased(
  take sheet: Sheet,
  take past: History,
  section: Section,
  take bowings: Score,
  events: [Event],
) -> ProofOnly<Bool> {
  proved require sheet.page.first <= sheet.page.last
  proved require sheet.has_unknown_marks() and sheet.hold is none
  claim result

  var job_erases_all = false
  for event in events {
    // Only a finished job gets rid of the marks, and that ends the story.
    invariant sheet.has_unknown_marks() and sheet.page.first <= sheet.page.last
    invariant job_erases_all or sheet.hold is none

    match play(edit sheet, edit past, section, edit bowings, event) {
      :claimed(job) => job_erases_all = sheet.page.measures().all(measure => job.erase.has(measure))
      :finished => return proof_only(job_erases_all)
      :sent_back | :neither => {}
    }
  }

  proof_only(sheet.is_stale(bowings, section) and sheet.status(bowings, section) is not :done)
}

// ## A clean copy's whole life, in which no page is sent back

pub type CopyEvent =
  | decide(Proposal)
  | start(number: Int, helper_id: Text, now: Moment)
  | finish(number: Int, helper_id: Text, revision: Revision)
  | give_up(number: Int)
  | correct(Edition)

fn has_no_empty_page(printed: Edition) -> Bool { printed.pages.all(it => it.first <= it.last) }

// Until a helper is given a measure, every page that lists it takes it for blank, so it makes none
// of them stale. No job erases it, up to and including the first that has it.
pub fn untouched_measure_is_never_erased(
  printed: Edition,
  measure: Measure,
  take bowings: Score,
  events: [CopyEvent],
) -> ProofOnly<Bool> {
  require has_no_empty_page(printed)
  claim result

  var booklet = Booklet("Desk", "edition", printed, has_old_marks: false)
  for event in events {
    invariant is_untouched(booklet, measure)

    match event {
      :decide(proposal) => try_to_decide(edit bowings, proposal)
      :start(number, helper_id, now) => {
        is_given = booklet.sheets.any(it => it.page.number == number and has_measure(it, measure))
        job = booklet.start(number, bowings, helper_id, now) catch _ { continue }
        if job.erase.has(measure) { return proof_only(false) }
        if is_given { return proof_only(true) }
      }
      :finish(number, helper_id, revision) => booklet.finish(number, helper_id, revision) catch _ {}
      :give_up(number) => booklet.release(sheet => sheet.page.number == number)
      :correct(corrected) => if has_no_empty_page(corrected) {
        try_to_correct(edit booklet, corrected, measure)
      }
    }
  }

  proof_only(
    booklet.sheets.all(it => not has_measure(it, measure) or it.revision_at(measure) is none)
  )
}

// Whether the copy has only ever had its jobs' marks, and records none over that measure.
spec fn is_untouched(booklet: Booklet, measure: Measure) -> Bool {
  booklet.history.oldest_at(measure) is none
    and every sheet in booklet.sheets { is_untouched_on(sheet, measure) }
}

spec fn is_untouched_on(sheet: Sheet, measure: Measure) -> Bool {
  sheet.page.first <= sheet.page.last
    and sheet.oldest_stray() is none
    and sheet.hold?.revision != before_any_decision
    and (not has_measure(sheet, measure)
      or (sheet.revision_at(measure) is none and sheet.first_given is none and sheet.hold is none))
}

fn try_to_correct(edit booklet: Booklet, printed: Edition, measure: Measure) {
  proved require is_untouched(booklet, measure) and has_no_empty_page(printed)
  claim is_untouched(booklet, measure)

  booklet.check_correction(printed.pages) catch _ { return }
  spec before = booklet
  booklet.correct(printed)
  prove booklet.history.oldest_at(measure) is none
  prove every sheet in booklet.sheets { sheet.oldest_stray() is none }

  proof numbers_rise(booklet)
  prove every sheet in booklet.sheets { before.sheets.has(sheet) or sheet.hold is none }
  prove every sheet in booklet.sheets {
    not has_measure(sheet, measure) or sheet.revision_at(measure) is none
  }
}

// ## What ends up on the paper

// What's over one measure of a page. A mark that's written over a different one is `illegible`, and
// so is whatever the copy came with.
type Spot = blank | marked(Mark) | illegible

// What a job says to do to that measure.
data Strokes { erases: Bool = false, writes: Mark? = none }

fn strokes_at(measure: Measure, job: Job) -> Strokes {
  Strokes {
    erases: job.erase.has(measure),
    writes: job.write.first_where(item => item.measure == measure)?.mark,
  }
}

fn Spot.erased(self, strokes: Strokes) -> Spot {
  if strokes.erases { :blank } else { self }
}

fn Spot.written(self, strokes: Strokes) -> Spot {
  mark = strokes.writes else return self
  if self is :blank or self == :marked(mark) { :marked(mark) } else { :illegible }
}

spec fn Spot.shows(self, mark: Str?) -> Bool {
  match self {
    :blank => mark == ""
    :marked(written) => mark == written
    :illegible => false
  }
}

// Whoever holds the page may use the eraser or the pencil at any time, as their job tells them.
// Anyone may `spoil` it at any time, by a slip or by pencilling in an old job.
//
// With `move`, a correction finds that the measure is on another page, and the story goes on with
// that one. It has a `receiver` unless its number is new. The measure has what this page's helpers
// did to it if their work strayed there, and otherwise what the copy came with. The story may be
// about one half of a split measure, which can turn out to be on any page whose measures change.
pub type Act =
  | event(Event)
  | erase
  | write
  | spoil
  | move(
    receiver: Sheet?,
    page: Page,
    earlier: List<Sheet>,
    later: List<Page>,
    did_work_stray: Bool,
  )

fn moved(
  giver: Sheet,
  measure: Measure,
  receiver: Sheet?,
  page: Page,
  correction: Correction,
) -> Sheet? {
  claim if result is some(taker) {
    has_measure(giver, measure)
      and has_measure(taker, measure)
      and taker.has_gained(measure)
      and taker.hold is none
      and reaches_back_to(taker.revision_at(measure), correction.history.oldest_at(measure))
  }

  claim every revision: Revision {
    if correction.history.is_within(revision) and receiver?.is_within(revision) != false {
      result?.is_within(revision) != false
    }
  }

  if giver.hold is not none or receiver?.hold is not none { return none }
  if not (has_measure(giver, measure) and page.first <= measure <= page.last) { return none }
  known = receiver else return Sheet.inserted(page, correction)
  if known.page.number != page.number or known.page == page { return none }

  is_split = [correction.earlier, correction.later].any(pages => {
    pages.any(it => it.number != page.number and it.first <= measure <= it.last)
  })

  if has_measure(known, measure) and not is_split { return none }
  known.corrected(page, correction)
}

// If a page is called done, each of its measures has the leader's present mark on paper, and no
// other. Helpers may stop anywhere in a job, but one who reports it as done has done all of it.
// A page that's been spoiled is only right again if it's sent back afterward. The measure may be
// listed on its page from the start, or only after a correction.
pub fn done_page_has_the_right_marks(
  page: Page,
  has_old_marks: Bool,
  section: Section,
  measure: Measure,
  take bowings: Score,
  acts: [Act],
) -> ProofOnly<Bool> {
  claim result

  var sheet = Sheet(page, has_old_marks), strokes = Strokes {}, is_spoiled = false
  untouched: Spot = if has_old_marks { :illegible } else { :blank }
  var spot = copy untouched, past = History.empty()
  for act in acts {
    invariant sheet.is_within(bowings.revision) and past.is_within(bowings.revision)
    invariant is_spoiled
      or is_no_older(oldest_known(sheet, past, measure), bowings, section, measure, spot)
    invariant not has_old_marks or oldest_known(sheet, past, measure) == before_any_decision
    invariant is_spoiled or is_on_paper(sheet, bowings, section, measure, spot)
    invariant is_spoiled or is_in_hand(sheet, bowings, section, measure, strokes)

    match act {
      :event(event) => match play(edit sheet, edit past, section, edit bowings, event) {
        :claimed(job) => strokes = strokes_at(measure, job)
        :finished => spot = spot.erased(strokes).written(strokes)
        :sent_back => is_spoiled = false
        :neither => {}
      }
      :erase => if sheet.hold is not none { spot = spot.erased(strokes) }
      :write => if sheet.hold is not none { spot = spot.written(strokes) }
      :spoil => {
        spot = :illegible
        is_spoiled = true
      }
      :move(receiver, corrected, earlier, later, did_work_stray) => {
        if not (is_possible(corrected, earlier, bowings) and earlier.has(sheet)) { continue }
        if receiver is some(known) and not earlier.has(known) { continue }
        correction = Correction(earlier, past, later)
        sheet = moved(sheet, measure, receiver, corrected, correction) else continue
        past = correction.history
        if not did_work_stray { spot = untouched }
      }
    }
  }

  is_done = has_measure(sheet, measure) and sheet.status(bowings, section) is :done
  proof_only(not is_done or is_spoiled or spot.shows(bowings.mark(section, measure)))
}

// How old the marks over the measure may be, by all that its copy records.
spec fn oldest_known(sheet: Sheet, past: History, measure: Measure) -> Revision? {
  own = if has_measure(sheet, measure) {
    sheet.oldest_stray_or_given()
  } else {
    sheet.oldest_stray()
  }

  earlier_of(past.oldest_at(measure), own)
}

// What it says about the paper that no marks are older than that.
spec fn is_no_older(
  oldest: Revision?,
  bowings: Score,
  section: Section,
  measure: Measure,
  spot: Spot,
) -> Bool {
  since = oldest else return spot is :blank
  since == before_any_decision
    or spot is :blank
    or spot.shows(bowings.mark(section, measure))
    or bowings.has_changed(section, measure, since)
}

// What a page's pencil says about the paper.
spec fn is_on_paper(
  sheet: Sheet,
  bowings: Score,
  section: Section,
  measure: Measure,
  spot: Spot,
) -> Bool {
  if not has_measure(sheet, measure) { return true }
  if sheet.has_gained(measure) {
    return is_no_older(sheet.revision_at(measure), bowings, section, measure, spot)
  }

  is_right = spot.shows(bowings.mark(section, measure))
  match sheet.pencil {
    :clean => spot is :blank
    :old_marks => true
    :begun(since) if since == before_any_decision => true
    :begun(since) => since <= bowings.revision
      and (bowings.has_changed(section, measure, since) or is_right or spot is :blank)
    :copied(since) =>
      since <= bowings.revision and (bowings.has_changed(section, measure, since) or is_right)
  }
}

// What a page's hold says about its helper's job, which is the right one until the measure changes.
spec fn is_in_hand(
  sheet: Sheet,
  bowings: Score,
  section: Section,
  measure: Measure,
  strokes: Strokes,
) -> Bool {
  held = sheet.hold else return true
  mark = bowings.mark(section, measure)
  is_gained = sheet.has_gained(measure)
  if not has_measure(sheet, measure) { return strokes.writes is none }
  if not reaches_back_to(sheet.first_given, held.revision) { return false }
  if is_gained and sheet.gain?.is_in_job == false { return false }
  if sheet.pencil is :clean | :old_marks { return false }
  since = sheet.revision_at(measure) else return false
  is_changed = bowings.has_changed(section, measure, since)
  must_write = mark != "" and (is_changed or is_gained or sheet.pencil is :begun(_))
  since <= held.revision <= bowings.revision
    and (bowings.has_changed(section, measure, held.revision)
      or (mark is not none
        and strokes.erases == is_changed
        and if must_write { strokes.writes == mark } else { strokes.writes is none }))
}
