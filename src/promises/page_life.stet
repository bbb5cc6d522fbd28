// One page's whole life, from the day that its copy is added.
part of promises

pub type Event =
  | decide(Proposal)
  | start(helper_id: Text, now: Moment)
  | finish(helper_id: Text, revision: Revision)
  | give_up
  | send_back
  | correct(page: Page, earlier: List<Sheet>, later: List<Page>)

// Whether a saved copy could have had these pages, and an edition could have that one.
fn is_possible(page: Page, earlier: [Sheet], bowings: Score) -> Bool {
  page.first <= page.last and earlier.all(it => it.is_within(bowings.revision))
}

// What a helper has done, as the replies to them would tell it.
type Outcome = claimed(Job) | finished | sent_back | neither

// `past` is the history of the page's copy.
fn play(
  edit sheet: Sheet,
  edit past: History,
  section: Section,
  edit bowings: Score,
  event: Event,
) -> Outcome {
  match event {
    :decide(proposal) => try_to_decide(edit bowings, proposal)
    :start(helper_id, now) => {
      job = sheet.start(bowings, section, helper_id, now) catch _ { return :neither }
      return :claimed(job)
    }
    :finish(helper_id, revision) => {
      sheet.finish(helper_id, revision) catch _ { return :neither }
      return :finished
    }
    :give_up => sheet.release()
    :send_back => {
      sheet.send_back() catch _ { return :neither }
      return :sent_back
    }
    :correct(page, earlier, later) => {
      if page.number != sheet.page.number or not earlier.has(sheet) { return :neither }
      if not is_possible(page, earlier, bowings) { return :neither }

      // `State.rules` says that a correction leaves a held page alone.
      if sheet.hold is not none and page != sheet.page { return :neither }
      correction = Correction(earlier, past, later)
      sheet = sheet.corrected(page, correction)
      past = correction.history
    }
  }

  :neither
}

// Whatever a page came with, and whatever has happened since, a decision reports it exactly when a
// helper has claimed it at some time and the decision changes a mark that it follows.
pub fn only_claimed_pages_are_reopened(
  page: Page,
  has_old_marks: Bool,
  section: Section,
  take bowings: Score,
  events: [Event],
  proposal: Proposal,
) -> ProofOnly<Bool> {
  claim if succeeds { result }

  var sheet = Sheet(page, has_old_marks), past = History.empty(), was_claimed = false
  for event in events {
    invariant sheet.was_claimed() == was_claimed
    invariant was_claimed or sheet.hold is none

    if play(edit sheet, edit past, section, edit bowings, event) is :claimed(_) {
      was_claimed = true
    }
  }

  var after = copy bowings
  _ = after.apply(proposal)
  spec is_untouched =
    marks_agree(bowings, after, section, sheet) and marks_agree(bowings, after, :violin_1, sheet)
  is_reported = sheet.is_reopened(after, section, since: bowings.revision)
  proof_only(is_reported == (was_claimed and not is_untouched))
}

// A page that came with old marks is stale, and isn't done, until a helper has finished a job that
// told them to erase all of it.
pub fn old_marks_are_stale_until_erased(
  page: Page,
  section: Section,
  take bowings: Score,
  events: [Event],
) -> ProofOnly<Bool> {
  require page.first <= page.last
  claim result

  is_stale_until_erased(Sheet(page, has_old_marks: true), History.empty(), section, bowings, events)
}

// So is a page that's sent back, whatever had happened to it before.
pub fn sent_back_page_is_stale_until_erased(
  take sheet: Sheet,
  take past: History,
  section: Section,
  take bowings: Score,
  events: [Event],
) -> ProofOnly<Bool> {
  require sheet.page.first <= sheet.page.last
  claim if succeeds { result }

  sheet.send_back()
  is_stale_until_erased(sheet, past, section, bowings, events)
}

fn is_stale_until_erased(
  take sheet: Sheet,
  take past: History,
  section: Section,
  take bowings: Score,
  events: [Event],
) -> ProofOnly<Bool> {
  proved require sheet.page.first <= sheet.page.last
  proved require sheet.has_unknown_marks() and sheet.hold is none
  claim result

  var job_erases_all = false
  for event in events {
    // Only a finished job gets rid of the marks, and that ends the story.
    invariant sheet.has_unknown_marks() and sheet.page.first <= sheet.page.last
    invariant job_erases_all or sheet.hold is none

    match play(edit sheet, edit past, section, edit bowings, event) {
      :claimed(job) => job_erases_all = sheet.page.measures().all(measure => job.erase.has(measure))
      :finished => return proof_only(job_erases_all)
      :sent_back | :neither => {}
    }
  }

  proof_only(sheet.is_stale(bowings, section) and sheet.status(bowings, section) is not :done)
}
