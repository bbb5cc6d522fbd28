// The queue of pages that helpers can claim. It isn't stored, but is read off the copies each time.
import json { Json }
import time
import server/http { Request, SignedIn }
import server/verbs { Verbs }
import ./booklet { Booklet, Task }
import ./edition { Page }
import ./score { Score, Section }
import ./state { CopyId, database, Piece, State, Viewer }

pub fn add_routes(edit router: http.Router<Text>) {
  router.read("GET /orchestras/:orchestra_id/queue", show)
}

pub type Limit = Int where 1 <= it <= 1_000
data Wanted is http.Query { piece_id: Text?, section: Section?, limit: Limit = 50 }

data Entry is Json {
  task: Task,
  first_rehearsal: time.Date,
  piece_id: Text,
  title: Text,
  section: Section,
  copy_id: Text,
  label: Text,
  page: Page,
}

data Queue is Json { jobs: List<Entry>, has_more: Bool }

fn show(caller: SignedIn<Text>, request: Request, orchestra_id: Str, wanted: Wanted) -> Queue {
  database.read(request, state => head_of_queue(state, state.reader(caller, orchestra_id), wanted))
}

// ## What belongs in the queue, and where

// Whether the job is for a page of a saved copy that's in the library, is what that page needs, and
// describes it truly.
spec fn is_work(job: Entry, state: State, viewer: Viewer, section: Section?) -> Bool {
  piece = state.saved_piece(viewer, job.piece_id) else return false
  bowings = state.saved_score(viewer, job.piece_id) else return false
  booklet = state.saved_copy(viewer, job.piece_id, job.copy_id) else return false
  job.first_rehearsal == piece.first_rehearsal
    and job.title == piece.title
    and is_work_on(job, booklet, bowings, section)
}

spec fn is_work_on(job: Entry, booklet: Booklet, bowings: Score, section: Section?) -> Bool {
  (section else job.section) == job.section
    and job.section == booklet.section
    and job.label == booklet.label
    and booklet.borrower is none
    and any sheet in booklet.sheets {
      sheet.page == job.page
        and sheet.status(bowings, booklet.section)
          == if job.task is :erasing { :to_erase } else { :to_copy }
    }
}

spec fn is_wanted(job: Entry, state: State, viewer: Viewer, wanted: Wanted) -> Bool {
  is_work(job, state, viewer, wanted.section)
    and (wanted.piece_id else job.piece_id) == job.piece_id
}

// The store's ids sort in the order that they were made.
spec fn comes_before(one: Entry, other: Entry) -> Bool {
  if one.first_rehearsal != other.first_rehearsal {
    return one.first_rehearsal < other.first_rehearsal
  }

  if one.piece_id != other.piece_id { return one.piece_id < other.piece_id }
  if one.copy_id != other.copy_id { return one.copy_id < other.copy_id }
  one.page.number < other.page.number
}

spec fn is_in_order(jobs: [Entry]) -> Bool {
  every later in 0..jobs.size {
    every i in 0..later { comes_before(jobs[i], jobs[later]) }
  }
}

// ## Reading it off the copies

fn head_of_queue(state: State, viewer: Viewer, wanted: Wanted) -> Queue {
  claim if state.is_valid() {
    fails == (wanted.piece_id is some(id) and state.saved_piece(viewer, id) is none)
  }

  claim if succeeds { is_in_order(result.jobs) }
  claim if succeeds {
    every job in result.jobs { is_wanted(job, state, viewer, wanted) }
  }

  // Work is left out only if it comes after all that's listed, and `has_more` says whether any is.
  claim if succeeds {
    every job: Entry {
      if is_wanted(job, state, viewer, wanted) and not result.jobs.has(job) {
        result.has_more and every listed in result.jobs { comes_before(listed, job) }
      }
    }
  }

  claim if succeeds {
    result.jobs.size <= wanted.limit
      and if result.has_more {
        result.jobs.size == wanted.limit and any job: Entry {
          is_wanted(job, state, viewer, wanted) and not result.jobs.has(job)
        }
      }
  }

  var jobs = List<Entry>()
  pieces = state.pieces_by_rehearsal(viewer, only: wanted.piece_id)
  for at, (piece_id, piece) in pieces {
    invariant is_in_order(jobs)
    invariant every job in jobs {
      is_wanted(job, state, viewer, wanted) and any i in 0..at { pieces[i].0 == job.piece_id }
    }

    invariant every i in 0..at {
      every job: Entry {
        if is_wanted(job, state, viewer, wanted) and job.piece_id == pieces[i].0 { jobs.has(job) }
      }
    }

    jobs.append(entries_for(state, viewer, piece_id, piece, wanted.section))
    if jobs.size > wanted.limit { break }
  }

  has_more = jobs.size > wanted.limit
  prove if has_more {
    is_wanted(jobs[wanted.limit], state, viewer, wanted)
      and not jobs[..wanted.limit].has(jobs[wanted.limit])
  }

  jobs.truncate(wanted.limit)
  Queue { jobs, has_more }
}

// One piece's work, a copy at a time, so that a helper can stay with the copy that's on their desk.
fn entries_for(
  state: State,
  viewer: Viewer,
  piece_id: Str,
  piece: Piece,
  section: Section?,
) -> List<Entry> {
  proved require state.saved_piece(viewer, piece_id) == piece
  claim fails == (state.saved_score(viewer, piece_id) is none)
  claim if succeeds { is_in_order(result) }
  claim if succeeds {
    every job in result {
      job.piece_id == piece_id and is_work(job, state, viewer, section)
    }
  }

  claim if succeeds {
    every job: Entry {
      if job.piece_id == piece_id and is_work(job, state, viewer, section) { result.has(job) }
    }
  }

  bowings = state.score(viewer, piece_id)
  var entries = List<Entry>()
  booklets = state.booklets_of(viewer, piece_id)
  for at, (id, booklet) in booklets {
    invariant every job in entries {
      job.piece_id == piece_id
        and is_work(job, state, viewer, section)
        and at > 0
        and job.copy_id <= booklets[at - 1].0.copy_id
    }

    invariant every i in 0..at {
      every job: Entry {
        if job.piece_id == piece_id
            and job.copy_id == booklets[i].0.copy_id
            and is_work(job, state, viewer, section) {
          entries.has(job)
        }
      }
    }

    entries.append(entries_for_copy(piece, id, booklet, bowings, section))
  }

  entries
}

fn entries_for_copy(
  piece: Piece,
  id: CopyId,
  booklet: Booklet,
  bowings: Score,
  section: Section?,
) -> List<Entry> {
  claim is_in_order(result)
  claim every job: Entry {
    result.has(job)
      == (job.piece_id == id.piece_id
        and job.copy_id == id.copy_id
        and job.first_rehearsal == piece.first_rehearsal
        and job.title == piece.title
        and is_work_on(job, booklet, bowings, section))
  }

  if section is not none and section != booklet.section { return [] }
  booklet.offers(bowings).map(offer => Entry {
    task: offer.task,
    first_rehearsal: piece.first_rehearsal,
    piece_id: id.piece_id,
    title: piece.title,
    section: booklet.section,
    copy_id: id.copy_id,
    label: booklet.label,
    page: offer.page,
  })
}
