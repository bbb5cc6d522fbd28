// The queue of pages that helpers can claim. It isn't stored, but is read off the copies each time.
import json { Json }
import time
import server/http { Request, SignedIn }
import server/verbs { Verbs }
import ./booklet { Task }
import ./edition { Page }
import ./score { Section }
import ./state { database, Piece, State, Viewer }

pub fn add_routes(edit router: http.Router<Text>) {
  router.read("GET /orchestras/:orchestra_id/queue", show)
}

type Limit = Int where 1 <= it <= 1_000
data Wanted is http.Query { piece_id: Text?, section: Section?, limit: Limit = 50 }

data Entry is Json {
  task: Task,
  first_rehearsal: time.Date,
  piece_id: Text,
  title: Text,
  section: Section,
  copy_id: Text,
  label: Text,
  page: Page,
}

data Queue is Json { jobs: List<Entry>, has_more: Bool }

fn show(caller: SignedIn<Text>, request: Request, orchestra_id: Str, wanted: Wanted) -> Queue {
  database.read(request, state => head_of_queue(state, state.reader(caller, orchestra_id), wanted))
}

spec fn is_by_rehearsal(jobs: [Entry]) -> Bool {
  every later in 0..jobs.size {
    every i in 0..later { jobs[i].first_rehearsal <= jobs[later].first_rehearsal }
  }
}

fn head_of_queue(state: State, viewer: Viewer, wanted: Wanted) -> Queue {
  claim if succeeds { is_by_rehearsal(result.jobs) }

  var jobs = List<Entry>()
  pieces = state.pieces_by_rehearsal(viewer, only: wanted.piece_id)
  for at, (piece_id, piece) in pieces {
    invariant every job in jobs {
      at > 0 and job.first_rehearsal <= pieces[at - 1].1.first_rehearsal
    }

    jobs.append(entries_for(state, viewer, piece_id, piece, wanted.section))
    if jobs.size > wanted.limit { break }
  }

  has_more = jobs.size > wanted.limit
  jobs.truncate(wanted.limit)
  Queue { jobs, has_more }
}

// One piece's work, a copy at a time, so that a helper can stay with the copy that's on their desk.
fn entries_for(
  state: State,
  viewer: Viewer,
  piece_id: Str,
  piece: Piece,
  section: Section?,
) -> List<Entry> {
  claim if succeeds {
    every entry in result { entry.first_rehearsal == piece.first_rehearsal }
  }

  bowings = state.score(viewer, piece_id)
  var entries = List<Entry>()
  for (id, booklet) in state.booklets_of(viewer, piece_id) {
    if section is not none and section != booklet.section { continue }
    for offer in booklet.offers(bowings) {
      entries.push(Entry {
        task: offer.task,
        first_rehearsal: piece.first_rehearsal,
        piece_id,
        title: piece.title,
        section: booklet.section,
        copy_id: id.copy_id,
        label: booklet.label,
        page: offer.page,
      })
    }
  }

  entries
}
