// The list of what a section's leader has left to settle. Like the queue, it isn't stored.
import json { Json }
import time
import server/http { Request, SignedIn }
import server/verbs { Verbs }
import ./queue { Limit }
import ./score { Pending, Score, Section }
import ./state { database, Piece, State, Viewer }

pub fn add_routes(edit router: http.Router<Text>) {
  router.read("GET /orchestras/:orchestra_id/pending/:section", show)
}

data Wanted is http.Query { piece_id: Text?, limit: Limit = 50 }

// A whole run of new measures, or one changed measure with its marks.
pub data Item is Json {
  piece_id: Text,
  title: Text,
  first_rehearsal: time.Date,
  revision: Int,
  kind: Pending,
  first: Int,
  last: Int,
  was: Text?,
  now: Text?,
  own: Text?,
}

data ItemList is Json { items: List<Item>, has_more: Bool }

fn show(
  caller: SignedIn<Text>,
  request: Request,
  orchestra_id: Str,
  section: Section,
  wanted: Wanted,
) -> ItemList {
  database.read(request, state => {
    head_of_list(state, state.reader(caller, orchestra_id), section, wanted)
  })
}

fn head_of_list(state: State, viewer: Viewer, section: Section, wanted: Wanted) -> ItemList {
  var items = List<Item>()
  for (piece_id, piece) in state.pieces_by_rehearsal(viewer, only: wanted.piece_id) {
    items.append(items_for(piece_id, piece, state.score(viewer, piece_id), section))
    if items.size > wanted.limit { break }
  }

  has_more = items.size > wanted.limit
  items.truncate(wanted.limit)
  ItemList { items, has_more }
}

pub fn items_for(piece_id: Str, piece: Piece, bowings: Score, section: Section) -> List<Item> {
  var items = List<Item>(), next = 1
  while next <= bowings.size() {
    if item_from(next, piece_id, piece, bowings, section) is some(item) {
      next = item.last + 1
      items.push(item)
    } else {
      next += 1
    }
  }

  items
}

// The item that begins at that measure, if it's pending.
fn item_from(first: Int, piece_id: Str, piece: Piece, bowings: Score, section: Section) -> Item? {
  kind = try bowings.pending(section, first)
  var last = first
  while kind is :new and bowings.pending(section, last + 1) == :new { last += 1 }

  // A section has neither followed nor marked a measure that's new to it.
  Item {
    piece_id,
    title: piece.title,
    first_rehearsal: piece.first_rehearsal,
    revision: bowings.revision,
    kind,
    first,
    last,
    was: bowings.followed(section, first),
    now: if kind is :changed { bowings.mark(:violin_1, first) } else { none },
    own: bowings.mark(section, first),
  }
}
