// The list of what a section's leader has left to settle. Like the queue, it isn't stored.
import json { Json }
import time
import server/http { Request, SignedIn }
import server/verbs { Verbs }
import ./queue { Limit }
import ./score { Pending, Score, Section }
import ./state { database, Piece, State, Viewer }

pub fn add_routes(edit router: http.Router<Text>) {
  router.read("GET /orchestras/:orchestra_id/pending/:section", show)
}

data Wanted is http.Query { piece_id: Text?, limit: Limit = 50 }

// A whole run of new measures, or one changed measure with its marks.
pub data Item is Json {
  piece_id: Text,
  title: Text,
  first_rehearsal: time.Date,
  revision: Int,
  kind: Pending,
  first: Int,
  last: Int,
  was: Text?,
  now: Text?,
  own: Text?,
}

data ItemList is Json { items: List<Item>, has_more: Bool }

fn show(
  caller: SignedIn<Text>,
  request: Request,
  orchestra_id: Str,
  section: Section,
  wanted: Wanted,
) -> ItemList {
  database.read(request, state => {
    head_of_list(state, state.reader(caller, orchestra_id), section, wanted)
  })
}

// ## What belongs in the list, and where

// Whether the item is a whole run of new measures or one changed measure, and describes it truly.
spec fn is_true_of(item: Item, piece: Piece, bowings: Score, section: Section) -> Bool {
  item.title == piece.title
    and item.first_rehearsal == piece.first_rehearsal
    and item.revision == bowings.revision
    and 1 <= item.first <= item.last <= bowings.size()
    and (every measure in item.first..=item.last { bowings.pending(section, measure) == item.kind })
    and match item.kind {
      :new => bowings.pending(section, item.first - 1) != :new
        and bowings.pending(section, item.last + 1) != :new
        and item.was is none
        and item.now is none
        and item.own is none
      :changed => item.first == item.last
        and item.was == bowings.followed(section, item.first)
        and item.now == bowings.mark(:violin_1, item.first)
        and item.own == bowings.mark(section, item.first)
    }
}

spec fn is_wanted(
  item: Item,
  state: State,
  viewer: Viewer,
  section: Section,
  wanted: Wanted,
) -> Bool {
  piece = state.saved_piece(viewer, item.piece_id) else return false
  bowings = state.saved_score(viewer, item.piece_id) else return false
  (wanted.piece_id else item.piece_id) == item.piece_id
    and is_true_of(item, piece, bowings, section)
}

// A measure of a piece.
data Place { first_rehearsal: time.Date, piece_id: Text, measure: Int }

spec fn is_due(
  place: Place,
  state: State,
  viewer: Viewer,
  section: Section,
  wanted: Wanted,
) -> Bool {
  piece = state.saved_piece(viewer, place.piece_id) else return false
  bowings = state.saved_score(viewer, place.piece_id) else return false
  (wanted.piece_id else place.piece_id) == place.piece_id
    and place.first_rehearsal == piece.first_rehearsal
    and bowings.pending(section, place.measure) is not none
}

spec fn lists(items: [Item], piece_id: Str, measure: Int) -> Bool {
  any item in items {
    item.piece_id == piece_id and item.first <= measure <= item.last
  }
}

spec fn Item.start(self) -> Place {
  Place { first_rehearsal: @first_rehearsal, piece_id: @piece_id, measure: @first }
}

spec fn Item.ends_before(self, place: Place) -> Bool {
  if @first_rehearsal != place.first_rehearsal { return @first_rehearsal < place.first_rehearsal }
  if @piece_id != place.piece_id { return @piece_id < place.piece_id }
  @last < place.measure
}

spec fn is_in_order(items: [Item]) -> Bool {
  every later in 0..items.size {
    every i in 0..later { items[i].ends_before(items[later].start()) }
  }
}

// ## Reading it off the scores

fn head_of_list(state: State, viewer: Viewer, section: Section, wanted: Wanted) -> ItemList {
  claim if state.is_valid() {
    fails == (wanted.piece_id is some(id) and state.saved_piece(viewer, id) is none)
  }

  claim if succeeds { is_in_order(result.items) }
  claim if succeeds {
    every item in result.items { is_wanted(item, state, viewer, section, wanted) }
  }

  // A pending measure is left out only if it comes after all that's listed, and `has_more` says
  // whether any is.
  claim if succeeds {
    every place: Place {
      if is_due(place, state, viewer, section, wanted)
          and not lists(result.items, place.piece_id, place.measure) {
        result.has_more and every listed in result.items { listed.ends_before(place) }
      }
    }
  }

  claim if succeeds {
    result.items.size <= wanted.limit
      and if result.has_more {
        result.items.size == wanted.limit and any place: Place {
          is_due(place, state, viewer, section, wanted)
            and not lists(result.items, place.piece_id, place.measure)
        }
      }
  }

  var items = List<Item>()
  pieces = state.pieces_by_rehearsal(viewer, only: wanted.piece_id)
  for at, (piece_id, piece) in pieces {
    invariant is_in_order(items)
    invariant every item in items {
      is_wanted(item, state, viewer, section, wanted)
        and any i in 0..at { pieces[i].0 == item.piece_id }
    }

    invariant every i in 0..at {
      every place: Place {
        if is_due(place, state, viewer, section, wanted) and place.piece_id == pieces[i].0 {
          lists(items, place.piece_id, place.measure)
        }
      }
    }

    items.append(items_for(piece_id, piece, state.score(viewer, piece_id), section))
    if items.size > wanted.limit { break }
  }

  has_more = items.size > wanted.limit
  prove every place: Place {
    if is_due(place, state, viewer, section, wanted)
        and not lists(items, place.piece_id, place.measure) {
      has_more and every listed in items { listed.ends_before(place) }
    }
  }

  prove every place: Place {
    if is_due(place, state, viewer, section, wanted) {
      every later in 0..items.size {
        if items[later].piece_id == place.piece_id and items[later].first <= place.measure {
          every i in 0..later { items[i].ends_before(place) }
        }
      }
    }
  }

  prove if has_more {
    is_due(items[wanted.limit].start(), state, viewer, section, wanted)
      and not lists(items[..wanted.limit], items[wanted.limit].piece_id, items[wanted.limit].first)
  }

  items.truncate(wanted.limit)
  ItemList { items, has_more }
}

pub fn items_for(piece_id: Str, piece: Piece, bowings: Score, section: Section) -> List<Item> {
  claim is_in_order(result)
  claim every item in result {
    item.piece_id == piece_id and is_true_of(item, piece, bowings, section)
  }

  claim every measure: Int {
    bowings.pending(section, measure) is none or lists(result, piece_id, measure)
  }

  var items = List<Item>(), next = 1
  while next <= bowings.size() {
    // It never stops inside a run, which is why each item is a whole one.
    invariant bowings.pending(section, next - 1) != :new or bowings.pending(section, next) != :new
    invariant every item in items {
      item.piece_id == piece_id and item.last < next and is_true_of(item, piece, bowings, section)
    }

    invariant every measure in 1..next {
      bowings.pending(section, measure) is none or lists(items, piece_id, measure)
    }

    if item_from(next, piece_id, piece, bowings, section) is some(item) {
      next = item.last + 1
      items.push(item)
    } else {
      next += 1
    }
  }

  items
}

// The item that begins at that measure, if it's pending.
fn item_from(first: Int, piece_id: Str, piece: Piece, bowings: Score, section: Section) -> Item? {
  kind = try bowings.pending(section, first)
  var last = first
  while kind is :new and bowings.pending(section, last + 1) == :new {
    invariant last >= first and (kind is :new or last == first)
    invariant every measure in first..=last { bowings.pending(section, measure) == kind }

    last += 1
  }

  // A section has neither followed nor marked a measure that's new to it.
  Item {
    piece_id,
    title: piece.title,
    first_rehearsal: piece.first_rehearsal,
    revision: bowings.revision,
    kind,
    first,
    last,
    was: bowings.followed(section, first),
    now: if kind is :changed { bowings.mark(:violin_1, first) } else { none },
    own: bowings.mark(section, first),
  }
}
