// What the routes may read and change. Each function takes a Viewer, and reaches only the rows of
// that viewer's orchestra.
part of state

// Someone who has a seat in an orchestra. Only this module can make one, and it can't be saved, so
// each request looks the seat up again.
pub check Viewer { orchestra_id: Text, pub readonly person_id: Text, seat: Seat }

pub fn State.reader(self, caller: SignedIn<Text>, orchestra_id: Str) -> Viewer {
  @viewer(caller.id, orchestra_id)
}

pub fn State.writer(self, tx: Tx, orchestra_id: Str) -> Viewer {
  claim succeeds == (@seats.row((orchestra_id, tx.user_id)) is not none)
  claim if succeeds {
    result.orchestra_id == orchestra_id and result.person_id == tx.user_id
  }

  @viewer(tx.user_id, orchestra_id)
}

// An outsider gets 404, as if the orchestra didn't exist.
fn State.viewer(self, person_id: Str, orchestra_id: Str) -> Viewer {
  Viewer { orchestra_id, person_id, seat: error.found(@seats.get((orchestra_id, person_id))) }
}

fn Viewer.key(self, id: Str) -> (Text, Text) { (@orchestra_id, id) }

fn Viewer.key_in(self, piece_id: Str, id: Str) -> InPiece { (@orchestra_id, piece_id, id) }

pub fn Viewer.must_be_librarian(self) {
  if not @seat.is_librarian {
    fail error.forbidden("Only a librarian can do that.", code: "not_librarian")
  }
}

// ## The rows of a viewer's orchestra, for claims

pub spec fn State.saved_piece(self, viewer: Viewer, piece_id: Str) -> Piece? {
  @pieces.row((viewer.orchestra_id, piece_id))
}

pub spec fn State.saved_score(self, viewer: Viewer, piece_id: Str) -> Score? {
  @scores.row((viewer.orchestra_id, piece_id))
}

pub spec fn State.saved_copy(self, viewer: Viewer, piece_id: Str, copy_id: Str) -> Booklet? {
  @booklets.row((viewer.orchestra_id, piece_id, copy_id))
}

// ## Orchestras and their people

// The founder becomes the first librarian. Returns the new orchestra's id.
pub fn State.found_orchestra(edit self, edit tx: Tx, _: Invitation, name: Name) -> Text {
  id = tx.new_id()
  @orchestras.insert(id, Orchestra { name, founder_id: tx.user_id })
  @seats.insert((id, tx.user_id), Seat { is_librarian: true })
  id
}

// A page of the caller's own orchestras, with their ids.
pub fn State.orchestras_of(self, caller: SignedIn<Text>, cursor: Str) -> store.Page<(Text, Name)> {
  claim every (id, name) in result.items {
    @seats.row((id, caller.id)) is not none and @orchestras.row(id)?.name == name
  }

  keys = @seats.all_with_key(it => it.person, caller.id).page(cursor, 100, (key, _) => copy key)
  items = keys.items.map(((id, _)) => {
    orchestra = @orchestras.get(id) else panic("a seat is in an orchestra")
    (copy id, orchestra.name)
  })

  store.Page { items, next: keys.next }
}

// Each person's id and seat.
pub fn State.people(self, viewer: Viewer) -> List<(Text, Seat)> {
  claim every (id, seat) in result { @seats.row((viewer.orchestra_id, id)) == seat }
  claim every id: Text {
    @seats.row((viewer.orchestra_id, id)) is none or any listed in result { listed.0 == id }
  }

  claim every later in 0..result.size {
    every i in 0..later { result[i].0 < result[later].0 }
  }

  @seats.all().under(viewer.orchestra_id).to_list().map((((_, id), seat)) => (copy id, seat))
}

pub fn State.seat(edit self, viewer: Viewer, person_id: Str, seat: Seat) {
  viewer.must_be_librarian()
  if @seats.has_conflict(viewer.key(person_id), seat) {
    fail error.conflict("That section already has a leader.", code: "has_leader")
  }

  @seats.put(viewer.key(person_id), seat)
}

// Whatever pages they held go back in the queue.
pub fn State.unseat(edit self, viewer: Viewer, person_id: Str) {
  // Anyone may leave, and only a librarian removes anyone else.
  claim if succeeds { person_id == viewer.person_id or viewer.seat.is_librarian }
  claim if succeeds { @seats.row((viewer.orchestra_id, person_id)) is none }

  // Their claims end, and nobody else's do.
  claim if succeeds {
    every id: CopyId {
      if (old self).saved_copy(viewer, id.piece_id, id.copy_id) is some(was) {
        @saved_copy(viewer, id.piece_id, id.copy_id) is some(now)
          and not now.is_held_by(person_id)
          and now.keeps_claims_of_others(was, person_id)
      }
    }
  }

  if person_id != viewer.person_id { viewer.must_be_librarian() }
  if not @seats.has(viewer.key(person_id)) { fail error.not_found() }
  @seats.remove(viewer.key(person_id))
  held = @copies_held_by(viewer, person_id)
  for at, id in held {
    invariant every i in 0..at {
      @saved_copy(viewer, held[i].piece_id, held[i].copy_id) is some(now)
        and not now.is_held_by(person_id)
    }

    invariant every key: InPiece {
      match ((old self).booklets.row(key), @booklets.row(key)) {
        (some(was), some(now)) => now == was
          or (key.0 == viewer.orchestra_id
            and now.has_only_lost_claims(was)
            and now.keeps_claims_of_others(was, person_id))
        (was, now) => was is none and now is none
      }
    }

    @change_booklet(
      viewer,
      id,
      booklet => booklet.release(sheet => sheet.hold?.helper_id == person_id),
    )
  }
}

// ## Pieces

// The pieces with their ids, earliest rehearsal first. Ties stay in the order they were added.
pub fn State.pieces_by_rehearsal(self, viewer: Viewer, only: Str? = none) -> List<(Text, Piece)> {
  claim if succeeds {
    every later in 0..result.size {
      every i in 0..later {
        result[i].1.first_rehearsal < result[later].1.first_rehearsal
          or (result[i].1.first_rehearsal == result[later].1.first_rehearsal
            and result[i].0 < result[later].0)
      }
    }
  }

  // They're the orchestra's pieces, and none is left out.
  claim fails == (only is some(id) and @saved_piece(viewer, id) is none)
  claim if fails error.Error(refusal) { identical(refusal, error.not_found()) }
  claim if succeeds {
    every (id, piece) in result { @saved_piece(viewer, id) == piece and (only else id) == id }
  }

  claim if succeeds {
    every id: Text {
      if @saved_piece(viewer, id) is not none and (only else id) == id {
        any listed in result { listed.0 == id }
      }
    }
  }

  if only is some(piece_id) { return [(copy piece_id, @piece(viewer, piece_id))] }
  rows = @pieces.all().under(viewer.orchestra_id).to_list()
  pieces = rows.map(((key, piece)) => (copy key.1, copy piece))
  pieces.sorted_by(((_, piece)) => piece.first_rehearsal)
}

pub fn State.piece(self, viewer: Viewer, piece_id: Str) -> Piece {
  error.found(@pieces.get(viewer.key(piece_id)))
}

pub fn State.add_piece(edit self, viewer: Viewer, piece_id: Str, take piece: Piece) {
  viewer.must_be_librarian()
  @scores.insert(viewer.key(piece_id), Score(piece.measures))
  @pieces.insert(viewer.key(piece_id), piece)
}

// The number of measures can't change, since the bowings and the pages depend on it.
pub fn State.amend_piece(
  edit self,
  viewer: Viewer,
  piece_id: Str,
  title: Name?,
  first_rehearsal: time.Date?,
) -> Piece {
  viewer.must_be_librarian()
  var piece = @piece(viewer, piece_id)
  if title is some(new_title) { piece.title = new_title }
  if first_rehearsal is some(date) { piece.first_rehearsal = date }
  @pieces.put(viewer.key(piece_id), piece)
  piece
}

pub fn State.remove_piece(edit self, viewer: Viewer, piece_id: Str) {
  viewer.must_be_librarian()
  _ = @piece(viewer, piece_id)
  @pieces.remove(viewer.key(piece_id))
  @scores.remove(viewer.key(piece_id))
  _ = @editions.remove_range(:under(viewer.key(piece_id)))
  _ = @booklets.remove_range(:under(viewer.key(piece_id)))
}

// ## Bowings

pub fn State.score(self, viewer: Viewer, piece_id: Str) -> Score {
  error.found(@scores.get(viewer.key(piece_id)))
}

// The revision that a decision began from, and how many measures it settled.
pub data Applied { since: Revision, settled: Size }

pub fn State.decide(edit self, viewer: Viewer, piece_id: Str, proposal: Proposal) -> Applied {
  // What's news since the revision before is just the marks that this decision changed.
  claim if succeeds {
    (old self).saved_score(viewer, piece_id) is some(before)
      and @saved_score(viewer, piece_id) is some(after)
      and result.since == before.revision
      and after.revision
        == before.revision + if proposal.choice is :typed(..) or result.settled > 0 { 1 } else { 0 }
      and every other: Section, measure: Int {
        after.has_changed(other, measure, before.revision)
          == (after.mark(other, measure) != before.mark(other, measure))
      }
  }

  if viewer.seat.leads != proposal.section {
    fail error.forbidden("Only that section's leader can decide its bowings.", code: "not_leader")
  }

  var bowings = @score(viewer, piece_id)
  since = bowings.revision
  settled = bowings.apply(proposal)
  if bowings.revision > since { @scores.put(viewer.key(piece_id), bowings) }
  Applied { since, settled }
}

// ## Editions

pub fn State.editions_of(self, viewer: Viewer, piece_id: Str) -> List<(Text, Edition)> {
  claim fails == (@saved_piece(viewer, piece_id) is none)
  claim if fails error.Error(refusal) { identical(refusal, error.not_found()) }
  claim if succeeds {
    (every (id, printed) in result {
      @editions.row((viewer.orchestra_id, piece_id, id)) == printed
    })
      and (every id: Text {
        @editions.row((viewer.orchestra_id, piece_id, id)) is none
          or any listed in result { listed.0 == id }
      })
      and every later in 0..result.size {
        every i in 0..later { result[i].0 < result[later].0 }
      }
  }

  _ = @piece(viewer, piece_id)
  rows = @editions.all().under(viewer.key(piece_id)).to_list()
  rows.map(((key, printed)) => (copy key.2, copy printed))
}

pub fn State.edition(self, viewer: Viewer, piece_id: Str, edition_id: Str) -> Edition {
  error.found(@editions.get(viewer.key_in(piece_id, edition_id)))
}

pub fn State.add_edition(
  edit self,
  viewer: Viewer,
  piece_id: Str,
  edition_id: Str,
  take printed: Edition,
) {
  viewer.must_be_librarian()
  @editions.insert(viewer.key_in(piece_id, edition_id), printed)
}

// Gives the edition and each of its copies these pages, and returns the edition.
pub fn State.correct_edition(
  edit self,
  viewer: Viewer,
  piece_id: Str,
  edition_id: Str,
  pages: Pages,
) -> Edition {
  spec target = viewer.key_in(piece_id, edition_id)
  claim if succeeds {
    (old @editions).row(target) is some(before)
      and result.name == before.name
      and result.section == before.section
      and result.pages == pages
      and @editions.row(target) == result
  }

  claim @editions.differs_only_at(old @editions, target)
  claim identical(self, State { ..old self, editions: @editions, booklets: @booklets })

  // It reaches all of that edition's copies and no others, or else it changes nothing.
  spec is_change = succeeds and (old @editions).row(target)?.pages != pages
  claim is_change or identical(self, old self)
  claim if succeeds {
    every key: InPiece {
      match ((old @booklets).row(key), @booklets.row(key)) {
        (some(was), some(now)) => if is_change and edition_key(key, was) == target {
          now.is_correction_of(was, result) and now.keeps_held_pages_of(was)
        } else {
          now == was
        }
        (was, now) => was is none and now is none
      }
    }
  }

  // It's held up only by a page that it would drop or change, in one of those copies.
  claim if fails HeldPage(held) {
    any key: InPiece {
      @booklets.row(key) is some(booklet)
        and edition_key(key, booklet) == target
        and booklet.would_disturb(held, pages)
    }
  }

  viewer.must_be_librarian()
  listed = @edition(viewer, piece_id, edition_id)
  if pages == listed.pages { return listed }

  printed = Edition(listed.name, listed.section, pages, @piece(viewer, piece_id).measures)
  keys = @booklets.all_with_key(it => it.edition, viewer.key_in(piece_id, edition_id)).keys()
  for at, key in keys {
    invariant every i in 0..at {
      @booklets.row(keys[i]) is some(it) and it.allows_correction_to(pages)
    }

    _ = @booklets.read(key, booklet => booklet.check_correction(pages))
  }

  @editions.put(viewer.key_in(piece_id, edition_id), printed)
  for at, key in keys {
    invariant every other: InPiece {
      match ((old @booklets).row(other), @booklets.row(other)) {
        (some(was), some(now)) => if any i in 0..at { keys[i] == other } {
          now.is_correction_of(was, printed) and now.keeps_held_pages_of(was)
        } else {
          now == was
        }
        (was, now) => was is none and now is none
      }
    }

    _ = @booklets.update(key, booklet => booklet.correct(printed))
  }

  printed
}

pub fn State.remove_edition(edit self, viewer: Viewer, piece_id: Str, edition_id: Str) {
  viewer.must_be_librarian()
  _ = @edition(viewer, piece_id, edition_id)
  if @booklets.count_by(it => it.edition, viewer.key_in(piece_id, edition_id)) > 0 {
    fail error.conflict("Remove that edition's copies first.", code: "has_copies")
  }

  @editions.remove(viewer.key_in(piece_id, edition_id))
}

// ## Copies

// Names a copy within an orchestra.
pub data CopyId { piece_id: Text, copy_id: Text }

fn Viewer.key_of(self, id: CopyId) -> InPiece { @key_in(id.piece_id, id.copy_id) }

// A piece's copies, in the order they were added.
pub fn State.booklets_of(self, viewer: Viewer, piece_id: Str) -> List<(CopyId, Booklet)> {
  claim every (id, booklet) in result {
    id.piece_id == piece_id and @saved_copy(viewer, piece_id, id.copy_id) == booklet
  }

  claim every copy_id: Text {
    @saved_copy(viewer, piece_id, copy_id) is none
      or any listed in result { listed.0.copy_id == copy_id }
  }

  claim every later in 0..result.size {
    every i in 0..later { result[i].0.copy_id < result[later].0.copy_id }
  }

  rows = @booklets.all().under(viewer.key(piece_id)).to_list()
  rows.map(((key, booklet)) => (CopyId { piece_id, copy_id: key.2 }, copy booklet))
}

pub fn State.booklet(self, viewer: Viewer, id: CopyId) -> Booklet {
  error.found(@booklets.get(viewer.key_of(id)))
}

// The copies in which this person holds a page.
pub fn State.copies_held_by(self, viewer: Viewer, person_id: Str) -> List<CopyId> {
  claim every id: CopyId {
    result.has(id)
      == (@saved_copy(viewer, id.piece_id, id.copy_id) is some(booklet)
        and booklet.is_held_by(person_id))
  }

  claim every later in 0..result.size {
    every i in 0..later {
      (result[i].piece_id, result[i].copy_id) < (result[later].piece_id, result[later].copy_id)
    }
  }

  keys = @booklets.all_with_key(it => it.helper, viewer.key(person_id)).keys()
  keys.map(((_, piece_id, copy_id)) => CopyId { piece_id, copy_id })
}

pub fn State.change_booklet<R: Owned>(
  edit self,
  viewer: Viewer,
  id: CopyId,
  change: fn(edit Booklet) -> R fails error.Error,
) -> R {
  var booklet = @booklet(viewer, id)
  answer = change(edit booklet)
  @booklets.put(viewer.key_of(id), booklet)
  answer
}

pub fn State.add_booklet(edit self, viewer: Viewer, id: CopyId, take booklet: Booklet) {
  viewer.must_be_librarian()
  if @copies_labeled_like(viewer.key_of(id), booklet) > 0 {
    fail error.conflict("That section already has a copy with that label.", code: "label_taken")
  }

  @booklets.insert(viewer.key_of(id), booklet)
}

pub fn State.remove_booklet(edit self, viewer: Viewer, id: CopyId) {
  viewer.must_be_librarian()
  _ = @booklet(viewer, id)
  @booklets.remove(viewer.key_of(id))
}
