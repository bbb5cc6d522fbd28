// The stored data, and the rules that every change to it has to follow. The tables are private, so
// the routes reach them only through library.stet.
part library, piece_rules, privacy, work_rules

import error
import time
import server/http { SignedIn }
import server/saved_state { Tx }
import server/store
import ./booklet { Booklet, HeldPage }
import ./edition { Edition, Pages }
import ./founding { Invitation }
import ./name { label_key, Name }
import ./score { Measure, Proposal, Revision, Score, Section }
import ./sheet { Gain, Sheet }

pub data Orchestra { name: Name, founder_id: Text }

pub data OrchestraIndexes { founder: store.Index<Text> }

pub OrchestraIndexes is store.Indexes<Text, Orchestra> {
  fn add_keys(edit self, _id: Text, orchestra: Orchestra) { @founder.add(orchestra.founder_id) }
}

// One person's place in an orchestra. Anyone who has one may help with the copying.
pub data Seat { is_librarian: Bool = false, leads: Section? = none }

pub data SeatIndexes {
  person: store.Index<Text>,
  librarians: store.Index<Text>,      // by orchestra
  leader: store.Index<(Text, Text)>,  // by orchestra and section
}

pub SeatIndexes is store.Indexes<(Text, Text), Seat> {
  fn add_keys(edit self, key: (Text, Text), seat: Seat) {
    (orchestra_id, person_id) = key
    @person.add(person_id)
    if seat.is_librarian { @librarians.add(orchestra_id) }
    if seat.leads is some(section) { @leader.add_unique((orchestra_id, section.name)) }
  }
}

pub data Piece { title: Name, first_rehearsal: time.Date, measures: Measure }

// The ids of an orchestra, of one of its pieces, and of something that belongs to that piece.
type InPiece = (Text, Text, Text)

pub data BookletIndexes {
  edition: store.Index<InPiece>,
  helper: store.Index<(Text, Text)>,             // by orchestra and person, with their pages held
  label: store.Index<(Text, Text, Text, Text)>,  // by orchestra, piece, section and label
}

pub BookletIndexes is store.Indexes<InPiece, Booklet> {
  fn add_keys(edit self, key: InPiece, booklet: Booklet) {
    claim every entry: (Text, Text) {
      @helper.has(entry)
        == ((old @helper).has(entry) or (entry.0 == key.0 and booklet.is_held_by(entry.1)))
    }

    claim every entry: InPiece {
      @edition.has(entry) == ((old @edition).has(entry) or entry == edition_key(key, booklet))
    }

    claim every entry: (Text, Text, Text, Text) {
      @label.has(entry) == ((old @label).has(entry) or entry == label_in_section(key, booklet))
    }

    (orchestra_id, piece_id, _) = key
    @edition.add((orchestra_id, piece_id, booklet.edition_id))
    for sheet in booklet.sheets {
      if sheet.hold is some(held) { @helper.add_amount((orchestra_id, held.helper_id), 1) }
    }

    // Older data may have two copies under one key, and wouldn't open if this were unique.
    @label.add(label_in_section(key, booklet))
  }
}

spec fn edition_key(key: InPiece, booklet: Booklet) -> InPiece {
  (key.0, key.1, booklet.edition_id)
}

fn label_in_section(key: InPiece, booklet: Booklet) -> (Text, Text, Text, Text) {
  (key.0, key.1, booklet.section.name, label_key(booklet.label))
}

// Every key begins with an orchestra's id.
pub type State {
  orchestras: store.Table<Text, Orchestra, store.InMemory, OrchestraIndexes> = store.Table(),
  seats: store.Table<(Text, Text), Seat, store.InMemory, SeatIndexes> = store.Table(),
  pieces: store.Table<(Text, Text), Piece> = store.Table(),
  scores: store.Table<(Text, Text), Score> = store.Table(),  // under the same key as the piece
  editions: store.Table<InPiece, Edition> = store.Table(),
  booklets: store.Table<InPiece, Booklet, store.InMemory, BookletIndexes> = store.Table(),
}

pub State is store.Tables

pub const database = saved_state.Database<State>.new()

pub State is saved_state.Stored {
  keeps_members = true

  fn rules(before: State, after: State, edit tx: Tx) {
    // A new table won't compile until it's listed here.
    State { orchestras, seats, pieces, scores, editions, booklets } = after

    // The next rule lets anyone take a seat in an orchestra that has no row, so it rests on this.
    librarians_keep_orchestras = orchestras.all_changes(before.orchestras, (id, was, now) => {
      if was is none { return now?.founder_id == tx.user_id }
      before.is_librarian(tx.user_id, id)
    })

    kept_orchestras =
      tx.keeps_rule("only a librarian changes an orchestra", librarians_keep_orchestras)
    proved require kept_orchestras

    librarians_seat_people = seats.all_changes(
      before.seats,
      ((orchestra_id, person_id), _, now) => {
        is_leaving = person_id == tx.user_id and now is none
        is_leaving
          or before.is_librarian(tx.user_id, orchestra_id)
          or not before.orchestras.has(orchestra_id)
      },
    )

    kept_seats = tx.keeps_rule("only a librarian seats people", librarians_seat_people)
    proved require kept_seats

    librarians_keep_catalog = pieces.all_changes(
      before.pieces,
      (key, _, _) => before.is_librarian(tx.user_id, key.0),
    )
      and editions.all_changes(
        before.editions,
        (key, _, _) => before.is_librarian(tx.user_id, key.0),
      )
      and booklets.all_changes(before.booklets, (key, old_copy, new_copy) => {
        (old_copy is not none and new_copy is not none) or before.is_librarian(tx.user_id, key.0)
      })

    kept_catalog = tx.keeps_rule("only a librarian changes the catalog", librarians_keep_catalog)
    proved require kept_catalog

    leaders_decide = scores.all_changes(before.scores, (key, old_score, new_score) => {
      match (old_score, new_score) {
        (some(earlier), some(later)) => before.seats.get((key.0, tx.user_id))?.leads
            is some(section)
          and later.differs_only_in(section, earlier)
        // It comes and goes with its piece, and starts with nothing decided.
        else => before.is_librarian(tx.user_id, key.0) and (new_score?.revision else 0) == 0
      }
    })

    kept_bowings = tx.keeps_rule("only a section's leader decides its bowings", leaders_decide)
    proved require kept_bowings

    members_work =
      booklets.all_changes(before.booklets, (key, _, _) => before.seats.has((key.0, tx.user_id)))
    kept_copies = tx.keeps_rule("only an orchestra's people work on its copies", members_work)
    proved require kept_copies

    // A helper finds a copy on the shelf by its label, so two alike would get each other's jobs.
    labels_differ = booklets.all_changes(before.booklets, (key, old_copy, new_copy) => {
      booklet = new_copy else return true
      old_copy?.label == booklet.label or after.copies_labeled_like(key, booklet) == 1
    })

    kept_labels = tx.keeps_rule("a copy is given a label of its own", labels_differ)
    proved require kept_labels

    keep_work_rules(before, after, edit tx)
    keep_piece_rules(before, after, edit tx)
    guard_limits(before, after, edit tx)
  }
}

// A request may break these, and then gets 409 with the message.
fn guard_limits(before: State, after: State, edit tx: Tx) {
  has_librarian = after.seats.all_changes(before.seats, ((orchestra_id, _), _, _) => {
    after.seats.count_by(it => it.librarians, orchestra_id) > 0
  })

  tx.guard_rule("a librarian stays", has_librarian, message: "An orchestra needs a librarian.")

  few_orchestras = after.orchestras.all_new_values(
    before.orchestras,
    orchestra => orchestra.founder_id,
    id => after.orchestras.count_by(it => it.founder, id) <= 10,
  )
  tx.guard_rule("orchestra quota", few_orchestras, message: "You can found up to 10 orchestras.")

  few_seats = after.seats.all_changes(before.seats, ((orchestra_id, _), _, _) => {
    after.seats.count_under(orchestra_id) <= 500
  })

  tx.guard_rule("seat quota", few_seats, message: "An orchestra can have up to 500 people.")

  few_pieces = after.pieces.all_changes(before.pieces, ((orchestra_id, _), _, _) => {
    pieces = after.pieces.all().under(orchestra_id).values()
    pieces.size <= 500 and pieces.sum(piece => Int(piece.measures)) <= 200_000
  })

  tx.guard_rule(
    "piece quota",
    few_pieces,
    message: "An orchestra can have up to 500 pieces, with 200,000 measures in all.",
  )

  few_editions = after.editions.all_changes(
    before.editions,
    ((orchestra_id, piece_id, _), _, _) => {
      after.editions.count_under((orchestra_id, piece_id)) <= 25
    },
  )
  tx.guard_rule("edition quota", few_editions, message: "A piece can have up to 25 editions.")

  few_booklets = after.booklets.all_changes(
    before.booklets,
    ((orchestra_id, piece_id, _), _, _) => {
      after.booklets.count_under((orchestra_id, piece_id)) <= 100
        and after.booklets.count_under(orchestra_id) <= 5_000
    },
  )
  tx.guard_rule(
    "copy quota",
    few_booklets,
    message: "A piece can have up to 100 copies, and an orchestra up to 5,000.",
  )

  // Removing a helper rewrites every copy in which they hold a page, and has to fit in one change.
  // Older data may have a helper who is over the limit, and they can still finish what they hold.
  few_claims = after.booklets.all_changes(before.booklets, ((orchestra_id, _, _), _, _) => {
    after.pages_held_by(tx.user_id, orchestra_id)
      <= max(before.pages_held_by(tx.user_id, orchestra_id), 1_000)
  })

  tx.guard_rule("claim quota", few_claims, message: "You can hold up to 1,000 pages at once.")
}

fn State.pages_held_by(self, person_id: Str, orchestra_id: Str) -> Size {
  @booklets.sum_by(it => it.helper, (orchestra_id, person_id))
}

fn State.copies_labeled_like(self, key: InPiece, booklet: Booklet) -> Int {
  @booklets.count_by(it => it.label, label_in_section(key, booklet))
}

fn State.is_librarian(self, person_id: Str, orchestra_id: Str) -> Bool {
  @seats.get((orchestra_id, person_id)) is some(seat) and seat.is_librarian
}
