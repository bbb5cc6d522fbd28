// These tests break each rule in `State.rules` on purpose. The routes never do, so nothing else
// would notice if a rule were weakened.
import ./edition { Page }

fn piece_of(measures: Measure) -> Piece {
  Piece { title: "Suite", first_rehearsal: time.date(Moment.epoch()), measures }
}

fn one_page_edition() -> Edition {
  Edition("Urtext", :violin_1, [Page { number: 1, first: 1, last: 2 }], 2)
}

fn booklet_called(label: Name) -> Booklet {
  Booklet(label, "e", one_page_edition(), has_old_marks: false)
}

// An orchestra "o", with a librarian, a leader of the violas and a helper. The concertmaster
// has settled its piece "p", which has a copy "c".
fn sample_state() -> State {
  var state = State {}
  state.orchestras.insert("o", Orchestra { name: "Sinfonia", founder_id: "librarian" })
  state.seats.insert(("o", "librarian"), Seat { is_librarian: true })
  state.seats.insert(("o", "violist"), Seat { leads: :viola })
  state.seats.insert(("o", "helper"), Seat {})

  var bowings = Score(2)
  bowings.decide(:violin_1, 1, ["down", "up"], seen: 0)
  state.pieces.insert(("o", "p"), piece_of(2))
  state.scores.insert(("o", "p"), bowings)
  state.booklets.insert(("o", "p", "c"), booklet_called("Desk 1"))
  state
}

// Returns whether the rules let this person make this edit to the sample.
fn is_allowed(person_id: Str, make_edit: fn(edit State)) -> Bool {
  before = sample_state()
  var after = copy before, tx = saved_state.fake_tx(person_id, Moment.epoch())
  make_edit(edit after)
  saved_state.run_rules(before, after, edit tx)
  tx.broken_rule is none
}

test "only a librarian seats people" {
  person = each("librarian", "violist", "helper", "outsider")
  expect is_allowed(person, state => state.seats.put(("o", person), Seat {
    is_librarian: true,
    leads: :bass,
  })) == (person == "librarian")

  expect is_allowed(person, state => state.seats.remove(("o", "helper"))) == (person == "librarian")
}

test "an orchestra has up to 500 people" {
  size = each(500, 501)
  allowed = is_allowed("librarian", state => {
    for i in 3..size { state.seats.insert(("o", "{i}"), Seat {}) }
  })

  expect allowed == (size == 500)
}

test "only a librarian changes the catalog" {
  person = each("librarian", "violist", "helper", "outsider")
  allowed = is_allowed(person, state => state.pieces.insert(("o", "new"), piece_of(4)))
  expect allowed == (person == "librarian")
  expect is_allowed(person, state => state.editions.insert(("o", "p", "new"), one_page_edition()))
    == allowed
  expect is_allowed(
    person,
    state => state.booklets.insert(("o", "p", "new"), booklet_called("new")),
  ) == allowed
}

test "only an orchestra's people work on its copies" {
  person = each("librarian", "violist", "helper", "outsider")
  allowed = is_allowed(person, state => {
    bowings = state.scores.get(("o", "p")) else panic("the sample has it")
    _ = state.booklets.update(("o", "p", "c"), booklet => {
      _ = booklet.start(1, bowings, person, Moment.epoch())
    })
  })

  expect allowed == (person != "outsider")
  expect is_allowed(person, state => state.booklets.remove(("o", "p", "c")))
    == (person == "librarian")
}

test "an orchestra has up to 500 pieces, with 200,000 measures in all" {
  (count, measures, fits) = each((500, 400, true), (501, 1, false), (500, 401, false))
  allowed = is_allowed("librarian", state => {
    for i in state.pieces.size()..count { state.pieces.insert(("o", "{i}"), piece_of(measures)) }
  })

  expect allowed == fits
}

test "only a section's leader decides its bowings" {
  person = each("librarian", "violist", "helper", "outsider")
  section = each(Section.all)
  allowed = is_allowed(person, state => {
    _ = state.scores.update(("o", "p"), bowings => bowings.decide(section, 1, ["up"], seen: 1))
  })

  expect allowed == (person == "violist" and section is :viola)
}

test "a piece has up to 25 editions" {
  count = each(25, 26)
  allowed = is_allowed("librarian", state => {
    for i in 0..count { state.editions.insert(("o", "p", "{i}"), one_page_edition()) }
  })

  expect allowed == (count == 25)
}

test "a piece has up to 100 copies, and an orchestra up to 5,000" {
  (pieces, copies, fits) = each((50, 100, true), (1, 101, false), (51, 99, false))
  allowed = is_allowed("librarian", state => {
    state.booklets.clear()
    for i in 0..pieces * copies {
      state.booklets.insert(("o", "{i % pieces}", "{i}"), booklet_called("{i}"))
    }
  })

  expect allowed == fits
}
