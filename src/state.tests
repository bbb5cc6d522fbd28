// These tests break each rule in `State.rules` on purpose. The routes never do, so nothing else
// would notice if a rule were weakened.
import sim
import ./edition { Page }

fn piece_of(measures: Measure) -> Piece {
  Piece { title: "Suite", first_rehearsal: time.date(Moment.epoch()), measures }
}

fn one_page_edition() -> Edition {
  Edition("Urtext", :violin_1, [Page { number: 1, first: 1, last: 2 }], 2)
}

fn booklet_called(label: Name) -> Booklet {
  Booklet(label, "e", one_page_edition(), has_old_marks: false)
}

// An orchestra "o", with a librarian, a leader of the violas and a helper. The concertmaster
// has settled its piece "p", which has a copy "c" of the edition "e".
fn sample_state() -> State {
  var state = State {}
  state.orchestras.insert("o", Orchestra { name: "Sinfonia", founder_id: "librarian" })
  state.seats.insert(("o", "librarian"), Seat { is_librarian: true })
  state.seats.insert(("o", "violist"), Seat { leads: :viola })
  state.seats.insert(("o", "helper"), Seat {})

  var bowings = Score(2)
  bowings.decide(:violin_1, 1, ["down", "up"], seen: 0)
  state.pieces.insert(("o", "p"), piece_of(2))
  state.scores.insert(("o", "p"), bowings)
  state.editions.insert(("o", "p", "e"), one_page_edition())
  state.booklets.insert(("o", "p", "c"), booklet_called("Desk 1"))
  state
}

// Returns whether the rules let this person make this edit to the sample.
fn is_allowed(person_id: Str, make_edit: fn(edit State)) -> Bool {
  verdict(sample_state(), person_id, make_edit) == "allowed"
}

// The name of the first rule that the edit breaks, or "allowed".
fn verdict(before: State, person_id: Str, make_edit: fn(edit State)) -> Text {
  var after = copy before, tx = saved_state.fake_tx(person_id, Moment.epoch())
  make_edit(edit after)
  saved_state.run_rules(before, after, edit tx)
  "{tx.broken_rule?.text() else "allowed"}"
}

test "only a librarian changes an orchestra, and nobody founds one in another's name" {
  person = each("librarian", "violist", "helper", "outsider")
  renamed = Orchestra { name: "Camerata", founder_id: "librarian" }
  allowed = is_allowed(person, state => state.orchestras.put("o", renamed))
  expect allowed == (person == "librarian")
  expect is_allowed(person, state => state.orchestras.remove("o")) == allowed
  expect is_allowed(person, state => state.orchestras.insert("new", renamed)) == allowed
}

test "only a librarian seats people, or removes anyone but themselves" {
  person = each("librarian", "violist", "helper", "outsider")
  expect is_allowed(person, state => state.seats.put(("o", person), Seat {
    is_librarian: true,
    leads: :bass,
  })) == (person == "librarian")

  expect is_allowed(person, state => state.seats.remove(("o", "helper")))
    == (person is "librarian" | "helper")
  expect is_allowed(person, state => {
    state.seats.remove(("o", "helper"))
    state.seats.remove(("o", "violist"))
  }) == (person == "librarian")
}

test "an orchestra has up to 500 people" {
  size = each(500, 501)
  allowed = is_allowed("librarian", state => {
    for i in 3..size { state.seats.insert(("o", "{i}"), Seat {}) }
  })

  expect allowed == (size == 500)
}

test "only a librarian changes the catalog" {
  person = each("librarian", "violist", "helper", "outsider")
  allowed = is_allowed(person, state => state.pieces.insert(("o", "new"), piece_of(4)))
  expect allowed == (person == "librarian")
  expect is_allowed(person, state => state.editions.insert(("o", "p", "new"), one_page_edition()))
    == allowed
  expect is_allowed(
    person,
    state => state.booklets.insert(("o", "p", "new"), booklet_called("new")),
  ) == allowed
}

test "only an orchestra's people work on its copies" {
  person = each("librarian", "violist", "helper", "outsider")
  allowed = is_allowed(person, state => {
    bowings = state.scores.get(("o", "p")) else panic("the sample has it")
    _ = state.booklets.update(("o", "p", "c"), booklet => {
      _ = booklet.start(1, bowings, person, Moment.epoch())
    })
  })

  expect allowed == (person != "outsider")
  expect is_allowed(person, state => state.booklets.remove(("o", "p", "c")))
    == (person == "librarian")
}

test "an orchestra has up to 500 pieces, with 200,000 measures in all" {
  (count, measures, fits) = each((500, 400, true), (501, 1, false), (500, 401, false))
  allowed = is_allowed("librarian", state => {
    for i in state.pieces.size()..count { state.pieces.insert(("o", "{i}"), piece_of(measures)) }
  })

  expect allowed == fits
}

test "only a section's leader decides its bowings" {
  person = each("librarian", "violist", "helper", "outsider")
  section = each(Section.all)
  allowed = is_allowed(person, state => {
    _ = state.scores.update(("o", "p"), bowings => bowings.decide(section, 1, ["up"], seen: 1))
  })

  expect allowed == (person == "violist" and section is :viola)
}

test "a new piece's bowings start with nothing decided" {
  is_decided = each(false, true)
  expect verdict(sample_state(), "librarian", state => {
    state.pieces.insert(("o", "new"), piece_of(2))
    state.scores.insert(("o", "new"), if is_decided { state.sample_score() } else { Score(2) })
  }) == if is_decided { "only a section's leader decides its bowings" } else { "allowed" }
}

test "a piece has up to 25 editions" {
  count = each(25, 26)
  allowed = is_allowed("librarian", state => {
    for i in state.editions.size()..count {
      state.editions.insert(("o", "p", "{i}"), one_page_edition())
    }
  })

  expect allowed == (count == 25)
}

test "a piece has up to 100 copies, and an orchestra up to 5,000" {
  (pieces, copies, fits) = each((50, 100, true), (1, 101, false), (51, 99, false))
  allowed = is_allowed("librarian", state => {
    state.booklets.clear()
    for i in 0..pieces {
      state.pieces.insert(("o", "{i}"), piece_of(2))
      state.scores.insert(("o", "{i}"), Score(2))
      state.editions.insert(("o", "{i}", "e"), one_page_edition())
    }

    for i in 0..pieces * copies {
      state.booklets.insert(("o", "{i % pieces}", "{i}"), booklet_called("{i}"))
    }
  })

  expect allowed == fits
}

// ## Work on a copy

fn State.sample_score(self) -> Score { @scores.get(("o", "p")) else panic("the sample has it") }

fn State.edit_copy(edit self, change: fn(edit Booklet)) {
  _ = @booklets.update(("o", "p", "c"), change)
}

fn State.claim_page(edit self, helper_id: Str, bowings: Score) {
  @edit_copy(booklet => { _ = booklet.start(1, bowings, helper_id, Moment.epoch()) })
}

fn held_by_helper() -> State {
  var state = sample_state()
  state.claim_page("helper", state.sample_score())
  state
}

const pages_rule = "a copy keeps its pages, or its work through a correction"
const together_rule = "an edition and its copies are corrected together"

const halves: List<Page> = [
  Page { number: 1, first: 1, last: 1 },
  Page { number: 2, first: 2, last: 2 },
]

test "a copy keeps its pages while its edition does" {
  (edition_id, printed, rule) = each(
    ("other", one_page_edition(), pages_rule),
    ("e", Edition("Urtext", :viola, [Page { number: 1, first: 1, last: 2 }], 2), pages_rule),
    ("e", Edition("Urtext", :violin_1, [Page { number: 1, first: 1, last: 1 }], 1), together_rule),
    ("e", Edition("Urtext", :violin_1, halves, 2), together_rule),
  )
  other = Booklet("Desk 1", edition_id, printed, has_old_marks: false)
  expect verdict(sample_state(), "librarian", state => state.booklets.put(("o", "p", "c"), other))
    == rule
}

test "only a librarian lends or labels a copy" {
  person = each("librarian", "violist", "helper")
  expected = if person == "librarian" {
    "allowed"
  } else {
    "only a librarian lends or labels a copy"
  }

  var sample = sample_state()
  expect verdict(sample, person, state => state.edit_copy(it => it.lend("Ines"))) == expected
  expect verdict(
    sample,
    person,
    state => state.booklets.put(("o", "p", "c"), booklet_called("New")),
  ) == expected

  sample.edit_copy(it => it.lend("Ines"))
  expect verdict(sample, person, state => state.edit_copy(it => it.take_back())) == expected
}

test "a helper claims only a free and settled page, for themselves and with the latest marks" {
  refused = "a helper claims only a free and settled page"
  var sample = sample_state()
  bowings = sample.sample_score()
  expect verdict(sample, "helper", state => state.claim_page("helper", bowings)) == "allowed"
  expect verdict(sample, "librarian", state => state.claim_page("helper", bowings)) == refused

  expect verdict(held_by_helper(), "librarian", state => {
    state.edit_copy(it => it.release(_ => true))
    state.claim_page("librarian", bowings)
  }) == refused

  // The saved score has moved on, or has a measure that isn't settled.
  var later = copy bowings, half_settled = Score(2)
  later.decide(:violin_1, 1, ["up"], seen: 0)
  half_settled.decide(:violin_1, 1, ["down"], seen: 0)
  sample.scores.put(("o", "p"), each(later, half_settled))
  expect verdict(sample, "helper", state => state.claim_page("helper", bowings)) == refused
}

test "only its helper or a librarian ends a claim" {
  person = each("librarian", "violist", "helper")
  expect verdict(held_by_helper(), person, state => state.edit_copy(it => it.release(_ => true)))
    == if person == "violist" { "only its helper or a librarian ends a claim" } else { "allowed" }
}

const pencil_rule = "a page's pencil changes only by work or by sending it back"

test "only a helper's work takes a page's pencil forward" {
  refused = pencil_rule
  person = each("librarian", "helper")
  expect verdict(
    held_by_helper(),
    person,
    state => state.edit_copy(it => it.finish(1, "helper", 1)),
  ) == if person == "helper" { "allowed" } else { refused }

  // A page that was begun is taken for clean.
  expect verdict(held_by_helper(), person, state => {
    state.booklets.put(("o", "p", "c"), booklet_called("Desk 1"))
  }) == refused

  // A page is finished, or counts as begun, without ever being held.
  var sample = sample_state()
  bowings = sample.sample_score()
  expect verdict(sample, person, state => {
    state.claim_page(person, bowings)
    state.edit_copy(it => it.finish(1, person, 1))
  }) == refused

  expect verdict(sample, person, state => {
    state.claim_page(person, bowings)
    state.edit_copy(it => it.release(_ => true))
  }) == refused

  // The marks that a page came with are forgotten, at once or at its first claim.
  sample.booklets.put(
    ("o", "p", "c"),
    Booklet("Desk 1", "e", one_page_edition(), has_old_marks: true),
  )
  expect verdict(sample, person, state => state.claim_page(person, bowings)) == "allowed"
  is_claimed = each(false, true)
  expect verdict(sample, person, state => {
    state.booklets.put(("o", "p", "c"), booklet_called("Desk 1"))
    if is_claimed { state.claim_page(person, bowings) }
  }) == refused
}

test "anyone in the orchestra may send back a page, whatever has been done to it" {
  var sample = sample_state()
  stage = each("untouched", "given up", "finished")
  if stage != "untouched" { sample = held_by_helper() }
  if stage == "given up" { sample.edit_copy(it => it.release(_ => true)) }
  if stage == "finished" { sample.edit_copy(it => it.finish(1, "helper", 1)) }

  person = each("librarian", "violist", "helper", "outsider")
  expect verdict(sample, person, state => state.edit_copy(it => it.send_back(1)))
    == if person == "outsider" {
      "only an orchestra's people work on its copies"
    } else {
      "allowed"
    }
}

test "a page that's sent back wasn't held, and counts as claimed exactly if it did" {
  person = each("librarian", "helper")
  expect verdict(held_by_helper(), person, state => state.edit_copy(booklet => {
    booklet.release(_ => true)
    booklet.send_back(1)
  })) == pencil_rule

  var finished = held_by_helper()
  finished.edit_copy(it => it.finish(1, "helper", 1))
  never_claimed = Booklet("Desk 1", "e", one_page_edition(), has_old_marks: true)
  expect verdict(finished, person, state => state.booklets.put(("o", "p", "c"), never_claimed))
    == pencil_rule

  expect verdict(sample_state(), person, state => {
    state.claim_page(person, state.sample_score())
    state.edit_copy(it => it.release(_ => true))
    state.edit_copy(it => it.send_back(1))
  }) == pencil_rule
}

// ## Corrections

fn State.correct_to(edit self, pages: Pages, edition_id: Str = "e") {
  _ = @correct_edition(@viewer("librarian", "o"), "p", edition_id, pages)
}

fn edition_with(pages: Pages) -> Edition { Edition("Urtext", :violin_1, pages, 2) }

test "only a librarian corrects an edition, which reaches all of its copies and no others" {
  var sample = held_by_helper()
  sample.edit_copy(it => it.finish(1, "helper", 1))
  twin: InPiece = ("o", "p", "twin")
  other: InPiece = ("o", "p", "other")
  sample.booklets.insert(twin, booklet_called("Desk 2"))
  sample.editions.insert(("o", "p", "f"), one_page_edition())
  sample.booklets.insert(other, Booklet("Spare", "f", one_page_edition(), has_old_marks: false))

  person = each("librarian", "violist", "helper", "outsider")
  expect (verdict(sample, person, state => state.correct_to(halves)) == "allowed")
    == (person == "librarian")
  expect verdict(sample, "librarian", state => {
    state.correct_to(halves)
    state.booklets.put(twin, booklet_called("Desk 2"))
  }) == together_rule

  expect verdict(sample, "librarian", state => {
    state.correct_to(halves)
    _ = state.booklets.update(other, booklet => booklet.correct(edition_with(halves)))
  }) == together_rule
}

test "an edition keeps its name and its section" {
  pages = one_page_edition().pages
  other = each(Edition("Peters", :violin_1, pages, 2), Edition("Urtext", :viola, pages, 2))
  expect verdict(sample_state(), "librarian", state => state.editions.put(("o", "p", "e"), other))
    == together_rule
}

// The helper holds page 1 of two. With `renumbered`, only the other page changes.
fn held_half() -> State {
  var state = sample_state()
  state.correct_to(halves)
  state.claim_page("helper", state.sample_score())
  state
}

const renumbered: Pages = [halves[0], Page { number: 3, first: 2, last: 2 }]

test "a correction neither does any work nor undoes it" {
  bowings = sample_state().sample_score()
  slip = each("ends a claim", "finishes a page", "claims a new page", "starts afresh")
  expect verdict(held_half(), "librarian", state => {
    state.correct_to(renumbered)
    state.edit_copy(booklet => match slip {
      "ends a claim" => booklet.release(_ => true)
      "finishes a page" => booklet.finish(1, "helper", 1)
      "claims a new page" => { _ = booklet.start(3, bowings, "librarian", Moment.epoch()) }
      else => booklet = Booklet("Desk 1", "e", edition_with(renumbered), has_old_marks: false)
    })
  }) == pages_rule

  // Nor does it undo the work on a page that it changes.
  var finished = held_by_helper()
  finished.edit_copy(it => it.finish(1, "helper", 1))
  expect verdict(finished, "librarian", state => {
    state.correct_to(halves)
    state.edit_copy(it => it = Booklet("Desk 1", "e", edition_with(halves), has_old_marks: false))
  }) == pages_rule
}

test "a correction leaves a held page alone" {
  expect verdict(held_half(), "librarian", state => state.correct_to(renumbered)) == "allowed"

  pages: Pages = each(one_page_edition().pages, [Page { number: 2, first: 1, last: 2 }])
  expect verdict(held_half(), "librarian", state => {
    state.editions.put(("o", "p", "e"), edition_with(pages))
    state.edit_copy(it => it.correct(edition_with(pages)))
  }) == "a correction leaves a held page alone"
}

test "a correction leaves a page alone if its number and measures stay the same" {
  var sample = sample_state()
  sample.correct_to(halves)
  expect verdict(sample, "librarian", state => state.correct_to(renumbered)) == "allowed"

  // Page 1 ends up as it was listed, but having lost its measure and gained it again.
  expect verdict(sample, "librarian", state => {
    state.correct_to([Page { number: 3, first: 1, last: 2 }])
    state.correct_to(renumbered)
  }) == pages_rule
}

test "what a page has gained is forgotten only when a job that has it is finished" {
  var sample = sample_state()
  bowings = sample.sample_score()
  sample.correct_to(halves)
  sample.claim_page("helper", bowings)

  // Older data may have a page that gained measures while it was held.
  sample.editions.put(("o", "p", "e"), one_page_edition())
  sample.edit_copy(it => it.correct(one_page_edition()))
  expect verdict(sample, "helper", state => state.claim_page("helper", bowings)) == "allowed"
  expect verdict(sample, "helper", state => state.edit_copy(it => it.finish(1, "helper", 1)))
    == "allowed"

  is_finished = each(false, true)
  expect verdict(sample, if is_finished { "helper" } else { "violist" }, state => {
    state.claim_page("helper", bowings)
    if is_finished { state.edit_copy(it => it.finish(1, "helper", 1)) }
  }) == pencil_rule
}

// ## How much one helper may hold

// Gives the helper this many pages, in new pieces whose copies have `pages` pages each. Their last
// copy keeps at least one page free, and its key is returned.
fn State.give_helper(edit self, count: Size, pages: Measure) -> InPiece {
  breaks = List.filled_by(pages, i => Page { number: i + 1, first: i + 1, last: i + 1 })
  printed = Edition("Urtext", :violin_1, breaks, pages)
  var bowings = Score(pages)
  bowings.decide(:violin_1, 1, List.filled(pages, ""), seen: 0)

  var key: InPiece = ("o", "", "")
  for i in 0..=count / pages {
    key = ("o", "{i / 100}", "{i}")
    @pieces.put(("o", key.1), piece_of(pages))
    @scores.put(("o", key.1), bowings)
    @editions.put(("o", key.1, "e"), printed)
    var booklet = Booklet("{i}", "e", printed, has_old_marks: false)
    for number in 1..=min(pages, count - i * pages) {
      _ = booklet.start(number, bowings, "helper", Moment.epoch())
    }

    @booklets.insert(key, booklet)
  }

  key
}

type PageCount = Int where 1 <= it <= 300

// Listing a helper's claims, or ending them when they leave, takes one request that visits them
// all. Data from before there was a limit may be over it.
test "however their claims are spread, a helper can't come to hold over 1,000 pages" (
  pages: PageCount,
) {
  held = each(999, 1_000, 1_002)
  var sample = sample_state()
  unfilled = sample.give_helper(held, pages)
  first = ("o", "0", "0")
  bowings = sample.scores.get(("o", "0")) else panic("they hold pages of it")

  // Another page counts the same, in a copy that they're working on or in one that they aren't.
  expected = if held < 1_000 { "allowed" } else { "You can hold up to 1,000 pages at once." }
  expect verdict(sample, "helper", state => state.claim_page("helper", state.sample_score()))
    == expected
  expect verdict(sample, "helper", state => _ = state.booklets.update(unfilled, booklet => {
    _ = booklet.start(pages, bowings, "helper", Moment.epoch())
  })) == expected

  // They can still repeat, finish or give up a claim, and nobody else is held up.
  expect verdict(sample, "helper", state => _ = state.booklets.update(first, booklet => {
    _ = booklet.start(1, bowings, "helper", Moment.from_ms(1))
  })) == "allowed"

  expect verdict(sample, "helper", state => {
    _ = state.booklets.update(first, booklet => booklet.finish(1, "helper", 1))
  }) == "allowed"

  expect verdict(sample, "helper", state => {
    _ = state.booklets.update(first, booklet => booklet.release(sheet => sheet.page.number == 1))
  }) == "allowed"

  expect verdict(sample, "violist", state => state.claim_page("violist", state.sample_score()))
    == "allowed"
}

// ## A piece's rows

test "a new copy has its edition's pages, untouched" {
  refused = "a new copy has its edition's pages, untouched"
  var claimed = booklet_called("New")
  _ = claimed.start(1, sample_state().sample_score(), "librarian", Moment.epoch())
  var given_up = copy claimed
  given_up.release(_ => true)
  short = Edition("Urtext", :violin_1, [Page { number: 1, first: 1, last: 1 }], 1)
  violas = Edition("Urtext", :viola, [Page { number: 1, first: 1, last: 2 }], 2)

  (added, expected) = each(
    (Booklet("New", "e", one_page_edition(), has_old_marks: true), "allowed"),
    (Booklet("New", "unknown", one_page_edition(), has_old_marks: false), refused),
    (Booklet("New", "e", short, has_old_marks: false), refused),
    (Booklet("New", "e", violas, has_old_marks: false), refused),
    (claimed, refused),
    (given_up, refused),
  )
  expect verdict(sample_state(), "librarian", state => state.booklets.put(("o", "p", "new"), added))
    == expected
}

test "a score keeps its history" {
  var sample = sample_state()
  sample.seats.insert(("o", "concertmaster"), Seat { leads: :violin_1 })

  // These start again from nothing, so a page would miss that a mark has gone or has changed, or
  // would be reopened though it hasn't.
  var changed = Score(2), redated = Score(2)
  changed.decide(:violin_1, 1, ["up", "up"], seen: 0)
  redated.decide(:violin_1, 1, ["down"], seen: 0)
  redated.decide(:violin_1, 2, ["up"], seen: 0)
  other = each(Score(2), changed, redated)
  expect verdict(sample, "concertmaster", state => state.scores.put(("o", "p"), other))
    == "a score keeps its history"

  expect verdict(sample, "librarian", state => state.scores.remove(("o", "p")))
    == "a score keeps its history"
}

test "no page is ahead of its score" {
  // The page was claimed at revision 2, but the score is at 1.
  var sample = sample_state(), later = sample.sample_score()
  later.decide(:violin_1, 1, ["up"], seen: 0)
  sample.claim_page("helper", later)
  is_finished = each(false, true)
  expect verdict(sample, "helper", state => state.edit_copy(booklet => {
    if is_finished { booklet.finish(1, "helper", 2) } else { booklet.release(_ => true) }
  })) == "no page is ahead of its score"
}

// ## Labels

const label_rule = "a copy is given a label of its own"

// Few enough that two labels often read the same, or differ only in where their words break.
type Word = desk | one | eleven | accented

// Unicode's White_Space characters, and the invisible ones that labels ignore.
const spaces =
  "\t\n\u{b}\u{c}\r \u{85}\u{a0}\u{1680}\u{2000}\u{2001}\u{2002}\u{2003}\u{2004}\u{2005}"
    + "\u{2006}\u{2007}\u{2008}\u{2009}\u{200a}\u{2028}\u{2029}\u{202f}\u{205f}\u{3000}"

const invisibles = "\u{200b}\u{200c}\u{200d}\u{2060}\u{feff}"

// One of the ways to type these words, with a gap between each two.
fn typed(words: [Word]) -> Name {
  var label = gap(least: 0)
  for at, word in words {
    if at > 0 { label.add(gap(least: 1)) }
    spellings: List<Str> = match word {
      :desk => ["Desk", "desk", "DESK"]
      :one => ["1"]
      :eleven => ["11"]
      :accented => ["\u{e9}", "e\u{301}", "\u{c9}"]
    }

    for letter in sim.one_of(spellings).chars { label.add("{letter}{some_of(invisibles, 0)}") }
  }

  Name(label + gap(least: 0))
}

fn gap(least: Size) -> Text {
  some_of(invisibles, 0) + some_of(spaces, least) + some_of(invisibles, 0) + some_of(spaces, 0)
}

// `least` of these characters, or one more.
fn some_of(characters: Str, least: Size) -> Text {
  List.filled_by(least + Sim.below(2), _ => "{sim.one_of(characters.char_list())}").join("")
}

test "a section's copies can't share a label's words, however they're typed" (
  one: (Word, Word?),
  other: (Word, Word?),
) {
  // With "1" and "11", different words may have the same letters.
  first: List<Word> = [:desk, one.0] + [one.1].filter_map(it => it)
  second: List<Word> = each(first, [:desk, other.0] + [other.1].filter_map(it => it))
  var sample = sample_state()
  sample.booklets.put(("o", "p", "c"), booklet_called(typed(first)))
  added = booklet_called(typed(second))

  // No code can save it.
  expect verdict(sample, "librarian", state => state.booklets.put(("o", "p", "new"), added))
    == if first == second { label_rule } else { "allowed" }

  // A librarian is told why.
  librarian = sample.viewer("librarian", "o")
  id = CopyId { piece_id: "p", copy_id: "new" }
  if first == second {
    expect sample.add_booklet(librarian, id, added) fails error.Error { status: 409, .. }
  } else {
    sample.add_booklet(librarian, id, added)
  }
}

test "two copies that older data has under one label go on working, and no third joins them" {
  var sample = sample_state()
  twin = booklet_called("Desk  1")

  // The store would refuse to open.
  expect not sample.booklets.has_conflict(("o", "p", "twin"), twin)
  sample.booklets.insert(("o", "p", "twin"), twin)

  bowings = sample.sample_score()
  key: InPiece = ("o", "p", each("c", "twin"))
  expect verdict(sample, "helper", state => _ = state.booklets.update(key, booklet => {
    _ = booklet.start(1, bowings, "helper", Moment.epoch())
  })) == "allowed"

  expect verdict(
    sample,
    "librarian",
    state => _ = state.booklets.update(key, it => it.lend("Ines")),
  ) == "allowed"
  expect verdict(sample, "librarian", state => state.booklets.remove(key)) == "allowed"

  // Another copy can't be added with that label, or be given it later.
  is_relabeled = each(false, true)
  if is_relabeled {
    sample.booklets.insert(("o", "p", "third"), booklet_called("Desk 3"))
  }

  third = booklet_called("Desk   1")
  expect verdict(sample, "librarian", state => state.booklets.put(("o", "p", "third"), third))
    == label_rule
}
