// Correcting an edition's pages, and what that does to the work on its copies.
import json
import tasks
import server/scenarios { TestClient, kill, start, stored_rows }
import ../clients {
  claim_page, correct, decide, finish_page, library_rows, Listing, new_band, new_suite, page_list,
  pages_ending_at, ready_suite, refusal, reopened, send_back, sign_up, Suite, three_pages,
}
import ../main { with_server }

with scenarios

// This moves the break between pages 2 and 3.
const tens: List<Listing> = [(1, 1, 10), (2, 11, 20), (3, 21, 30)]
const tens_with_last_split: List<Listing> = [(1, 1, 10), (2, 11, 20), (3, 21, 25), (5, 26, 30)]

const split_at_10: List<Listing> = [(1, 1, 10), (2, 10, 22), (3, 23, 30)]
const renumbered_from_2: List<Listing> = [(2, 1, 10), (3, 10, 22), (4, 23, 30)]

// The suite's edition has a second copy, and another edition with the same pages has a spare one.
data Shelf { suite: Suite, desk_2: Text, other_id: Text, spare: Text, bo: TestClient }

// Measures 1 to 20 are settled. Page 1 of Desk 1 is finished, and Ines has taken that copy home. Bo
// holds page 1 of Desk 2.
fn busy_shelf() -> Shelf {
  suite = new_suite()
  (band, piece) = (suite.band, suite.piece)
  other_id = band.add_edition(piece, "violin_1", three_pages, "Other").text_at("id")
  desk_2 = band.add_copy_of(piece, suite.edition_id, "Desk 2")
  spare = band.add_copy_of(piece, other_id, "Spare")
  bo = band.new_helper("bo")

  suite.settle(1, 20, [(2, "down"), (15, "up")])
  band.copy_pages(suite.desk, [1])
  expect band.librarian.put("{suite.desk}/loan", `{"borrower":"Ines"}`).status() == 204
  expect claim_page(bo, desk_2, 1).status() == 200
  Shelf { suite, desk_2, other_id, spare, bo }
}

// The edition has then been corrected to `tens`, and Bo has finished pages 1 and 2 of Desk 2. The
// rest is settled, with "tied" at 21, at revision 3.
fn corrected_shelf() -> Shelf {
  shelf = busy_shelf()
  suite = shelf.suite
  expect suite.correct(tens).status() == 200
  expect claim_page(shelf.bo, shelf.desk_2, 2).status() == 200
  for page in [1, 2] {
    expect finish_page(shelf.bo, shelf.desk_2, page, 1).status() == 200
  }

  suite.settle(21, 30, [(21, "slur")])
  suite.settle(21, 21, [(21, "tied")])
  shelf
}

// Only 1 to 10 are settled, and page 1 is finished.
fn begun_suite(has_old_marks: Bool = false) -> Suite {
  suite = new_suite(three_pages, has_old_marks)
  suite.settle(1, 10, [(2, "down")])
  _ = suite.do_job(1)
  suite
}

// ## What a correction reaches, and what it keeps

test "a correction reaches its edition and that edition's copies, and outlasts a crash" {
  with_server(() => {
    Shelf { suite, desk_2, spare, .. } = busy_shelf()
    band = suite.band
    corrected = suite.correct(tens)
    expect corrected.status() == 200
    expect corrected.body
      == "\{\"id\":\"{suite.edition_id}\",\"name\":\"Peters\",\"section\":\"violin_1\",\"pages\":{page_list(tens)}}"

    kill()
    start([])
    expect band.helper.get("{suite.piece}/editions").json_at("editions.0") == corrected.body
    expect band.pages(suite.desk) == tens and band.pages(desk_2) == tens
    expect band.pages(spare) == three_pages
    expect band.statuses(spare) == "unfinished: to_copy waiting waiting"
  })
}

test "a correction keeps each copy's work, claims and loan, and isn't a decision" {
  with_server(() => {
    Shelf { suite, desk_2, .. } = busy_shelf()
    (band, ann) = (suite.band, suite.band.helper)
    expect suite.correct(tens).status() == 200

    kill()
    start([])
    expect suite.statuses() == "unfinished: done to_copy waiting"
    expect ann.get(suite.desk).text_at("borrower") == "Ines"
    expect band.statuses(desk_2) == "unfinished: claimed to_copy waiting"
    expect ann.get(desk_2).text_at("pages.0.claimed_by") == "bo"
    expect ann.get("{suite.piece}/bowings/violin_1").int_at("revision") == 1
  })
}

test "the queue, the jobs and the decisions go by the corrected pages" {
  with_server(() => {
    Shelf { suite, desk_2, bo, .. } = busy_shelf()
    (band, lead) = (suite.band, suite.band.concertmaster)
    expect suite.correct(tens).status() == 200

    kill()
    start([])
    expect band.queue() == ["copying Suite Desk 2 p2", "copying Suite Spare p1"]
    expect finish_page(bo, desk_2, 1, 1).text_at("page_status") == "done"
    expect claim_page(bo, desk_2, 2).body
      == `{"revision":1,"erase":[],"write":[{"measure":15,"mark":"up"}]}`
    expect finish_page(bo, desk_2, 2, 1).status() == 200

    // Measure 21 is no longer on the page that Bo has just finished.
    expect reopened(decide(lead, suite.piece, "violin_1", 21, 30, [(21, "slur")])) == []
    expect reopened(decide(lead, suite.piece, "violin_1", 21, 21, [(21, "tied")])) == []
    expect band.statuses(desk_2) == "unfinished: done done to_copy"
  })
}

test "a copy that's added after a correction has the corrected pages" {
  with_server(() => {
    suite = corrected_shelf().suite
    expect suite.correct(tens_with_last_split).status() == 200
    desk_3 = suite.band.add_copy_of(suite.piece, suite.edition_id, "Desk 3")
    expect suite.band.pages(desk_3) == tens_with_last_split
  })
}

test "sending an edition the pages that it has gets the same reply, and changes nothing" {
  with_server(() => {
    Shelf { suite, desk_2, .. } = corrected_shelf()
    expect suite.correct(tens_with_last_split).status() == 200
    corrected = suite.correct(tens)
    suite.band.copy_pages(desk_2, [3])

    saved = library_rows()
    again = suite.correct(tens)
    expect again.status() == 200 and again.body == corrected.body
    expect library_rows() == saved
    expect suite.band.helper.get("{suite.piece}/bowings/violin_1").int_at("revision") == 3
  })
}

test "whatever fails while a correction overlaps other work, it reaches every copy or none" {
  set_time_limit(5m)
  with_server(() => {
    band = new_band("a")
    piece = band.add_piece("Suite")
    id = band.add_edition(piece, "violin_1", [(1, 1, 4), (2, 5, 12)]).text_at("id")
    desk = band.add_copy_of(piece, id, "Desk 1")
    _ = decide(band.concertmaster, piece, "violin_1", 1, 12, [(5, "up")])
    _ = claim_page(band.helper, desk, 1)

    new_copy = json.object().put("edition_id", id).put("label", "Desk 2").finish()
    replies = simulate(() => tasks.map_index(3, i => match i {
      0 => correct(band.librarian, piece, id, [(1, 1, 6), (2, 7, 12)])
      1 => finish_page(band.helper, desk, 1, 1)
      else => band.librarian.post("{piece}/copies", new_copy)
    }))

    // A request that got no reply may have been saved, or may not.
    pages = band.helper.get("{piece}/editions").json_at("editions.0.pages")
    is_corrected = pages != page_list([(1, 1, 4), (2, 5, 12)])
    is_finished = band.helper.get("{band.path}/claims").int_at("claims.size") == 0
    if replies[0].end is :status(200) { expect is_corrected }
    if replies[1].end is :status(200) { expect is_finished }

    copies = band.helper.get("{band.path}/copies")
    for i in 0..copies.int_at("copies.size") {
      expect page_list(band.pages("{piece}/copies/{copies.text_at("copies.{i}.id")}")) == pages
    }

    // The correction can't come before the report, and the helper's job didn't have the mark at 5.
    if is_corrected { expect is_finished }
    first = if not is_finished { "claimed" } else if is_corrected { "to_copy" } else { "done" }
    expect band.statuses(desk) == "unfinished: {first} to_copy"
  })
}

// ## Refusals

test "a correction that makes no sense is refused, and changes nothing" {
  with_server(() => {
    Shelf { suite, desk_2, .. } = corrected_shelf()
    band = suite.band
    band.copy_pages(desk_2, [3])

    saved = library_rows()
    expect refusal(suite.correct([(1, 1, 10), (2, 12, 30)])) == "400 broken_run"
    expect refusal(suite.correct([(1, 1, 29)])) == "400 wrong_end"
    expect refusal(suite.correct([(2, 1, 10), (1, 11, 30)])) == "400 out_of_order"
    with_section = "\{\"section\":\"viola\",\"pages\":{page_list(tens_with_last_split)}}"
    for body in [Text(`{}`), `{"pages":[]}`, with_section] {
      expect band.librarian.patch("{suite.piece}/editions/{suite.edition_id}", body).status() == 400
    }

    expect correct(band.librarian, suite.piece, "unknown", tens_with_last_split).status() == 404
    expect library_rows() == saved
    expect band.pages(desk_2) == tens and band.statuses(desk_2) == "ready: done done done"
  })
}

test "only a librarian corrects an edition, even to the pages that it has" {
  with_server(() => {
    Suite { band, piece, edition_id, .. } = corrected_shelf().suite
    outsider = sign_up("outsider")
    saved = library_rows()
    for pages in [tens_with_last_split, tens] {
      expect refusal(correct(band.concertmaster, piece, edition_id, pages)) == "403 not_librarian"
      expect band.outsider_status(piece, path => correct(outsider, path, edition_id, pages)) == 404
    }

    expect library_rows() == saved
  })
}

test "a correction that would drop or change a held page is refused, and says who holds it" {
  with_server(() => {
    suite = new_suite()
    (band, bo) = (suite.band, suite.band.new_helper("Bo"))
    desk_2 = band.add_copy_of(suite.piece, suite.edition_id, "Desk 2")
    suite.settle(1, 30, [(21, "down")])
    expect claim_page(bo, desk_2, 2).status() == 200

    saved = stored_rows("editions") + stored_rows("booklets")
    for pages in [tens, [(2, 1, 10), (3, 11, 22), (4, 23, 30)], [(1, 1, 10), (3, 11, 30)]] {
      reply = suite.correct(pages)
      expect refusal(reply) == "409 in_use"
      expect reply.text_at("message")
        == "Bo holds page 2 of Desk 2, which that would drop or change."
    }

    // The other refusals come first.
    expect refusal(suite.correct([(1, 1, 10), (2, 12, 30)])) == "400 broken_run"
    expect refusal(correct(bo, suite.piece, suite.edition_id, tens)) == "403 not_librarian"
    expect stored_rows("editions") + stored_rows("booklets") == saved
    expect band.pages(suite.desk) == three_pages and band.pages(desk_2) == three_pages

    expect suite.correct(three_pages[..2] + [(3, 23, 25), (4, 26, 30)]).status() == 200
    expect bo.get(desk_2).text_at("pages.1.claimed_by") == "Bo"
  })
}

test "a helper's job is for their page as it's listed, however a claim and a correction overlap" {
  with_server(() => {
    suite = new_suite()
    suite.settle(1, 30, [(21, "down")])
    replies = simulate(only: [], () => tasks.map_index(2, i => {
      if i == 0 { return claim_page(suite.band.helper, suite.desk, 2) }
      suite.correct(tens)
    }))

    expect (replies[0].int_at("write.size"), replies[1].status()) is (1, 409) | (0, 200)
  })
}

// ## Pages that are added, dropped or renumbered

test "an untouched page can be split and joined again, and is then just to be copied" {
  with_server(() => {
    Shelf { suite, desk_2, .. } = corrected_shelf()
    ann = suite.band.helper
    expect suite.correct(tens_with_last_split).status() == 200
    expect suite.band.statuses(desk_2) == "unfinished: done done to_copy to_copy"

    expect suite.correct(tens).status() == 200
    expect claim_page(ann, desk_2, 5).status() == 404
    expect claim_page(ann, desk_2, 3).body
      == `{"revision":3,"erase":[],"write":[{"measure":21,"mark":"tied"}]}`
    expect finish_page(ann, desk_2, 3, 3).text_at("copy_status") == "ready"
  })
}

test "a ready copy isn't ready while a page has gained a mark, and a dropped page is gone" {
  with_server(() => {
    band = new_band("a")
    piece = band.add_piece("Suite")
    id = band.add_edition(piece, "violin_1", pages_ending_at([4, 8, 12])).text_at("id")
    (desk_1, desk_2) =
      (band.add_copy_of(piece, id, "Desk 1"), band.add_copy_of(piece, id, "Desk 2"))
    _ = decide(band.concertmaster, piece, "violin_1", 1, 12, [(2, "down"), (5, "up")])
    band.copy_pages(desk_1, [1, 2, 3])
    _ = claim_page(band.helper, desk_2, 3)

    // Page 1 gains a mark, and page 2 gains only measures that have none.
    pages: List<Listing> = [(1, 1, 5), (2, 6, 12)]
    expect refusal(correct(band.librarian, piece, id, pages)) == "409 in_use"
    expect band.librarian.delete("{desk_2}/pages/3/claim").status() == 204
    expect correct(band.librarian, piece, id, pages).status() == 200
    kill()
    start([])
    expect band.statuses(desk_1) == "unfinished: to_copy done"
    expect claim_page(band.helper, desk_1, 1).body
      == `{"revision":1,"erase":[],"write":[{"measure":5,"mark":"up"}]}`
    expect finish_page(band.helper, desk_1, 1, 1).text_at("copy_status") == "ready"
    expect band.helper.get("{band.path}/claims").int_at("claims.size") == 0
    expect finish_page(band.helper, desk_2, 3, 1).status() == 404
    expect reopened(decide(band.concertmaster, piece, "violin_1", 5, 5)) == ["Desk 1 [1]"]
  })
}

test "a page with a new number goes stale as any does, but isn't named until it has been claimed" {
  with_server(() => {
    suite = ready_suite()
    lead = suite.band.concertmaster
    expect suite.correct([(1, 1, 10), (2, 11, 22), (4, 23, 30)]).status() == 200
    expect suite.statuses() == "unfinished: done done to_copy"

    expect reopened(decide(lead, suite.piece, "violin_1", 25, 25, [(25, "up")])) == []
    expect suite.statuses() == "stale: done done to_erase"
    expect suite.do_job(4) == "erase [25], write 25 up"
    expect reopened(decide(lead, suite.piece, "violin_1", 25, 25, [(25, "tied")])) == ["Desk 1 [4]"]
  })
}

// ## Measures that a page gains

test "a measure moves once its page has been reported, and a change to it is then erased" {
  with_server(() => {
    suite = new_suite()
    bo = suite.band.new_helper("Bo")
    suite.settle(1, 30, [(21, "down")])
    _ = suite.do_job(1)
    expect claim_page(bo, suite.desk, 2).status() == 200

    expect suite.correct(tens).status() == 409
    expect finish_page(bo, suite.desk, 2, 1).status() == 200
    expect suite.correct(tens).status() == 200

    suite.settle(21, 21, [(21, "up")])
    expect suite.do_job(3) == "erase [21], write 21 up"
    expect suite.statuses() == "ready: done done done"
  })
}

test "old marks are erased from the measures that a page gains" {
  with_server(() => {
    Shelf { suite, other_id, .. } = corrected_shelf()
    band = suite.band
    hired = band.add_copy_of(suite.piece, other_id, "Hired", has_old_marks: true)
    expect correct(band.librarian, suite.piece, other_id, tens).status() == 200
    expect band.stale_copies() == ["Hired"]

    job = claim_page(band.helper, hired, 3)
    expect job.json_at("erase") == "[21,22,23,24,25,26,27,28,29,30]"
    expect job.json_at("write") == `[{"measure":21,"mark":"tied"}]`
  })
}

test "a finished page that gains untouched measures isn't stale, and doesn't erase them" {
  with_server(() => {
    suite = begun_suite()
    expect suite.correct([(1, 1, 12), (2, 13, 22), (3, 23, 30)]).status() == 200
    expect suite.statuses() == "unfinished: waiting waiting waiting"
    expect not suite.band.helper.get(suite.desk).contains(`"is_stale":true`)

    suite.settle(11, 30, [(11, "up")])
    expect suite.statuses() == "unfinished: to_copy to_copy to_copy"
    expect suite.do_job(1) == "erase [], write 11 up"

    suite.settle(11, 11, [(11, "tied")])
    expect suite.statuses() == "stale: to_erase to_copy to_copy"
    expect suite.do_job(1) == "erase [11], write 11 tied"
  })
}

test "of the measures that a page gains, it erases only those whose page was worked on" {
  with_server(() => {
    is_hired = each(false, true)
    suite = begun_suite(has_old_marks: is_hired)
    expect suite.correct([(1, 1, 9), (2, 10, 24), (3, 25, 30)]).status() == 200
    expect suite.statuses()
      == "{if is_hired { "stale" } else { "unfinished" }}: done waiting waiting"
    expect suite.band.helper.get(suite.desk).contains(`"is_stale":true`) == is_hired

    kill()
    start([])
    suite.settle(11, 30)
    suite.settle(10, 10, [(10, "up")])
    expect suite.band.helper.get(suite.desk).text_at("pages.1.status") == "to_erase"
    erased = if is_hired { "10,11,12,13,14,15,16,17,18,19,20,21,22,23,24" } else { "10" }
    expect suite.do_job(2) == "erase [{erased}], write 10 up"
  })
}

test "a measure that has only been listed on a finished page is still untouched when it moves on" {
  with_server(() => {
    suite = begun_suite()
    expect suite.correct([(1, 1, 12), (2, 13, 22), (3, 23, 30)]).status() == 200
    expect suite.correct(three_pages).status() == 200
    suite.settle(11, 30, [(11, "up")])
    expect suite.statuses() == "unfinished: done to_copy to_copy"
    expect suite.do_job(2) == "erase [], write 11 up"
  })
}

test "a measure that was settled after its new page was finished hasn't changed" {
  with_server(() => {
    suite = begun_suite()
    suite.settle(11, 30)
    suite.band.copy_pages(suite.desk, [2, 3])
    expect suite.correct([(1, 1, 12), (2, 13, 22), (3, 23, 30)]).status() == 200
    expect suite.statuses() == "ready: done done done"
  })
}

test "a page that was sent back erases the untouched measures that it gains, under any number" {
  with_server(() => {
    suite = new_suite()
    suite.settle(1, 30)
    expect send_back(suite.band.helper, suite.desk, 3).status() == 200
    is_finished = each(false, true)
    if is_finished { _ = suite.do_job(3) }

    number = each(3, 4)
    expect suite.correct([(1, 1, 10), (2, 11, 20), (number, 21, 30)]).status() == 200
    erased = if is_finished and number == 3 { "21,22" } else { "21,22,23,24,25,26,27,28,29,30" }
    expect suite.do_job(number) == "erase [{erased}], write "
  })
}

// ## Measures that two pages share

test "renumbering gives a page no credit for the other half of a split measure" {
  with_server(() => {
    suite = new_suite(split_at_10)
    suite.settle(1, 30, [(10, "down")])
    suite.band.copy_pages(suite.desk, [1, 2, 3])
    suite.settle(10, 10, [(10, "up")])
    suite.band.copy_pages(suite.desk, [2])

    expect suite.correct(renumbered_from_2).status() == 200
    kill()
    start([])
    expect suite.statuses() == "stale: to_erase to_erase to_copy"
    suite.band.copy_pages(suite.desk, [3, 4])
    expect suite.statuses() == "stale: to_erase done done"
    expect suite.do_job(2) == "erase [10], write 10 up"
    expect suite.statuses() == "ready: done done done"
  })
}

test "a renumbered page's half of a split measure is erased if it had old marks or was sent back" {
  with_server(() => {
    is_hired = each(true, false)
    suite = new_suite(split_at_10, has_old_marks: is_hired)
    suite.settle(1, 30, [(10, "down")])
    suite.band.copy_pages(suite.desk, [2])
    if not is_hired {
      expect send_back(suite.band.helper, suite.desk, 1).status() == 200
    }

    expect suite.correct(renumbered_from_2).status() == 200
    expect suite.do_job(2) == "erase [1,2,3,4,5,6,7,8,9,10], write 10 down"
  })
}

test "a page whose measures change copies its split measure again, and the other is left alone" {
  with_server(() => {
    suite = new_suite(split_at_10)
    suite.settle(1, 30, [(10, "down")])
    suite.band.copy_pages(suite.desk, [1, 2, 3])

    expect suite.correct([(1, 1, 10), (2, 10, 20), (3, 21, 30)]).status() == 200
    expect suite.statuses() == "unfinished: done to_copy done"
    expect suite.do_job(2) == "erase [], write 10 down"
  })
}

test "a page gets no credit for a measure that's split only after the correction" {
  with_server(() => {
    suite = new_suite([(1, 1, 9), (2, 10, 22), (3, 23, 30)])
    suite.settle(1, 30, [(10, "down")])
    suite.band.copy_pages(suite.desk, [2])

    expect suite.correct(renumbered_from_2).status() == 200
    expect suite.statuses() == "unfinished: to_copy to_copy to_copy"
    expect suite.do_job(2) == "erase [], write 10 down"
  })
}

// The only page that listed it in between was never worked on.
test "a page that loses its half of a split measure, and gains it again, erases its old mark" {
  with_server(() => {
    suite = new_suite(split_at_10)
    suite.settle(1, 30, [(10, "down")])
    _ = suite.do_job(2)
    expect suite.correct(three_pages).status() == 200
    suite.settle(10, 10, [(10, "up")])
    expect suite.correct(split_at_10).status() == 200
    expect suite.do_job(2) == "erase [10], write 10 up"
  })
}
