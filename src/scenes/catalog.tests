// The pieces, editions and copies that a librarian keeps, and lending a copy.
import json
import tasks
import server/scenarios { stored_rows }
import ../clients {
  claim_page, decide, finish_page, new_band, ready_suite, refusal, reopened, settled_suite,
}
import ../main { with_server }

with scenarios

// ## Pieces and editions

test "pieces are listed by first rehearsal, which a librarian can move" {
  with_server(() => {
    band = new_band("a")
    pieces = "{band.path}/pieces"
    serenade = band.add_piece("Serenade", "2027-04-01")
    suite = band.add_piece("Suite", "2027-03-15")
    expect band.helper.get(pieces).text_at("pieces.0.title") == "Suite"

    sooner = `{"first_rehearsal":"2027-03-02"}`
    expect refusal(band.violist.patch(serenade, sooner)) == "403 not_librarian"
    expect band.librarian.patch(serenade, `{"measures":3}`).status() == 400
    expect band.librarian.patch(serenade, sooner).text_at("title") == "Serenade"
    expect band.helper.get(pieces).text_at("pieces.0.title") == "Serenade"

    expect band.librarian.delete(suite).status() == 204
    expect band.librarian.delete(suite).status() == 404
    expect band.helper.get(pieces).int_at("pieces.size") == 1
  })
}

test "removing a piece removes its copies, even those that are claimed or at home" {
  with_server(() => {
    suite = settled_suite()
    (band, bo) = (suite.band, suite.band.new_helper("bo"))
    desk_2 = band.add_copy_of(suite.piece, suite.edition_id, "Desk 2")
    expect band.librarian.put("{desk_2}/loan", `{"borrower":"Ines"}`).status() == 204
    expect claim_page(bo, suite.desk, 1).status() == 200

    expect band.librarian.delete(suite.piece).status() == 204
    expect bo.get("{band.path}/claims").int_at("claims.size") == 0
    expect finish_page(bo, suite.desk, 1, 1).status() == 404
    expect bo.get(desk_2).status() == 404
  })
}

test "a mark has up to 120 bytes, a title up to 120 characters, and a request up to 64 KiB" {
  with_server(() => {
    suite = settled_suite()
    (band, piece) = (suite.band, suite.piece)
    mark = "\u{e9}".repeat(60)
    expect decide(band.concertmaster, piece, "violin_1", 2, 2, [(2, mark)]).status() == 200
    expect decide(band.concertmaster, piece, "violin_1", 2, 2, [(2, "{mark}x")]).status() == 400

    for (size, status) in [(120, 200), (121, 400)] {
      title = json.object().put("title", "\u{e9}".repeat(size)).finish()
      expect band.librarian.patch(piece, title).status() == status
    }

    for (size, status) in [(65_536, 200), (65_537, 413)] {
      padded = `{"first":1,"last":1}`.pad_end(size)
      expect band.concertmaster.post("{piece}/bowings/violin_1", padded).status() == status
    }
  })
}

test "a librarian lists each edition's page breaks" {
  with_server(() => {
    band = new_band("a")
    piece = band.add_piece("Suite")
    expect refusal(band.add_edition(piece, "viola", [(1, 1, 4), (2, 5, 11)])) == "400 wrong_end"
    expect band.add_edition(piece, "viola", []).status() == 400

    id = band.add_edition(piece, "viola", [(1, 1, 4), (2, 5, 12)]).text_at("id")
    expect band.helper.get("{piece}/editions").json_at("editions.0.pages.1")
      == `{"number":2,"first":5,"last":12}`

    expect refusal(band.helper.delete("{piece}/editions/{id}")) == "403 not_librarian"
    expect band.librarian.delete("{piece}/editions/{id}").status() == 204
    expect band.helper.get("{piece}/editions").int_at("editions.size") == 0
  })
}

// ## Copies

test "a settled passage reaches different pages in different editions" {
  with_server(() => {
    band = new_band("a")
    piece = band.add_piece("Suite")
    desk_1 = band.add_copy(piece, "violin_1", "Desk 1", [4, 8, 12])
    desk_2 = band.add_copy(piece, "violin_1", "Desk 2", [6, 12])
    violas = band.add_copy(piece, "viola", "Desk 1", [4, 12])
    _ = decide(band.concertmaster, piece, "violin_1", 1, 8)

    expect band.statuses(desk_1) == "unfinished: to_copy to_copy waiting"
    expect band.statuses(desk_2) == "unfinished: to_copy waiting"
    expect band.statuses(violas) == "unfinished: waiting waiting"
  })
}

test "a copy has a label of its own, and goes with its piece" {
  with_server(() => {
    band = new_band("a")
    piece = band.add_piece("Suite")
    id = band.add_edition(piece, "viola", [(1, 1, 12)]).text_at("id")
    new_copy = json.object().put("edition_id", id).put("label", "Desk 1").finish()
    expect refusal(band.helper.post("{piece}/copies", new_copy)) == "403 not_librarian"
    expect band.librarian.post("{band.add_piece("Other")}/copies", new_copy).status() == 404
    expect band.librarian.post("{piece}/copies", new_copy).status() == 201
    expect refusal(band.librarian.post("{piece}/copies", new_copy.replace("Desk", "desk")))
      == "409 label_taken"
    expect refusal(band.librarian.delete("{piece}/editions/{id}")) == "409 has_copies"

    expect band.librarian.delete(band.add_copy(piece, "viola", "Desk 2", [12])).status() == 204
    expect band.helper.get("{band.path}/copies?status=unfinished").int_at("copies.size") == 1
    expect band.helper.get("{band.path}/copies?status=ready").int_at("copies.size") == 0

    expect band.librarian.delete(piece).status() == 204
    expect stored_rows("booklets").is_empty() and stored_rows("editions").is_empty()
  })
}

test "a label is taken if it differs from another only in spaces or invisible characters" {
  with_server(() => {
    band = new_band("a")
    piece = band.add_piece("Suite")
    id = band.add_edition(piece, "violin_1", [(1, 1, 12)]).text_at("id")
    labels: List<(Str, Bool)> = [
      ("Desk 1", true),
      ("Desk  1", false),
      ("desk\u{a0}1", false),
      ("Desk 1\u{200b}", false),
      ("Desk1", true),
      ("Desk 1 1", true),
      ("Desk 11", true),
      ("\u{feff}Desk \u{a0}2", true),
      ("Desk 2", false),
    ]
    for (label, is_new) in labels {
      new_copy = json.object().put("edition_id", id).put("label", label).finish()
      reply = band.librarian.post("{piece}/copies", new_copy)
      expect reply.status() == if is_new { 201 } else { 409 }
      if is_new {
        expect band.helper.get("{piece}/copies/{reply.text_at("id")}").text_at("label") == label
      } else {
        expect refusal(reply) == "409 label_taken"
      }
    }
  })
}

// ## Loans

test "a copy that's at home can go stale, but can't be worked on until it's back" {
  with_server(() => {
    band = new_band("a")
    piece = band.add_piece("Suite")
    desk = band.add_copy(piece, "violin_1", "Desk 1", [12])
    _ = decide(band.concertmaster, piece, "violin_1", 1, 12)
    band.copy_pages(desk, [1])

    expect refusal(band.helper.put("{desk}/loan", `{"borrower":"Ines"}`)) == "403 not_librarian"
    expect band.librarian.put("{desk}/loan", `{"borrower":"Ines"}`).status() == 204
    _ = decide(band.concertmaster, piece, "violin_1", 3, 3, [(3, "up")])
    expect band.helper.get("{band.path}/copies?status=stale").text_at("copies.0.borrower") == "Ines"
    expect refusal(claim_page(band.helper, desk, 1)) == "409 taken_home"

    expect refusal(band.helper.delete("{desk}/loan")) == "403 not_librarian"
    expect band.librarian.delete("{desk}/loan").status() == 204
    expect claim_page(band.helper, desk, 1).status() == 200
    expect refusal(band.librarian.put("{desk}/loan", `{"borrower":"Ines"}`)) == "409 in_use"
  })
}

test "lending a copy again replaces its borrower, and taking it back again changes nothing" {
  with_server(() => {
    suite = ready_suite()
    (band, loan) = (suite.band, "{suite.desk}/loan")
    expect band.librarian.put(loan, `{"borrower":"Ines"}`).status() == 204
    expect band.librarian.put(loan, `{"borrower":"Jo"}`).status() == 204
    shown = band.helper.get(suite.desk)
    expect shown.text_at("status") == "ready" and shown.text_at("borrower") == "Jo"

    change = decide(band.concertmaster, suite.piece, "violin_1", 2, 2, [(2, "Down")])
    expect reopened(change) == ["Desk 1 [1]"] and change.text_at("reopened.0.borrower") == "Jo"
    for _ in 0..2 { expect band.librarian.delete(loan).status() == 204 }
    expect suite.do_job(1) == "erase [2], write 2 Down"
  })
}

test "a copy isn't both lent and claimed, however the two requests overlap" {
  with_server(() => {
    band = new_band("a")
    piece = band.add_piece("Suite")
    desk = band.add_copy(piece, "violin_1", "Desk 1", [12])
    _ = decide(band.concertmaster, piece, "violin_1", 1, 12)

    statuses = simulate(only: [], () => tasks.map_index(2, i => {
      if i == 0 { return claim_page(band.helper, desk, 1).status() }
      band.librarian.put("{desk}/loan", `{"borrower":"Ines"}`).status()
    }))

    expect statuses == [200, 409] or statuses == [409, 204]
  })
}
