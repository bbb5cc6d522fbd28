// The queue, and how helpers claim pages, finish them and send them back.
import tasks
import server/scenarios { kill, start, stored_rows }
import ../clients {
  claim_page, decide, finish_page, id_of, new_band, refusal, reopened, send_back, sign_up,
}
import ../main { with_server }

with scenarios

const back_to_erase = `{"page_status":"to_erase","copy_status":"stale"}`

// ## The queue

test "the queue goes by first rehearsal, and then in the order that things were added" {
  with_server(() => {
    band = new_band("a")
    dates = [
      ("Late", "9999-12-31"),
      ("Tie", "2027-03-10"),
      ("Past", "2020-01-01"),
      ("Also", "2027-03-10"),
    ]
    pieces = dates.map(((title, date)) => band.add_piece(title, date))
    for piece in pieces {
      _ = band.add_copy(piece, "violin_1", "V", [12])
      _ = decide(band.concertmaster, piece, "violin_1", 1, 12)
    }

    expect band.queue() == ["Past", "Tie", "Also", "Late"].map(title => "copying {title} V p1")
    _ = band.librarian.patch(pieces[0], `{"first_rehearsal":"2027-03-09"}`)
    expect band.queue("?limit=2") == ["copying Past V p1", "copying Late V p1"]
    expect band.helper.get("{band.path}/queue?limit=3").json_at("has_more") == "true"
    expect band.helper.get("{band.path}/queue?limit=4").json_at("has_more") == "false"
    expect band.queue("?piece_id={id_of(pieces[1])}") == ["copying Tie V p1"]
  })
}

test "within a piece, the queue goes by the order that copies were added, and may stop partway" {
  with_server(() => {
    band = new_band("a")
    piece = band.add_piece("Suite")
    for label in ["Z", "A"] { _ = band.add_copy(piece, "violin_1", label, [6, 12]) }
    _ = decide(band.concertmaster, piece, "violin_1", 1, 12)

    whole = ["Z p1", "Z p2", "A p1", "A p2"].map(page => "copying Suite {page}")
    for limit in 1..=5 {
      expect band.queue("?limit={limit}") == whole.first_items(limit)
      expect band.helper.get("{band.path}/queue?limit={limit}").json_at("has_more") == "{limit < 4}"
    }
  })
}

test "the queue skips what's unsettled, claimed, done or at home" {
  with_server(() => {
    band = new_band("a")
    piece = band.add_piece("Suite")
    first = band.add_copy(piece, "violin_1", "A", [3, 6, 9, 12])
    second = band.add_copy(piece, "violin_1", "B", [12])
    _ = band.add_copy(piece, "viola", "C", [4, 12])
    expect band.queue() == []

    _ = decide(band.concertmaster, piece, "violin_1", 1, 12)
    _ = decide(band.violist, piece, "viola", 1, 11)
    band.copy_pages(first, [1, 2])
    _ = claim_page(band.violist, first, 3)
    _ = band.librarian.put("{second}/loan", `{"borrower":"Ines"}`)
    _ = decide(band.concertmaster, piece, "violin_1", 5, 5, [(5, "up")])
    expect band.queue() == ["erasing Suite A p2", "copying Suite A p4", "copying Suite C p1"]
    expect band.queue("?section=viola") == ["copying Suite C p1"]

    _ = band.librarian.delete("{second}/loan")
    expect band.queue().has("copying Suite B p1")
  })
}

// ## Claiming and finishing a page

test "a copy is ready once its pages are copied, and stale from a change until it's erased" {
  with_server(() => {
    band = new_band("a")
    piece = band.add_piece("Suite")
    desk = band.add_copy(piece, "violin_1", "Desk 1", [4, 12])
    expect refusal(claim_page(band.helper, desk, 1)) == "409 not_settled"
    expect claim_page(band.helper, desk, 3).status() == 404

    _ = decide(band.concertmaster, piece, "violin_1", 1, 12, [(2, "down"), (6, "up")])
    band.copy_pages(desk, [1, 2])
    expect band.statuses(desk) == "ready: done done"

    _ = decide(band.concertmaster, piece, "violin_1", 1, 12, [(2, "down"), (7, "up")])
    expect band.statuses(desk) == "stale: done to_erase"
    expect band.helper.get("{band.path}/copies?status=stale").text_at("copies.0.label") == "Desk 1"
    expect claim_page(band.helper, desk, 2).body
      == `{"revision":2,"erase":[6,7],"write":[{"measure":7,"mark":"up"}]}`

    // A late repeat of the first report doesn't finish this job.
    expect refusal(finish_page(band.helper, desk, 2, 1)) == "409 other_revision"
    expect finish_page(band.helper, desk, 2, 2).body
      == `{"page_status":"done","copy_status":"ready"}`
  })
}

test "a claim ends when its helper or a librarian gives it up, or the helper leaves" {
  with_server(() => {
    band = new_band("a")
    piece = band.add_piece("Suite")
    desk = band.add_copy(piece, "violin_1", "Desk 1", [3, 6, 9, 10, 12])
    _ = decide(band.concertmaster, piece, "violin_1", 1, 12)
    for page in 1..=4 { expect claim_page(band.helper, desk, page).status() == 200 }
    expect claim_page(band.violist, desk, 5).status() == 200
    expect band.helper.get("{band.path}/claims").int_at("claims.size") == 4
    expect band.violist.get(desk).text_at("pages.0.claimed_by") == "a-helper"

    expect refusal(band.violist.delete("{desk}/pages/1/claim")) == "403 not_librarian"
    expect band.helper.delete("{desk}/pages/1/claim").status() == 204
    expect band.librarian.delete("{desk}/pages/2/claim").status() == 204
    expect refusal(finish_page(band.helper, desk, 2, 1)) == "409 not_held"
    expect band.statuses(desk) == "unfinished: to_copy to_copy claimed claimed claimed"

    expect band.librarian.delete("{band.path}/people/a-helper").status() == 204
    expect band.statuses(desk) == "unfinished: to_copy to_copy to_copy to_copy claimed"
  })
}

test "when helpers claim the same page at once, one of them gets it" {
  with_server(() => {
    band = new_band("a")
    piece = band.add_piece("Suite")
    desk = band.add_copy(piece, "violin_1", "Desk 1", [12])
    _ = decide(band.concertmaster, piece, "violin_1", 1, 12)

    helpers = [band.helper, band.violist, band.librarian]
    statuses =
      simulate(only: [], () => tasks.map_index(3, i => claim_page(helpers[i], desk, 1).status()))
    expect statuses.sorted() == [200, 409, 409]
  })
}

test "a report from someone who doesn't hold the page changes nothing, and says to send it back" {
  with_server(() => {
    band = new_band("a")
    piece = band.add_piece("Suite")
    desk = band.add_copy(piece, "violin_1", "Desk 1", [6, 12])
    _ = decide(band.concertmaster, piece, "violin_1", 1, 12)
    _ = claim_page(band.violist, desk, 2)

    saved = stored_rows("booklets")
    for (page, code) in [(1, "not_held"), (2, "held_by_another")] {
      reply = finish_page(band.helper, desk, page, 1)
      expect refusal(reply) == "409 {code}"
      expect reply.contains("If you pencilled on it without holding it, send the page back")
    }

    expect stored_rows("booklets") == saved

    // The same refusals of other requests give no such advice.
    expect band.helper.delete("{desk}/pages/1/claim").text_at("message")
      == "Nobody has claimed that page."
    expect claim_page(band.helper, desk, 2).text_at("message")
      == "Someone else has claimed that page."
  })
}

// ## Sending a page back

test "a page that's sent back is erased throughout, wherever its copy is and whatever it needed" {
  with_server(() => {
    band = new_band("a")
    (ann, bo) = (band.new_helper("ann"), band.helper)
    piece = band.add_piece("Suite", measures: 8)
    desk_1 = band.add_copy(piece, "violin_1", "Desk 1", [4, 8])
    marks: List<(Int, Str)> = [(2, "down"), (3, "slur"), (6, "hooked")]
    _ = decide(band.concertmaster, piece, "violin_1", 1, 8, marks)

    // Ann pencils in her old job, after Bo has done a newer one.
    expect claim_page(ann, desk_1, 1).status() == 200
    expect band.librarian.delete("{desk_1}/pages/1/claim").status() == 204
    _ = decide(band.concertmaster, piece, "violin_1", 2, 2, [(2, "up")])
    band.copy_pages(desk_1, [1, 2])
    expect refusal(finish_page(ann, desk_1, 1, 1)) == "409 not_held"
    expect band.statuses(desk_1) == "ready: done done"
    expect send_back(ann, desk_1, 1).body == back_to_erase
    saved = stored_rows("booklets")
    expect send_back(ann, desk_1, 1).body == back_to_erase
    expect stored_rows("booklets") == saved
    kill()
    start([])
    expect band.statuses(desk_1) == "stale: to_erase done"
    expect band.queue() == ["erasing Suite Desk 1 p1"]

    // Each job is for the whole page, until one is finished.
    whole = `{"revision":2,"erase":[1,2,3,4],`
      + `"write":[{"measure":2,"mark":"up"},{"measure":3,"mark":"slur"}]}`
    expect claim_page(bo, desk_1, 1).body == whole
    for person in [ann, bo] { expect refusal(send_back(person, desk_1, 1)) == "409 in_use" }
    expect bo.delete("{desk_1}/pages/1/claim").status() == 204
    expect claim_page(bo, desk_1, 1).body == whole
    expect finish_page(bo, desk_1, 1, 2).text_at("copy_status") == "ready"
    _ = decide(band.concertmaster, piece, "violin_1", 3, 3, [(3, "tied")])
    expect claim_page(bo, desk_1, 1).json_at("erase") == "[3]"
    expect finish_page(bo, desk_1, 1, 3).text_at("copy_status") == "ready"

    // One copy is at home, and nobody has claimed the other.
    expect band.librarian.put("{desk_1}/loan", `{"borrower":"Ines"}`).status() == 204
    expect send_back(ann, desk_1, 2).body == back_to_erase
    expect band.queue() == []
    desk_2 = band.add_copy(piece, "violin_1", "Desk 2", [4, 8])
    expect send_back(ann, desk_2, 2).body == back_to_erase
    work: List<Text> = ["copying Suite Desk 2 p1", "erasing Suite Desk 2 p2"]
    expect band.queue() == work
    expect reopened(decide(band.concertmaster, piece, "violin_1", 6, 6, [(6, "up")]))
      == ["Desk 1 [2]"]

    // The violas' leader has settled nothing.
    violas = band.add_copy(piece, "viola", "Violas", [8])
    expect send_back(ann, violas, 1).body == `{"page_status":"waiting","copy_status":"stale"}`
    expect band.queue() == work
    expect send_back(ann, violas, 9).status() == 404

    outsider = sign_up("outsider")
    expect band.outsider_status(desk_2, path => send_back(outsider, path, 1)) == 404
    expect band.statuses(desk_2) == "stale: to_copy to_erase"
  })
}

test "a page isn't sent back behind its helper's back, however the requests overlap" {
  with_server(() => {
    band = new_band("a")
    piece = band.add_piece("Suite", measures: 4)
    desk = band.add_copy(piece, "violin_1", "Desk 1", [4])
    _ = decide(band.concertmaster, piece, "violin_1", 1, 4)

    replies = simulate(only: [], () => tasks.map_index(2, i => {
      if i == 0 { claim_page(band.helper, desk, 1) } else { send_back(band.violist, desk, 1) }
    }))

    expect (replies[0].json_at("erase"), replies[1].status()) is ("[1,2,3,4]", 200) | ("[]", 409)
  })
}

// The two reports have the same revision, so only the key tells them apart (see README.md).
test "a report that's retried under its key doesn't finish the job of a page that was sent back" {
  with_server(() => {
    band = new_band("a")
    piece = band.add_piece("Suite")
    desk = band.add_copy(piece, "violin_1", "Desk 1", [12])
    _ = decide(band.concertmaster, piece, "violin_1", 1, 12)
    retrying = band.helper.with_header("idempotency-key", "the-first-report")
    _ = claim_page(band.helper, desk, 1)
    expect finish_page(retrying, desk, 1, 1).status() == 200

    expect send_back(band.violist, desk, 1).body == back_to_erase
    expect refusal(finish_page(band.helper, desk, 1, 1)) == "409 not_held"
    expect claim_page(band.helper, desk, 1).int_at("revision") == 1
    expect finish_page(retrying, desk, 1, 1).status() == 200
    expect band.statuses(desk) == "stale: claimed"
  })
}
