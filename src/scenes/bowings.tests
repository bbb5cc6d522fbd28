// The leaders' decisions, and the pages that a late one reopens.
import tasks
import server/scenarios { kill, start }
import ../clients { claim_page, decide, finish_page, new_band, ready_suite, refusal, reopened }
import ../main { with_server }

with scenarios

// ## Deciding a passage

test "the concertmaster decides first, and each leader decides only for their own section" {
  with_server(() => {
    band = new_band("a")
    piece = band.add_piece("Suite")
    expect refusal(decide(band.violist, piece, "viola", 1, 4)) == "409 concertmaster_first"
    expect refusal(decide(band.violist, piece, "violin_1", 1, 4)) == "403 not_leader"
    expect refusal(decide(band.librarian, piece, "violin_1", 1, 4)) == "403 not_leader"
    expect decide(band.concertmaster, piece, "violin_1", 1, 8, [(2, "down")]).status() == 200
    expect refusal(decide(band.concertmaster, piece, "viola", 1, 4)) == "403 not_leader"

    expect refusal(band.violist.post("{piece}/bowings/viola", `{"first":1,"last":4}`))
      == "409 lead_not_seen"
    expect decide(band.violist, piece, "viola", 1, 8, [(3, "up")]).status() == 200
    expect decide(band.concertmaster, piece, "violin_1", 1, 4, [(2, "up")]).status() == 200

    violas = band.helper.get("{piece}/bowings/viola")
    expect violas.json_at("marks") == `[{"measure":3,"mark":"up"}]`
    expect violas.json_at("unsettled") == `[{"first":2,"last":2},{"first":9,"last":12}]`
  })
}

test "a passage that makes no sense is refused" {
  with_server(() => {
    band = new_band("a")
    bowings = "{band.add_piece("Suite")}/bowings/violin_1"
    passages = [
      `{"first":0,"last":4}`,
      `{"first":5,"last":4}`,
      `{"first":1,"last":13}`,
      `{"first":1,"last":4,"seen":1}`,
      `{"first":1,"last":4,"marks":[{"measure":5,"mark":"up"}]}`,
      `{"first":1,"last":4,"marks":[{"measure":2,"mark":" "}]}`,
      `{"first":1,"last":4,"marks":[{"measure":2,"mark":"up"},{"measure":2,"mark":"down"}]}`,
    ]
    for passage in passages {
      expect band.concertmaster.post(bowings, passage).status() == 400
    }

    expect band.helper.get(bowings).int_at("revision") == 0
  })
}

test "a leader's decisions stand after they've left, and the next leader can send the same ones" {
  with_server(() => {
    suite = ready_suite()
    (band, bowings) = (suite.band, "{suite.piece}/bowings/violin_1")
    expect band.librarian.delete("{band.path}/people/a-concertmaster").status() == 204
    shown = band.helper.get(bowings)
    expect shown.json_at("marks") == `[{"measure":2,"mark":"down"},{"measure":25,"mark":"down"}]`
    expect shown.json_at("unsettled") == "[]" and suite.statuses() == "ready: done done done"

    bo = band.new_leader("bo", "violin_1")
    expect decide(bo, suite.piece, "violin_1", 1, 30, [(2, "down"), (25, "down")]).body
      == `{"revision":2,"reopened":[]}`
    expect suite.statuses() == "ready: done done done"
  })
}

// ## Late changes

test "a late change names the pages that it reopens, in each edition and section" {
  with_server(() => {
    band = new_band("a")
    piece = band.add_piece("Suite")
    first = band.add_copy(piece, "violin_1", "A", [4, 8, 12])
    second = band.add_copy(piece, "violin_1", "B", [6, 12])
    _ = band.add_copy(piece, "violin_1", "Uncopied", [12])
    violas = band.add_copy(piece, "viola", "C", [4, 6, 12])
    expect reopened(decide(band.concertmaster, piece, "violin_1", 1, 12)) == []
    _ = decide(band.violist, piece, "viola", 1, 12)
    band.copy_pages(first, [1, 2, 3])
    band.copy_pages(second, [1, 2])
    band.copy_pages(violas, [1, 2, 3])

    // The whole piece is sent again, but only two measures differ.
    change = decide(band.concertmaster, piece, "violin_1", 1, 12, [(6, "up"), (7, "down")])
    expect reopened(change) == ["A [2]", "B [1,2]", "C [2,3]"]
    expect band.statuses(violas) == "stale: done waiting waiting"

    // The violas follow one of the two changes.
    expect reopened(decide(band.violist, piece, "viola", 6, 7, [(7, "down")])) == ["C [3]"]
    expect band.statuses(violas) == "stale: done done to_erase"
  })
}

test "a page that came with old marks is reopened only once a helper has claimed it" {
  with_server(() => {
    band = new_band("a")
    piece = band.add_piece("Symphony", measures: 20)
    hired = band.add_copy(piece, "violin_1", "Hired 1", [10, 20], has_old_marks: true)
    _ = band.add_copy(piece, "violin_1", "Own", [10, 20])
    _ = band.add_copy(piece, "viola", "Hired 2", [20], has_old_marks: true)

    // Nobody has claimed anything.
    first = decide(band.concertmaster, piece, "violin_1", 1, 20, [(2, "down"), (12, "down")])
    expect reopened(first) == []
    expect band.stale_copies() == ["Hired 1", "Hired 2"]
    expect band.queue() == [
      "erasing Symphony Hired 1 p1",
      "erasing Symphony Hired 1 p2",
      "copying Symphony Own p1",
      "copying Symphony Own p2",
    ]
    expect reopened(decide(band.violist, piece, "viola", 1, 20, [(2, "down")])) == []

    // Page 1 is finished.
    job = claim_page(band.helper, hired, 1)
    expect job.json_at("erase") == "[1,2,3,4,5,6,7,8,9,10]"
    expect finish_page(band.helper, hired, 1, job.int_at("revision")).status() == 200
    expect reopened(decide(band.concertmaster, piece, "violin_1", 1, 20, [(2, "up"), (12, "up")]))
      == ["Hired 1 [1]"]

    // Page 2 is held.
    expect claim_page(band.helper, hired, 2).status() == 200
    expect reopened(decide(band.concertmaster, piece, "violin_1", 12, 12, [(12, "down")]))
      == ["Hired 1 [2]"]

    // Page 2 is given up, so it may still have any of its old marks.
    expect band.helper.delete("{hired}/pages/2/claim").status() == 204
    kill()
    start([])
    expect reopened(decide(band.concertmaster, piece, "violin_1", 12, 12, [(12, "up")]))
      == ["Hired 1 [2]"]
    again = claim_page(band.helper, hired, 2)
    expect again.json_at("erase") == "[11,12,13,14,15,16,17,18,19,20]"
    expect again.json_at("write") == `[{"measure":12,"mark":"up"}]`

    // Another copy arrives late, and goes home untouched.
    late = band.add_copy(piece, "violin_1", "Hired 3", [10, 20], has_old_marks: true)
    expect band.librarian.put("{late}/loan", `{"borrower":"Ines"}`).status() == 204
    expect reopened(decide(band.concertmaster, piece, "violin_1", 2, 2, [(2, "hooked")]))
      == ["Hired 1 [1]"]
    expect band.stale_copies() == ["Hired 1", "Hired 2", "Hired 3"]
  })
}

// This runs many times, with the two requests in either order, and with a crash, a power loss, a
// full disk or a failed sync at each point.
test "whatever fails while a change overlaps a finished page, the copy isn't wrongly ready" {
  set_time_limit(5m)
  with_server(() => {
    band = new_band("a")
    piece = band.add_piece("Suite")
    desk = band.add_copy(piece, "violin_1", "Desk 1", [12])
    bowings = "{piece}/bowings/violin_1"
    _ = decide(band.concertmaster, piece, "violin_1", 1, 12)
    revision = claim_page(band.helper, desk, 1).int_at("revision")

    change = `{"first":3,"last":3,"marks":[{"measure":3,"mark":"up"}]}`
    replies = simulate(() => tasks.map_index(2, i => {
      if i == 0 {
        band.concertmaster.post(bowings, change)
      } else {
        finish_page(band.helper, desk, 1, revision)
      }
    }))

    // A request that got no reply may have been saved, or may not.
    is_changed = band.helper.get(bowings).int_at("marks.size") == 1
    is_finished = band.helper.get("{band.path}/claims").int_at("claims.size") == 0
    if replies[0].end is :status(200) { expect is_changed }
    if replies[1].end is :status(200) { expect is_finished }

    expect band.statuses(desk) == match (is_changed, is_finished) {
      (false, false) => "unfinished: claimed"
      (false, true) => "ready: done"
      (true, false) => "stale: claimed"
      (true, true) => "stale: to_erase"
    }
  })
}
