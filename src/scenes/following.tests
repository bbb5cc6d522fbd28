// What each leader has left to settle, and following the concertmaster without typing the marks.
import tasks
import server/scenarios { TestClient, kill, start, stored_rows }
import ../clients {
  claim_page, decide, finish_page, follow, following, id_of, new_band, outcome, previewed, refusal,
  reopened, sign_up,
}
import ../main { with_server }

with scenarios

// ## The pending list

test "a section's list has whole runs of new measures, and each changed one with its marks" {
  with_server(() => {
    band = new_band("a")
    piece = band.add_piece("Suite")
    expect band.pending("violin_1") == ["Suite 1-12"] and band.pending("viola") == []

    _ = decide(band.concertmaster, piece, "violin_1", 1, 8, [(3, "down")])
    _ = decide(band.concertmaster, piece, "violin_1", 10, 10)
    _ = decide(band.violist, piece, "viola", 3, 5, [(4, "hooked")])
    _ = decide(band.concertmaster, piece, "violin_1", 2, 4, [(2, "slur"), (4, "up")])
    expect band.pending("violin_1") == ["Suite 9-9", "Suite 11-12"]
    expect band.pending("cello") == ["Suite 1-8", "Suite 10-10"]
    expect band.pending("viola")
      == ["Suite 1-2", "Suite 3 (down, , )", "Suite 4 (, up, hooked)", "Suite 6-8", "Suite 10-10"]

    of_piece = "\"piece_id\":\"{id_of(piece)}\","
      + `"title":"Suite","first_rehearsal":"2027-03-10","revision":4`
    expect band.librarian.get("{band.path}/pending/viola?limit=2").body
      == `{"items":[{`
        + of_piece
        + `,"kind":"new","first":1,"last":2},{`
        + of_piece
        + `,"kind":"changed","first":3,"last":3,"was":"down","now":"","own":""}],"has_more":true}`
  })
}

test "a section's list goes in the queue's order, and takes a piece and a limit as that does" {
  with_server(() => {
    band = new_band("a")
    dates = [("Tie", "2027-03-10"), ("Past", "2020-01-01"), ("Also", "2027-03-10")]
    pieces = dates.map(((title, date)) => band.add_piece(title, date))
    _ = decide(band.concertmaster, pieces[0], "violin_1", 5, 5)

    list = "{band.path}/pending/violin_1"
    whole: List<Text> = ["Past 1-12", "Tie 1-4", "Tie 6-12", "Also 1-12"]
    for limit in 1..=5 {
      expect band.pending("violin_1", "?limit={limit}") == whole.first_items(limit)
      expect band.helper.get("{list}?limit={limit}").json_at("has_more") == "{limit < 4}"
    }

    expect band.pending("violin_1", "?piece_id={id_of(pieces[2])}") == ["Also 1-12"]
    expect band.helper.get("{list}?piece_id=unknown").status() == 404
    expect band.helper.get("{band.path}/pending/oboe").status() == 404
    for limit in [0, 1_001] {
      expect band.helper.get("{list}?limit={limit}").status() == 400
    }
  })
}

// ## Following

test "a leader sees what's left to follow, and answers without retyping" {
  with_server(() => {
    band = new_band("a")
    (lead, violist, ann) = (band.concertmaster, band.violist, band.helper)
    suite = band.add_piece("Suite")
    desk = band.add_copy(suite, "viola", "Viola 1", [6, 12])
    (list, route) = ("{band.path}/pending/viola", "{suite}/bowings/viola/follow")
    first = decide(lead, suite, "violin_1", 1, 10, [(2, "down"), (4, "up"), (8, "slur")])
    expect first.body == `{"revision":1,"reopened":[]}`

    // New measures can be taken, but not kept.
    expect band.pending("viola") == ["Suite 1-10"] and band.pending("violin_1") == ["Suite 11-12"]
    expect ann.get(list).int_at("items.0.revision") == 1
    expect follow(violist, suite, "viola", "keep").body
      == `{"revision":1,"reopened":[],"settled":0}`
    expect outcome(follow(violist, suite, "viola", "take")) == "revision 2, settled 10"
    expect ann.get("{suite}/bowings/viola").json_at("marks")
      == `[{"measure":2,"mark":"down"},{"measure":4,"mark":"up"},{"measure":8,"mark":"slur"}]`
    expect band.pending("viola") == [] and band.queue() == ["copying Suite Viola 1 p1"]

    // Late changes come after the copy is ready.
    _ = decide(lead, suite, "violin_1", 11, 12)
    expect outcome(follow(violist, suite, "viola", "take")) == "revision 4, settled 2"
    _ = decide(violist, suite, "viola", 4, 4, [(4, "hooked")])
    band.copy_pages(desk, [1, 2])
    changes: List<(Int, Str)> = [(2, "up"), (2, "tied"), (4, "down")]
    for (at, mark) in changes { _ = decide(lead, suite, "violin_1", at, at, [(at, mark)]) }
    _ = decide(lead, suite, "violin_1", 8, 8)
    kill()
    start([])
    changed: List<Text> = [
      "Suite 2 (down, tied, down)",
      "Suite 4 (up, down, hooked)",
      "Suite 8 (slur, , slur)",
    ]
    expect band.pending("viola") == changed and ann.get(list).int_at("items.2.revision") == 9
    expect band.pending("viola", "?limit=2") == changed[..2]
    expect ann.get("{list}?limit=2").json_at("has_more") == "true"

    // The violas go with the concertmaster where they did before.
    for body in [following("match", seen: 8), previewed(following("match", seen: 8))] {
      expect refusal(violist.post(route, body)) == "409 lead_not_seen"
    }

    expect outcome(violist.post(route, previewed(following("match", seen: 9))))
      == "revision 9, settled 2, reopened Viola 1 [1,2]"
    expect band.pending("viola") == changed
    expect outcome(follow(violist, suite, "viola", "match"))
      == "revision 10, settled 2, reopened Viola 1 [1,2]"
    expect band.pending("viola") == [changed[1]]
    expect band.statuses(desk) == "stale: waiting to_erase"
    expect outcome(follow(violist, suite, "viola", "match")) == "revision 10, settled 0"
    expect claim_page(ann, desk, 2).body == `{"revision":10,"erase":[8],"write":[]}`
    expect finish_page(ann, desk, 2, 10).status() == 200

    // They keep their own mark elsewhere, and taking doesn't then replace it.
    expect outcome(follow(violist, suite, "viola", "keep")) == "revision 11, settled 1"
    expect claim_page(ann, desk, 1).body
      == `{"revision":11,"erase":[2],"write":[{"measure":2,"mark":"tied"}]}`
    expect finish_page(ann, desk, 1, 11).text_at("copy_status") == "ready"
    expect outcome(follow(violist, suite, "viola", "take")) == "revision 11, settled 0"
    expect ann.get("{suite}/bowings/viola").json_at("marks.1") == `{"measure":4,"mark":"hooked"}`

    // The concertmaster sees what a change would cost.
    up_at_9 = `{"first":9,"last":9,"marks":[{"measure":9,"mark":"up"}]}`
    cost = lead.post("{suite}/bowings/violin_1", previewed(up_at_9))
    expect cost.int_at("revision") == 11 and reopened(cost) == ["Viola 1 [2]"]
    expect band.statuses(desk) == "ready: done done" and band.pending("viola") == []

    // A change that's undone is still pending, and keeping it takes no erasing.
    _ = decide(lead, suite, "violin_1", 9, 9, [(9, "up")])
    _ = decide(lead, suite, "violin_1", 9, 9)
    expect band.stale_copies() == ["Viola 1"] and band.pending("viola") == ["Suite 9 (, , )"]
    expect outcome(follow(violist, suite, "viola", "keep")) == "revision 14, settled 1"
    expect band.statuses(desk) == "ready: done done" and band.queue() == []

    // The cellos have no copies, and have followed nothing.
    _ = decide(lead, band.add_piece("Air", "2027-03-09", measures: 4), "violin_1", 1, 4)
    expect band.pending("cello") == ["Air 1-4", "Suite 1-12"]
    expect band.pending("cello", "?piece_id={id_of(suite)}") == ["Suite 1-12"]
  })
}

test "only a section's leader follows, and only a passage that makes sense" {
  with_server(() => {
    band = new_band("a")
    piece = band.add_piece("Suite")
    _ = decide(band.concertmaster, piece, "violin_1", 1, 12)
    saved = stored_rows("scores")
    cases: List<(TestClient, Str, Str, Str)> = [
      (band.librarian, "viola", `{"first":1,"last":12,"seen":1,"how":"take"}`, "403 not_leader"),
      (band.violist, "violin_1", `{"first":1,"last":12,"seen":1,"how":"take"}`, "403 not_leader"),
      (band.violist, "viola", `{"first":1,"last":13,"seen":1,"how":"take"}`, "400 past_the_end"),
      (band.violist, "viola", `{"first":1,"last":9,"seen":2,"how":"take"}`, "400 unknown_revision"),
      (band.violist, "viola", `{"first":1,"last":12,"how":"keep"}`, "409 lead_not_seen"),
      (
        band.concertmaster,
        "violin_1",
        `{"first":1,"last":12,"seen":1,"how":"take"}`,
        "400 nobody_to_follow",
      ),
    ]
    for (client, section, body, expected) in cases {
      for sent in [Text(body), previewed(body)] {
        expect refusal(client.post("{piece}/bowings/{section}/follow", sent)) == expected
      }
    }

    nonsense = [
      `{"first":1,"last":12,"seen":1}`,
      `{"first":1,"last":12,"seen":1,"how":"copy"}`,
      `{"first":5,"last":4,"seen":1,"how":"take"}`,
    ]
    for body in nonsense {
      expect band.violist.post("{piece}/bowings/viola/follow", body).status() == 400
    }

    (outsider, route) = (sign_up("outsider"), "{piece}/bowings/viola/follow")
    expect band.outsider_status(route, it => outsider.post(it, following("take", seen: 1))) == 404
    expect stored_rows("scores") == saved
  })
}

test "a leader never takes a change that they haven't seen, however the two requests overlap" {
  with_server(() => {
    band = new_band("a")
    piece = band.add_piece("Suite")
    _ = decide(band.concertmaster, piece, "violin_1", 1, 12, [(3, "down")])

    change = `{"first":3,"last":3,"marks":[{"measure":3,"mark":"up"}]}`
    calls = [
      band.concertmaster.new_request("POST", "{piece}/bowings/violin_1", change),
      band.violist.new_request("POST", "{piece}/bowings/viola/follow", following("take", seen: 1)),
    ]
    statuses = simulate(only: [], () => tasks.map_index(2, i => calls[i].send().status()))
    expect statuses == [200, 200] or statuses == [200, 409]
    expect band.pending("viola")
      == [if statuses[1] == 200 { "Suite 3 (down, up, down)" } else { "Suite 1-12" }]
  })
}
