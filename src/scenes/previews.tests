// Previews of a decision. src/main.tests also sends one to every write that doesn't take it.
import server/scenarios { TestClient, anonymous, stored_rows }
import ../clients {
  correction_body, decide, follow, following, new_band, new_suite, previewed, sign_up,
}
import ../main { with_server }

with scenarios

test "a preview gets the request's own reply, but for its revision, and changes nothing" {
  with_server(() => {
    band = new_band("a")
    piece = band.add_piece("Suite")
    desk = band.add_copy(piece, "viola", "Viola 1", [4, 8, 12])
    _ = decide(band.concertmaster, piece, "violin_1", 1, 12, [(2, "down"), (6, "up")])
    _ = follow(band.violist, piece, "viola", "take")
    band.copy_pages(desk, [1, 2])
    expect band.librarian.put("{desk}/loan", `{"borrower":"Ines"}`).status() == 204

    // Each is previewed and then sent, under the same idempotency key.
    requests: List<(TestClient, Str, Text, Int)> = [
      (band.concertmaster, "violin_1", `{"first":6,"last":6}`, 200),
      (band.violist, "viola/follow", following("take", seen: 3), 200),
      (band.violist, "viola/follow", following("take", seen: 4), 200),
      (band.violist, "viola", `{"first":1,"last":12,"seen":4}`, 200),
      (band.violist, "viola", `{"first":1,"last":12,"seen":2}`, 409),
      (band.violist, "viola", `{"first":1,"last":13,"seen":5}`, 400),
      (band.violist, "viola", `{"first":5,"last":4,"seen":5}`, 400),
      (band.helper, "viola", `{"first":1,"last":12,"seen":5}`, 403),
      (sign_up("outsider"), "viola", `{"first":1,"last":12,"seen":5}`, 404),
    ]
    for at, (client, route, body, status) in requests {
      keyed = client.with_header("idempotency-key", "the-request-number-{at}")
      revision = band.helper.get("{piece}/bowings/viola").int_at("revision")
      saved = stored_rows("scores") + stored_rows("booklets")
      shown = keyed.post("{piece}/bowings/{route}", previewed(body))
      expect stored_rows("scores") + stored_rows("booklets") == saved

      done = keyed.post("{piece}/bowings/{route}", body)
      expect shown.status() == status and done.status() == status
      expect shown.body
        == done.body.replace("\"revision\":{revision + 1},", "\"revision\":{revision},")
    }

    expect band.concertmaster.post(
      "{piece}/bowings/violin_1",
      `{"first":1,"last":1,"preview":false}`,
    ).int_at("revision") == 6
  })
}

test "a preview that's asked for in the wrong place is refused" {
  with_server(() => {
    suite = new_suite()
    (band, piece, desk) = (suite.band, suite.piece, suite.desk)
    suite.settle(1, 30, [(2, "down")])
    band.copy_pages(desk, [1, 2, 3])

    edition = "{piece}/editions/{suite.edition_id}"
    var requests: List<(TestClient, Str, Text, Text)> = [
      (band.librarian, "DELETE", piece, `{"preview":true}`),
      (band.helper, "POST", "{desk}/pages/3/redo", `{"preview":true}`),
    ]
    for query in ["?preview=true", "?x=1"] {
      requests += [
        (band.concertmaster, "POST", "{piece}/bowings/violin_1{query}", `{"first":1,"last":30}`),
        (band.violist, "POST", "{piece}/bowings/viola/follow{query}", following("take", seen: 1)),
        (band.librarian, "PATCH", "{edition}{query}", correction_body([(1, 1, 30)])),
        (band.librarian, "DELETE", "{desk}{query}", ""),
      ]
    }

    outsider = sign_up("outsider")
    for (client, method, path, body) in requests {
      expect client.new_request(method, path, body).send().status() == 400
      expect band.outsider_status(path, it => outsider.new_request(method, it, body).send()) == 400
      expect anonymous().new_request(method, path, body).send().status() == 401
    }

    expect band.helper.get("{piece}/bowings/violin_1").int_at("revision") == 1
    expect suite.statuses() == "ready: done done done"
    expect band.helper.get("{band.path}/queue?x=1").status() == 200
    expect band.helper.post("{desk}/pages/3/redo", `{}`).status() == 200
    expect band.helper.post("{desk}/pages/3/claim", "").status() == 200
  })
}
