// Signing up and logging in, founding an orchestra, and the people in it.
import json
import tasks
import server/scenarios {
  Reply, TestClient, anonymous, as_user, checkpoint, count_writes_containing, kill, start,
  stored_rows,
}
import ../clients {
  account, claim_page, decide, finish_page, new_band, refusal, send_back, settled_suite, sign_up,
}
import ../main { with_older_accounts, with_server }

with scenarios

fn log_in(name: Str) -> TestClient {
  as_user("older").with_login(anonymous().post("/login", account(name)))
}

const founding_key = "rosin-and-horsehair-2027"

fn found_with(founder: TestClient, key: Str) -> Reply {
  founder.post(
    "/orchestras",
    json.object().put("name", "Camerata").put("founding_key", key).finish(),
  )
}

// Two of these make a name. Some names differ only in ways that are easily ignored.
const name_starts: List<Text> = [
  "",
  "Eva",
  "stra\u{df}e",
  "strasse",
  "a b",
  "a%2Fb",
  "a?b#c;d",
  "a\\b",
]

const name_ends: List<Text> = ["x", "@", "@x", "@example.org", "\u{ff20}example.org"]

// ## Accounts

test "a wrong password is refused, and so is a name that's taken in another case" {
  with_server(() => {
    _ = sign_up("ann")
    expect refusal(anonymous().post("/login", account("ann"))) == "401 bad_password"
    expect refusal(anonymous().post("/join", account("ANN"))) == "409 taken"
  })
}

test "logging out ends just that token, and leaves its person's claims" {
  with_server(() => {
    suite = settled_suite()
    claims = "{suite.band.path}/claims"
    first = suite.band.new_helper("ann")
    second = as_user("ann again")
      .with_login(anonymous().post("/login", "name=ann&password=ann+password", :form))
    expect claim_page(first, suite.desk, 1).status() == 200

    expect first.post("/logout", "").status() == 204
    expect first.get(claims).status() == 401
    kill()
    start([])
    expect first.get(claims).status() == 401
    expect second.get(claims).int_at("claims.0.page") == 1
    expect finish_page(second, suite.desk, 1, 1).status() == 200
  })
}

test "a name with an @ can't be signed up, and the refusal says why" {
  with_older_accounts(["taken@example.org"], () => {
    for name in ["eva@example.org", "@eva", "taken@example.org"] {
      reply = anonymous().post("/join", account(name))
      expect refusal(reply) == "400 bad_name" and reply.contains("can't have an @")
    }

    by_form = anonymous().post("/join", "name=eva%40example.org&password=a+long+password", :form)
    expect refusal(by_form) == "400 bad_name"
    for name in ["eva@example.org", "@eva"] {
      expect anonymous().post("/login", account(name)).status() == 401
    }
  })
}

// ## Founding an orchestra

test "a member founds up to ten orchestras, which outlast a crash" {
  with_server(() => {
    expect anonymous().post("/orchestras", `{"name":"Sinfonia"}`).status() == 401
    lib = sign_up("lib")
    expect lib.post("/orchestras", `{"name":" "}`).status() == 400
    for _ in 0..10 {
      expect lib.post("/orchestras", `{"name":"Sinfonia"}`).status() == 201
    }

    kill()
    start([])
    expect lib.post("/orchestras", `{"name":"Sinfonia"}`).status() == 409
  })
}

test "an orchestra still counts toward its founder's ten once they've left it" {
  with_server(() => {
    flo = sign_up("flo")
    _ = sign_up("cy")
    ids = List.filled_by(10, _ => flo.post("/orchestras", `{"name":"Sinfonia"}`).text_at("id"))
    people = "/orchestras/{ids[0]}/people"
    expect flo.put("{people}/cy", `{"is_librarian":true}`).status() == 200
    expect flo.delete("{people}/flo").status() == 204

    expect flo.get("/orchestras").int_at("orchestras.size") == 9
    expect flo.post("/orchestras", `{"name":"Sinfonia"}`).status() == 409
  })
}

test "a person's orchestras are listed a hundred at a time, in the order that they were founded" {
  with_server(() => {
    cy = sign_up("cy")
    founders = List.filled_by(11, i => sign_up("founder-{i}"))
    ids = List.filled_by(101, i => {
      founder = founders[i % founders.size]
      id = founder.post("/orchestras", `{"name":"Sinfonia"}`).text_at("id")
      expect founder.put("/orchestras/{id}/people/cy", `{}`).status() == 200
      id
    })

    first = cy.get("/orchestras")
    expect first.int_at("orchestras.size") == 100
    expect List.filled_by(100, i => first.text_at("orchestras.{i}.id")) == ids[..100]

    rest = cy.get("/orchestras?from={first.text_at("next").percent_encode()}")
    expect rest.body == "\{\"orchestras\":[\{\"id\":\"{ids[100]}\",\"name\":\"Sinfonia\"}]}"
  })
}

test "while a founding key is set, it takes that key to found an orchestra, and for nothing else" {
  with_server(() => {
    band = new_band("a")
    since = checkpoint()
    start(["FOUNDING_KEY={founding_key}"])
    ann = sign_up("ann")
    wrong_keys: List<Text> = [
      "",
      "Rosin-and-horsehair-2027",
      "rosin-and-horsehair-202",
      "{founding_key}7",
      "{founding_key} ",
    ]
    var replies = wrong_keys.map(key => found_with(ann, key))
    replies.push(ann.post("/orchestras", `{"name":"Camerata"}`))
    replies.push(ann.post("/orchestras", `{"name":"Camerata","founding_key":null}`))
    replies.push(band.librarian.post("/orchestras", `{"name":"Camerata"}`))
    for reply in replies { expect refusal(reply) == "403 not_invited" }
    expect ann.get("/orchestras").int_at("orchestras.size") == 0
    expect stored_rows("orchestras").size == 1

    // A retry gets the first reply, as it does without a key.
    retrying = ann.with_header("idempotency-key", "her-first-orchestra")
    founded = found_with(retrying, founding_key)
    expect founded.status() == 201
    expect found_with(retrying, founding_key).body == founded.body
    piece = `{"title":"Suite","first_rehearsal":"2027-03-10","measures":8}`
    expect band.librarian.post("{band.path}/pieces", piece).status() == 201

    // Nor does the key come back out of a request that can't be read.
    unreadable = [
      "\{\"name\":\" \",\"founding_key\":\"{founding_key}\"}",
      "\{\"name\":\"Camerata\",\"founding_key\":[\"{founding_key}\"]}",
      "\{\"name\":\"Camerata\",\"foundingKey\":\"{founding_key}\"}",
      "\{\"name\":\"Camerata\",\"founding_key\":{founding_key}}",
    ].map(body => ann.post("/orchestras", body))
    for reply in unreadable { expect reply.status() == 400 }
    for reply in replies + unreadable + [founded] { expect not reply.contains(founding_key) }
    expect since.places_reached(founding_key) == []
    expect count_writes_containing(founding_key) == 0
  })
}

test "without a founding key, or with an empty one, the field is ignored" {
  with_server(() => {
    ann = sign_up("ann")
    is_emptied = each(false, true)
    if is_emptied {
      start(["FOUNDING_KEY={founding_key}"])
      expect refusal(found_with(ann, "anything")) == "403 not_invited"
      start(["FOUNDING_KEY="])
    }

    for key in ["", "anything", founding_key] { expect found_with(ann, key).status() == 201 }
    expect ann.post("/orchestras", `{"name":"Camerata"}`).status() == 201
  })
}

// ## Seats

test "a librarian seats people, with one leader to a section" {
  with_server(() => {
    band = new_band("a")
    people = "{band.path}/people"
    expect band.helper.get("/orchestras").text_at("orchestras.0.name") == "a"
    expect band.helper.get(people).json_at("people.2")
      == `{"name":"a-violist","is_librarian":false,"leads":"viola"}`

    expect refusal(band.helper.put("{people}/a-helper", `{"leads":"bass"}`)) == "403 not_librarian"
    expect band.librarian.put("{people}/nobody", `{}`).status() == 404
    expect refusal(band.librarian.put("{people}/a-helper", `{"leads":"viola"}`)) == "409 has_leader"

    expect band.librarian.delete("{people}/a-violist").status() == 204
    expect band.violist.get(people).status() == 404
    expect band.librarian.put("{people}/a-helper", `{"leads":"viola"}`).status() == 200
  })
}

test "an orchestra keeps a librarian" {
  with_server(() => {
    band = new_band("a")
    own_seat = "{band.path}/people/a-librarian"
    expect band.librarian.put(own_seat, `{}`).status() == 409
    expect band.librarian.delete(own_seat).status() == 409

    expect band.librarian.put("{band.path}/people/a-helper", `{"is_librarian":true}`).status()
      == 200
    expect band.librarian.delete(own_seat).status() == 204
  })
}

test "anyone may leave, which ends just their own claims" {
  with_server(() => {
    band = new_band("a")
    (ann, bo) = (band.new_helper("ann"), band.new_helper("bo"))
    piece = band.add_piece("Suite", measures: 8)
    desk = band.add_copy(piece, "violin_1", "Desk 2", [4, 8])
    _ = decide(band.concertmaster, piece, "violin_1", 1, 8)
    expect send_back(ann, desk, 2).status() == 200
    retrying = ann.with_header("idempotency-key", "her-claim-on-page-1")
    expect claim_page(retrying, desk, 1).status() == 200
    expect claim_page(bo, desk, 2).status() == 200

    expect refusal(ann.delete("{band.path}/people/bo")) == "403 not_librarian"
    expect ann.delete("{band.path}/people/ann").status() == 204
    expect band.queue() == ["copying Suite Desk 2 p1"]
    expect bo.get(desk).text_at("pages.1.claimed_by") == "bo"
    expect ann.get("{band.path}/queue").status() == 404
    expect ann.get("/orchestras").int_at("orchestras.size") == 0
    expect ann.delete("{band.path}/people/ann").status() == 404
    expect refusal(claim_page(retrying, desk, 1)) == "409 already_done"
    expect band.librarian.delete("{band.path}/people/a-librarian").status() == 409

    // A leader who leaves makes way for another.
    expect band.violist.delete("{band.path}/people/A-Violist").status() == 204
    expect band.librarian.put("{band.path}/people/bo", `{"leads":"viola"}`).status() == 200
  })
}

test "when two librarians leave at once, one stays, and nobody who leaves is left with a claim" {
  with_server(() => {
    band = new_band("a")
    piece = band.add_piece("Suite")
    desk = band.add_copy(piece, "violin_1", "Desk 1", [12])
    _ = decide(band.concertmaster, piece, "violin_1", 1, 12)
    people = "{band.path}/people"
    _ = band.librarian.put("{people}/a-violist", `{"is_librarian":true}`)

    calls = [
      band.librarian.new_request("DELETE", "{people}/a-librarian", ""),
      band.violist.new_request("DELETE", "{people}/a-violist", ""),
      band.helper.new_request("DELETE", "{people}/a-helper", ""),
      band.helper.new_request("POST", "{desk}/pages/1/claim", ""),
    ]
    statuses = simulate(only: [], () => tasks.map_index(4, i => calls[i].send().status()))
    expect statuses[..2].sorted() == [204, 409]
    expect statuses[2] == 204 and statuses[3] is 200 | 404
    expect band.concertmaster.get(desk).text_at("pages.0.status") == "to_copy"
  })
}

// ## Finding someone by their name

test "whoever signs up can be seated, and whoever is listed can be changed and removed, by that name" {
  end = each(name_ends)
  names = name_starts.map(it => it + end)
  is_older = each(false, true)
  with_older_accounts(if is_older { names } else { [] }, () => {
    ann = sign_up("ann")
    for name in names {
      if not is_older and anonymous().post("/join", account(name)).status() == 400 {
        expect name.has('@')
        continue
      }

      // An older account may only have been able to get a seat by founding an orchestra.
      (founder, joiner) = if is_older { (log_in(name), "ann") } else { (copy ann, name[..]) }
      people =
        "/orchestras/{founder.post("/orchestras", `{"name":"Sinfonia"}`).text_at("id")}/people"
      expect founder.put("{people}/{joiner.percent_encode()}", `{"is_librarian":true}`).status()
        == 200

      listed = ann.get(people)
      shown = ["0", "1"].map(at => listed.text_at("people.{at}.name")).filter(it => it != "ann")
      expect shown == [name]
      for other in names.filter(it => it != name) {
        expect ann.delete("{people}/{other.percent_encode()}").status() == 404
      }

      seat = "{people}/{name.percent_encode()}"
      expect ann.put(seat, `{"leads":"bass"}`).text_at("name") == name
      expect ann.delete(seat).status() == 204
      expect ann.get(people).json_at("people") == `[{"name":"ann","is_librarian":true}]`
    }
  })
}

test "a librarian can change or remove someone who is named like an email address, but not seat them" {
  with_older_accounts(["eva@example.org"], () => {
    (eva, ann) = (log_in("eva@example.org"), sign_up("ann"))
    people = "/orchestras/{eva.post("/orchestras", `{"name":"Sinfonia"}`).text_at("id")}/people"
    expect eva.put("{people}/ann", `{"is_librarian":true}`).status() == 200

    seat = "{people}/eva@example.org"
    expect ann.put(seat, `{"leads":"violin_1"}`).body
      == `{"name":"eva@example.org","is_librarian":false,"leads":"violin_1"}`
    expect refusal(eva.put(seat, `{"is_librarian":true}`)) == "403 not_librarian"

    // Her seat here doesn't let another orchestra give her one.
    other = ann.post("/orchestras", `{"name":"Camerata"}`).text_at("id")
    expect ann.put("/orchestras/{other}/people/eva@example.org", `{}`).status() == 404

    expect ann.delete(seat).status() == 204
    expect eva.get(people).status() == 404
    expect ann.put(seat, `{}`).status() == 404 and ann.delete(seat).status() == 404
  })
}

test "a founder who is named like an email address can leave too" {
  with_older_accounts(["ann@example.com"], () => {
    ann = log_in("ann@example.com")
    people = "/orchestras/{ann.post("/orchestras", `{"name":"Sinfonia"}`).text_at("id")}/people"
    expect ann.delete("{people}/ann@example.com").status() == 409

    bo = sign_up("bo")
    expect ann.put("{people}/bo", `{"is_librarian":true}`).status() == 200
    expect ann.delete("{people}/someone@example.com").status() == 404
    expect ann.delete("{people}/Ann@example.com").status() == 204
    expect bo.get(people).json_at("people") == `[{"name":"bo","is_librarian":true}]`
  })
}
