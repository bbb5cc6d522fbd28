// Runs the real server on a simulated network, disk and clock. The tests here cover every route at
// once, and src/scenes/ has those on each subject.
import json
import server/access_test { Customer }
import server/request_search
import server/scenarios { TestClient, anonymous, served_routes, start }
import server/verbs { Verbs }
import ./clients {
  account, claim_page, correct, correction_body, decide, edition_body, finish_page, follow,
  following, id_of, library_rows, new_band, new_suite, previewed, send_back,
}
import ./score { Section }

with scenarios

// ## Starting the server

pub fn with_server(scene: fn()) { scenarios.run(main, scene) }

// Begins with accounts under these names, which an earlier version let people sign up.
pub fn with_older_accounts(names: [Str], scene: fn()) {
  scenarios.run(either_version, settings: ["IS_OLDER=1"], () => {
    for name in names {
      expect anonymous().post("/join", account(name)).status() == 200
    }

    start(["IS_OLDER=0"])
    scene()
  })
}

// The server, or if IS_OLDER is set, just the sign-up of an earlier version, which allowed an @.
fn either_version() -> u8 {
  if Env.get("IS_OLDER") != "1" { return main() }
  serve_older_sign_up() catch _ { return 1 }
  0
}

fn serve_older_sign_up() {
  with saved_state.Store = database.open() {
    http.serve("127.0.0.1", 8090, http.Config {}, sign_in, http.coded_errors, router => {
      router.with(
        members.slow,
        group => group.write(
          "POST /join",
          (_: http.Anyone<http.NoLimit>, request: http.Request) => {
            members.sign_up_by_name(request, database)
          },
        ),
      )
    }, store: database.upkeep())
  }
}

// ## What a write may be sent

// It fails for a new route until that has a request here.
test "no write changes a library if it's sent anything that it doesn't read" {
  with_server(() => {
    suite = new_suite()
    (band, lib) = (suite.band, suite.band.librarian)
    orchestra = "/orchestras/:orchestra_id"
    piece = "{orchestra}/pieces/:piece_id"
    (edition, desk) = ("{piece}/editions/:edition_id", "{piece}/copies/:copy_id")
    ids = [
      (":orchestra_id", id_of(band.path)),
      (":piece_id", id_of(suite.piece)),
      (":edition_id", suite.edition_id[..]),
      (":copy_id", id_of(suite.desk)),
      (":page", "1"),
      (":name", "a-helper"),
    ]
    other_edition = band.add_edition(suite.piece, "viola", [(1, 1, 30)]).text_at("id")

    // Each of these works, in this order.
    requests: List<(TestClient, Str, Text, Text)> = [
      (lib, "POST", "/orchestras", `{"name":"Camerata"}`),
      (lib, "PUT", "{orchestra}/people/:name", `{"leads":"bass"}`),
      (lib, "DELETE", "{orchestra}/people/:name", ""),
      (
        lib,
        "POST",
        "{orchestra}/pieces",
        `{"title":"Air","first_rehearsal":"2027-03-10","measures":4}`,
      ),
      (lib, "PATCH", piece, `{"title":"Partita"}`),
      (band.concertmaster, "POST", "{piece}/bowings/:section", `{"first":1,"last":30}`),
      (band.violist, "POST", "{piece}/bowings/:section/follow", following("take", seen: 1)),
      (lib, "POST", "{piece}/editions", edition_body("bass", [(1, 1, 30)])),
      (lib, "PATCH", edition, correction_body([(1, 1, 30)])),
      (lib, "POST", "{piece}/copies", "\{\"edition_id\":\"{other_edition}\",\"label\":\"Desk 2\"}"),
      (lib, "POST", "{desk}/pages/:page/claim", ""),
      (lib, "DELETE", "{desk}/pages/:page/claim", ""),
      (lib, "POST", "{desk}/pages/:page/claim", ""),
      (lib, "POST", "{desk}/pages/:page/done", `{"revision":2}`),
      (lib, "POST", "{desk}/pages/:page/redo", ""),
      (lib, "PUT", "{desk}/loan", `{"borrower":"Ines"}`),
      (lib, "DELETE", "{desk}/loan", ""),
      (lib, "DELETE", desk, ""),
      (lib, "DELETE", edition, ""),
      (lib, "DELETE", piece, ""),
    ]
    writes = served_routes()
      .filter(((method, route)) => { method != "GET" and route.starts_with("/orchestras") })
    expect Set.of(writes)
      == Set.of(requests.map(((_, method, route, _)) => (Text(method), copy route)))

    nothing = each("", "\{}", "\{ }\n")
    for (client, method, route, body) in requests {
      var path =
        route.replace(":section", if route.ends_with("follow") { "viola" } else { "violin_1" })
      for (name, id) in ids { path = path.replace(name, id) }
      sent = if body == "" { Text(nothing) } else { body }

      saved = library_rows()
      for query in ["preview=true", "preview=false", "preview", "%70review=true", "&x=", "=1"] {
        expect client.new_request(method, "{path}?{query}", sent).send().status() == 400
      }

      with_preview = if body == "" { Text(`{"preview":true}`) } else { previewed(body) }
      expect client.new_request(method, path, with_preview).send().status()
        == if route.contains("bowings") { 200 } else { 400 }
      for other in [`{"x":1}`, `{}{"preview":true}`, "preview=true", "[]", "null", " "] {
        expect client.new_request(method, path, other).send().status() == 400
      }

      expect client.new_request(method, path, "preview=true", :form).send().status() == 400
      expect library_rows() == saved

      // A bare ? has no parameter.
      expect client.new_request(method, "{path}?", sent).send().status() is 200 | 201 | 204
      expect library_rows() != saved
    }
  })
}

// ## What an outsider is told

// What a client is told by each route about a piece, or about its edition or its copy.
fn told_of_piece(client: TestClient, piece: Str, edition_id: Str, copy_id: Str) -> List<Text> {
  (pieces, piece_id) = piece.cut_last('/')
  orchestra = pieces.trim_suffix("/pieces")
  desk = "{piece}/copies/{copy_id}"
  replies = [
    client.get("{orchestra}/queue?piece_id={piece_id else ""}"),
    client.get("{orchestra}/copies?piece_id={piece_id else ""}"),
    client.get("{orchestra}/pending/viola?piece_id={piece_id else ""}"),
    client.patch(piece, `{"title":"Mine"}`),
    client.get("{piece}/bowings/violin_1"),
    client.post("{piece}/bowings/violin_1", `{"first":1,"last":99}`),
    client.post("{piece}/bowings/violin_1/follow", following("take", seen: 1)),
    client.get("{piece}/editions"),
    client.post("{piece}/editions", edition_body("bass", [(1, 1, 3)])),
    correct(client, piece, edition_id, [(1, 1, 3)]),
    client.delete("{piece}/editions/{edition_id}"),
    client.post(
      "{piece}/copies",
      json.object().put("edition_id", edition_id).put("label", "Desk 1").finish(),
    ),
    client.get(desk),
    claim_page(client, desk, 1),
    finish_page(client, desk, 1, 1),
    client.delete("{desk}/pages/1/claim"),
    send_back(client, desk, 1),
    client.put("{desk}/loan", `{"borrower":"Ines"}`),
    client.delete("{desk}/loan"),
    client.delete(desk),
    client.delete(piece),
  ]
  replies.map(reply => "{reply.status()} {reply.body}")
}

fn told_of_orchestra(client: TestClient, orchestra: Str) -> List<Text> {
  reads = ["people", "pieces", "copies", "queue", "claims", "pending/viola"].map(
    list => client.get("{orchestra}/{list}")
  )
  writes = [
    client.put("{orchestra}/people/a-helper", `{"leads":"viola"}`),
    client.delete("{orchestra}/people/a-librarian"),
    client.post(
      "{orchestra}/pieces",
      `{"title":"Suite","first_rehearsal":"2027-03-10","measures":4}`,
    ),
  ]
  (reads + writes).map(reply => "{reply.status()} {reply.body}")
}

// The access test doesn't notice a refusal that gives something away, as a 403 or a 409 would.
// server/two_worlds does, but with this many ids in a path it runs past the test runner's limits.
test "an outsider is told the same of another orchestra's things as of ones that don't exist" {
  with_server(() => {
    (band, rival) = (new_band("a"), new_band("b"))
    piece = band.add_piece("Suite")
    desk = band.add_copy(piece, "violin_1", "Desk 1", [12])
    _ = decide(band.concertmaster, piece, "violin_1", 1, 12)
    _ = claim_page(band.helper, desk, 1)
    shown = band.helper.get(desk)
    (edition_id, copy_id) = (shown.text_at("edition_id"), shown.text_at("id"))

    // The outsider has every right in an orchestra of their own.
    outsider = rival.librarian
    _ = rival.librarian.delete("{rival.path}/people/b-concertmaster")
    expect outsider.put(
      "{rival.path}/people/b-librarian",
      `{"is_librarian":true,"leads":"violin_1"}`,
    ).status() == 200

    not_found = outsider.get("/orchestras/unknown/pieces")
    expect not_found.status() == 404
    told = told_of_orchestra(outsider, band.path)
      + told_of_orchestra(outsider, "/orchestras/unknown")
      + told_of_piece(outsider, piece, edition_id, copy_id)
      + told_of_piece(outsider, piece.replace(band.path, rival.path), edition_id, copy_id)
      + told_of_piece(outsider, "{rival.path}/pieces/unknown", "unknown", "unknown")
    for reply in told { expect reply == "404 {not_found.body}" }

    expect band.helper.get(desk).body == shown.body
    expect outsider.get("/orchestras").int_at("orchestras.size") == 1
  })
}

// ## Tests that find each route by themselves

// Both start from an orchestra like this one.
fn set_up_customer(name: Str) -> Customer {
  band = new_band(name)
  spare = band.new_helper("{name}-spare")
  piece = band.add_piece("{name} suite")

  // The access test tries each leader's own passage. Unless one has no optional field, it also
  // reports that it couldn't post for every section.
  _ = band.concertmaster.post("{piece}/bowings/violin_1", `{"first":1,"last":12}`)
  _ = decide(band.concertmaster, piece, "violin_1", 1, 12, [(2, "{name} down")])
  _ = decide(band.violist, piece, "viola", 1, 12, [(2, "{name} up")])
  other_leaders = ["violin_2", "cello", "bass"].map(section => {
    leader = band.new_leader("{name}-{section}", section)
    expect decide(leader, piece, section, 1, 8, [(2, "{name} {section}")]).status() == 200
    leader
  })

  for preview in [true, false] {
    body = previewed(following("keep", seen: 6)).replace("true", "{preview}")
    expect band.violist.post("{piece}/bowings/viola/follow", body).status() == 200
  }

  _ = decide(band.concertmaster, piece, "violin_1", 7, 7, [(7, "{name} slur")])
  for how in ["match", "keep", "take"] {
    expect follow(band.violist, piece, "viola", how).status() == 200
  }

  desks = Section.all.map(section => band.add_copy(piece, section.name, "{name} desk", [4, 8, 12]))
  unused = band.add_edition(piece, "viola", [(1, 1, 12)]).text_at("id")
  _ = band.librarian.delete("{piece}/editions/{unused}")
  band.copy_pages(desks[0], [1])
  _ = claim_page(band.helper, desks[0], 2)
  _ = band.helper.delete("{desks[0]}/pages/2/claim")
  edition_id = band.helper.get(desks[0]).text_at("edition_id")
  expect correct(band.librarian, piece, edition_id, [(1, 1, 3), (2, 4, 9), (3, 10, 12)]).status()
    == 200
  _ = claim_page(band.librarian, desks[0], 2)
  _ = claim_page(spare, desks[0], 3)
  _ = band.librarian.put("{desks[1]}/loan", json.object().put("borrower", name).finish())

  Customer {
    people: [band.librarian, band.concertmaster, band.violist] + other_leaders + [band.helper],
    leavers: [(spare, band.librarian.new_request("DELETE", "{band.path}/people/{name}-spare", ""))],
  }
}

test "each route keeps orchestras apart" {
  set_time_limit(5m)

  // An account belongs to no orchestra, so any librarian may seat any member by their name.
  seating = "PUT /orchestras/:orchestra_id/people/:name"
  access_test.run(with_server, set_up_customer, [:shared_input(seating, "name")])
}

test "no sequence of requests breaks a rule" (seed: request_search.Seed) {
  set_time_limit(5m)
  request_search.run(with_server, seed, set_up_customer)
}
