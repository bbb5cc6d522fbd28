// Helpers for the tests that call the server.
import json
import server/scenarios { Reply, StoredRow, TestClient, anonymous, as_user, stored_rows }

pub fn sign_up(name: Str) -> TestClient {
  as_user(name).with_login(anonymous().post("/join", "name={name}&password={name}+password", :form))
}

// The body of a request to sign up or log in.
pub fn account(name: Str) -> Text {
  json.object().put("name", name).put("password", "a long password").finish()
}

// The status and the error's code, as in "409 has_leader".
pub fn refusal(reply: Reply) -> Text { "{reply.status()} {reply.text_at("error")}" }

pub fn id_of(path: Str) -> Str { path.cut_last('/').1 else panic("a path has a slash") }

// Every saved row, apart from the accounts.
pub fn library_rows() -> List<StoredRow> {
  ["orchestras", "seats", "pieces", "scores", "editions", "booklets"].flat_map(
    it => stored_rows(it)
  )
}

// ## An orchestra and its people

// An orchestra, with a client for each kind of person in it.
pub data Band {
  path: Text,
  librarian: TestClient,
  concertmaster: TestClient,
  violist: TestClient,  // leads the violas
  helper: TestClient,
}

// Its people's names begin with `name`.
pub fn new_band(name: Str) -> Band {
  librarian = sign_up("{name}-librarian")
  path = "/orchestras/{librarian.post("/orchestras", "\{\"name\":\"{name}\"}").text_at("id")}"
  Band {
    path,
    librarian,
    concertmaster: recruit(librarian, path, "{name}-concertmaster", `{"leads":"violin_1"}`),
    violist: recruit(librarian, path, "{name}-violist", `{"leads":"viola"}`),
    helper: recruit(librarian, path, "{name}-helper", `{}`),
  }
}

pub fn Band.new_helper(self, name: Str) -> TestClient { recruit(@librarian, @path, name, `{}`) }

pub fn Band.new_leader(self, name: Str, section: Str) -> TestClient {
  recruit(@librarian, @path, name, json.object().put("leads", section).finish())
}

fn recruit(librarian: TestClient, path: Str, name: Str, seat: Str) -> TestClient {
  person = sign_up(name)
  expect librarian.put("{path}/people/{name}", seat).status() == 200
  person
}

// Has `send` make an outsider's request for a path in this orchestra, and returns its status. They
// have to be told just what they would be if there were no such orchestra.
pub fn Band.outsider_status(self, path: Str, send: fn(Str) -> Reply) -> Int {
  told = send(path)
  of_none = send(path.replace(@path, "/orchestras/none"))
  expect told.status() == of_none.status() and told.body == of_none.body
  told.status()
}

// ## Pieces, editions and copies

// Adds a piece, and returns its path.
pub fn Band.add_piece(
  self,
  title: Str,
  first_rehearsal: Str = "2027-03-10",
  measures: Int = 12,
) -> Text {
  body = json.object()
    .put("title", title)
    .put("first_rehearsal", first_rehearsal)
    .put("measures", measures)
  "{@path}/pieces/{@librarian.post("{@path}/pieces", body.finish()).text_at("id")}"
}

// A page's number, its first measure and its last.
pub type Listing = (Int, Int, Int)

// Pages that are numbered from 1, and end with these measures.
pub fn pages_ending_at(ends: [Int]) -> List<Listing> {
  List.filled_by(ends.size, i => (i + 1, if i == 0 { 1 } else { ends[i - 1] + 1 }, ends[i]))
}

data SentPage is json.Json { number: Int, first: Int, last: Int }

fn sent_pages(pages: [Listing]) -> List<SentPage> {
  pages.map(((number, first, last)) => SentPage { number, first, last })
}

pub fn page_list(pages: [Listing]) -> Text { json.encode(sent_pages(pages)) }

pub fn edition_body(section: Str, pages: [Listing], name: Str = "Urtext") -> Text {
  json.object().put("name", name).put("section", section).put("pages", sent_pages(pages)).finish()
}

pub fn Band.add_edition(
  self,
  piece: Str,
  section: Str,
  pages: [Listing],
  name: Str = "Urtext",
) -> Reply {
  @librarian.post("{piece}/editions", edition_body(section, pages, name))
}

pub fn correction_body(pages: [Listing]) -> Text {
  json.object().put("pages", sent_pages(pages)).finish()
}

pub fn correct(person: TestClient, piece: Str, edition_id: Str, pages: [Listing]) -> Reply {
  person.patch("{piece}/editions/{edition_id}", correction_body(pages))
}

// Adds a copy, in an edition of its own, and returns its path.
pub fn Band.add_copy(
  self,
  piece: Str,
  section: Str,
  label: Str,
  page_ends: [Int],
  has_old_marks: Bool = false,
) -> Text {
  edition_id = @add_edition(piece, section, pages_ending_at(page_ends)).text_at("id")
  @add_copy_of(piece, edition_id, label, has_old_marks)
}

pub fn Band.add_copy_of(
  self,
  piece: Str,
  edition_id: Str,
  label: Str,
  has_old_marks: Bool = false,
) -> Text {
  body = json.object()
    .put("edition_id", edition_id)
    .put("label", label)
    .put("has_old_marks", has_old_marks)
    .finish()
  "{piece}/copies/{@librarian.post("{piece}/copies", body).text_at("id")}"
}

// The status of each of a copy's pages, after the copy's own, as in "stale: done to_erase".
pub fn Band.statuses(self, copy_path: Str) -> Text {
  shown = @librarian.get(copy_path)
  pages = List.filled_by(shown.int_at("pages.size"), i => shown.text_at("pages.{i}.status"))
  "{shown.text_at("status")}: {pages.join(" ")}"
}

pub fn Band.pages(self, copy_path: Str) -> List<Listing> {
  shown = @helper.get(copy_path)
  List.filled_by(shown.int_at("pages.size"), i => {
    page = "pages.{i}"
    (shown.int_at("{page}.number"), shown.int_at("{page}.first"), shown.int_at("{page}.last"))
  })
}

// The labels of the copies that are stale.
pub fn Band.stale_copies(self) -> List<Text> {
  shown = @helper.get("{@path}/copies?status=stale")
  List.filled_by(shown.int_at("copies.size"), i => shown.text_at("copies.{i}.label"))
}

// ## Bowings

// Settles a passage, having just read the concertmaster's marks.
pub fn decide(
  leader: TestClient,
  piece: Str,
  section: Str,
  first: Int,
  last: Int,
  marks: [(Int, Str)] = [],
) -> Reply {
  seen = leader.get("{piece}/bowings/violin_1").int_at("revision")
  listed = marks.map(((measure, mark)) => SentMark { measure, mark })
  body = json.object().put("first", first).put("last", last).put("seen", seen).put("marks", listed)
  leader.post("{piece}/bowings/{section}", body.finish())
}

data SentMark is json.Json { measure: Int, mark: Text }

// Follows measures 1 to 12, having just read the concertmaster's marks.
pub fn follow(leader: TestClient, piece: Str, section: Str, how: Str) -> Reply {
  seen = leader.get("{piece}/bowings/violin_1").int_at("revision")
  leader.post("{piece}/bowings/{section}/follow", following(how, seen))
}

pub fn following(how: Str, seen: Int) -> Text {
  json.object().put("first", 1).put("last", 12).put("seen", seen).put("how", how).finish()
}

// The same request's body, as a preview.
pub fn previewed(body: Str) -> Text { body.trim_suffix("}") + `,"preview":true}` }

// The pages that a decision's reply lists, as in "A [1,2]".
pub fn reopened(reply: Reply) -> List<Text> {
  List.filled_by(reply.int_at("reopened.size"), i => {
    "{reply.text_at("reopened.{i}.label")} {reply.json_at("reopened.{i}.pages")}"
  })
}

// The reply to following, as in "revision 2, settled 10, reopened A [1,2]".
pub fn outcome(reply: Reply) -> Text {
  counts = "revision {reply.int_at("revision")}, settled {reply.int_at("settled")}"
  ([counts] + reopened(reply).map(pages => "reopened {pages}")).join(", ")
}

// A section's pending list, with each item as in "Suite 1-10" or "Suite 4 (up, down, hooked)".
pub fn Band.pending(self, section: Str, query: Str = "") -> List<Text> {
  shown = @helper.get("{@path}/pending/{section}{query}")
  List.filled_by(shown.int_at("items.size"), i => {
    [title, kind, first, last] = ["title", "kind", "first", "last"].map(
      field => shown.text_at("items.{i}.{field}")
    ) else panic("there are four")
    if kind == "new" { return "{title} {first}-{last}" }

    expect kind == "changed" and last == first
    marks = ["was", "now", "own"].map(field => shown.text_at("items.{i}.{field}"))
    "{title} {first} ({marks.join(", ")})"
  })
}

// ## Jobs

pub fn claim_page(helper: TestClient, copy_path: Str, page: Int) -> Reply {
  helper.post("{copy_path}/pages/{page}/claim", "")
}

pub fn finish_page(helper: TestClient, copy_path: Str, page: Int, revision: Int) -> Reply {
  helper.post("{copy_path}/pages/{page}/done", json.object().put("revision", revision).finish())
}

pub fn send_back(person: TestClient, copy_path: Str, page: Int) -> Reply {
  person.post("{copy_path}/pages/{page}/redo", "")
}

// Claims and finishes each of these pages.
pub fn Band.copy_pages(self, copy_path: Str, pages: [Int]) {
  for page in pages {
    revision = claim_page(@helper, copy_path, page).int_at("revision")
    expect finish_page(@helper, copy_path, page, revision).status() == 200
  }
}

// The queue, with each job as in "erasing Suite Desk 1 p2".
pub fn Band.queue(self, query: Str = "") -> List<Text> {
  shown = @helper.get("{@path}/queue{query}")
  List.filled_by(shown.int_at("jobs.size"), i => {
    words = ["task", "title", "label"].map(field => shown.text_at("jobs.{i}.{field}")).join(" ")
    "{words} p{shown.int_at("jobs.{i}.page.number")}"
  })
}

// ## One copy, from start to finish

// A piece of 30 measures, with one edition for the first violins and one copy of that.
pub data Suite { band: Band, piece: Text, edition_id: Text, desk: Text }

pub const three_pages: List<Listing> = [(1, 1, 10), (2, 11, 22), (3, 23, 30)]

pub fn new_suite(pages: [Listing] = three_pages, has_old_marks: Bool = false) -> Suite {
  band = new_band("a")
  piece = band.add_piece("Suite", measures: 30)
  edition_id = band.add_edition(piece, "violin_1", pages, "Peters").text_at("id")
  Suite {
    band,
    piece,
    edition_id,
    desk: band.add_copy_of(piece, edition_id, "Desk 1", has_old_marks),
  }
}

pub fn Suite.settle(self, first: Int, last: Int, marks: [(Int, Str)] = []) {
  expect decide(@band.concertmaster, @piece, "violin_1", first, last, marks).status() == 200
}

pub fn Suite.correct(self, pages: [Listing]) -> Reply {
  correct(@band.librarian, @piece, @edition_id, pages)
}

pub fn Suite.statuses(self) -> Text { @band.statuses(@desk) }

// Claims and finishes the page, and returns its job, as in "erase [1,2], write 2 up".
pub fn Suite.do_job(self, page: Int) -> Text {
  job = claim_page(@band.helper, @desk, page)
  expect finish_page(@band.helper, @desk, page, job.int_at("revision")).status() == 200
  marks = List.filled_by(job.int_at("write.size"), i => {
    "{job.int_at("write.{i}.measure")} {job.text_at("write.{i}.mark")}"
  })

  "erase {job.json_at("erase")}, write {marks.join("; ")}"
}

// All 30 measures are settled, with "down" at 2 and at 25.
pub fn settled_suite() -> Suite {
  suite = new_suite()
  suite.settle(1, 30, [(2, "down"), (25, "down")])
  suite
}

// The helper has then finished all three pages.
pub fn ready_suite() -> Suite {
  suite = settled_suite()
  suite.band.copy_pages(suite.desk, [1, 2, 3])
  suite
}
