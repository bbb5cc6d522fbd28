// Helpers for the tests that call the server.
import json
import server/scenarios { Reply, TestClient, anonymous, as_user }

pub fn sign_up(name: Str) -> TestClient {
  as_user(name).with_login(anonymous().post("/join", "name={name}&password={name}+password", :form))
}

// The status and the error's code, as in "409 has_leader".
pub fn refusal(reply: Reply) -> Text { "{reply.status()} {reply.text_at("error")}" }

// An orchestra, with a client for each kind of person in it.
pub data Band {
  path: Text,
  librarian: TestClient,
  concertmaster: TestClient,
  violist: TestClient,  // leads the violas
  helper: TestClient,
}

// Its people's names begin with `name`.
pub fn new_band(name: Str) -> Band {
  librarian = sign_up("{name}-librarian")
  path = "/orchestras/{librarian.post("/orchestras", "\{\"name\":\"{name}\"}").text_at("id")}"
  Band {
    path,
    librarian,
    concertmaster: recruit(librarian, path, "{name}-concertmaster", `{"leads":"violin_1"}`),
    violist: recruit(librarian, path, "{name}-violist", `{"leads":"viola"}`),
    helper: recruit(librarian, path, "{name}-helper", `{}`),
  }
}

pub fn Band.new_helper(self, name: Str) -> TestClient { recruit(@librarian, @path, name, `{}`) }

pub fn Band.new_leader(self, name: Str, section: Str) -> TestClient {
  recruit(@librarian, @path, name, json.object().put("leads", section).finish())
}

fn recruit(librarian: TestClient, path: Str, name: Str, seat: Str) -> TestClient {
  person = sign_up(name)
  expect librarian.put("{path}/people/{name}", seat).status() == 200
  person
}

// Adds a piece, and returns its path.
pub fn Band.add_piece(
  self,
  title: Str,
  first_rehearsal: Str = "2027-03-10",
  measures: Int = 12,
) -> Text {
  body = json.object()
    .put("title", title)
    .put("first_rehearsal", first_rehearsal)
    .put("measures", measures)
  "{@path}/pieces/{@librarian.post("{@path}/pieces", body.finish()).text_at("id")}"
}

// Sends an edition, given the measure that ends each of its pages.
pub fn Band.add_edition(self, piece: Str, section: Str, page_ends: [Int]) -> Reply {
  pages = List.filled_by(page_ends.size, i => {
    first = if i == 0 { 1 } else { page_ends[i - 1] + 1 }
    SentPage { number: i + 1, first, last: page_ends[i] }
  })

  body = json.object().put("name", "Urtext").put("section", section).put("pages", pages)
  @librarian.post("{piece}/editions", body.finish())
}

data SentPage is json.Json { number: Int, first: Int, last: Int }

// Each page is its number, first measure and last measure.
pub fn page_list(pages: [(Int, Int, Int)]) -> Text {
  json.encode(pages.map(((number, first, last)) => SentPage { number, first, last }))
}

pub fn correct(person: TestClient, piece: Str, edition_id: Str, pages: [(Int, Int, Int)]) -> Reply {
  person.patch("{piece}/editions/{edition_id}", "\{\"pages\":{page_list(pages)}}")
}

// Adds a copy, in an edition of its own, and returns its path.
pub fn Band.add_copy(
  self,
  piece: Str,
  section: Str,
  label: Str,
  page_ends: [Int],
  has_old_marks: Bool = false,
) -> Text {
  edition_id = @add_edition(piece, section, page_ends).text_at("id")
  @add_copy_of(piece, edition_id, label, has_old_marks)
}

pub fn Band.add_copy_of(
  self,
  piece: Str,
  edition_id: Str,
  label: Str,
  has_old_marks: Bool = false,
) -> Text {
  body = json.object()
    .put("edition_id", edition_id)
    .put("label", label)
    .put("has_old_marks", has_old_marks)
    .finish()
  "{piece}/copies/{@librarian.post("{piece}/copies", body).text_at("id")}"
}

// The status of each of a copy's pages, after the copy's own, as in "stale: done to_erase".
pub fn Band.statuses(self, copy_path: Str) -> Text {
  shown = @librarian.get(copy_path)
  pages = List.filled_by(shown.int_at("pages.size"), i => shown.text_at("pages.{i}.status"))
  "{shown.text_at("status")}: {pages.join(" ")}"
}

// Each of a copy's pages, as its number, first measure and last measure.
pub fn Band.pages(self, copy_path: Str) -> List<(Int, Int, Int)> {
  shown = @helper.get(copy_path)
  List.filled_by(shown.int_at("pages.size"), i => {
    page = "pages.{i}"
    (shown.int_at("{page}.number"), shown.int_at("{page}.first"), shown.int_at("{page}.last"))
  })
}

// The labels of the copies that are stale.
pub fn Band.stale_copies(self) -> List<Text> {
  shown = @helper.get("{@path}/copies?status=stale")
  List.filled_by(shown.int_at("copies.size"), i => shown.text_at("copies.{i}.label"))
}

// Settles a passage, having just read the concertmaster's marks.
pub fn decide(
  leader: TestClient,
  piece: Str,
  section: Str,
  first: Int,
  last: Int,
  marks: [(Int, Str)] = [],
) -> Reply {
  seen = leader.get("{piece}/bowings/violin_1").int_at("revision")
  listed = marks.map(((measure, mark)) => SentMark { measure, mark })
  body = json.object().put("first", first).put("last", last).put("seen", seen).put("marks", listed)
  leader.post("{piece}/bowings/{section}", body.finish())
}

data SentMark is json.Json { measure: Int, mark: Text }

// Follows measures 1 to 12, having just read the concertmaster's marks.
pub fn follow(leader: TestClient, piece: Str, section: Str, how: Str) -> Reply {
  seen = leader.get("{piece}/bowings/violin_1").int_at("revision")
  leader.post("{piece}/bowings/{section}/follow", following(how, seen))
}

pub fn following(how: Str, seen: Int) -> Text {
  json.object().put("first", 1).put("last", 12).put("seen", seen).put("how", how).finish()
}

// The same request's body, as a preview.
pub fn previewed(body: Str) -> Text { body.trim_suffix("}") + `,"preview":true}` }

pub fn claim_page(helper: TestClient, copy_path: Str, page: Int) -> Reply {
  helper.post("{copy_path}/pages/{page}/claim", "")
}

pub fn finish_page(helper: TestClient, copy_path: Str, page: Int, revision: Int) -> Reply {
  helper.post("{copy_path}/pages/{page}/done", json.object().put("revision", revision).finish())
}

pub fn send_back(person: TestClient, copy_path: Str, page: Int) -> Reply {
  person.post("{copy_path}/pages/{page}/redo", "")
}

// Claims and finishes each of these pages.
pub fn Band.copy_pages(self, copy_path: Str, pages: [Int]) {
  for page in pages {
    revision = claim_page(@helper, copy_path, page).int_at("revision")
    expect finish_page(@helper, copy_path, page, revision).status() == 200
  }
}

// The queue, with each job as in "erasing Suite Desk 1 p2".
pub fn Band.queue(self, query: Str = "") -> List<Text> {
  shown = @helper.get("{@path}/queue{query}")
  List.filled_by(shown.int_at("jobs.size"), i => {
    words = ["task", "title", "label"].map(field => shown.text_at("jobs.{i}.{field}")).join(" ")
    "{words} p{shown.int_at("jobs.{i}.page.number")}"
  })
}

// A section's pending list, with each item as in "Suite 1-10" or "Suite 4 (up, down, hooked)".
pub fn Band.pending(self, section: Str, query: Str = "") -> List<Text> {
  shown = @helper.get("{@path}/pending/{section}{query}")
  List.filled_by(shown.int_at("items.size"), i => {
    [title, kind, first, last] = ["title", "kind", "first", "last"].map(
      field => shown.text_at("items.{i}.{field}")
    ) else panic("there are four")
    if kind == "new" { return "{title} {first}-{last}" }

    expect kind == "changed" and last == first
    marks = ["was", "now", "own"].map(field => shown.text_at("items.{i}.{field}"))
    "{title} {first} ({marks.join(", ")})"
  })
}
