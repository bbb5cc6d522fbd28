# Pencil Marks for Strings

An HTTP service for an orchestra's library. It turns the section leaders' bowing decisions into
page-by-page copying jobs, and finds the copies that a late change has made stale.

The concertmaster settles a passage, and the other leaders follow. Once every measure on a page is
settled, that page of each physical copy joins a queue, which goes by first rehearsal and skips the
copies that players have taken home. A change turns the copied pages that have its measures into
erasing jobs.

## Running it

    stet build
    tmp/main

It listens on `HOST` (127.0.0.1) and `PORT` (8080), and keeps its data in the folder `DATA` (data).
It upgrades an earlier version's data by itself, and going back after that takes a backup.

In this example, Ann is the librarian, the concertmaster and the helper. It needs curl.

```sh
api() { curl -s -X "$1" "127.0.0.1:8080$2" -H "Authorization: Bearer $token" ${3:+--json "$3"}; echo; }
field() { sed "s/.*\"$1\":\"\([^\"]*\)\".*/\1/"; }

token=$(curl -s 127.0.0.1:8080/join --json '{"name":"ann","password":"a long password"}' | field token)
orchestra=/orchestras/$(api POST /orchestras '{"name":"Sinfonia"}' | field id)
api PUT $orchestra/people/ann '{"is_librarian":true,"leads":"violin_1"}'

piece=$orchestra/pieces/$(api POST $orchestra/pieces \
  '{"title":"Holberg Suite","first_rehearsal":"2027-03-10","measures":72}' | field id)
edition=$(api POST $piece/editions '{"name":"Peters","section":"violin_1",
  "pages":[{"number":1,"first":1,"last":40},{"number":2,"first":41,"last":72}]}' | field id)
copy=$piece/copies/$(api POST $piece/copies "{\"edition_id\":\"$edition\",\"label\":\"Desk 1\"}" | field id)

# Settling measures 1 to 50 puts page 1 in the queue, but not page 2.
api POST $piece/bowings/violin_1 '{"first":1,"last":50,"marks":[{"measure":9,"mark":"down on 1"}]}'
api GET $orchestra/queue
api POST $copy/pages/1/claim
api POST $copy/pages/1/done '{"revision":1}'

# A late change makes the copy stale, and the page comes back as an erasing job.
api POST $piece/bowings/violin_1 '{"first":9,"last":9,"marks":[{"measure":9,"mark":"up on 1"}]}'
api GET "$orchestra/copies?status=stale"
api POST $copy/pages/1/claim
```

## Routes

`POST /join` and `POST /login` take `{name, password}` and return a `token`, which `POST /logout`
ends. Below, O is `/orchestras/:id`, P is `O/pieces/:id` and C is `P/copies/:id`. A field marked `?`
is optional. Anyone in an orchestra may read all of it, and may help.

| Route | Who | What it takes or gives |
|-|-|-|
| `POST`, `GET /orchestras` | anyone signed in | `{name}`. The founder is its librarian. The list goes on with `?from=` its `next` |
| `GET O/people` | | Each person's roles |
| `PUT`, `DELETE O/people/:name` | librarian | `{is_librarian?, leads?}`, which replaces their roles. `{}` is a helper |
| `POST`, `GET O/pieces` | librarian adds | `{title, first_rehearsal, measures}` |
| `PATCH`, `DELETE P` | librarian | `{title?, first_rehearsal?}` |
| `POST`, `GET P/editions`, `DELETE P/editions/:id` | librarian changes | `{name, section, pages: [{number, first, last}]}` |
| `POST P/copies`, `DELETE C` | librarian | `{edition_id, label, has_old_marks?}` |
| `PUT`, `DELETE C/loan` | librarian | `{borrower}`. The copy goes home, or comes back |
| `GET P/bowings/:section` | | The `revision`, the `marks`, and the passages that are `unsettled` |
| `POST P/bowings/:section` | its leader | `{first, last, marks?: [{measure, mark}], seen?}`. Gives the pages that it `reopened` |
| `GET O/queue` | | The first jobs. It takes `?piece_id=`, `section=` and `limit=` (50, up to 1,000) |
| `POST C/pages/:number/claim` | | Gives a `revision`, the measures to `erase`, and then the marks to `write` |
| `POST C/pages/:number/done` | its helper | `{revision}`, from the claim |
| `DELETE C/pages/:number/claim` | its helper, or a librarian | Gives the page up |
| `GET O/claims` | | The pages that you hold |
| `GET O/copies`, `GET C` | | Each copy's status, or one copy with its pages. The list takes `?piece_id=` and `status=` |

- The sections are `violin_1`, whose leader is the concertmaster, `violin_2`, `viola`, `cello` and
  `bass`.
- A passage settles every measure from `first` through `last`, and those that it doesn't list have
  no mark. Any leader but the concertmaster has to read `P/bowings/violin_1` first, and send its
  `revision` as `seen`. That way they can't follow a change that they haven't seen.
- A page is `waiting`, `to_copy`, `to_erase`, `claimed` or `done`. A copy is `ready` when all its
  pages are done. It's `stale` when a page still has the marks that it came with, or has been worked
  on and one of its measures has since been changed or unsettled. Otherwise it's `unfinished`.
- A decision's `reopened` names a page if a helper has ever claimed it, whether they hold it,
  finished it or gave it up, and the decision changes a mark on one of its measures, in its own
  section or in the concertmaster's. Old marks make no difference. A copy with no such page is left
  out.
- A refusal is `{error, message}`, where `error` is a code such as `concertmaster_first`.

## What's proved

- A copy is ready exactly when all its pages are done. A page is done only if it was finished and
  all its measures are settled. Whatever is decided after a page is claimed, it's done only while its
  marks are the ones that stood at the claim.
- A done page is reopened by a decision exactly when that changes a mark on one of its measures, in
  its own section or in the concertmaster's. A job erases just the measures that have changed.
- Whatever has happened to a page since its copy was added, with old marks or without, a decision
  counts it as reopened exactly when a helper has claimed it at some time and the decision changes
  a mark on one of its measures, in its own section or in the concertmaster's.
- A page that came with old marks is stale, and isn't done, until a helper has finished a job that
  erases all of it. So until then its copy isn't ready.
- Upgrading a page that an earlier version saved changes neither its status, nor whether it's stale,
  nor the measures to erase.
- A copy offers a page exactly when it's in the library, and the page is settled, unclaimed and not
  done. A page can't be claimed while it's unsettled or someone else holds it, and no page of a copy
  that's at home is held.
- A leader can settle only measures that the concertmaster has settled, and hasn't changed since the
  revision that the leader names.
- Every measure of a piece is on a page of each edition that's accepted for it.
- No job in the queue comes before one with an earlier first rehearsal.
- No route lets anyone but a section's leader change its bowings, short of removing the piece. None
  lets anyone but a librarian change an existing orchestra's people, pieces or editions, or add or
  remove a copy. None lets an outsider change a copy. These are also checked on every write.

The proofs trust Stet's store and sign-in.

## What's only tested

- That the routes pair each copy and edition with its own piece, and send out what was worked out.
- That the queue and the lists leave out no piece or copy.
- That a decision's reply lists the pages that count as reopened, and no copy that has none.
- That a copy saved by an earlier version loads, and which of its pages then count as claimed.
- That a job lists every mark to write, so that following it leaves the right marks on paper. A model
  checks that, with helpers who give up halfway and changes that overtake them.
- That outsiders can't read an orchestra's library, and who may lend a copy or end a claim.
- Requests that overlap, crashes and disk failures, the quotas, and the largest piece.

The service can't see the paper. It believes a helper who says that a page is done.
