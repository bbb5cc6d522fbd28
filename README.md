# Pencil Marks for Strings

An HTTP service for an orchestra's library. It turns the section leaders' bowing decisions into
page-by-page copying jobs, and finds the copies that a late change has made stale.

The concertmaster settles a passage, and the other leaders follow. Once every measure on a page is
settled, that page of each physical copy joins a queue, which goes by first rehearsal and skips the
copies that players have taken home. A change turns the copied pages that have its measures into
erasing jobs.

## Running it

    stet build
    tmp/main

It listens on `HOST` (127.0.0.1) and `PORT` (8080), and keeps its data in the folder `DATA` (data).
It upgrades an earlier version's data by itself, and going back after that takes a backup.

**Set `FOUNDING_KEY` if anyone whom you don't trust can reach the server,** as when helpers use it from
home. All of its data is in memory, which one account can fill by founding orchestras, and then
everyone's writes get 507. While the key is set and isn't empty, founding takes the same text as
`founding_key`, or gets 403 `not_invited`. Existing orchestras and their helpers need no key.

The key doesn't guard against:
- Someone who has it, or who already has an orchestra, even one that they founded before it was set.
  Any librarian can fill their orchestra up to its quotas, and make others librarians.
- Signing up, which stays open. Each account takes a little memory, and a stranger can still flood
  the server with requests.
- Guessing or eavesdropping. Wrong tries aren't limited, so choose a long random key, and put the
  server behind HTTPS. To change the key, restart with another.

In this example, Ann is the librarian, the concertmaster and the helper. It needs curl.

```sh
api() { curl -s -X "$1" "127.0.0.1:8080$2" -H "Authorization: Bearer $token" ${3:+--json "$3"}; echo; }
field() { sed "s/.*\"$1\":\"\([^\"]*\)\".*/\1/"; }

token=$(curl -s 127.0.0.1:8080/join --json '{"name":"ann","password":"a long password"}' | field token)
orchestra=/orchestras/$(api POST /orchestras '{"name":"Sinfonia"}' | field id)
api PUT $orchestra/people/ann '{"is_librarian":true,"leads":"violin_1"}'

piece=$orchestra/pieces/$(api POST $orchestra/pieces \
  '{"title":"Holberg Suite","first_rehearsal":"2027-03-10","measures":72}' | field id)
edition=$(api POST $piece/editions '{"name":"Peters","section":"violin_1",
  "pages":[{"number":1,"first":1,"last":40},{"number":2,"first":41,"last":72}]}' | field id)
copy=$piece/copies/$(api POST $piece/copies "{\"edition_id\":\"$edition\",\"label\":\"Desk 1\"}" | field id)

# Settling measures 1 to 50 puts page 1 in the queue, but not page 2.
api POST $piece/bowings/violin_1 '{"first":1,"last":50,"marks":[{"measure":9,"mark":"down on 1"}]}'
api GET $orchestra/queue
api POST $copy/pages/1/claim
api POST $copy/pages/1/done '{"revision":1}'

# A late change makes the copy stale, and the page comes back as an erasing job.
api POST $piece/bowings/violin_1 '{"first":9,"last":9,"marks":[{"measure":9,"mark":"up on 1"}]}'
api GET "$orchestra/copies?status=stale"
api POST $copy/pages/1/claim
```

Bo leads the violas, and answers Ann's next change without typing any marks.

```sh
ann=$token
bo=$(curl -s 127.0.0.1:8080/join --json '{"name":"bo","password":"a long password"}' | field token)
api PUT $orchestra/people/bo '{"leads":"viola"}'

# Measures 1 to 50 are new to the violas, at revision 2. Bo takes Ann's marks.
token=$bo
api GET $orchestra/pending/viola
api POST $piece/bowings/viola/follow '{"first":1,"last":72,"seen":2,"how":"take"}'

token=$ann
api POST $piece/bowings/violin_1 '{"first":9,"last":9,"marks":[{"measure":9,"mark":"hooked"}]}'

# Bo's list has measure 9, with "was":"up on 1","now":"hooked","own":"up on 1", at revision 4.
# Bo asks which pages it would reopen to go along with Ann, and then does so.
token=$bo
api GET $orchestra/pending/viola
api POST $piece/bowings/viola/follow '{"first":1,"last":72,"seen":4,"how":"match","preview":true}'
api POST $piece/bowings/viola/follow '{"first":1,"last":72,"seen":4,"how":"match"}'
```

## Routes

`POST /join` and `POST /login` take `{name, password}` and return a `token`, which `POST /logout`
ends. Joining with an @ in the name gets 400 `bad_name`, but an older account that has one can log in.

Below, O is `/orchestras/:id`, P is `O/pieces/:id` and C is `P/copies/:id`. A field marked `?`
is optional. Anyone in an orchestra may read all of it, and may help.

| Route | Who | What it takes or gives |
|-|-|-|
| `POST`, `GET /orchestras` | anyone signed in | `{name, founding_key?}`. The founder is its librarian. The list goes on with `?from=` its `next` |
| `GET O/people` | | Each person's roles |
| `PUT O/people/:name` | librarian | `{is_librarian?, leads?}`, which replaces their roles. `{}` is a helper |
| `DELETE O/people/:name` | that person, or a librarian | Takes away their seat, and ends their claims. The last librarian gets 409 |
| `POST`, `GET O/pieces` | librarian adds | `{title, first_rehearsal, measures}` |
| `PATCH`, `DELETE P` | librarian | `{title?, first_rehearsal?}` |
| `POST`, `GET P/editions`, `DELETE P/editions/:id` | librarian changes | `{name, section, pages: [{number, first, last}]}` |
| `PATCH P/editions/:id` | librarian | `{pages}`, the whole corrected list. Every copy of the edition gets them at once |
| `POST P/copies`, `DELETE C` | librarian | `{edition_id, label, has_old_marks?}` |
| `PUT`, `DELETE C/loan` | librarian | `{borrower}`. The copy goes home, or comes back |
| `GET P/bowings/:section` | | The `revision`, the `marks`, and the passages that are `unsettled` |
| `POST P/bowings/:section` | its leader | `{first, last, marks?: [{measure, mark}], seen?, preview?}`. Gives the pages that it `reopened` |
| `POST P/bowings/:section/follow` | its leader | `{first, last, seen, how, preview?}`. Gives the `revision`, the pages that it `reopened`, and how many measures it `settled` |
| `GET O/pending/:section` | | `{items, has_more}`, in the queue's order of pieces and then by measure. It takes `?piece_id=` and `limit=`, as the queue does |
| `GET O/queue` | | The first jobs. It takes `?piece_id=`, `section=` and `limit=` (50, up to 1,000) |
| `POST C/pages/:number/claim` | | Gives a `revision`, the measures to `erase`, and then the marks to `write` |
| `POST C/pages/:number/done` | its helper | `{revision}`, from the claim |
| `DELETE C/pages/:number/claim` | its helper, or a librarian | Gives the page up |
| `POST C/pages/:number/redo` | | Sends back a page that nobody holds, to be erased and copied afresh. Gives `{page_status, copy_status}` |
| `GET O/claims` | | The pages that you hold |
| `GET O/copies`, `GET C` | | Each copy's status, or one copy with its pages. The list takes `?piece_id=` and `status=` |

- The sections are `violin_1`, whose leader is the concertmaster, `violin_2`, `viola`, `cello` and
  `bass`.
- A passage settles every measure from `first` through `last`, and those that it doesn't list have
  no mark. Any leader but the concertmaster has to read `P/bowings/violin_1` first, and send its
  `revision` as `seen`. That way they can't follow a change that they haven't seen.
- A measure is *pending* for a section when it isn't settled, and its leader could settle it now. An
  item of the list has `piece_id`, `title`, `first_rehearsal`, the piece's `revision`, `kind`, `first`
  and `last`. A `new` item is a whole run of measures that the section has never decided. A `changed`
  one is one measure, with three marks, where "" is none: the concertmaster's when the section last
  settled it (`was`), theirs `now`, and the section's `own`. It has no `was` if it had already changed
  in an earlier version's data.
- Following is one decision on a passage's pending measures, and skips the rest. With `how`, `take`
  settles each with the concertmaster's mark, `keep` settles each changed one with the section's own,
  and `match` takes the concertmaster's for each changed one whose `own` equals its `was`. If it
  settles nothing, nothing changes, not even the revision. Send the list's `revision` as `seen`: if
  the concertmaster has first settled or changed a pending measure of the passage since, it gets 409
  `lead_not_seen`. Their next change makes a measure pending again. They get 400 `nobody_to_follow`
  themselves.
- With `preview: true`, a decision or following changes nothing. It gets the reply or the refusal that
  it would have got, except that `revision` is the present one. That goes in the body, and no other
  route has a preview.
- Every write under `/orchestras` gets 400 if its query has any parameter, or its body has a field that
  it doesn't take. One that takes no body accepts only an empty one or `{}`. Reads ignore the
  parameters that they don't know.
- A correction's pages are checked as a new edition's are. It isn't a decision, and changes no
  revision. A page is known by its number, and keeps its pencil. One with a new number is still to be
  copied, and one whose number is gone is dropped.
- A correction that would drop a held page or change its measures, in any copy, gets 409 `in_use` and
  changes nothing. Its message names one such copy, page and helper. Other pages may stay held.
- **A correction can reopen a page that gains measures,** since no job for that page has had them. The
  page comes back, with a job for just those, if one has a mark or may carry an outdated one, or if the
  copy came with old marks. NOTES.md says when a gained measure is erased.
- **When a correction changes a page's measures, any of them that two pages share, before or after,
  counts as gained.** A list can't say which half of a split measure was copied, so the page may come
  back for a half that was right. A page whose number and measures stay the same is left alone, even if
  it starts or stops sharing a measure. If its half may be wrong, as when the other page's helper
  pencilled there, send it back.
- A page is `waiting`, `to_copy`, `to_erase`, `claimed` or `done`. A copy is `ready` when all its
  pages are done. It's `stale` when a page still has the marks that it came with or was sent back
  with, or has been worked on and one of its measures has since been changed or unsettled. Otherwise
  it's `unfinished`. A measure that a page has gained counts as worked on only if the page that it came
  from was, while that had it, or once a helper has claimed its new page.
- The service can't see the paper, so **a wrong mark is found only when someone sends its page back.**
  Until then its copy may be `ready`. Send a page back if you find a slip on it, or if you pencilled
  on it without holding it. If someone holds it, that gets 409 `in_use`, so try again once they've
  finished or their claim has ended.
- **Send an `idempotency-key` header with each report of done:** a new one for each report, and the
  same one when you retry it. Sending a page back changes no revision, so without a key a late repeat
  of your earlier report could finish the erasing job that you've claimed since.
- A decision's `reopened` names a page if a helper has ever claimed it, whether they hold it,
  finished it or gave it up, and the decision changes a mark on one of its measures, in its own
  section or in the concertmaster's. Old marks make no difference, and nor does being sent back. A
  copy with no such page is left out.
- A refusal is `{error, message}`, where `error` is a code such as `concertmaster_first`.

## What's proved

**Pages and jobs**
- A copy is ready exactly when all its pages are done. A page is done only if it was finished and
  all its measures are settled. Whatever is decided after a page is claimed, it's done only while its
  marks are the ones that stood at the claim.
- A job erases just the measures that have changed, or the whole page if it has old marks or was sent
  back. It writes every mark on the page. If the page was copied before, it writes just the marks that
  have changed or that the page has gained.
- If helpers do as their jobs say, and touch a page only while they hold it, then on paper each measure
  of a done page has the leader's present mark and no other. That holds with old marks or without, even
  if helpers give up partway or a change overtakes them. If a slip or an old job spoils a page, it holds
  again once that page has been sent back. For corrected pages, see "Corrections" below.
- A done page is reopened by a decision exactly when that changes a mark on one of its measures, in
  its own section or in the concertmaster's.
- A decision's `reopened` names a page exactly when it makes such a change and a helper has ever claimed
  that page, even if it came with old marks or was sent back. It lists no other copy.
- A page that came with old marks, or is sent back, is stale and isn't done until a helper has
  finished a job that erases all of it, as it was listed at their claim. So until then its copy isn't
  ready.
- A page can be sent back exactly when nobody holds it. Sending it back again changes nothing.
- Upgrading a page that was saved in the first format changes neither its status, nor whether it's
  stale, nor the measures to erase. For the second, which has corrected pages, that's only tested.
- The other leaders can settle a measure only if the concertmaster has settled it, and hasn't changed
  it since the revision that they send as `seen`.

**Following, the pending list and previews.** Above, a decision may be typed or followed.
- A measure is pending exactly when it isn't settled and a decision on it would be accepted.
- A section's list has only pending measures, as whole runs of new ones and single changed ones with
  their three marks, in the queue's order of pieces and then by measure. A pending measure that was
  asked for is left out only if it comes after `limit` items, and `has_more` is true exactly then.
- Whatever is decided, `was` is the concertmaster's mark from when the section last had the measure
  settled. Where older data has lost it, it stays missing until they settle it again.
- Following settles and counts just the pending measures of its passage that `how` picks, with the
  marks that `how` says, in one revision. It never alters a measure that's settled, and `keep` changes
  no mark. If it's refused or settles nothing, the bowings stay as they were.
- The bowings refuse following exactly when it's for violin_1, goes past the end, names an unknown
  revision, or has a pending measure that wasn't seen. Which code that gets is only tested.
- A preview gets the refusal that the request would get on the same data, or else the same `reopened`
  and `settled`, with the present revision. That its route saves nothing is only tested.

**Corrections**
- After a correction, the edition and every copy of it have the corrected pages, and nothing else has
  changed. Each copy keeps its id, label, section and loan. Sending the same pages changes nothing.
- A correction that goes through leaves every held page just as it was. One that's refused for a held
  page changes nothing, and that page really is one that it would drop or change, in one of that
  edition's copies. The wording of the message is only tested.
- A page keeps the pencil that its number had, and a new number has none. A page whose number and
  measures stay the same is left just as it was.
- A page that changes keeps the credit for a measure only if it had that already, and no other page
  lists the measure, before or after. It has gained the rest, and allows for what any page's helpers may
  have pencilled on them.
- A done page that changes stays done exactly when the measures that count as gained are settled, have
  no mark, and need no erasing. That's proved of one page at a time, among pages that are in order.
- A done page is still right on paper after a measure has moved to it, even if the wrong page's helpers
  pencilled that measure. So it is for either half of a split measure, whichever of the changed pages
  turns out to have it. The proof follows one measure from page to page.
- On a clean copy with no page sent back, a measure that no helper was ever given is never erased, and
  makes nothing stale, whatever is corrected.
- That a good list is accepted, which refusal a bad one gets, and that any other gained measure isn't
  erased more often than NOTES.md says, are only tested.

**Copies and the queue**
- A copy offers a page exactly when it's in the library, and the page is settled, unclaimed and not
  done. It accepts a claim on just those pages, or a repeat from the helper who holds a page that's
  still settled. That helper can always finish it. No page of a copy that's at home is held. The
  quota on a helper's claims comes on top of this, and may still refuse a new one.
- Claiming, finishing or sending back a page changes no other page of its copy. Lending a copy, taking
  it back and giving up a claim leave every page's pencil alone.
- When someone leaves the orchestra or is removed, that takes away their seat and ends all their
  claims there, and nobody else's.
- The queue is exactly the first `limit` of the pages on offer that were asked for, each once. They
  go by first rehearsal, and then by the piece's id, the copy's id and the page's number. `has_more`
  is true exactly when some are left out.
- The list of copies has exactly those that were asked for, each with the status that its own
  piece's bowings give it.

**The saved data, whichever route changes it.** These are also checked on every write.
- A new piece has nothing decided, and only a section's leader changes its bowings or which marks it
  last followed, short of removing the piece. A mark that changes always counts as changed for the
  pages that were copied before.
- Only a librarian changes an existing orchestra, or its people, pieces or editions, or adds,
  removes, lends or takes back a copy, except that anyone may give up their own seat. No outsider
  changes a copy, and nobody founds an orchestra in another's name.
- No copy is given a label that matches another's in its piece and section. Which labels match is
  only tested.
- A copy starts with its edition's pages, unclaimed and uncopied. They change only to its edition's, and
  when an edition's change, so do all of its copies'. An edition keeps its name and section. A
  correction leaves each remaining page's pencil alone, and all of a page that's the same. It never
  drops or changes a held page.
- A helper claims a page only for themselves, at the latest revision, while it's settled and nobody
  else holds it. Only they or a librarian end the claim.
- A page counts as begun only by its first claim, and as copied only when its helper finishes it, at
  the revision that they held. Nothing else changes its pencil, except sending it back while nobody
  holds it, which marks all of it for erasing and doesn't change whether it counts as claimed.
- No page is at a revision that its piece's bowings haven't reached.

It's also proved, but not checked as the server runs, that every piece has bowings of its own length,
that each of its editions and copies has every one of its measures on a page, and that every copy has
exactly its edition's pages.

**Founding**
- Founding an orchestra takes a permission. If the server has a key, that's given exactly when the
  text that was sent is the same, byte for byte, and otherwise it's always given.

**Privacy**
- Reading or changing an orchestra's library takes a permission that only someone with a seat in it
  can get. Anyone else gets the same 404, whatever the orchestra has and whether or not it exists.
- What that permission reads doesn't depend on any other orchestra, even in a refusal or an order.
  A person's list of orchestras has only those in which they have a seat.

### Where the proofs stop

- They trust Stet's store and sign-in.
- A reply is proved as far as the value that its handler is given, and not as far as its JSON.
- That no page is ahead of its bowings, that every measure is on a page, and that every copy has its
  edition's pages, are proved of a server that starts empty. So is what ends up on paper. Nothing reads
  through the data of an earlier version to confirm them.
- If a correction moves pencilled measures to a page that's new or was never claimed, a change to them
  makes the copy stale, but `reopened` doesn't name that page.
- A correction can't help a page whose number and measures stay the same. If it shared a measure, and
  the other page's helper pencilled that on its paper, send it back.
- Corrections that an earlier version made aren't revisited. If one changed a held page, or renumbered
  pages that share a measure, check those pages and send back any that are wrong.
- The privacy proof covers the functions that src/privacy.stet lists, which today are all that read
  the tables for a `GET`. It says nothing of timing, or of what the reply to a member's write shows.
- The service can't see the paper. It believes a helper who says that a page is done, even by a late
  repeat of an earlier report at the same revision, if that had no `idempotency-key`. It learns of a
  slip, or of a helper who carried on after their claim had ended, only when someone sends the page
  back.

## What's only tested

- That each route passes on what the request says, accepts a valid request, and sends out what was
  worked out. That includes the job in a claim's reply, and one copy's status and pages.
- That each write refuses a query, and a body that it doesn't read. The test lists the routes itself.
- That whoever signs up can be seated, and whoever has a seat can be changed or removed, by their name.
- That the founding key is read from `FOUNDING_KEY`, and reaches no reply, log or file.
- That ids sort in the order that things were added, which is what breaks the queue's ties.
- That a copy saved by an earlier version loads and can be corrected, and which of its pages then count
  as claimed. Also that its bowings load, and which of their measures then have a `was`.
- That no route, reading or writing, shows an outsider anything. One test finds each route by itself,
  and another compares the refusals of those that it lists.
- Requests that overlap, crashes and disk failures, the largest piece, and that a helper who holds
  all that they may in the largest library can leave or be removed.

The quotas, and that an orchestra keeps a librarian, are checked on every write and tested.

A model with real paper also tests the pages and the jobs, with helpers who give up halfway, changes
that overtake them, slips that are sent back, page breaks that are corrected, split measures whose
halves are mixed up, and a leader who types, takes, keeps or matches, even from an old reading of the
concertmaster's marks.
