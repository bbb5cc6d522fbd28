# Pencil Marks for Strings

String players share printed parts, and an orchestra's library has to pencil the same bowings into every
copy. This HTTP service keeps track of that work. The concertmaster settles a passage, the other section
leaders follow, and each page whose measures are all settled joins a queue for helpers to copy. When a
leader changes their mind, the service finds the copies that have gone stale, and turns those pages into
erasing jobs.

## An example

Build the server and start it. It listens on 127.0.0.1:8080, and saves its data in the folder `data`.
Before you let anyone else reach it, read [Running a server](#running-a-server).

    stet build
    tmp/main

Paste the rest into another terminal. It needs curl 7.82 or later. The comments after a command show
its reply, with … in place of each id.

Ann founds an orchestra, which makes her its librarian, and she makes herself its concertmaster too. She
adds a piece, an edition of the first violins' part that has two pages, and one copy of that edition.

```sh
api() { curl -s -X "$1" "127.0.0.1:8080$2" -H "Authorization: Bearer $token" --json "$3"; echo; }
field() { sed "s/.*\"$1\":\"\([^\"]*\)\".*/\1/"; }

token=$(curl -s 127.0.0.1:8080/join --json '{"name":"ann","password":"a long password"}' | field token)
orchestra=/orchestras/$(api POST /orchestras '{"name":"Sinfonia"}' | field id)
api PUT $orchestra/people/ann '{"is_librarian":true,"leads":"violin_1"}'
# {"name":"ann","is_librarian":true,"leads":"violin_1"}

piece=$orchestra/pieces/$(api POST $orchestra/pieces \
  '{"title":"Holberg Suite","first_rehearsal":"2027-03-10","measures":72}' | field id)
edition=$(api POST $piece/editions '{"name":"Peters","section":"violin_1",
  "pages":[{"number":1,"first":1,"last":40},{"number":2,"first":41,"last":72}]}' | field id)
copy=$piece/copies/$(api POST $piece/copies "{\"edition_id\":\"$edition\",\"label\":\"Desk 1\"}" | field id)
```

She settles measures 1 to 50, with one mark. That puts page 1 in the queue, while page 2 waits for the
rest of its measures. She claims page 1, pencils in what its job says, and reports it done.

```sh
api POST $piece/bowings/violin_1 '{"first":1,"last":50,"marks":[{"measure":9,"mark":"down on 1"}]}'
# {"revision":1,"reopened":[]}
api GET $orchestra/queue
# {"jobs":[{"task":"copying","first_rehearsal":"2027-03-10","piece_id":"…","title":"Holberg Suite",
#   "section":"violin_1","copy_id":"…","label":"Desk 1","page":{"number":1,"first":1,"last":40}}],
#   "has_more":false}
api POST $copy/pages/1/claim
# {"revision":1,"erase":[],"write":[{"measure":9,"mark":"down on 1"}]}
api POST $copy/pages/1/done '{"revision":1}'
# {"page_status":"done","copy_status":"unfinished"}
```

Then she changes her mind about measure 9. The copy goes stale, and page 1 comes back with a job for
just that measure.

```sh
api POST $piece/bowings/violin_1 '{"first":9,"last":9,"marks":[{"measure":9,"mark":"up on 1"}]}'
# {"revision":2,"reopened":[{"copy_id":"…","section":"violin_1","label":"Desk 1","pages":[1]}]}
api GET "$orchestra/copies?status=stale"
# {"copies":[{"id":"…","piece_id":"…","edition_id":"…","section":"violin_1","label":"Desk 1",
#   "status":"stale"}]}
api POST $copy/pages/1/claim
# {"revision":2,"erase":[9],"write":[{"measure":9,"mark":"up on 1"}]}
api POST $copy/pages/1/done '{"revision":2}'
# {"page_status":"done","copy_status":"unfinished"}
```

Bo joins to lead the violas. He asks what's left for him to settle, and takes Ann's marks without typing
them.

```sh
ann=$token
bo=$(curl -s 127.0.0.1:8080/join --json '{"name":"bo","password":"a long password"}' | field token)
api PUT $orchestra/people/bo '{"leads":"viola"}'
# {"name":"bo","is_librarian":false,"leads":"viola"}

token=$bo
api GET $orchestra/pending/viola
# {"items":[{"piece_id":"…","title":"Holberg Suite","first_rehearsal":"2027-03-10","revision":2,
#   "kind":"new","first":1,"last":50}],"has_more":false}
api POST $piece/bowings/viola/follow '{"first":1,"last":72,"seen":2,"how":"take"}'
# {"revision":3,"reopened":[],"settled":50}
```

When Ann changes measure 9 again, it's back on Bo's list. He previews going along with her, sees that it
would reopen nothing, and does so.

```sh
token=$ann
api POST $piece/bowings/violin_1 '{"first":9,"last":9,"marks":[{"measure":9,"mark":"hooked"}]}'
# {"revision":4,"reopened":[{"copy_id":"…","section":"violin_1","label":"Desk 1","pages":[1]}]}

token=$bo
api GET $orchestra/pending/viola
# {"items":[{"piece_id":"…","title":"Holberg Suite","first_rehearsal":"2027-03-10","revision":4,
#   "kind":"changed","first":9,"last":9,"was":"up on 1","now":"hooked","own":"up on 1"}],
#   "has_more":false}
api POST $piece/bowings/viola/follow '{"first":1,"last":72,"seen":4,"how":"match","preview":true}'
# {"revision":4,"reopened":[],"settled":1}
api POST $piece/bowings/viola/follow '{"first":1,"last":72,"seen":4,"how":"match"}'
# {"revision":5,"reopened":[],"settled":1}
```

## Using it

In the routes below, O is `/orchestras/:id`, P is `O/pieces/:id` and C is `P/copies/:id`. A field marked
`?` is optional. NOTES.md has the quotas and the finer rules.

### Everyone

| Route | What it takes or gives |
|-|-|
| `POST /join`, `POST /login` | Takes `{name, password}`, and gives a `token` |
| `POST /logout` | Ends the token that it's sent with, and no other |
| `POST /orchestras` | Takes `{name, founding_key?}`. The founder is its librarian |
| `GET /orchestras` | Lists yours, 100 at a time. To go on, send its `next` as `?from=` |
| `GET O/people` | Gives each person's roles |
| `DELETE O/people/:name` | With your own name, gives up your seat and ends your claims |
| `GET O/pieces`, `GET P/editions` | Lists the pieces, or a piece's editions |
| `GET P/bowings/:section` | Gives the `revision`, the `marks`, and the passages that are `unsettled` |
| `GET O/pending/:section` | Gives what that section's leader has left to settle. It takes `?piece_id=` and `limit=` |
| `GET O/copies` | Gives each copy's status. It takes `?piece_id=` and `status=` |
| `GET C` | Gives one copy, with the status of each page |

Anyone in an orchestra may read all of it, and may help with the copying. The sections are `violin_1`,
whose leader is the concertmaster, `violin_2`, `viola`, `cello` and `bass`.

A page is `waiting`, `to_copy`, `to_erase`, `claimed` or `done`. A copy is `ready` when all its pages are
done. It's `stale` when a page still has the marks that it came with or was sent back with, or has been
worked on and one of its measures has since been changed or unsettled. Otherwise it's `unfinished`.

A token lasts for up to 30 days. **A password can't be changed or reset,** so if the only librarian forgets
theirs, nobody can take the library over. Joining with an @ in the name gets 400 `bad_name`, but an older
account that has one can log in.

A refusal is `{error, message}`, where `error` is a code such as `concertmaster_first`. A write under
`/orchestras` gets 400 if its query has any parameter, or its body has a field that it doesn't take. One
that takes no body accepts only an empty one or `{}`. Reads ignore the parameters that they don't know.

### A librarian

| Route | What it takes or does |
|-|-|
| `PUT O/people/:name` | Takes `{is_librarian?, leads?}`, which replaces that person's roles. `{}` makes them a helper |
| `DELETE O/people/:name` | Takes away their seat, and ends their claims. The last librarian can't leave, and gets 409 |
| `POST O/pieces` | Takes `{title, first_rehearsal, measures}` |
| `PATCH P` | Takes `{title?, first_rehearsal?}` |
| `POST P/editions` | Takes `{name, section, pages: [{number, first, last}]}` |
| `PATCH P/editions/:id` | Takes `{pages}`, the whole corrected list |
| `POST P/copies` | Takes `{edition_id, label, has_old_marks?}`. A copy with old marks has to be erased throughout |
| `PUT C/loan`, `DELETE C/loan` | Sends the copy home with `{borrower}`, or takes it back |
| `DELETE P`, `DELETE P/editions/:id`, `DELETE C` | Removes it. A piece takes its claims and finished work with it, with no warning |

An orchestra always keeps a librarian. A librarian may also end anyone's claim on a page, but the helper
isn't told.

**Correcting an edition's pages** reaches every copy of it at once, even those that are at home. It isn't a
decision, so it changes no revision, and sending the pages that the edition already has changes nothing.
Check the list first, because there's no preview, and going back to the old list doesn't restore the work
on a page that was dropped.

- The pages are checked as a new edition's are. A page is known by its number, and keeps its pencil. One
  with a new number is still to be copied, and one whose number is gone is dropped.
- If it would drop a held page or change its measures, in any copy, it gets 409 `in_use` and changes
  nothing. The message names one such copy, page and helper. Other pages may stay held.
- **A page that gains measures can be reopened,** since no job for that page has had them. It comes back,
  with a job for just those, if one has a mark or may carry an outdated one, or if the copy came with old
  marks. A gained measure counts as worked on only if the page that it came from was, while that had it,
  or once a helper has claimed its new page. NOTES.md says when it's erased.
- **If a page's measures change, any of them that two pages share, before or after, counts as gained.** A
  list can't say which half of a split measure was copied, so the page may come back for a half that was
  right.
- A page whose number and measures stay the same is left alone, even if it starts or stops sharing a
  measure. If its half may be wrong, as when the other page's helper pencilled there, send it back.
- If pencilled measures move to a page that's new or was never claimed, a later change to them makes the
  copy stale, but that decision's `reopened` doesn't name the page.

### A section's leader

| Route | What it takes and gives |
|-|-|
| `POST P/bowings/:section` | Takes `{first, last, marks?: [{measure, mark}], seen?, preview?}`. Gives the `revision`, and the pages that it `reopened` |
| `POST P/bowings/:section/follow` | Takes `{first, last, seen, how, preview?}`. Gives the same, and how many measures it `settled` |

**A decision** settles every measure from `first` through `last`, and those that it doesn't list have no
mark. Any leader but the concertmaster has to read `P/bowings/violin_1` first, and send its `revision` as
`seen`, so that they can't follow a change that they haven't seen. That guards only the concertmaster's
marks: a leader can overwrite their own newer ones without a warning, as from a second device.

The reply's `reopened` names a page if a helper has ever claimed it, and the decision changes a mark on
one of its measures, in its own section or in the concertmaster's. It makes no difference whether they
hold it, finished it or gave it up, or whether it had old marks or was sent back. A copy with no such page
is left out.

**The pending list** has the measures that aren't settled, and that the section's leader could settle
now. It goes in the queue's order of pieces and then by measure, and takes a `limit` as the queue does. A
`new` item is a whole run of measures that the section has never decided. A `changed` item is one measure,
with the concertmaster's mark when the section last settled it (`was`), theirs `now`, and the section's
`own`. An empty text means no mark. It has no `was` if it had already changed in an earlier version's data.

**Following** is one decision on a passage's pending measures, and skips the rest. `how` is one of these:
- `take` settles each with the concertmaster's mark.
- `keep` settles each changed one with the section's own mark.
- `match` takes the concertmaster's mark for each changed one whose `own` equals its `was`.

Send the list's `revision` as `seen`. If the concertmaster has first settled or changed a pending measure
of the passage since then, following gets 409 `lead_not_seen`. If it settles nothing, nothing changes, not
even the revision. The concertmaster's next change makes a measure pending again. They can't follow, and
get 400 `nobody_to_follow`.

**A preview** is a decision or following with `"preview": true` in its body, and changes nothing. It gets
the reply or the refusal that the request would have got, except that `revision` is the present one. No
other route has a preview.

### A helper

| Route | What it takes or gives |
|-|-|
| `GET O/queue` | Gives the first jobs. It takes `?piece_id=`, `section=` and `limit=` (50, up to 1,000) |
| `POST C/pages/:number/claim` | Gives a `revision`, the measures to `erase`, and then the marks to `write` |
| `POST C/pages/:number/done` | Takes the `{revision}` from your claim. Gives `{page_status, copy_status}` |
| `DELETE C/pages/:number/claim` | Gives the page up |
| `POST C/pages/:number/redo` | Sends a page back, to be erased and copied afresh. Gives `{page_status, copy_status}` |
| `GET O/claims` | Lists the pages that you hold |

The queue goes by first rehearsal, then in the order that the pieces and their copies were added, and then
by page. It skips the pages that someone holds, and the copies that players have taken home. Its `has_more`
says whether the limit left any out.

A job erases the measures that have changed under the pencil. If the page came with old marks or was sent
back, each job erases all of it, until one is finished. The job then writes every mark on the page, or if the
page was copied before, just those that have changed or that it has gained.

The service can't see the paper, so **a wrong mark is found only when someone sends its page back.** Until
then its copy may be `ready`. Send a page back if you find a slip on it, or if you pencilled on it without
holding it. If someone holds it, that gets 409 `in_use`, so try again once their claim has ended.

**Send an `idempotency-key` header with each report of done.** Use a new one for each report, and the same
one when you retry it. Sending a page back changes no revision, so without a key a late repeat of your
earlier report could finish the erasing job that you've claimed since.

## Running a server

It listens on `HOST` (127.0.0.1) and `PORT` (8080), and keeps its data in the folder `DATA` (data).

### Keeping strangers from founding orchestras

**Set `FOUNDING_KEY` if anyone whom you don't trust can reach the server,** as when helpers use it from
home. All of its data is in memory, which one account can fill by founding orchestras, and then everyone's
writes get 507. While the key is set and isn't empty, founding takes exactly the same text as
`founding_key`, or gets 403 `not_invited`. Existing orchestras and their helpers need no key.

The key has three limits:
- It doesn't stop someone who has it, or who already has an orchestra, even one that they founded before it
  was set. Any librarian can fill their orchestra up to its quotas, and make others librarians.
- Signing up stays open. Each account takes a little memory, and a stranger can still flood the server with
  requests.
- It can be guessed or overheard. Wrong tries aren't limited, so choose a long random key, and put the
  server behind HTTPS. To change the key, restart with another.

### Backups and upgrades

To take a safe backup, stop the server with Ctrl-C or SIGTERM, and wait until it has exited. Then copy the
whole data folder, and start the server again.

    cp -RLp data backup-2027-03-01

**Don't copy the folder while the server is running, or straight after a crash.** If such a copy is cut
short, it may still open, but without its last changes, and a stale part may be `ready` again. After a clean
stop, the server refuses a copy that's cut short. A backup has everyone's accounts, so keep it private, and
keep one on another machine.

To restore it, stop the server, move the data folder aside, and copy the backup into its place. That loses
whatever was saved since.

**Take a backup before you start a new version.** It upgrades an earlier version's data by itself, and
going back after that takes the backup. It doesn't revisit the corrections that an earlier version made. If
one changed a held page, or renumbered pages that share a measure, check those pages and send back any that
are wrong.

## What's proved

`stet prove` shows that these hold for every input, within the limits that follow them.

- **A ready copy has the right marks.** A copy is ready exactly when all its pages are done. If helpers do
  as their jobs say, and touch a page only while they hold it, then each measure of a done page has the
  leader's present mark on paper, and no other. That's so even if they give up partway, a change overtakes
  them, or a correction moves the measure. A page that came with old marks or was sent back is stale until
  all of it has been erased.
- **A change reopens just its own pages.** A done page is reopened exactly when a decision changes a mark on
  one of its measures, in its own section or in the concertmaster's. The reply's `reopened` is as described
  above. So are the measures that a job erases, and the marks that it writes.
- **Helpers are offered the right work.** The queue has exactly the first of the pages that are settled,
  free, in the library and not done, with the earliest rehearsal first. Any of them can be claimed, unless
  the helper's quota refuses it, and its holder can always finish it. Claiming, finishing or sending back a
  page changes no other page of its copy. When someone leaves, their claims end and nobody else's do. The
  list of copies has just those that were asked for, each with its true status.
- **The concertmaster goes first.** Another leader can settle a measure only if the concertmaster has
  settled it, and hasn't changed it since the revision that they send as `seen`. The pending list, following
  and a preview's reply are as described above.
- **A correction keeps what it can.** It reaches the edition and all of its copies, or changes nothing. It
  leaves held pages and unchanged pages just as they were, and the others keep their pencil. A done page
  stays done unless a measure that it gains needs work. On a clean copy with no page sent back, a measure
  that no helper was given is never erased.
- **No route lets anyone step outside their role.** Only a section's leader changes its bowings, short of
  the piece being removed. Only a librarian changes the people, pieces and editions, or adds, lends or removes
  a copy, though anyone may leave. A helper claims a page only for themselves, and it counts as copied only
  when they finish it. No copy is given another's label in its piece and section. These rules are also
  checked on every write.
- **The saved data stays in step.** Every copy has exactly its edition's pages, they cover every measure of
  the piece, and none is ahead of its bowings. Upgrading a page from the first format changes neither its
  status nor what has to be erased.
- **Outsiders are kept out.** Someone with no seat gets the same 404 whether or not an orchestra exists, and
  nothing that's read from one orchestra depends on another. If the server has a founding key, founding takes
  exactly that key.

### Where the proofs stop

- They trust Stet's store and sign-in. A reply is proved as far as the value that its handler is given, and
  not as far as its JSON.
- The service believes a helper who says that a page is done, even by a late repeat of an earlier report. It
  learns of a slip, or of a helper who carried on after their claim had ended, only when someone sends the
  page back.
- What ends up on paper, and that the saved data stays in step, are proved of a server that starts empty.
  Nothing reads through an earlier version's data to confirm them.
- The proofs about paper follow one measure from page to page, and that a done page stays done is proved of
  one page at a time, among pages that are in order. They don't cover a split measure on a page that a
  correction leaves alone.
- The privacy proof covers the functions that src/privacy.stet lists, which today are all that read the
  tables for a `GET`. It says nothing of timing, or of what the reply to a member's write shows.

## What's only tested

`stet test --scripts` checks the rest on examples and on random input.

- Each route passes on what the request says, accepts a valid request, and sends out what was worked out.
  That includes the job in a claim's reply, one copy's status and pages, and each refusal's code and message.
- A preview's route saves nothing. Each write refuses a query, and a body that it doesn't read.
- No route, reading or writing, shows an outsider anything. The founding key is read from `FOUNDING_KEY`, and
  reaches no reply, log or file.
- Whoever signs up can be seated, and whoever has a seat can be changed or removed, by their name.
- The right labels count as matching. Ids sort in the order that things were added, which is what breaks the
  queue's ties.
- A good list of corrected pages is accepted, and no gained measure is erased more often than NOTES.md says.
- Copies and bowings that an earlier version saved load and go on working. That includes pages in the second
  format, which pages count as claimed, and which measures have a `was`.
- The server copes with requests that overlap, crashes, disk failures and the largest piece. A helper who
  holds all that they may in the largest library can leave or be removed.
- The quotas hold, and an orchestra keeps a librarian. These are also checked on every write.

A model with real paper also tests the pages and the jobs. Its helpers give up halfway and make slips, its
leaders change their minds and follow from old readings, and its page breaks are corrected.
