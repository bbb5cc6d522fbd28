# Notes

## Open questions about the spec
None.

## Rules that must always hold
1. No page is done, and no copy is called ready, while it carries an outdated mark or lacks a current
   one. If a page came with old marks or was sent back, all of its marks are outdated until a helper has
   finished a job that erases all of it.
2. A page is offered only when its section's leader has settled all its measures. Nobody is sent to a page
   that another helper holds, or to a copy that a player has taken home.
3. The work for the earliest first rehearsal is offered first.
4. A change reopens the copied pages that contain the changed measures, and no others. Its reply names
   exactly the pages that a helper has worked on and whose measures it changed.
5. Sending a page back changes no other page.
6. The concertmaster decides a passage first, and only a section's leader decides for that section.
7. Following never alters a measure that the section has settled, and `keep` changes no mark.
8. A section's list shows exactly its pending measures, up to its limit, and `was` is the mark that the
   section last followed.
9. A request that asks for a preview, in its query or its body, changes nothing. A preview that's given
   names exactly the pages that the request itself would.
10. Every copy has exactly its edition's pages. A correction reaches all of that edition's copies or none,
    and no others.
11. A correction never drops or changes a page that a helper holds, and leaves a page just as it was if
    its number and measures stay the same. A page that it does change gets no credit for a measure that's
    split, before or after.
12. On a clean copy with no page sent back, a measure that no helper was ever given is never erased, and
    makes nothing stale.
13. Nobody outside an orchestra sees or changes its library.
14. While a founding key is set, nobody founds an orchestra without it. The key never appears in a reply
    or the log.

## Other rules
These are the ones that neither SPEC.md nor README.md gives.

**People**
- A founding key is needed even in a retry. A `founding_key` that's neither text nor null gets 400, whether
  or not the server has a key.
- Account names that differ only in case are the same name. One with an @ gets `bad_name` even if an older
  account has it.
- A librarian seats people by their account's name, without asking them. So a stranger can leave someone
  as the last librarian of an orchestra, which they then can't leave.
- A section has at most one leader. A leader's decisions stand after they've left.
- Accounts and orchestras can't be deleted.

**Pieces, editions and copies**
- Measures are counted straight through a piece, from 1. A work whose numbers start again in each movement
  can be entered as one piece per movement. A piece's length can't be edited, and nor can an edition's name
  or section.
- An edition's pages have to cover every measure, in order. Two pages may share a measure that's split
  between them, and a change to it reopens both.
- An edition can be removed once it has no copies. Removing a piece removes its bowings, editions and
  copies, even those that are claimed or at home. Such a copy can also be removed by itself.
- Within a piece and a section, each copy has its own label. Comparing them ignores case, white space at
  either end, and U+200B to U+200D, U+2060 and U+FEFF, and takes any run of white space for one space. A
  label is shown as it was typed.
- A copy can't be lent while one of its pages is claimed. One that's at home keeps its status, so it can be
  ready or stale, and it's taken to come back with the marks that it left with. Lending it again replaces
  its borrower.

**Bowings**
- A mark is free text for one measure. Any difference in the text is a change, and sending the same text
  again isn't. A measure can't be made undecided again.
- The concertmaster's change reopens the other sections' pages, until their own leader confirms or changes
  the marks. If the leader keeps the same marks, the pages are done again with no erasing.
- A mark that's changed and then changed back still reopens its pages, since a helper may have been at them
  in between. If it's the concertmaster's, the measure is still pending, with the same `was` and `now`.
- A decision or following without `seen` counts as having seen nothing. Following gets `lead_not_seen` for
  any pending measure of the passage, even one that its `how` would have left pending.
- Anyone but the concertmaster who follows for `violin_1` gets `not_leader`.
- A preview doesn't use up its `idempotency-key`, so the request itself can have the same one. It reserves
  nothing either: the request is judged afresh when it comes.

**Jobs**
- Rehearsals that are past stay at the front of the queue.
- A page with no marks on it is still a job, so that someone has looked at it.
- A page that's finished after a change comes straight back as an erasing job. So does one that was given
  up and then changed, since it may carry some of the old marks.
- Two helpers may hold different pages of one copy.
- A claim doesn't expire. Claiming a page that you hold gives you its job again, with the latest marks, as
  long as the page is still settled.
- A report of done from someone who doesn't hold the page changes nothing. Its refusal tells them to send
  the page back if they pencilled on it.
- A page can be sent back even while it's waiting, or its copy is at home. It's then like a page with old
  marks, and sending it back again changes nothing.

**Corrections**
- A correction that can be read is refused for who sent it, then for an unknown edition, then for its
  pages, and then for a held page.
- A page with a new number has gained all of its measures. A measure that a correction takes off a page,
  and another puts back, counts as gained too.
- A helper is given a measure when they claim a page that lists it. A gained measure is erased if it has
  changed since a helper was first given it, on any page of that copy, and otherwise needs only its present
  mark. It's always erased if its page, or any page that its page has gained measures from, came with old
  marks or was ever sent back.
- If a page gains measures, and its last helper claims it again before the next decision, a late repeat of
  their earlier report finishes the new job, unless that report had an `idempotency-key`.

**Requests**
- A write's query is refused after 401, and like a body that can't be read, before the orchestra is looked
  up. That goes for founding one too. A bare `?` has no parameter, and `{}` may have white space.
- After a change to someone's seat, a retry of their earlier writes, in any orchestra, gets 409
  `already_done` in place of the first reply.

**Quotas**
- A member founds up to 10 orchestras, counting any that they've left. Each has up to 500 people, 5,000
  copies, and 500 pieces of 200,000 measures in all.
- A piece has up to 10,000 measures, 25 editions and 100 copies, and an edition up to 300 pages.
- A helper holds up to 1,000 pages at once in each orchestra.
- A name has up to 120 characters, a mark up to 120 bytes, and a request up to 64 KiB.

**Data that an earlier version saved**
- An account that's named like an email address can't be given a new seat, since nothing confirms the
  address. It can found an orchestra, and a seat that it has is like any other.
- Two copies may have matching labels. Both go on working.
- A helper may hold over 1,000 pages. They can repeat, finish or give up those claims, but can't add to them.
- A measure that was already `changed` has no `was` until its section settles it again, however often it
  changes.
- A page with old marks counts as never claimed if it was saved before Sheet's version 2, and wasn't held or
  finished then. That data doesn't say whether a helper had given it up.
- The data doesn't say which measures a page's helpers were given. So a page that had been claimed, or had
  gained measures from one that had, counts as having been given all that it ever gains, since then. One
  that was finished before the server had corrections counts as having come with old marks.
- A page may have been corrected while it was held. Its helper can still report the job that they were
  given, and the page then comes back for what it gained. If they claim it again first, they get a job with
  all of it, which may be empty.
