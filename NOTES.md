# Notes

## Open questions about the spec
None.

## Rules that must always hold
1. No copy is called ready while it carries an outdated mark, or lacks a current one.
2. A page is offered only when its section's leader has settled all its measures.
3. A change reopens the copied pages that contain the changed measures, and no others.
4. The concertmaster decides a passage first, and only a section's leader decides for that section.
5. Nobody is sent to a page that another helper holds, or to a copy that a player has taken home.
6. The work for the earliest first rehearsal is offered first.
7. Nobody outside an orchestra sees or changes its library.
8. A decision reports as reopened exactly the pages that a helper has worked on and whose measures it
   changed.
9. No copy is called ready while it carries the marks that it came with.
10. A page that's sent back isn't done, and its copy isn't ready, until a helper has finished a job
    that erases all of it.
11. Sending a page back changes no other page.
12. While a founding key is set, nobody founds an orchestra without it.
13. The founding key never appears in a reply or the log.
14. Following never alters a measure that the section has settled, and `keep` changes no mark.
15. A section's list shows exactly its pending measures, up to its limit, and `was` is the mark that
    the section last followed.
16. A preview changes nothing, and names exactly the pages that the request itself would.
17. Every copy has exactly its edition's pages. A correction reaches all of that edition's copies or
    none, and no others.
18. A correction leaves a page just as it was if its number and measures stay the same.
19. A correction never drops or changes a page that a helper holds.
20. A page that a correction changes gets no credit for a measure that's split, before or after.
21. A request that asks for a preview, in its query or its body, never changes a library.
22. On a clean copy with no page sent back, a measure that no helper was ever given is never erased, and
    makes nothing stale.

## Other rules
- Anyone can sign up. Without a founding key, anyone who has can found an orchestra. With one, they
  have to send exactly that text, in the same case and with the same spaces, even in a retry. Either
  way, a `founding_key` that's neither text nor null gets 400, as any field of the wrong type does.
- A librarian seats people by their account's name, without asking them. An older account that's named
  like an email address can't be given a new seat, since nothing confirms the address. It can still
  found an orchestra, and a seat that it has is like any other. Accounts and orchestras can't be deleted.
- A name with an @ gets `bad_name` even if an older account has it.
- Anyone but the last librarian can leave an orchestra, just as if a librarian had removed them. Only
  a librarian removes anyone else. An orchestra still counts toward its founder's ten once they've left.
- After a change to someone's seat, a retry of their earlier writes, in any orchestra, gets 409
  `already_done` in place of the first reply.
- An orchestra always has a librarian, and a section has at most one leader. A leader's decisions
  stand after they've left.
- A mark is up to 120 bytes of free text for one measure. Any difference in the text is a change,
  and sending the same text again isn't. A measure can't be made undecided again.
- Measures are counted straight through a piece, from 1. A work whose numbers start again in each
  movement can be entered as one piece per movement.
- The concertmaster's change reopens the other sections' pages, until their own leader confirms or
  changes the marks. If the leader keeps the same marks, the pages are done again with no erasing.
- A mark that's changed and then changed back still reopens its pages, since a helper may have been
  at them in between. A gained measure that no helper has been given needs only its present mark.
- If the concertmaster changes a mark and changes it back, the measure is still pending, with the same
  `was` and `now`. One that was already `changed` in older data has no `was` until its section settles
  it again, however often it changes.
- Following without `seen` counts as having seen nothing, as a decision does. It gets `lead_not_seen`
  for any pending measure of the passage, even one that its `how` would have left pending.
- Anyone but the concertmaster who follows for `violin_1` gets `not_leader`.
- A preview doesn't use up its `idempotency-key`, so the request itself can have the same one. It
  reserves nothing either: the request is judged afresh when it comes.
- A write's query is refused after 401, and like a body that can't be read, before the orchestra is
  looked up. That goes for founding one too. A bare `?` has no parameter, and `{}` may have white space.
- A page with no marks on it is still a job, so that someone has looked at it.
- An erasing job also pencils in the new marks. Like any job, it waits until the page is settled.
- A page that's finished after a change comes straight back as an erasing job. So does one that was
  given up and then changed, since it may carry some of the old marks.
- Two helpers may hold different pages of one copy.
- A claim doesn't expire. It ends when it's finished or given up, or its helper leaves the orchestra.
  Claiming a page that you hold gives you its job again, with the latest marks.
- A copy can't be lent while one of its pages is claimed. One that's at home keeps its status, so
  it can be ready or stale, and it's taken to come back with the marks that it left with. Lending it
  again replaces its borrower.
- A copy that's added with `has_old_marks` is stale until every page has been erased and copied.
  Until a page has been finished, each of its jobs erases all of it.
- Anyone in an orchestra can send back a page that nobody holds, even one that's waiting or whose copy
  is at home. It's then like a page with old marks, and sending it back again changes nothing. That
  isn't a decision: no revision changes, and the page counts as claimed exactly if it did before.
- A report of done from someone who doesn't hold the page changes nothing. It's up to them to send
  the page back if they pencilled on it, and its refusal says so.
- A report of done names its revision, and not its claim. So if a page is sent back or gains measures,
  and its last helper claims it again before the next decision, a late repeat of their earlier report
  finishes the new job, unless that report had an `idempotency-key`.
- A page with old marks counts as never claimed if it was saved before Sheet's version 2, and wasn't
  held or finished then. That data doesn't say whether a helper had given it up.
- Rehearsals that are past stay at the front of the queue. Ties go by the order in which the pieces
  and their copies were added, and then by page.
- An edition's pages have to cover every measure, in order. Two pages may share a measure that's
  split between them, and a change to it reopens both.
- A piece's length can't be edited. An edition can be removed once it has no copies.
- A page that gains measures in a correction keeps its work on the rest, but isn't done while one of
  them has a mark to write or may have one to erase. A page with a new number has gained all of its own.
- A helper is given a measure when they claim a page that lists it. A gained measure is erased if it has
  changed since a helper was first given it, on any page of that copy. It's always erased if its page, or
  any page that its page has gained measures from, came with old marks or was ever sent back.
- Older data doesn't say which measures a page's helpers were given. So a page that had been claimed, or
  had gained measures from one that had, counts as having been given all that it ever gains, since then.
  One that was finished before the server had corrections counts as having come with old marks.
- In older data, a page may have been corrected while it was held. Its helper can still report the job
  that they were given, and the page then comes back for what it gained. If they claim it again first,
  they get a job with all of it, which may be empty.
- A measure that a correction takes off a page, and another puts back, counts as gained.
- A page with a new number counts as never claimed, so `reopened` doesn't name it until it is.
- A correction that can be read is refused for who sent it, then for an unknown edition, then for
  its pages, and then for a held page.
- Removing a piece removes its bowings, editions and copies, even those that are claimed or at home.
  Such a copy can also be removed by itself.
- Within a piece and a section, each copy has its own label. Comparing them ignores case, white space
  at either end, and U+200B to U+200D, U+2060 and U+FEFF, and takes any run of white space for one
  space. A label is shown as it was typed. Copies that match in older data stay, and go on working.
- Quotas: a member founds up to 10 orchestras. Each has up to 500 people, 5,000 copies, and 500 pieces
  of 200,000 measures in all. A piece has up to 10,000 measures, 25 editions and 100 copies, and an
  edition up to 300 pages. A name has up to 120 characters, and a request up to 64 KiB.
- A helper holds up to 1,000 pages at once in each orchestra. One who already has more, in older
  data, can repeat, finish or give up those claims, but can't add to them.
