# Reviews

## 2027-01-08, at b2eb230

Two bugs, both in what follows a correction of an edition's pages.

All of this was tried on the built server:
- Corrections that meet claims, loans, old marks, shared measures, new page numbers and late changes.
- About 60,000 random steps against a model of the paper, on data that the build before corrections
  had written, with crashes in between. A done page was wrong only in runs in which helpers could
  pencil after a correction, as in bug 1.
- Six callers at once, killed partway. Every copy still had its edition's pages.
- Outsiders, other orchestras' ids, retries, and odd text, dates and numbers. Nothing leaked or panicked.
- The largest piece, with full marks in five sections, and 5,000 corrected copies of 300 pages. No
  request that was timed took over 0.3 s.

Pages are written as number (first to last). Unless it says otherwise, each case has a piece of 30
measures, a violin_1 edition with 1 (1 to 10), 2 (11 to 22) and 3 (23 to 30), and one clean copy.

### Bug 1. A copy is called ready with an outdated mark, if a correction takes a measure off a held page
1. The concertmaster settles 1 to 30 with "down" at 21. Ann finishes page 1.
2. Bo claims page 2. His job, at revision 1, writes "down" at 21. He hasn't got to it yet.
3. The librarian corrects the pages to 1 (1 to 10), 2 (11 to 20) and 3 (21 to 30). Bo keeps his claim.
4. The concertmaster changes 21 to "up".
5. Ann claims page 3, erases 21, writes "up" there, and reports it done.
6. Bo does his job, writing "down" at 21, and reports page 2 done at revision 1.

**Right answer:** the copy isn't `ready` until 21 has been erased and copied after Bo's work. SPEC.md
says "No copy is called ready while it carries an outdated mark", which is rule 1 in NOTES.md. Bo held
his claim throughout and did just what his job said, and README.md promised the right marks "whether or
not the jobs that listed it on the wrong page were done to it".

**What it did:** step 4 gave `"reopened":[]`, and step 6 gave 200
`{"page_status":"done","copy_status":"ready"}`. Nothing tells Bo, or anyone, to send a page back. If
there's no correction, the same late report gives `to_erase` and `stale`.

It needs no late change if the copy has old marks. Then Bo's job also erases 21. Leave out step 4, and
in step 6 have him erase and give up. Page 2's next job erases 11 to 20 and writes nothing, and the copy
is `ready` with no mark at 21.

### Bug 2. A copy is called stale when no mark has ever changed
1. The concertmaster settles 1 to 10 with "down" at 2. Ann finishes page 1. The copy is `unfinished`.
2. The librarian corrects the pages to 1 (1 to 12), 2 (13 to 22) and 3 (23 to 30).

**Right answer:** the copy is still `unfinished`. Nobody has decided 11 or 12, or claimed the page that
they came from. README.md calls a copy stale when a page "has been worked on and one of its measures has
since been changed or unsettled", and a gained measure "counts as worked on if the page that it came
from was".

**What it did:** the copy is `stale`, page 1 has `"is_stale":true`, and `GET O/copies?status=stale`
lists it among those with outdated marks. The same happens to a page that nobody has claimed: correct
to 1 (1 to 9), 2 (10 to 24) and 3 (25 to 30) instead, and page 2 is stale. Once 11 to 30 are first
settled, its job erases 23 and 24, which nobody has touched.

### For the owner to decide
README.md, NOTES.md or the ticket allows each of these, and each could hurt someone. All were seen.

- **`reopened` can be empty when a change makes a copy stale.** Finish all three pages, lend the copy,
  and correct page 3's number to 4. A change to measure 25, and its preview, name no copy, though the
  player has the old mark at home. The same goes for a measure that moves to an unclaimed page.
- **A measure that was wrongly listed on two pages can end up with two marks.** With 1 (1 to 10) and
  2 (10 to 30), finish page 2 with "down" at 10, correct it to 2 (11 to 30), and change 10 to "up".
  Page 1's job writes "up" and erases nothing, and the copy is `ready`.
- **Renumbering puts two helpers on one sheet of paper.** Bo holds page 2, and the numbers are corrected
  to 2, 3 and 4. He now holds 1 to 10, and Ann can claim 11 to 22, which he's working on.
- **A helper whose page is dropped isn't warned.** Their report gets a bare 404, without the advice to
  send the page back that other refused reports have. Their old job may have spoiled a `ready` copy.
- **A mistaken correction can't be undone, and has no preview.** Send the numbers 11, 12 and 13, and then
  the old list again: every finished page is `to_copy`. On a finished copy that came with old marks, send
  only 1 (1 to 30) and then the old list: pages 2 and 3 have to be erased throughout.
- **A page that was finished in older data is erased wherever it gains measures,** even blank ones on a
  clean copy. Moving one break made such a copy `stale`.
- **A late repeat of a report can finish a job that nobody has done.** Ann finishes page 1, it gains a
  marked measure, and she claims it again. Her old report, without an `idempotency-key`, makes it `done`.
- **A helper isn't told when a librarian ends their claim.** If they carry on after a change, the copy
  stays `ready`, and only the refusal of their report says to send the page back.
- **A librarian who's named like an email address can't be removed or demoted** by the other librarians,
  or made a leader. Each gets 404.
- **A stranger can spoil someone's retries** by seating them in the stranger's own orchestra. A claim
  that's retried under its key then gets 409 `already_done`, which is also the code for a page that
  needs no work, while the helper still holds the page.
- **The founding key can be guessed quickly.** 2,000 wrong tries took 0.2 s, and none was held off.
- **Removing a piece takes its claims and finished work with it,** with no warning.

## 2027-01-08, second review, at 0aab286

One more bug. The code is the same as above, so bugs 1 and 2 are still open.

This looked where the first review didn't, on the built server:
- 1,600 random runs of corrections, against paper on which each sheet has its own half of a split
  measure. 24 ended with a wrong mark, all among the 400 that had both split measures and renumbering.
- About 44,000 random steps against a model of five sections: following, previews, pending lists,
  `reopened`, the queue, and leaders who swap sections. The data was upgraded partway from five earlier
  builds, back to the first, sometimes after a crash. Nothing differed.
- Full memory, and a limit on file size in place of a full disk. Writes got 507, and worked again once
  there was room.
- Each data file cut short, damaged or missing, the folder linked or replaced while in use, two servers
  on one folder, and the previous build on new data. The server had the right status, or refused to start
  or to save, except as noted below.
- Odd account names and founding keys, logging out, retries of writes that changed nothing, a list of 210
  orchestras, and the quotas on orchestras, people, pieces, editions and a piece's copies.
- 200,000 fully marked measures in five sections, with 40 callers at once. With 300,000 pages held,
  a helper could still leave or be removed, in 0.3 s.

### Bug 3. A copy is called ready with an outdated mark, if pages that share a measure are renumbered
It breaks the same rule as bug 1, but nobody holds a page during the correction. The piece has 30
measures, and its violin_1 edition has 1 (1 to 10), 2 (10 to 22) and 3 (23 to 30). Measure 10 really is
split between the first two sheets. The librarian's only slip is that the printed numbers are 2, 3 and 4.

1. The concertmaster settles 1 to 30 with "down" at 10. Ann finishes all three pages of a clean copy, so
   the first two sheets both have that mark.
2. The concertmaster changes 10 to "up", which reopens pages 1 and 2.
3. Ann does page 2's job. The copy is `stale`, and page 1 is `to_erase`, as they should be.
4. The librarian corrects the pages to 2 (1 to 10), 3 (10 to 22) and 4 (23 to 30).
5. Ann does all that's in the queue, which is pages 3 and 4.

**Right answer:** the copy isn't `ready` until a job for the page with 1 to 10 has erased 10 and written
"up". SPEC.md says "No copy is called ready while it carries an outdated mark". NOTES.md says that a
change to a split measure reopens both pages, and that rules 1, 9 and 10 win over the ticket's "a page
keeps its pencil". README.md warns about pages that were *wrongly* said to share a measure, as does the
first review, but these pages' measures were right all along.

**What it did:** after step 4, page 2 (1 to 10) is `done` and isn't stale. Ann is sent to redo the half
that she has just done, and her last report gets `"copy_status":"ready"`. The first sheet still has
"down" at 10.

These also end with `ready`. Each settles the piece as in step 1, and has no late change:
- **Old marks stay (rule 9).** On a copy with `has_old_marks`, finish only page 2, and go on from step 4.
  The job for 1 to 10 erases just 1 to 9, and writes nothing.
- **A page that's sent back isn't all erased (rule 10).** Finish all three pages, send page 1 back, and
  go on from step 4. Its job is the same, so a slip at 10 stays.
- **A mark is never copied (rule 1).** On a clean copy, finish only page 2, and go on from step 4. The
  page with 1 to 10 is `done`, though nobody has touched that sheet.

### For the owner to decide
- **A preview that's asked for in the wrong place is carried out.** Unknown names in a query are ignored,
  so `POST P/bowings/violin_1?preview=true` with a range and no marks wiped its marks. Routes that take no
  body ignore one, so `{"preview":true}` didn't stop `DELETE P` from removing the piece, or `redo`.
- **A leader can overwrite their own newer marks without warning,** as from a second device. `seen` guards
  only the concertmaster's marks. Two viola decisions on 1 to 30 with the same `seen` both got 200, and
  the second wiped the first's mark.
- **A stranger can put someone in an orchestra that they can't leave.** They seat them as a librarian, and
  then leave it themselves. The other person now gets 409, as its last librarian.
- **A password can't be changed or reset,** and logging out ends only that token. Others last for 30 days.
  If the only librarian forgets theirs, nobody can take the library over.
- **A journal that's cut short after a crash still opens,** as a partial copy of a running server's folder
  might. Losing the last 200 bytes of its data lost a late change, and a stale copy was `ready` again. The
  only sign is a line in the log. After a clean stop, such a file is refused. That's how Stet's store
  works, but README.md doesn't say how to take a safe backup.
