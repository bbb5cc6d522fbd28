# Notes

## Open questions about the spec
- **Does the concertmaster's change reopen the other sections' pages?** We take it that it does,
  since their leaders followed a decision that no longer stands. Those pages wait for their own
  leader. If the leader keeps the same marks, the pages are done again with no erasing.
- **How are a work's movements numbered?** Measures are counted straight through a piece, from 1.
  A work whose numbers start again in each movement can be entered as one piece per movement.
- **Can two helpers work on one copy at once?** The spec has them claim pages, so they can, on
  different pages.

## Rules that must always hold
1. No copy is called ready while it carries an outdated mark, or lacks a current one.
2. A page is offered only when its section's leader has settled all its measures.
3. A change reopens the copied pages that contain the changed measures, and no others.
4. The concertmaster decides a passage first, and only a section's leader decides for that section.
5. Nobody is sent to a page that another helper holds, or to a copy that a player has taken home.
6. The work for the earliest first rehearsal is offered first.
7. Nobody outside an orchestra sees or changes its library.
