# Notes

## Open questions
- **Should a consent survive a later emergency cut, or a lower cap?** The spec only limits approvals,
  so it does, and carrying it out can then take the tree over the cap. The tree shows as over its
  cap meanwhile, and an officer can revoke the consent.
- **Should officers be able to enter or correct work?** Today only the arborist who did the work
  reports it, and a report is final. So a mistyped percentage stays, and pruning that nobody
  reports isn't counted. Any arborist can also stop all approvals on any tree for the whole span of
  years, by reporting an emergency cut of 100%, and nobody can undo that.
- **Should arborists see who else pruned a tree?** The spec doesn't say who may ask, so any role can
  read a tree's standing. It has the total that's reserved, and each arborist's name, total and last
  day of work. So someone who sees 5% reserved, and then 10% cut by Ann, knows that she broke her
  consent. The alternative is to keep the names, or the whole standing, to officers.
- **Should evidence need an officer's acceptance?** It counts until it's rejected, so a file of just
  a JPEG's first three bytes keeps an emergency off the violations for good if nobody opens it.
  Nothing shows which files an officer has looked at.
- **Should an arborist's uploads have a limit?** Emergencies have none, and each can hold 200 MB that
  can never be deleted, so one account can fill the disk. A quota could turn away real evidence
  after a storm.

## Rules that must always hold
1. No approval pushes a tree over the cap in any rolling window, counting emergency cuts and
   consents that haven't been carried out, on whichever day those end up being used.
2. Emergency work without timely evidence always shows up as a violation. Late evidence doesn't
   clear it.
3. No officer ever approves their own application.
4. Reported work always counts against its tree, once, even if it broke the rules. Work that went
   beyond its consent shows up as a violation.
5. Only officers decide, only the administrator sets the cap, and an arborist can't see or act on
   another's applications, reports or evidence, beyond what a tree's standing shows.
6. What was applied for, decisions, reported work and evidence are never changed or erased. A
   withdrawal is final, and a revocation only shortens a consent.

## Other rules
- Until the administrator sets one, the cap is 30% in 5 years. A cap of 0 stops all approvals.
- A tree's tag is unique across the town, whatever its case.
- There's one administrator, who has no other role. Someone with no roles is refused everywhere.
- A new token or a change of roles applies to any request whose transaction hasn't begun, even one
  that's partly sent.
- A cut made on 29 February stops counting on 1 March, in a year that has no such day.
- An application over the cap is accepted, and stays pending if its approval fails. Pending
  applications reserve nothing.
- An officer may refuse their own application.
- A consent is used once, however little was cut. Work that takes several days is reported under
  its last day, which can't be in the future or before 1900.
- Work can be reported on an application that's pending, refused, withdrawn or lapsed. It then can't
  be approved.
- An officer can reject evidence at any time, and that's final. If the deadline has passed, it can't
  be replaced in time.
- A tree with nothing cut or reserved is never listed as near its cap, however low the cap is.
