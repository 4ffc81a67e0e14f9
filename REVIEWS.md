# Reviews

## 2027-01-06, after handovers (0a21ef3)
**No bug found.** Ann and Bo are arborists, Olga is an officer, and Dee is both.

### Tried
- Odd dates, percentages, ids, text and paging, strangers, other people's files, and twenty 10 MB
  uploads at once.
- Forty approvals at once on one tree, and 100 races of an approval, a handover, a report and a
  withdrawal.
- Retries, also after a lost role. A server was killed during 1,000 reports with idempotency keys,
  and all were sent again after a restart. Each counted once.
- The last day and the day after, for evidence, a consent and its report. A cut on 29 February in a
  one-year window, and two servers that disagree about the day.
- 50,000 trees, 300,000 applications and 255,000 pieces of work. Every page that was timed took under
  0.4 s. All pages of the near-cap list (6,088 trees) and the violations (381) matched a separate count.

### For the owner to decide
The tickets, README.md or NOTES.md allow each of these, but they could hurt someone. Each was seen
with the default cap of 30%. The worst come first.
1. **An officer can put their own violation in another's name.** Dee has a consent for 10%. Entering
   50% on it gives her 403 `own_work`. She hands it to Bo, and the same entry gives 201. Bo, who was
   never asked, has the `over_consent` violation and is the only one in `pruned_by`. Dee can also
   cancel that work. Should it take another officer to hand over an officer's application?
2. **An officer can make room for their own application.** Ann cuts 30% with consent, so Dee's 30% is
   `over_cap`. Dee cancels Ann's work, Olga approves Dee's, Dee reports it, and Dee brings Ann's back.
   The tree has 60 cut and no violation, though the corrections are on record. Should an officer
   correct work on a tree where they have an open application?
3. **A handover can lose, or misname, work that was done but not yet reported.** Ann uses her consent
   for 30%, and Olga hands it to Bo. Ann's report gets 404. If Bo withdraws it, since there's nothing
   left to do, another 30% is approved. If he reports it, it's in his name. Once it's withdrawn or
   completed it can't be handed back, and entering it on the tree gives Ann a `no_consent` violation
   for lawful work. So does README.md's "cancel the work and record it again".
4. **An officer can take a competitor's consent.** Olga approves Ann's 30%. Dee hands it to herself and
   reports the work, with no violation. Ann just gets 404, and can't read the reason.
5. **An officer who holds an application can hand it on and approve it,** unless they first applied.
   Dee takes Ann's, and gets 403 `own_application` for approving it. She hands it to Bo, and gets 204.
6. **Work that's reported late or misdated gives its room away.** Ann's consent for 30% lapses, Bo's
   30% is approved, and she then reports hers, which leaves -30 remaining. An emergency of 30% that's
   dated 2017 for 2027 leaves 30 remaining. Both are listed as violations.
7. **Three bytes count as evidence** (`FF D8 FF`) until an officer rejects them.
8. **A revoked consent can still be used that day.** Ann reports 30% done today after Olga has revoked
   it, and it's no violation.
9. **An emergency that's sent twice without an idempotency key counts twice,** with no warning.
10. **A new applicant reads what the last one wrote,** such as a name and phone number in the
    description.

## 2027-01-06, a second look at the same code (8e849db)
**No bug found.** This one looked where the review above didn't, with the same people.

### Tried
- Upgrading a database that the first build (40f2b8e) had filled, then correcting, handing over and
  retrying its records. A dump and restore. Both kept every list that was compared.
- About 400 cuts of the database's connection, some during a commit, over 600 emergencies. Those
  retried with a key counted once. Without a key, each that was saved got 201 or "may have been done".
- Uploads that were cut short, chunked, stalled, mislabelled or retried, forty at once against the
  limit of 20, and sixty 10 MB downloads at once. One key used for another file, path or person.
- 64 callers at once approving, handing over, reporting and correcting on different trees.
- Deadlines on both days that London's clocks change, odd values of `TIME_ZONE` and `ADMIN_TOKEN`, and
  the lowest and highest caps and spans.
- 100,000 emergencies, with about 300,000 files and 30,000 corrections. The 174 violations matched a
  separate count. With 2,000 more corrections on one piece of work, the slowest page took 0.6 s. The
  near-cap list of 50,000 trees took under 0.2 s, even with the database's statistics out of date.

### More for the owner to decide
No rule forbids these, but they could hurt someone. Each was seen, starting from the default cap.
The worst come first.

11. **Taking away a role can put an honest arborist in violation.** Ann reports an emergency, and loses
    her role before its deadline. Her file gets 403, and nobody can send it for her, not even an
    officer or the administrator. With her role back after the deadline, the file is late, and she has
    `no_timely_evidence`. Should an officer be able to add evidence, as they can enter work?
12. **One officer can undo a competitor's evidence, or refuse them to make room.** Olga accepts Bo's
    timely file, and Dee rejects it after the deadline. Bo is in violation. Olga can't restore the
    file, and accepting a new one doesn't help. Dee can also refuse Ann's 30% while her own 30% waits
    on that tree, and Olga can then only approve Dee's. Should these take a second officer?
13. **Paging the near-cap list can miss the fullest tree.** 101 trees have 26 cut. Olga reads the first
    100, and Bo reports an emergency of 20% on the last. Her next page is empty, so she never sees the
    only tree that's over its cap, and isn't warned. It has moved ahead of the page that she read.
14. **A report on the wrong application ends that consent for good.** Ann has consents for 30% on two
    trees, and reports on the wrong one. Olga cancels the work, as README.md advises. Another's 30% is
    then approved on that tree, and Ann's real report there gets 409 `already_reported`.
15. **One cut counts twice if an officer finds it before it's reported.** Ann has a consent for 20%.
    Olga enters 20% on the tree by nobody known, and Ann then reports hers for the same day. The tree
    has 40 cut, and neither reply warns them.
16. **A slip in the span outlasts its repair.** A tree had 30% cut 800 days ago. The administrator sets
    one year, Olga approves Bo's 30%, and the span goes back to five. Bo's shows `tree_over_cap`, but he
    can lawfully take the tree to 60 cut. No route shows which cap and span the approval went by.
17. **Consent can go to someone who has no role.** Bo applies for 30% and loses his role. Olga's approval
    gives 204 with no warning, and reserves all of the tree's room for someone who can't report on it.
18. **Evidence is dated by when its upload ends.** One that starts 15 s before the deadline's midnight,
    and takes 20 s, is late, and the work is a violation.
