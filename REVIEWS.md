# Reviews

## 2027-01-06, after handovers (0a21ef3)
**No bug found.** Ann and Bo are arborists, Olga is an officer, and Dee is both.

### Tried
- Odd dates, percentages, ids, text and paging, strangers, other people's files, and twenty 10 MB
  uploads at once.
- Forty approvals at once on one tree, and 100 races of an approval, a handover, a report and a
  withdrawal.
- Retries, also after a lost role. A server was killed during 1,000 reports with idempotency keys,
  and all were sent again after a restart. Each counted once.
- The last day and the day after, for evidence, a consent and its report. A cut on 29 February in a
  one-year window, and two servers that disagree about the day.
- 50,000 trees, 300,000 applications and 255,000 pieces of work. Every page that was timed took under
  0.4 s. All pages of the near-cap list (6,088 trees) and the violations (381) matched a separate count.

### For the owner to decide
The tickets, README.md or NOTES.md allow each of these, but they could hurt someone. Each was seen
with the default cap of 30%. The worst come first.
1. **An officer can put their own violation in another's name.** Dee has a consent for 10%. Entering
   50% on it gives her 403 `own_work`. She hands it to Bo, and the same entry gives 201. Bo, who was
   never asked, has the `over_consent` violation and is the only one in `pruned_by`. Dee can also
   cancel that work. Should it take another officer to hand over an officer's application?
2. **An officer can make room for their own application.** Ann cuts 30% with consent, so Dee's 30% is
   `over_cap`. Dee cancels Ann's work, Olga approves Dee's, Dee reports it, and Dee brings Ann's back.
   The tree has 60 cut and no violation, though the corrections are on record. Should an officer
   correct work on a tree where they have an open application?
3. **A handover can lose, or misname, work that was done but not yet reported.** Ann uses her consent
   for 30%, and Olga hands it to Bo. Ann's report gets 404. If Bo withdraws it, since there's nothing
   left to do, another 30% is approved. If he reports it, it's in his name. Once it's withdrawn or
   completed it can't be handed back, and entering it on the tree gives Ann a `no_consent` violation
   for lawful work. So does README.md's "cancel the work and record it again".
4. **An officer can take a competitor's consent.** Olga approves Ann's 30%. Dee hands it to herself and
   reports the work, with no violation. Ann just gets 404, and can't read the reason.
5. **An officer who holds an application can hand it on and approve it,** unless they first applied.
   Dee takes Ann's, and gets 403 `own_application` for approving it. She hands it to Bo, and gets 204.
6. **Work that's reported late or misdated gives its room away.** Ann's consent for 30% lapses, Bo's
   30% is approved, and she then reports hers, which leaves -30 remaining. An emergency of 30% that's
   dated 2017 for 2027 leaves 30 remaining. Both are listed as violations.
7. **Three bytes count as evidence** (`FF D8 FF`) until an officer rejects them.
8. **A revoked consent can still be used that day.** Ann reports 30% done today after Olga has revoked
   it, and it's no violation.
9. **An emergency that's sent twice without an idempotency key counts twice,** with no warning.
10. **A new applicant reads what the last one wrote,** such as a name and phone number in the
    description.
