stet 55 sha384:26ddffcae810c9e652173bd82c143449b901fbec22662ef3d37be99e9c436ea6b13803723d2f2c6d0cbd96cded67af8a

// All that this program may access.
limits src/main.stet
  may listen on ($HOST or 127.0.0.1):($PORT or 8080)
  may connect to $DATABASE_URL

  // One file says which rows a statement can reach. Plain SQL can reach any.
  only src/access may use server/tables

  // These give everyone's rows, whoever is calling.
  only src/applications, src/impartiality may use src/access.decisions
  only src/applications, src/history may use src/access.consents
  only src/applications, src/evidence, src/history, src/totals may use src/access.all_work
  only src/figures may use src/access.corrections
  only src/history may use src/access.withdrawn_applications
  only src/evidence, src/violations may use src/access.all_evidence, src/access.rejections
  nobody may use db.unchecked

  // Violations are worked out without these.
  only src/evidence may use src/access.acceptances

  // One module writes consents, handovers, work, corrections, evidence and its reviews.
  only src/ledger may use src/access.applications_to_hand_over, src/access.handovers_to_add
  only src/ledger may use src/access.consents_to_change, src/access.work_to_add
  only src/ledger may use src/access.work_to_enter, src/access.corrections_to_add
  only src/ledger may use src/access.evidence_to_add, src/access.acceptances_to_add
  only src/ledger may use src/access.rejections_to_add
