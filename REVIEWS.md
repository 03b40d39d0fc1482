# Reviews

## 2027-01-07, at dccbe7b
**No bug found.** This review looked where the one below didn't, and its gaps are numbered on from that
one's ten.

### What was tried
It was on the built server, except that the full disk and the passing days were simulated.
- Accounts: names that differ in case or spaces, asking for a role on joining, taking the admin's name
  first, logging out, a session's expiry, and losing a role or a session while an upload arrives.
- Input: README.md's walk-through as written, `NaN`, exponents, escaped duplicate channels, deep nesting,
  chunked, compressed and half-sent bodies, odd ids and stretch numbers, and another list's cursor.
- Known answers: the same run at 60 to 1,024 Hz on 300 random clocks, and at five pairs of rates.
- Size: all 20,040 conditions of the widest scope, each with evidence, were signed, signed again and
  revoked, in under 1 s each. Also 30,001 comparisons for one condition, and 120,240 approvals in pages.
  A 32 MiB series came back as sent, within rounding, and was accepted against itself.
- Load: 120 such uploads, 40 at a time, and a stop while busy. 28 got 503 or 504, and just the
  acknowledged ones were kept. Eight specialists raced for 2,000 stretches, and each kept one ruling.
- Idempotency keys: eight uploads at once under one key, a key reused with one sample changed, and retries
  after 30,000 other keys, after a grant, and after 23 and 25 hours.
- One set of data taken through four releases (44d612f, 8291263, fcd9bff and this one), with more added in
  each. Nothing that was saved changed. Going back is refused, and loses nothing.
- Flipped bits and missing files, in the journal and in the stored series. The server refused to start,
  answered 500 `damaged`, or answered as before. It never gave a wrong answer.
- A data folder reached through a link works. If it's moved, removed or overwritten while in use, writes
  get 503. With the disk or the memory full, they get 507, and nothing that was saved is lost.

### For the owner to decide
Each was seen, and none breaks README.md or NOTES.md. The criteria and the recording are the
walk-through's, unless it says otherwise.

11. **A modeler can supply their own ground truth.** They upload a simulation that never brakes as a
    recording, and then submit it against itself. It's accepted with no specialist involved, and can be
    signed, though a real recording of that vehicle and condition disagrees. A dry run at 100 km/h,
    uploaded again as ice at 250, can be signed too. Should someone else have to vouch for a recording?
12. **The modeler chooses which recording counts.** With recordings of [0, 2, 8, 8, 3] and [0, 2, 4, 4, 3]
    for one condition, a model that's compared with the second alone is signed and covered. No reply says
    that the first was left out.
13. **A leaked password can't be changed, and an admin can't be removed.** There's no route for either.
    After a restart with a new `ADMIN_PASSWORD`, the old one still works and the new one gets 401. A second
    admin can clear the first one's roles, but the first can then make themselves a lead again.
14. **A revocation with one mistyped surface gets 200.** With dry and wet signed, revoking `["dry", "wett"]`
    ends dry alone, and wet stays covered. The reply lists what was ended, but not what matched nothing.
15. **Nothing before the trigger is judged.** With a pedal of [0, 0.2, 0.4, 0.5, 1, 1, 1], a decel of
    [0, 9, 9, 2, 8, 8, 3] is accepted against [0, 1, 2, 2, 8, 8, 3]. So a model that brakes hard at a light
    touch is approved.
16. **Rounding can make a perfect run `incomplete`.** Take five seconds at 128 Hz, recorded from 30.000001 s
    and simulated from 0 with the same values. The last microsecond is `not_simulated`, which nobody can
    accept. That happened on 32 of 60 random clocks at that rate, and on none at the other four.
17. **A late retry undoes a revocation.** A signature is given under an idempotency key, and then revoked.
    The same request 25 hours later signs again, and the study is covered. At 23 hours it changes nothing.
18. **A full server may not let evidence be taken back.** On the simulated full disk, a revocation, a
    withdrawal and a retraction each got 507, and the study stayed covered. With `STET_MEMORY=256M`, about
    1,200 comparisons of 2,000 stretches filled the memory. Revocations still worked, but in some runs
    withdrawals and retractions got 507. Withdrawing comparisons made no room for new ones.

## 2027-01-07, at 31da0b2
**No bug found.**

### What was tried
All of it was on the built server.
- 36,000 random comparisons against a separate version of README.md's rules, in exact fractions. They had
  nulls, long steps, averages, finishes, clocks from 1970, steps from a microsecond to 25 minutes and
  values up to 10⁹. The onsets, window, stretches, worst differences and five times all matched.
- 7,500 random submissions, rulings, retractions, withdrawals, signatures and revocations, with the
  standing checked after each. Two retractions raced a signature and a withdrawal 300 times.
- Each role and a stranger on the routes that read, sign, revoke, withdraw and retract. Reused idempotency
  keys, retries after a role was lost, paging, repeated and misspelled fields, and odd numbers and reasons.
- Ten kills during uploads and retractions: nothing that was acknowledged was lost or saved twice. Data
  from the first release opens and can be retracted. A second server on the same data is refused.
- Data files cut short. A journal cut in half is refused. One that loses only the end of its last write
  opens without that write, as after a crash, and the log says so.
- 100,000 x 16 with an average on every channel took under 3 s, and eleven at once under 10 s. Also 2,000
  and 2,001 stretches, 2,000 rulings of 2,000 bytes (50 s in all), and the widest scope.

### For the owner to decide
Each of these was seen, and follows README.md or NOTES.md, but could hurt a user. Unless it says otherwise,
the criteria and the recording are those of README.md's walk-through, where decel is [0, 2, 8, 8, 3].

1. **Evidence outlives its criteria.** With a tolerance of 100, a simulation that never brakes is accepted.
   After the tolerance is put back to 1, a lead can still give a *new* signature on it, and the study is
   covered. Neither reply mentions the criteria. Should a new signature need today's criteria?
2. **Evidence outlives a mended fault.** The first release accepted a run that was triggered in the opposite
   direction. With that data, today's build still calls the study covered, and nothing marks the comparison.
3. **A bad recording can't be taken back.** After a lead withdraws a comparison for a faulty sensor, another
   model's approval on the same recording stays, and a new comparison with it is accepted.
4. **Some bad runs leave a signature in force.** A simulation with ten times the true decel gets 422 if its
   pedal has a `null` in the first row or goes the other way. It leaves no record, and the study stays
   covered. It also stays covered after a simulation whose decel is [0, 2, null, null, null] (`incomplete`).
5. **The end of a maneuver can go unjudged.** With no `finish`, a recording that stops mid-braking, at
   [0, 2, 8, 8, 8], has no gap, and [0, 2, 8, 8, 8, 0, 0] is accepted against it. With a `finish` on decel at 2
   and `min_duration_s` 1, [0, 0, 1, 4, 0] is accepted against [0, 0, 1, 8, 0], at half the true peak.
6. **With no band on the trigger, the driver's input needn't match.** A model that needs ten times the pedal
   for the same decel is accepted.
7. **A mean can be out between the spans that are tested.** With an average of 0.5 over 1 s, [0, 2, 9, 8, 3] is
   accepted, though its mean difference from 0.5 to 1.5 s is 0.75. That span has neither end at a sample.
8. **A retracted run can block without showing it** (the open question in NOTES.md). Retract
   [0, 2, 6.5, 8, 3] beside a signed, matching run. The standing stays `awaiting_rulings`, though no
   comparison in the model's list has that status.
9. **Criteria that no run can meet are taken.** Sixteen bands and a trigger on another channel get 200, but
   need 17 channels. Every comparison for that maneuver is then refused until the criteria are changed.
10. **One member can imitate another.** "mо", with a Cyrillic о, can join beside "mo". The admin has to tell
    them apart when granting roles.
