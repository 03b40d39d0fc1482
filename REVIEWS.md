# Reviews

## 2027-01-07, at 31da0b2
**No bug found.**

### What was tried
All of it was on the built server.
- 36,000 random comparisons against a separate version of README.md's rules, in exact fractions. They had
  nulls, long steps, averages, finishes, clocks from 1970, steps from a microsecond to 25 minutes and
  values up to 10⁹. The onsets, window, stretches, worst differences and five times all matched.
- 7,500 random submissions, rulings, retractions, withdrawals, signatures and revocations, with the
  standing checked after each. Two retractions raced a signature and a withdrawal 300 times.
- Each role and a stranger on the routes that read, sign, revoke, withdraw and retract. Reused idempotency
  keys, retries after a role was lost, paging, repeated and misspelled fields, and odd numbers and reasons.
- Ten kills during uploads and retractions: nothing that was acknowledged was lost or saved twice. Data
  from the first release opens and can be retracted. A second server on the same data is refused.
- Data files cut short. A journal cut in half is refused. One that loses only the end of its last write
  opens without that write, as after a crash, and the log says so.
- 100,000 x 16 with an average on every channel took under 3 s, and eleven at once under 10 s. Also 2,000
  and 2,001 stretches, 2,000 rulings of 2,000 bytes (50 s in all), and the widest scope.

### For the owner to decide
Each of these was seen, and follows README.md or NOTES.md, but could hurt a user. Unless it says otherwise,
the criteria and the recording are those of README.md's walk-through, where decel is [0, 2, 8, 8, 3].

1. **Evidence outlives its criteria.** With a tolerance of 100, a simulation that never brakes is accepted.
   After the tolerance is put back to 1, a lead can still give a *new* signature on it, and the study is
   covered. Neither reply mentions the criteria. Should a new signature need today's criteria?
2. **Evidence outlives a mended fault.** The first release accepted a run that was triggered in the opposite
   direction. With that data, today's build still calls the study covered, and nothing marks the comparison.
3. **A bad recording can't be taken back.** After a lead withdraws a comparison for a faulty sensor, another
   model's approval on the same recording stays, and a new comparison with it is accepted.
4. **Some bad runs leave a signature in force.** A simulation with ten times the true decel gets 422 if its
   pedal has a `null` in the first row or goes the other way. It leaves no record, and the study stays
   covered. It also stays covered after a simulation whose decel is [0, 2, null, null, null] (`incomplete`).
5. **The end of a maneuver can go unjudged.** With no `finish`, a recording that stops mid-braking, at
   [0, 2, 8, 8, 8], has no gap, and [0, 2, 8, 8, 8, 0, 0] is accepted against it. With a `finish` on decel at 2
   and `min_duration_s` 1, [0, 0, 1, 4, 0] is accepted against [0, 0, 1, 8, 0], at half the true peak.
6. **With no band on the trigger, the driver's input needn't match.** A model that needs ten times the pedal
   for the same decel is accepted.
7. **A mean can be out between the spans that are tested.** With an average of 0.5 over 1 s, [0, 2, 9, 8, 3] is
   accepted, though its mean difference from 0.5 to 1.5 s is 0.75. That span has neither end at a sample.
8. **A retracted run can block without showing it** (the open question in NOTES.md). Retract
   [0, 2, 6.5, 8, 3] beside a signed, matching run. The standing stays `awaiting_rulings`, though no
   comparison in the model's list has that status.
9. **Criteria that no run can meet are taken.** Sixteen bands and a trigger on another channel get 200, but
   need 17 channels. Every comparison for that maneuver is then refused until the criteria are changed.
10. **One member can imitate another.** "mо", with a Cyrillic о, can join beside "mo". The admin has to tell
    them apart when granting roles.
