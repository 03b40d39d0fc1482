# Notes

## Rules that must always hold
1. A model is never approved, and no study is covered, at a maneuver, surface and speed that has no
   accepted comparison for that model.
2. A comparison isn't accepted until each of its stretches outside a band or an average has its own
   ruling that accepts it. No ruling covers both sides, or a larger difference than its report shows.
   For an `outside_average` stretch, that difference is a mean.
3. Missing data never counts as agreement, and never moves the time 0 that a run is aligned on.
4. A good run never hides a bad one: no study is covered at a condition where a comparison has a
   rejected stretch, or one that awaits its ruling, unless a lead has withdrawn it and said why.
5. Only a specialist rules and only a lead signs or withdraws, each under their own name.
6. What was uploaded, found, ruled or signed is never rewritten or lost.
7. A comparison is saved only under the criteria that are then in force for its maneuver.
8. A comparison is never accepted if its runs were triggered in opposite directions, or if the driver's
   input is missing anywhere in the window.
9. Once two runs are compared, a moment of the window at which they're known to be outside the band
   blocks that condition until a specialist accepts it or a lead withdraws the comparison, however many
   such moments there are and whatever is missing around them.
10. A span whose mean is out blocks its condition until a specialist accepts its own `outside_average`
    stretch or a lead withdraws the comparison. No other ruling settles it, and its ruling settles no
    `outside_band` stretch.
11. Averaging hides nothing. Within the limit of 2,000, adding an `average` never removes or changes
    another stretch, and it never turns missing data into agreement.
12. With a `finish`, no simulation can end the window before the recording finishes, and a comparison is
    never accepted unless each run has a sample at which it finishes.
13. Only the member who submitted a comparison retracts it, under their own name, and nothing that was
    uploaded, found, ruled or signed is lost by it.
14. Nothing is signed, and no study is covered, on the strength of a retracted comparison.
15. A new signature stands only on comparisons that were judged by the criteria in force when it's given.
16. Nothing is signed, and no study is covered, on the strength of a withdrawn recording, even if an
    upload races the withdrawal.
17. Once a start has added an admin, no earlier admin is ever one again.
18. No simulation shortens the window by more than two microseconds, or below `min_duration_s`.

## Other rules
- Saved comparisons are never worked out again, whatever changes in the program, and saved data always
  opens. One that today's code wouldn't make counts as it was found, until a lead withdraws it. So
  rules 2, 3, 8 and 9 hold for the comparisons that were made under them.
- Approval at 60 and at 100 km/h doesn't cover 80. Nothing is interpolated between speeds, or carried
  over between surfaces or from braking to steering.
- A specialist can't accept a gap. A comparison with one in its window supports no approval, however
  short the gap is, and the run has to be recorded again.
- An accepted comparison doesn't outweigh another for the same condition. One that's rejected, or
  still awaits a ruling, blocks the condition even after it was signed.
- Whoever uploads a recording vouches for its vehicle, speed and surface. The service doesn't check
  those labels against the samples, nor that a simulation came from the model named.
- Names that look alike are different. "sedan", "Sedan" and "sedan " are three models, each with its
  own evidence, and a member's name may imitate another's with letters from another alphabet.
- One person may hold several roles, if the admin grants them. Someone who is a modeler, a specialist
  and a lead can take a model all the way alone.
- A signature is all or nothing. If one condition lacks support, the reply lists it and none is signed.
- Signing a condition again ends its earlier approval, so one revocation is always enough.
- A signature stands only on the comparisons that it names. If all of those are withdrawn or retracted,
  any other needs a new signature.
- The list of approvals is a history of signatures. Only the coverage route says what holds today.
- Rulings, withdrawals and retractions are final. To undo a wrong ruling, a lead withdraws the
  comparison and the modeler submits it again.
- Withdrawing a recording withdraws its retracted and rejected comparisons too, and so lifts their blocks.
  It goes by id, so the same samples under another id, or uploaded again, are another recording.
- A retracted comparison never counts for its model, but counts against it as it did before. Specialists
  can still rule on its stretches. Accepting them all lifts its block, and it stays `retracted`. So a
  wrong file that leaves the band can be retracted, but still needs a lead's withdrawal.
- A retraction is refused for its body (400), the caller's role (403), an unknown comparison (404),
  someone else's comparison (403) and then its state (409), in that order.
- A comparison keeps the criteria that it was made under. New criteria don't reopen it. If they
  change while a run is being compared, it's refused with 409 `try_again`, and can be sent again.
- An `outside_band` stretch runs between the samples on either side of it. One sample inside the band
  splits an excursion into two stretches, and each channel has its own.
- A swing from above the band to below it, or back, is two stretches even with no sample between.
  They meet where the runs cross, rounded down to a microsecond, so the first may have no length.
- A stretch's `worst_difference` is rounded away from 0, so it's always beyond the tolerance.
- A row whose value is `null` is still a sample. Its time is a point for averaging, and if it's the last
  row of a run that never finishes, `max_step_s` is counted from it.
- A run that's within the finish's threshold at its first sample after time 0 finishes there, even if
  it leaves again. So on a channel that starts near 0, a `finish` leaves only `min_duration_s` judged.
- If the window ends between two samples of a run, the later one is still needed. If that's `null` or
  too far off, the window's last part is missing.
- If a simulation ends the window a microsecond or two early, and the recording has a row at just that
  time, its later rows aren't judged, even if they're `null`.
- Runs aren't compared if either lacks a channel of the criteria, or its trigger is crossed before its
  first sample or never. Nor are they if the trigger channel has a gap anywhere up to the crossing,
  even a `null` in the first row. If the maneuver is known to start later, upload it without that part.
- `missing_channel` and `no_onset` come before `other_direction`, and all three come before anything
  about the number of stretches.
- Channels are matched by name, and their units aren't converted. Surfaces and vehicles have to match
  exactly.
- A model's name and version are registered once, and a new version starts with no evidence.
- A write that's retried under its idempotency key gets its first reply for a day, even if the
  criteria have changed. It gets 409 `already_done` if that reply was over 1 MiB or its author's roles
  have been set since, and a run that's uploaded again gets 403 if they've lost the role.
- Data from an earlier release may have several admins. They all stay until a start adds a new one.
- Taking away someone's role leaves their rulings and signatures in force.
