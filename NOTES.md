# Notes

## Rules that must always hold
1. A model is never approved, and no study is covered, at a maneuver, surface and speed that has no
   accepted comparison for that model. Nothing is signed or covered on the strength of a retracted
   comparison or a withdrawn recording, even if an upload races the withdrawal.
2. Once two runs are compared, each known difference blocks their condition until a specialist accepts
   its own stretch, or a lead withdraws the comparison and says why. That's each moment of the window
   that's outside the band, however many there are and whatever is missing around them, and each span
   whose mean is out. No comparison is accepted with such a stretch unaccepted, and no good run hides one.
3. A ruling settles one stretch, so a band's never settles an average's, or the other way around. It never
   covers both sides, or a larger difference than its report shows, which for an average is a mean.
4. Missing data never counts as agreement, and never moves the time 0 that a run is aligned on. That
   includes the driver's input, anywhere in the window.
5. A comparison is never accepted if its runs were triggered in opposite directions.
6. No simulation shortens the window below `min_duration_s`. With no `finish`, none shortens it by more
   than two microseconds. With one, none ends it before the recording finishes, and a comparison is never
   accepted unless each run has a sample at which it finishes.
7. Averaging hides nothing. Within the limit of 2,000, adding an `average` never removes or changes
   another stretch, and it never turns missing data into agreement.
8. A comparison is saved only under the criteria then in force for its maneuver, and a new signature
   stands only on comparisons that were judged by the criteria in force when it's given.
9. Only a specialist rules, only a lead signs or withdraws, and only the member who submitted a comparison
   retracts it, each under their own name.
10. What was uploaded, found, ruled or signed is never rewritten or lost, and saved data always opens.
    So a comparison that today's code wouldn't make counts as it was found, until a lead withdraws it,
    and rules 2 to 6 hold for the comparisons that were made under them.
11. Once a start has added an admin, no earlier admin is ever one again.

## Other rules
### Members and names
- Names that look alike are different. "sedan", "Sedan" and "sedan " are three models, each with its
  own evidence, and a member's name may imitate another's with letters from another alphabet.
- A model's name and version are registered once.
- Someone who is a modeler, a specialist and a lead can take a model all the way alone. Taking away a
  role leaves their rulings and signatures in force.
- Data from an earlier release may have several admins. They all stay until a start adds a new one.

### Comparing
- Channels are matched by name, and their units aren't converted. Surfaces and vehicles have to match
  exactly.
- Runs aren't compared if either lacks a channel of the criteria, or its trigger is crossed before its
  first sample or never. Even a `null` in the trigger channel's first row is a gap before the crossing, so
  if the maneuver is known to start later, upload it without that part.
- `missing_channel` and `no_onset` come before `other_direction`, and all three come before anything
  about the number of stretches.
- If the criteria change while a run is being compared, it's refused with 409 `try_again`, and can be
  sent again.
- An `outside_band` stretch runs between the samples on either side of it. One sample inside the band
  splits an excursion into two stretches.
- A swing from above the band to below it, or back, is two stretches even with no sample between.
  They meet where the runs cross, rounded down to a microsecond, so the first may have no length.
- A stretch's `worst_difference` is rounded away from 0, so it's always beyond the tolerance.
- A row whose value is `null` is still a sample. Its time is a point for averaging, and if it's the last
  row of a run that never finishes, `max_step_s` is counted from it.
- If the window ends between two samples of a run, the later one is still needed. If that's `null` or
  too far off, the window's last part is missing.
- If a simulation ends the window a microsecond or two early, and the recording has a row at just that
  time, its later rows aren't judged, even if they're `null`.

### Signing and taking back
- Signing a condition again ends its earlier approval, so one revocation is always enough.
- The list of approvals is a history of signatures. Only the coverage route says what holds today.
- A recording's withdrawal goes by its id, so the same samples under another id, or uploaded again, are
  another recording.
- Specialists can still rule on a retracted comparison's stretches. Accepting them all lifts its block,
  and it stays `retracted`.
- A retraction is refused for its body (400), the caller's role (403), an unknown comparison (404),
  someone else's comparison (403) and then its state (409), in that order.

### Retries
- A write that's retried under its idempotency key gets its first reply for a day, even if the
  criteria have changed. It gets 409 `already_done` if that reply was over 1 MiB or its author's roles
  have been set since, and a run that's uploaded again gets 403 if they've lost the role.
