# Vehicle Model Acceptance

An HTTP service that compares simulated driving maneuvers with test track recordings, and approves a
vehicle model only for the conditions that its evidence covers. A *condition* is a maneuver
(`braking` or `steering`), a road surface and a speed.

## Running it

    stet build
    ADMIN_NAME=admin ADMIN_PASSWORD='a long password' tmp/main

It listens on `HOST` and `PORT` (127.0.0.1:8080), and keeps its data in `DATA` (data/).

**Passwords can't be changed,** and a new `ADMIN_PASSWORD` under an old name is ignored. The remedy for a
leak of the admin's is to restart with a new password and an `ADMIN_NAME` that no member has. A start that
adds an admin makes every earlier admin an ordinary member for good, and one that adds none changes nobody,
so log in as the new admin to be sure. The old ones keep their sessions and the roles that they were
granted. Clear those, and look in `GET /members` for any that they gave to others.

The service is for a carmaker's own network, and everyone who can reach it is trusted not to overload
it. Anyone may join, an upload is received before its sender's role is checked, and there's no storage
quota.

## From upload to coverage
To keep this short, the admin takes every role. It needs bash and curl.

```sh
call() { curl -s -X "$1" "127.0.0.1:8080$2" -H "Authorization: Bearer $token" --json "$3"; echo; }
field() { grep -o "\"$1\":\"[^\"]*" | head -1 | cut -d'"' -f4; }

login=$(curl -s 127.0.0.1:8080/login --json '{"name": "admin", "password": "a long password"}')
token=$(field token <<< "$login")
call PUT /members/$(field id <<< "$login")/roles '{"roles": ["modeler", "specialist", "lead"]}'

# A specialist sets the band.
call PUT /criteria/braking '{"trigger": {"channel": "pedal", "threshold": 0.5},
  "bands": [{"channel": "decel", "tolerance": 1}], "min_duration_s": 3, "max_step_s": 1}'

# A modeler uploads a recording, and a simulation that brakes too weakly at one point.
condition='"condition": {"maneuver": "braking", "surface": "dry", "speed_kmh": 100}'
model=$(call POST /models '{"name": "sedan", "version": "1", "vehicle": "P1"}' | field id)
recording=$(call POST /recordings '{"vehicle": "P1", '"$condition"', "series": {
  "times_s": [30, 31, 32, 33, 34],
  "channels": {"pedal": [0, 0.5, 1, 1, 1], "decel": [0, 2, 8, 8, 3]}}}' | field id)
report=$(call POST /models/$model/comparisons '{"recording": "'$recording'", '"$condition"', "series": {
  "times_s": [0, 1, 2, 3, 4],
  "channels": {"pedal": [0, 0.5, 1, 1, 1], "decel": [0, 2, 6.5, 8, 3]}}}')
echo "$report"  # awaiting_rulings, with one stretch

# A specialist rules on the stretch, and a lead signs.
call POST /comparisons/$(field id <<< "$report")/stretches/0/ruling \
  '{"verdict": "accept", "reason": "The brakes were cold."}'
call POST /models/$model/approvals '{"maneuvers": ["braking"], "surfaces": ["dry"], "speeds_kmh": [100]}'

# Another team asks. The study isn't covered, since 100 km/h is approved and 130 isn't.
call POST /models/$model/coverage '{"maneuvers": ["braking"], "surfaces": ["dry"], "speeds_kmh": [100, 130]}'
```

## Routes
Anyone may join, and can see nothing until the admin grants them a role. Other teams get `reader`.
"Engineers" here are modelers, specialists and leads.

| Route | Who | Body |
|-|-|-|
| `POST /join`, `/login` | anyone | `name`, `password`. The reply has a bearer `token` |
| `GET /me`, `POST /logout` | any member | |
| `GET /members`, `PUT /members/:id/roles` | admin | `roles`, which replace the old ones |
| `PUT /criteria/:maneuver` | specialist | `trigger`, `bands`, `min_duration_s`, `max_step_s`, and optionally `finish` |
| `POST /recordings` | modeler, specialist | `vehicle`, `condition`, `series` |
| `POST /recordings/:id/withdrawal` | lead | `reason` |
| `POST /models` | modeler | `name`, `version`, `vehicle` |
| `POST /models/:id/comparisons` | modeler | `recording`, `condition`, `series` |
| `POST /comparisons/:id/stretches/:number/ruling` | specialist | `verdict` (`accept` or `reject`), `reason` |
| `POST /comparisons/:id/withdrawal` | lead | `reason` |
| `POST /comparisons/:id/retraction` | the modeler who submitted it | `reason` |
| `POST /models/:id/approvals` | lead | a scope |
| `POST /models/:id/revocations` | lead | `scope`, `reason` |
| `POST /models/:id/coverage` | any role | a scope |
| `GET /models`, `/models/:id`, `/models/:id/approvals` | any role | |
| `GET /criteria/:maneuver`, `/recordings`, `/recordings/:id`, `/recordings/:id/series` | engineers | |
| `GET /models/:id/comparisons`, `/comparisons/:id`, `/comparisons/:id/series` | engineers | |

A *scope* has `maneuvers`, `surfaces` and `speeds_kmh`, and means every combination of them. Lists
take `?limit=`, and `?from=` with the last page's `next`. A failure has an `error` code and a
`message`. A write that repeats an `idempotency-key` header is saved once.

## How runs are compared
- **Alignment.** Each run's time 0 is where the trigger channel first reaches the threshold, in
  either direction. That channel may have no gap until then. Runs that reach it in opposite
  directions get 422 `other_direction`. The runs may have different clocks and sample rates.
- **The window** is from there to the recording's end, and is at least `min_duration_s` long. Rounding
  can leave a simulation's last sample one or two microseconds before the recording's, and the window then
  ends at the simulation's. With three or more, or with a `finish`, the missing time is `not_simulated`.
- **A finish,** such as `"finish": {"channel": "speed", "threshold": 5}`, ends the window with the
  maneuver instead. A run finishes at its first sample after time 0 whose value in that channel is from
  minus to plus the threshold. With no such sample, it's taken to finish `max_step_s` after its last, so
  its data is missing there. The window ends at the later of the two finishes, or at `min_duration_s` if
  that's later. Nothing after it is judged, but both series are stored whole.
  - A run finishes the first time it's within the threshold. So a channel that starts near 0 or passes
    through it, such as yaw rate in a lane change, makes a poor finish. With one, a model with half the
    true yaw rate in the return swing was accepted.
- **Stretches.** Signals are taken to be straight between samples. A stretch is `outside_band` where
  a channel differs by more than its tolerance. It's a `gap` where the recording has a `null`, has
  samples over `max_step_s` apart or has ended, and `not_simulated` where the simulation does.
- **A lone moment,** at which both runs have a value but data is missing on both sides, is compared
  too, even at an end of the window. If it's outside the band, it gets a stretch whose `from_s` is its
  `to_s`, which splits the missing time and needs a ruling. Inside the band, it changes nothing.
- **The trigger channel** gets `gap` and `not_simulated` stretches even if it has no band. They're
  then numbered after the bands' stretches, and it isn't in the report's `channels`.
- **An average,** such as `"average": {"over_s": 0.25, "tolerance": 0.3}` in a band, catches a steady
  error that a band wide enough for noise lets through. The band still applies to every moment.
  - The *points* are the window's ends and both runs' sample times within it. The difference is rounded
    away from 0 to six places at each, and is straight between them.
  - A *span* is `over_s` long, lies in the window, starts or ends at a point, and has no data missing in
    that channel. It's *out* if the size of its exact mean over time is more than the tolerance.
  - Spans that are out on the same side, and overlap or touch, make one `outside_average` stretch. Its
    `worst_difference` is their mean that's farthest from 0, rounded away from 0. It may overlap
    `outside_band` stretches and those on the other side, and needs its own ruling.
  - These are numbered after all other stretches, in the bands' order and then by `from_s`.
- **A report's `channels`** split `duration_s` into `agreeing_s`, `outside_band_s`, `outside_average_s`,
  `gap_s` and `not_simulated_s`. `outside_average_s` is the time that's in such a stretch and in no
  other kind, counted once.
- **A comparison** is `accepted` if it has no stretches, or all of them are `outside_band` or
  `outside_average` and accepted. Otherwise it's `rejected`, `awaiting_rulings`, `incomplete` (data is
  missing), `retracted` or `withdrawn`.
- **A retraction** takes back a comparison that was sent by mistake, for good. It's then no evidence for
  the model: a new signature doesn't name it, and one that stood on it alone covers nothing.
  - It still counts against the model. A stretch that's rejected or awaits its ruling blocks the
    condition as before, so if a standing has no visible cause, read the retracted comparisons' reports.
  - Its summary and report gain `retracted`, with `reason` and `by`, and all of it can still be read. A
    lead can still withdraw it. Its status is then `withdrawn`, and both records are shown.
  - Retracting gets 409 `withdrawn` if it has been withdrawn, or else 409 `retracted` the second time.
- **Withdrawing a recording** is for good too. It then shows `withdrawn`, with `reason` and `by`, and a
  second withdrawal gets 409 `withdrawn`. Each comparison with it that wasn't yet withdrawn is withdrawn at
  once, with that reason and name. A new one gets 422 `recording_withdrawn`. Everything can still be read.
- **With over 2,000 stretches** in all, it's saved as `rejected` if any is of those two kinds. Its report
  then has `too_many_stretches: true`, and empty `stretches` and `channels`. If none is, it gets 422
  `too_many_stretches`.
- **A signature** names the accepted comparisons whose criteria equal those in force, in every field and
  with the bands in the same order. If nothing blocks a condition, but all of its accepted comparisons
  have other criteria, signing gets 409 `beyond_evidence` with the reason `outdated_criteria`. New
  criteria change no earlier signature, block, status or standing.
- **A revocation** ends what it can. Its reply has those `approvals`, and in `not_signed` each other
  condition of its scope, in the order that coverage lists them. Look there for a mistyped surface. If it
  ends nothing, it gets 409 `not_signed`.
- **A study is covered** if each of its conditions is `approved`. Otherwise a condition's `standing`
  is `not_signed`, `no_accepted_comparison`, `awaiting_rulings` or `rejected_comparison`.

A series has up to 100,000 times and 16 channels, in a body of up to 40 MiB. Values are within
±10⁹. Times and values are rounded to six places, and criteria with more places are refused. Speeds
are whole km/h, up to 500, and a scope has up to 20 surfaces. Tolerances and a finish's threshold are
0 to 10⁹, `over_s` is from `max_step_s` to `min_duration_s`, and a finish's channel must have a band.
Other criteria get 400.

## What's proved, and what's tested
The proofs take the store's tables and indexes on trust, and say nothing of a call that panics. They
also trust each route to pass on what it was sent, and to show what was found. That's only tested.

A comparison is judged once, by the criteria and the release of that day. So the first two lists hold
for comparisons that this release makes, while approval and coverage count older ones as they were
found. Below, a comparison's *channels* are the trigger's and the bands', and it's *withdrawn* if it or its
recording is.

**Proved of acceptance:**
- A comparison is accepted exactly when no data is missing, each stretch has its own accepting ruling,
  and it isn't withdrawn or retracted and doesn't have too many stretches. A ruling settles one stretch.
- In an accepted comparison, both runs have every channel, the driver's input included, for the whole
  window. Each moment is inside the band or in an accepted `outside_band` stretch.
- A comparison is never accepted if its recording has a `null` in one of its channels, in the window. If
  the window ends between two rows, that includes the later one.
- With a `finish`, a comparison is never accepted unless each run has a sample in the window at which it
  finishes. No simulation can end the window before the recording finishes.
- A moment of the window that's known to be outside the band blocks its condition, until its stretch is
  accepted or the comparison is withdrawn. So does a span that's out, which only its own
  `outside_average` stretch settles.
- Runs that leave a band or an average are never refused for their number of stretches. With too many,
  they count as rejected until they're withdrawn.

**Proved of how runs are compared:**
- Once its JSON is read, a series is taken exactly when it's within the limits and its times rise. Every
  time, channel and value keeps its place. A `null` stays missing, and no number goes missing.
- Each run's time 0 is where its trigger channel first reaches the threshold, rounded down to a
  microsecond. Runs aren't compared if that channel has a gap until then, or if they reach it in
  opposite directions.
- The window runs to the recording's end, or to the simulation's if that's one or two microseconds
  sooner. With a `finish`, it runs to the later of the runs' finishes. Either way, it lasts for
  `min_duration_s` if that's longer.
- In each channel, time that's in no stretch was recorded, was simulated and is inside the band, if there
  is one. Time is a `gap` just when the recording lacks it, and `not_simulated` just when only the
  simulation does.
- Each moment of the window that's outside the band is in a stretch whose worst difference is on that side
  and at least as large, whatever is missing around it. So one ruling never covers both sides.
- An `outside_band` stretch does leave the band, and never runs past a sample of either run that's back
  inside. A channel with no band has none.
- Averages aside, a channel's stretches don't overlap. They start and end at a sample, at an end of the
  window or where the runs cross. Only a sample inside the band, or a change of kind or side, splits one.
- Averages use the points and differences that "How runs are compared" gives, and leave out just the time
  that either run lacks.
- Each span that's out is inside an `outside_average` stretch whose worst difference is on its side and
  at least as large. Only spans that start or end at a point are judged.
- Such a stretch has nothing but spans that are out on its side, and its worst difference is one of their
  means. A channel's are in the order of their starts, and two on the same side neither overlap nor touch.
- Within the limit on stretches, averages change neither the window nor any other stretch.
- A comparison has all of its channels' stretches, and no others. If there are too many, it lists none,
  and its runs do leave a band or an average. It's saved with its simulation and its criteria.

**Proved of approval and coverage:**
- A study is called covered exactly when each of its conditions has both of these:
  - A signature in force that names an accepted comparison of that model and condition. A retracted or
    withdrawn one doesn't count.
  - No comparison that blocks it. One blocks if it has a stretch that's rejected or awaits its ruling, or
    has too many, unless it's withdrawn.
- The reply lists each condition that was asked for once, and no other. Its `standing` is the first that
  applies of `rejected_comparison`, `awaiting_rulings`, `no_accepted_comparison` and `not_signed`, or else
  `approved`. Only then does it name an approval, which is in force for that condition.
- A retraction never lifts a block. A condition that was blocked before it, or had no accepted comparison,
  has the same standing afterwards.
- A new signature names just the accepted comparisons that were judged by the criteria in force. The
  reason `outdated_criteria` is given just when nothing blocks and all accepted ones had other criteria.

**Proved for every route, and also checked on every write:**
- A signature needs an accepted comparison of its model and condition, and none that blocks it. It names
  no comparison that had been retracted or withdrawn, and only ones that were judged by the criteria in
  force.
- A new comparison has its recording's vehicle and condition, and the criteria that are in force.
- A withdrawn recording gains no comparison, and its comparisons gain no ruling or retraction.
- Only the admin grants roles, only specialists set criteria or rule, and only leads sign, revoke or
  withdraw. An upload needs the role that Routes gives. All but a grant bear their author's own name.
- Only the member who submitted a comparison retracts it, as a modeler and under their own name.
- A run is saved with its samples. Uploads, findings, rulings, retractions, withdrawals and signatures are
  never rewritten or removed.

**Only tested:**
- Reading and writing JSON, and rounding each uploaded number and testing its range.
- That a route passes on what it was sent: the right recording's samples, the model, comparison and stretch
  that were named, the verdict that was given.
- That a report shows the status, stretches and figures that were found, and that its five times are right.
- That a revocation ends every signature in its scope, and lists the rest as `not_signed`.
- That the routes for a withdrawal and a retraction save one, and that a comparison which is withdrawn
  with its recording shows that reason and name.
- That a valid request succeeds, and which refusal another gets. That includes runs that can't be
  compared, and `try_again` for criteria that change while a run is compared.
- That two microseconds are enough for a run to agree with itself on another clock.
- That "too many" means over 2,000 stretches in all.
- The order of a reply's conditions and of different channels' stretches, and so that adding an average
  changes no other stretch's number.
- That an `outside_band` stretch's worst difference isn't overstated.
- That the proofs' formula for a span's mean, a sum of trapezoids, is the right one. It's compared with
  a plain version that adds up each microsecond.
- That a model's lists have only its own comparisons and approvals, and a maneuver shows its own criteria.
- That each route that reads asks for the right role, and that no reply leaks a model to someone with
  no role, or samples and stretches to a reader.
- That a new admin replaces every earlier one.
- Surviving crashes, retries and races. Each race has about 300 runs, which isn't every order.
