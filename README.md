# Vehicle Model Acceptance

An HTTP service that compares simulated driving maneuvers with test track recordings, and approves a
vehicle model only for the conditions that its evidence covers. A *condition* is a maneuver
(`braking` or `steering`), a road surface and a speed.

## Running it

    stet build
    ADMIN_NAME=admin ADMIN_PASSWORD='a long password' tmp/main

It listens on `HOST` and `PORT` (127.0.0.1:8080), and keeps its data in `DATA` (data/).

The service is for a carmaker's own network, and everyone who can reach it is trusted not to overload
it. Anyone may join, an upload is received before its sender's role is checked, and there's no storage
quota.

## From upload to coverage
To keep this short, the admin takes every role. It needs bash and curl.

```sh
call() { curl -s -X "$1" "127.0.0.1:8080$2" -H "Authorization: Bearer $token" --json "$3"; echo; }
field() { grep -o "\"$1\":\"[^\"]*" | head -1 | cut -d'"' -f4; }

login=$(curl -s 127.0.0.1:8080/login --json '{"name": "admin", "password": "a long password"}')
token=$(field token <<< "$login")
call PUT /members/$(field id <<< "$login")/roles '{"roles": ["modeler", "specialist", "lead"]}'

# A specialist sets the band.
call PUT /criteria/braking '{"trigger": {"channel": "pedal", "threshold": 0.5},
  "bands": [{"channel": "decel", "tolerance": 1}], "min_duration_s": 3, "max_step_s": 1}'

# A modeler uploads a recording, and a simulation that brakes too weakly at one point.
condition='"condition": {"maneuver": "braking", "surface": "dry", "speed_kmh": 100}'
model=$(call POST /models '{"name": "sedan", "version": "1", "vehicle": "P1"}' | field id)
recording=$(call POST /recordings '{"vehicle": "P1", '"$condition"', "series": {
  "times_s": [30, 31, 32, 33, 34],
  "channels": {"pedal": [0, 0.5, 1, 1, 1], "decel": [0, 2, 8, 8, 3]}}}' | field id)
report=$(call POST /models/$model/comparisons '{"recording": "'$recording'", '"$condition"', "series": {
  "times_s": [0, 1, 2, 3, 4],
  "channels": {"pedal": [0, 0.5, 1, 1, 1], "decel": [0, 2, 6.5, 8, 3]}}}')
echo "$report"  # awaiting_rulings, with one stretch

# A specialist rules on the stretch, and a lead signs.
call POST /comparisons/$(field id <<< "$report")/stretches/0/ruling \
  '{"verdict": "accept", "reason": "The brakes were cold."}'
call POST /models/$model/approvals '{"maneuvers": ["braking"], "surfaces": ["dry"], "speeds_kmh": [100]}'

# Another team asks. The study isn't covered, since 100 km/h is approved and 130 isn't.
call POST /models/$model/coverage '{"maneuvers": ["braking"], "surfaces": ["dry"], "speeds_kmh": [100, 130]}'
```

## Routes
Anyone may join, and can see nothing until the admin grants them a role. Other teams get `reader`.
"Engineers" here are modelers, specialists and leads.

| Route | Who | Body |
|-|-|-|
| `POST /join`, `/login` | anyone | `name`, `password`. The reply has a bearer `token` |
| `GET /me`, `POST /logout` | any member | |
| `GET /members`, `PUT /members/:id/roles` | admin | `roles`, which replace the old ones |
| `PUT /criteria/:maneuver` | specialist | `trigger`, `bands`, `min_duration_s`, `max_step_s`, and optionally `finish` |
| `POST /recordings` | modeler, specialist | `vehicle`, `condition`, `series` |
| `POST /models` | modeler | `name`, `version`, `vehicle` |
| `POST /models/:id/comparisons` | modeler | `recording`, `condition`, `series` |
| `POST /comparisons/:id/stretches/:number/ruling` | specialist | `verdict` (`accept` or `reject`), `reason` |
| `POST /comparisons/:id/withdrawal` | lead | `reason` |
| `POST /comparisons/:id/retraction` | the modeler who submitted it | `reason` |
| `POST /models/:id/approvals` | lead | a scope |
| `POST /models/:id/revocations` | lead | `scope`, `reason` |
| `POST /models/:id/coverage` | any role | a scope |
| `GET /models`, `/models/:id`, `/models/:id/approvals` | any role | |
| `GET /criteria/:maneuver`, `/recordings`, `/recordings/:id`, `/recordings/:id/series` | engineers | |
| `GET /models/:id/comparisons`, `/comparisons/:id`, `/comparisons/:id/series` | engineers | |

A *scope* has `maneuvers`, `surfaces` and `speeds_kmh`, and means every combination of them. Lists
take `?limit=`, and `?from=` with the last page's `next`. A failure has an `error` code and a
`message`. A write that repeats an `idempotency-key` header is saved once.

## How runs are compared
- **Alignment.** Each run's time 0 is where the trigger channel first reaches the threshold, in
  either direction. That channel may have no gap until then. Runs that reach it in opposite
  directions get 422 `other_direction`. The runs may have different clocks and sample rates.
- **The window** is from there to the recording's end, and is at least `min_duration_s` long.
- **A finish,** such as `"finish": {"channel": "speed", "threshold": 5}`, ends the window with the
  maneuver instead. A run finishes at its first sample after time 0 whose value in that channel is from
  minus to plus the threshold. With no such sample, it's taken to finish `max_step_s` after its last, so
  its data is missing there. The window ends at the later of the two finishes, or at `min_duration_s` if
  that's later. Nothing after it is judged, but both series are stored whole.
  - A run finishes the first time it's within the threshold. So a channel that starts near 0 or passes
    through it, such as yaw rate in a lane change, makes a poor finish. With one, a model with half the
    true yaw rate in the return swing was accepted.
- **Stretches.** Signals are taken to be straight between samples. A stretch is `outside_band` where
  a channel differs by more than its tolerance. It's a `gap` where the recording has a `null`, has
  samples over `max_step_s` apart or has ended, and `not_simulated` where the simulation does.
- **A lone moment,** at which both runs have a value but data is missing on both sides, is compared
  too, even at an end of the window. If it's outside the band, it gets a stretch whose `from_s` is its
  `to_s`, which splits the missing time and needs a ruling. Inside the band, it changes nothing.
- **The trigger channel** gets `gap` and `not_simulated` stretches even if it has no band. They're
  then numbered after the bands' stretches, and it isn't in the report's `channels`.
- **An average,** such as `"average": {"over_s": 0.25, "tolerance": 0.3}` in a band, catches a steady
  error that a band wide enough for noise lets through. The band still applies to every moment.
  - The *points* are the window's ends and both runs' sample times within it. The difference is rounded
    away from 0 to six places at each, and is straight between them.
  - A *span* is `over_s` long, lies in the window, starts or ends at a point, and has no data missing in
    that channel. It's *out* if the size of its exact mean over time is more than the tolerance.
  - Spans that are out on the same side, and overlap or touch, make one `outside_average` stretch. Its
    `worst_difference` is their mean that's farthest from 0, rounded away from 0. It may overlap
    `outside_band` stretches and those on the other side, and needs its own ruling.
  - These are numbered after all other stretches, in the bands' order and then by `from_s`.
- **A report's `channels`** split `duration_s` into `agreeing_s`, `outside_band_s`, `outside_average_s`,
  `gap_s` and `not_simulated_s`. `outside_average_s` is the time that's in such a stretch and in no
  other kind, counted once.
- **A comparison** is `accepted` if it has no stretches, or all of them are `outside_band` or
  `outside_average` and accepted. Otherwise it's `rejected`, `awaiting_rulings`, `incomplete` (data is
  missing), `retracted` or `withdrawn`.
- **A retraction** takes back a comparison that was sent by mistake, for good. It's then no evidence for
  the model: a new signature doesn't name it, and one that stood on it alone covers nothing.
  - It still counts against the model. A stretch that's rejected or awaits its ruling blocks the
    condition as before, so if a standing has no visible cause, read the retracted comparisons' reports.
  - Its summary and report gain `retracted`, with `reason` and `by`, and all of it can still be read. A
    lead can still withdraw it. Its status is then `withdrawn`, and both records are shown.
  - Retracting gets 409 `withdrawn` if it has been withdrawn, or else 409 `retracted` the second time.
- **With over 2,000 stretches** in all, it's saved as `rejected` if any is of those two kinds. Its report
  then has `too_many_stretches: true`, and empty `stretches` and `channels`. If none is, it gets 422
  `too_many_stretches`.
- **A study is covered** if each of its conditions is `approved`. Otherwise a condition's `standing`
  is `not_signed`, `no_accepted_comparison`, `awaiting_rulings` or `rejected_comparison`.

A series has up to 100,000 times and 16 channels, in a body of up to 40 MiB. Values are within
±10⁹. Times and values are rounded to six places, and criteria with more places are refused. Speeds
are whole km/h, up to 500, and a scope has up to 20 surfaces. Tolerances and a finish's threshold are
0 to 10⁹, `over_s` is from `max_step_s` to `min_duration_s`, and a finish's channel must have a band.
Other criteria get 400.

## What's proved, and what's tested
The proofs take the store's tables and indexes on trust, and say nothing of a call that panics.

**Proved of a comparison,** as it's made today. Its *channels* are the trigger's and the bands'.
- A parsed series is taken exactly when it's within the limits and its times rise. Every time, channel
  and value keeps its place. A `null` stays a dropout, and no number becomes one.
- Each run's time 0 is where its trigger channel first reaches the threshold, rounded down to a
  microsecond, and that channel has no gap from its first row until then. Both runs reach it in the
  same direction. The window runs to the recording's end, or with a `finish` to the later of the runs'
  finishes, or for `min_duration_s` if that's longer.
- In each channel, every microsecond of the window that's in no stretch was recorded, was simulated
  and is inside the band, if there is one. A time is in a `gap` just when it wasn't recorded, and is
  `not_simulated` just when only the simulation lacks it. With no band, nothing is `outside_band`.
- Averages aside, a channel's stretches don't overlap, and start and end at a sample, at an end of the
  window or where the runs cross. One that's `outside_band` does leave the band, and never runs past a
  sample of either run where they're within it. Only such a sample, or a change of kind or of side,
  splits one.
- At each moment of the window, its ends included, when both runs have a value and are outside the
  band, a stretch has a worst difference that's on that side and at least as large. That holds
  whatever is missing around it, and one ruling never covers both sides.
- The difference that's averaged has just the points above, with the rounded difference at each, and
  lacks just the time that either run lacks.
- Each span that's out is inside an `outside_average` stretch whose worst difference is on its side and
  at least as large. Such a stretch is made of nothing but spans that are out on its side, and its worst
  difference is one of their means. Two on the same side neither overlap nor touch, and a channel's are
  in the order of their starts.
- A comparison has all of every channel's stretches, and no others. Or else it has
  `too_many_stretches`, lists none, and its runs do leave a band or an average. A submission saves that
  with the simulation and the criteria that it came from.
- Runs that leave a band or an average are never refused for their number of stretches.
- A comparison is accepted exactly when it isn't withdrawn or retracted, doesn't have too many
  stretches, nothing in it is a gap or unsimulated, and each stretch has its own accepting ruling. With
  too many, it counts as rejected until it's withdrawn. A ruling changes no other stretch's.
- src/harms.stet joins those up. A comparison is never accepted if its recording has a `null` in one
  of its channels, anywhere in the window. It isn't made if there's one in the trigger channel, at time 0
  or earlier, or if the runs were triggered in opposite directions. In an accepted one, both runs have
  the driver's input for the whole window, and every microsecond of each band's channel is inside the
  band or in an accepted `outside_band` stretch. And a moment of the window that's known to be outside
  the band, and that nobody has accepted, leaves the comparison counting as awaiting rulings or rejected,
  even if it's retracted, unless it's withdrawn.
- So does a span that's out, until an `outside_average` stretch that has all of it is accepted. Within
  the limit on stretches, averages change neither the window nor any channel's other stretches.
- With a `finish`, the window reaches the sample at which the recording finishes, or past its last row
  if there's none. A comparison is never accepted unless each run has such a sample in the window.
- A retraction never lifts a block. A condition that couldn't be signed before it still can't, for the
  same reason.

**Proved of a coverage reply:**
- A study is called covered exactly when each of its conditions has a signature in force that names
  an accepted comparison of that model and condition, and no comparison there, unless it's withdrawn,
  has too many stretches, or one outside a band or an average that's rejected or awaits its ruling.
  A retracted comparison never counts as the accepted one.
- It lists each condition that was asked for once, and no other. Each `standing` is true, and is the
  first that applies of `rejected_comparison`, `awaiting_rulings`, `no_accepted_comparison` and
  `not_signed`. Only an `approved` one names an approval, which is in force for that condition.

**Proved for every route, and also checked on every write:**
- A signature needs accepted comparisons of its model and condition, and none against it. It names no
  comparison that had been retracted.
- A new comparison has its recording's vehicle and condition, and the criteria that are in force.
- Only the admin grants roles, only specialists set criteria or rule, and only leads sign, revoke or
  withdraw. An upload needs the role that Routes gives. All but a grant bear their author's own name.
- Only the member who submitted a comparison retracts it, as a modeler and under their own name.
- A run is saved with its samples. Uploads, findings, rulings, retractions and signatures are never
  rewritten or removed.

**Only tested:**
- Reading and writing JSON, and rounding each uploaded number and testing its range.
- That a route passes on what it was sent: the right recording's samples, the model that was named,
  the verdict that was given.
- That a revocation ends every signature in its scope, and that the routes for a withdrawal and a
  retraction save one.
- That a valid request succeeds, and which refusal another gets. That includes runs that can't be
  compared, and `try_again` for criteria that change while a run is compared.
- That "too many" means over 2,000 stretches in all, and the order of different channels' stretches. So
  it's only tested that adding an average changes no other stretch's number.
- That an `outside_band` stretch's worst difference isn't overstated, that a report shows the figures
  that were found, that its five times are right, and the order of a reply's conditions.
- That the claims' formula for a span's mean, a sum of trapezoids, is the right one. It's compared with
  a plain version that adds up each microsecond.
- That a model's lists have only its own comparisons and approvals, and a maneuver shows its own criteria.
- That each route that reads asks for the right role, and that no reply leaks a model to someone with
  no role, or samples and stretches to a reader.
- Surviving crashes, retries and races. Each race has about 300 runs, which isn't every order.
