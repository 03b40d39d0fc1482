# Vehicle Model Acceptance

This HTTP service tells a carmaker's teams where a simulated car can be trusted. It compares simulated
maneuvers with test track recordings, and approves a vehicle model only for the conditions that its
evidence covers. A *condition* is a maneuver (`braking` or `steering`), a road surface and a speed.

1. A **specialist** sets the *criteria*, which say how closely a simulation has to match.
2. A **modeler** uploads a recording and a simulation of it. The service compares them, and lists each
   *stretch* of time in which they differ too much or data is missing.
3. A specialist accepts or rejects each stretch in which they differ.
4. A **lead** signs for the conditions that have accepted comparisons.
5. A **reader** from another team asks whether a planned study is covered.

## Try it
Build the server, and start it with no earlier data.

    stet build
    ADMIN_NAME=admin ADMIN_PASSWORD='a long password' tmp/main

Then run this in bash in another terminal. It needs curl 7.82 or later. To keep it short, the admin
takes every role.

```sh
call() { curl -s -X "$1" "127.0.0.1:8080$2" -H "Authorization: Bearer $token" --json "$3"; echo; }
field() { grep -o "\"$1\":\"[^\"]*" | head -1 | cut -d'"' -f4; }

login=$(curl -s 127.0.0.1:8080/login --json '{"name": "admin", "password": "a long password"}')
token=$(field token <<< "$login")
call PUT /members/$(field id <<< "$login")/roles '{"roles": ["modeler", "specialist", "lead"]}' > /dev/null

# A specialist says that decel has to stay within 1, from when the pedal reaches 0.5.
call PUT /criteria/braking '{"trigger": {"channel": "pedal", "threshold": 0.5},
  "bands": [{"channel": "decel", "tolerance": 1}], "min_duration_s": 3, "max_step_s": 1}' > /dev/null

# A modeler uploads a recording, and a simulation that brakes too weakly at one point.
condition='"condition": {"maneuver": "braking", "surface": "dry", "speed_kmh": 100}'
model=$(call POST /models '{"name": "sedan", "version": "1", "vehicle": "P1"}' | field id)
recording=$(call POST /recordings '{"vehicle": "P1", '"$condition"', "series": {
  "times_s": [30, 31, 32, 33, 34],
  "channels": {"pedal": [0, 0.5, 1, 1, 1], "decel": [0, 2, 8, 8, 3]}}}' | field id)
report=$(call POST /models/$model/comparisons '{"recording": "'$recording'", '"$condition"', "series": {
  "times_s": [0, 1, 2, 3, 4],
  "channels": {"pedal": [0, 0.5, 1, 1, 1], "decel": [0, 2, 6.5, 8, 3]}}}')
field status <<< "$report"
grep -o '"stretches":.*]' <<< "$report"

# A specialist accepts the stretch, and a lead signs.
call POST /comparisons/$(field id <<< "$report")/stretches/0/ruling \
  '{"verdict": "accept", "reason": "The brakes were cold."}' | field comparison_status
call POST /models/$model/approvals \
  '{"maneuvers": ["braking"], "surfaces": ["dry"], "speeds_kmh": [100]}' > /dev/null

# Another team asks about 100 and 130 km/h.
call POST /models/$model/coverage '{"maneuvers": ["braking"], "surfaces": ["dry"], "speeds_kmh": [100, 130]}'
```

It prints the following, with an id in place of the dots, and the last reply on one line.

```text
awaiting_rulings
"stretches":[{"number":0,"channel":"decel","kind":"outside_band","from_s":0.000000,"to_s":2.000000,"worst_difference":-1.500000}]
accepted
{"covered":false,"conditions":[
  {"condition":{"maneuver":"braking","surface":"dry","speed_kmh":100},"standing":"approved","approval":"…"},
  {"condition":{"maneuver":"braking","surface":"dry","speed_kmh":130},"standing":"no_accepted_comparison"}]}
```

The simulation was 1.5 too low in the first two seconds, and the comparison was accepted once a
specialist had accepted that. The study isn't covered, since nothing was compared at 130 km/h.

## Routes
Anyone may join, and can see nothing until the admin grants them a role. One person may hold several.
"Engineers" here are modelers, specialists and leads.

| Route | Who | Body |
|-|-|-|
| `POST /join`, `/login` | anyone | `name`, `password`. The reply has a bearer `token` |
| `GET /me`, `POST /logout` | any member | |
| `GET /members`, `PUT /members/:id/roles` | admin | `roles`, which replace the old ones |
| `PUT /criteria/:maneuver` | specialist | `trigger`, `bands`, `min_duration_s`, `max_step_s`, and optionally `finish` |
| `POST /recordings` | modeler, specialist | `vehicle`, `condition`, `series` |
| `POST /recordings/:id/withdrawal` | lead | `reason` |
| `POST /models` | modeler | `name`, `version`, `vehicle` |
| `POST /models/:id/comparisons` | modeler | `recording`, `condition`, `series` |
| `POST /comparisons/:id/stretches/:number/ruling` | specialist | `verdict` (`accept` or `reject`), `reason` |
| `POST /comparisons/:id/withdrawal` | lead | `reason` |
| `POST /comparisons/:id/retraction` | the modeler who submitted it | `reason` |
| `POST /models/:id/approvals` | lead | a scope |
| `POST /models/:id/revocations` | lead | `scope`, `reason` |
| `POST /models/:id/coverage` | any role | a scope |
| `GET /models`, `/models/:id`, `/models/:id/approvals` | any role | |
| `GET /criteria/:maneuver`, `/recordings`, `/recordings/:id`, `/recordings/:id/series` | engineers | |
| `GET /models/:id/comparisons`, `/comparisons/:id`, `/comparisons/:id/series` | engineers | |

A *scope* has `maneuvers`, `surfaces` and `speeds_kmh`, and means every combination of them. Lists
take `?limit=`, and `?from=` with the last page's `next`. A failure has an `error` code and a
`message`. A write that repeats an `idempotency-key` header within a day is saved once.

### Limits
- A series has 2 to 100,000 rising times and up to 16 channels, in a body of up to 40 MiB. Values are
  within ±10⁹, and a `null` marks one that's missing.
- Times and values are rounded to six places. Criteria with more places are refused.
- Tolerances and a finish's threshold are 0 to 10⁹. An average's `over_s` is from `max_step_s` to
  `min_duration_s`, and a finish's channel must have a band. Other criteria get 400.
- Speeds are whole km/h, from 0 to 500. The name of a surface or a channel has only lower-case letters,
  digits and underscores. A scope has up to 20 surfaces.
- A page has 1 to 200 items, and 50 by default.

## How runs are compared
**Each run's time 0** is where the trigger channel first reaches the threshold, in either direction. That
channel may have no gap until then. Runs that reach it in opposite directions get 422 `other_direction`.
The runs may have different clocks and sample rates, and signals are taken to be straight between samples.

**The window** is the time that's judged. It runs from time 0 to the recording's end, and is at least
`min_duration_s` long. Rounding can leave a simulation's last sample one or two microseconds before the
recording's, and the window then ends at the simulation's. With three or more, or with a `finish`, the
missing time is `not_simulated`.

**A finish,** such as `"finish": {"channel": "speed", "threshold": 5}`, ends the window with the maneuver
instead. A run finishes at its first sample after time 0 whose value in that channel is from minus to plus
the threshold. With no such sample, it's taken to finish `max_step_s` after its last, so its data is
missing there. The window ends at the later of the two finishes, or at `min_duration_s` if that's later.
Nothing after it is judged, but both series are stored whole.

A run finishes the first time it's within the threshold, even if it leaves again. So a channel that starts
near 0 or passes through it, such as yaw rate in a lane change, makes a poor finish. With one, a model with
half the true yaw rate in the return swing was accepted.

**A stretch** is of one channel, and has one of four kinds.

| Kind | It's where | Can it be accepted? |
|-|-|-|
| `outside_band` | the runs differ by more than the band's tolerance | yes |
| `outside_average` | they differ too much on average, as described below | yes |
| `gap` | the recording has a `null`, has samples over `max_step_s` apart or has ended | no |
| `not_simulated` | the simulation lacks data in one of those ways, and the recording has it | no |

- A lone moment, at which both runs have a value but data is missing on both sides, is compared too, even
  at an end of the window. If it's outside the band, it gets a stretch whose `from_s` is its `to_s`, which
  splits the missing time and needs a ruling. Inside the band, it changes nothing.
- The trigger channel gets `gap` and `not_simulated` stretches even if it has no band. They're then
  numbered after the bands' stretches, and it isn't in the report's `channels`.
- A comparison with over 2,000 stretches in all is saved as `rejected` if any is `outside_band` or
  `outside_average`. Its report then has `too_many_stretches: true`, and empty `stretches` and `channels`.
  If none is, it gets 422 `too_many_stretches`.

**An average,** such as `"average": {"over_s": 0.25, "tolerance": 0.3}` in a band, catches a steady error
that a band wide enough for noise lets through. The band still applies to every moment.
- The *points* are the window's ends and both runs' sample times within it. The difference is rounded
  away from 0 to six places at each, and is straight between them.
- A *span* is `over_s` long, lies in the window, starts or ends at a point, and has no data missing in
  that channel. It's *out* if the size of its exact mean over time is more than the tolerance.
- Spans that are out on the same side, and overlap or touch, make one `outside_average` stretch. Its
  `worst_difference` is their mean that's farthest from 0, rounded away from 0. It may overlap
  `outside_band` stretches and those on the other side, and needs its own ruling.
- These are numbered after all other stretches, in the bands' order and then by `from_s`.

**A report's `channels`** split `duration_s` into `agreeing_s`, `outside_band_s`, `outside_average_s`,
`gap_s` and `not_simulated_s`. `outside_average_s` is the time that's in such a stretch and in no other
kind, counted once.

## Rulings, signatures and coverage
**A comparison** is `accepted` if it has no stretches, or a specialist has accepted each of them.
Otherwise it's `rejected`, `awaiting_rulings`, `incomplete` (data is missing), `retracted` or `withdrawn`.
One with a stretch that's rejected or awaits its ruling *blocks* its condition until it's withdrawn or the
stretch is accepted. That's so even if the condition has an accepted comparison, or has been signed.

**A signature** gives each condition of its scope an approval of its own. Approval at 60 and at 100 km/h
doesn't cover 80, and nothing carries over to another surface, maneuver or version of the model. If any
condition lacks support, none is signed, and the reply is 409 `beyond_evidence` with a list of them.

An approval names the accepted comparisons whose criteria equal those in force, in every field and with
the bands in the same order. If nothing blocks a condition, but all of its accepted comparisons have other
criteria, the reason for refusing is `outdated_criteria`. New criteria change no earlier signature, block,
status or standing.

**A study is covered** if each of its conditions is `approved`. Otherwise a condition's `standing` is the
first of these that applies. The first three are also reasons for refusing a signature.

| Standing | It means that |
|-|-|
| `rejected_comparison` | a comparison blocks it with a rejected stretch, or with too many |
| `awaiting_rulings` | a comparison blocks it with a stretch that has no ruling yet |
| `no_accepted_comparison` | none of its comparisons is `accepted` |
| `not_signed` | no approval in force names one of its accepted comparisons |

## Taking something back
Rulings, withdrawals and retractions are final, and everything can still be read afterwards.

**A lead can revoke approvals.** A revocation ends what it can. Its reply has those `approvals`, and in
`not_signed` each other condition of its scope, in the order that coverage lists them. Look there for a
mistyped surface. If it ends nothing, it gets 409 `not_signed`.

**A lead can withdraw a comparison,** which then counts neither for the model nor against it. To undo a
wrong ruling, withdraw the comparison and have the modeler submit it again.

**A lead can withdraw a recording.** It then shows `withdrawn`, with `reason` and `by`. Each comparison
with it that wasn't yet withdrawn is withdrawn at once, with that reason and name, and a new one gets 422
`recording_withdrawn`. Withdrawing anything a second time gets 409 `withdrawn`.

**A modeler can retract their own comparison,** if they sent it by mistake. It's then no evidence for the
model: a new signature doesn't name it, and one that stood on it alone covers nothing.
- It still counts against the model. A stretch that's rejected or awaits its ruling blocks the condition
  as before, so if a standing has no visible cause, read the retracted comparisons' reports.
- Its summary and report gain `retracted`, with `reason` and `by`. A lead can still withdraw it. Its status
  is then `withdrawn`, and both records are shown.
- Retracting gets 409 `withdrawn` if it has been withdrawn, or else 409 `retracted` the second time.

## What it takes on trust
- Whoever uploads a recording vouches for its vehicle, speed and surface. The service doesn't check those
  against the samples, nor that a simulation came from the model named.
- The modeler chooses which recording to compare with, and other recordings of that condition don't count.
- Nothing before time 0 is judged, and the driver's input only has to match if it has a band.

## Running it for a team
The server listens on `HOST` and `PORT` (127.0.0.1:8080), and keeps its data in `DATA` (data/).

It's meant for a carmaker's own network, and everyone who can reach it is trusted not to overload it.
Anyone may join, an upload is received before its sender's role is checked, and there's no storage quota.
When the disk or the memory is full, writes get 507, and that can include taking something back.

**Passwords can't be changed,** and a new `ADMIN_PASSWORD` under an old name is ignored. The remedy for a
leak of the admin's is to restart with a new password and an `ADMIN_NAME` that no member has. A start that
adds an admin makes every earlier admin an ordinary member for good, and one that adds none changes nobody,
so log in as the new admin to be sure. The old ones keep their sessions and the roles that they were
granted. Clear those, and look in `GET /members` for any that they gave to others.

## What's proved, and what's tested
*Proved* means that the compiler has shown it for every input. In short, these are proved:
- A study is covered exactly when each of its conditions has a signature in force that names an accepted
  comparison, and no comparison that blocks it.
- A comparison is accepted only if no data is missing in its window, and each moment of that is inside the
  band or in a stretch that has its own accepting ruling.
- Only someone with the right role sets criteria, uploads, rules, signs or takes something back. Uploads,
  findings, rulings and signatures are never rewritten or removed.

These are only tested: reading requests and writing replies, who may read what, that a revocation ends all
that it should, replacing an admin, and surviving crashes, retries and races.

The proofs take the store's tables and indexes on trust, and say nothing of a call that panics. They also
trust each route to pass on what it was sent, and to show what was found. A comparison is judged once, by
the criteria and the release of that day. So what's proved of comparing and accepting holds for comparisons
that this release makes, while approval and coverage count older ones as they were found.

The rest of this page has the details. There, a comparison's *channels* are the trigger's and the bands',
and it's *withdrawn* if it or its recording is.

### Proved of acceptance
- A comparison is accepted exactly when no data is missing, each stretch has its own accepting ruling,
  and it isn't withdrawn or retracted and doesn't have too many stretches. A ruling settles one stretch.
- In an accepted comparison, both runs have every channel, the driver's input included, for the whole
  window. Each moment is inside the band or in an accepted `outside_band` stretch.
- A comparison is never accepted if its recording has a `null` in one of its channels, in the window. If
  the window ends between two rows, that includes the later one.
- With a `finish`, a comparison is never accepted unless each run has a sample in the window at which it
  finishes. No simulation can end the window before the recording finishes.
- A moment of the window that's known to be outside the band blocks its condition, until its stretch is
  accepted or the comparison is withdrawn. So does a span that's out, which only its own
  `outside_average` stretch settles.
- Runs that leave a band or an average are never refused for their number of stretches. With too many,
  they count as rejected until they're withdrawn.

### Proved of how runs are compared
- Once its JSON is read, a series is taken exactly when it's within the limits and its times rise. Every
  time, channel and value keeps its place. A `null` stays missing, and no number goes missing.
- Each run's time 0 is where its trigger channel first reaches the threshold, rounded down to a
  microsecond. Runs aren't compared if that channel has a gap until then, or if they reach it in
  opposite directions.
- The window runs to the recording's end, or to the simulation's if that's one or two microseconds
  sooner. With a `finish`, it runs to the later of the runs' finishes. Either way, it lasts for
  `min_duration_s` if that's longer.
- In each channel, time that's in no stretch was recorded, was simulated and is inside the band, if there
  is one. Time is a `gap` just when the recording lacks it, and `not_simulated` just when only the
  simulation does.
- Each moment of the window that's outside the band is in a stretch whose worst difference is on that side
  and at least as large, whatever is missing around it. So one ruling never covers both sides.
- An `outside_band` stretch does leave the band, and never runs past a sample of either run that's back
  inside. A channel with no band has none.
- Averages aside, a channel's stretches don't overlap. They start and end at a sample, at an end of the
  window or where the runs cross. Only a sample inside the band, or a change of kind or side, splits one.
- Averages use the points and differences that "How runs are compared" gives, and leave out just the time
  that either run lacks.
- Each span that's out is inside an `outside_average` stretch whose worst difference is on its side and
  at least as large. Only spans that start or end at a point are judged.
- Such a stretch has nothing but spans that are out on its side, and its worst difference is one of their
  means. A channel's are in the order of their starts, and two on the same side neither overlap nor touch.
- Within the limit on stretches, averages change neither the window nor any other stretch.
- A comparison has all of its channels' stretches, and no others. If there are too many, it lists none,
  and its runs do leave a band or an average. It's saved with its simulation and its criteria.

### Proved of approval and coverage
- A study is called covered exactly when each of its conditions has both of these:
  - A signature in force that names an accepted comparison of that model and condition. A retracted or
    withdrawn one doesn't count.
  - No comparison that blocks it. One blocks if it has a stretch that's rejected or awaits its ruling, or
    has too many, unless it's withdrawn.
- The reply lists each condition that was asked for once, and no other. Its `standing` is the first that
  applies of `rejected_comparison`, `awaiting_rulings`, `no_accepted_comparison` and `not_signed`, or else
  `approved`. Only then does it name an approval, which is in force for that condition.
- A retraction never lifts a block. A condition that was blocked before it, or had no accepted comparison,
  has the same standing afterwards.
- A new signature names just the accepted comparisons that were judged by the criteria in force. The
  reason `outdated_criteria` is given just when nothing blocks and all accepted ones had other criteria.

### Proved for every route, and also checked on every write
- A signature needs an accepted comparison of its model and condition, and none that blocks it. It names
  no comparison that had been retracted or withdrawn, and only ones that were judged by the criteria in
  force.
- A new comparison has its recording's vehicle and condition, and the criteria that are in force.
- A withdrawn recording gains no comparison, and its comparisons gain no ruling or retraction.
- Only the admin grants roles, only specialists set criteria or rule, and only leads sign, revoke or
  withdraw. An upload needs the role that Routes gives. All but a grant bear their author's own name.
- Only the member who submitted a comparison retracts it, as a modeler and under their own name.
- A run is saved with its samples. Uploads, findings, rulings, retractions, withdrawals and signatures are
  never rewritten or removed.

### Only tested
Tests cover the following, and no proof does.
- Reading and writing JSON, and rounding each uploaded number and testing its range.
- That a route passes on what it was sent: the right recording's samples, the model, comparison and stretch
  that were named, the verdict that was given.
- That a report shows the status, stretches and figures that were found, and that its five times are right.
- That a revocation ends every signature in its scope, and lists the rest as `not_signed`.
- That the routes for a withdrawal and a retraction save one, and that a comparison which is withdrawn
  with its recording shows that reason and name.
- That a valid request succeeds, and which refusal another gets. That includes runs that can't be
  compared, and `try_again` for criteria that change while a run is compared.
- That two microseconds are enough for a run to agree with itself on another clock.
- That "too many" means over 2,000 stretches in all.
- The order of a reply's conditions and of different channels' stretches, and so that adding an average
  changes no other stretch's number.
- That an `outside_band` stretch's worst difference isn't overstated.
- That the proofs' formula for a span's mean, a sum of trapezoids, is the right one. It's compared with
  a plain version that adds up each microsecond.
- That a model's lists have only its own comparisons and approvals, and a maneuver shows its own criteria.
- That each route that reads asks for the right role, and that no reply leaks a model to someone with
  no role, or samples and stretches to a reader.
- That a new admin replaces every earlier one.
- Surviving crashes, retries and races. Each race has about 300 runs, which isn't every order.
