# Vehicle Model Acceptance

An HTTP service that compares simulated driving maneuvers with test track recordings, and approves a
vehicle model only for the conditions that its evidence covers. A *condition* is a maneuver
(`braking` or `steering`), a road surface and a speed.

## Running it

    stet build
    ADMIN_NAME=admin ADMIN_PASSWORD='a long password' tmp/main

It listens on `HOST` and `PORT` (127.0.0.1:8080), and keeps its data in `DATA` (data/).

## From upload to coverage
To keep this short, the admin takes every role. It needs bash and curl.

```sh
call() { curl -s -X "$1" "127.0.0.1:8080$2" -H "Authorization: Bearer $token" --json "$3"; echo; }
field() { grep -o "\"$1\":\"[^\"]*" | head -1 | cut -d'"' -f4; }

login=$(curl -s 127.0.0.1:8080/login --json '{"name": "admin", "password": "a long password"}')
token=$(field token <<< "$login")
call PUT /members/$(field id <<< "$login")/roles '{"roles": ["modeler", "specialist", "lead"]}'

# A specialist sets the band.
call PUT /criteria/braking '{"trigger": {"channel": "pedal", "threshold": 0.5},
  "bands": [{"channel": "decel", "tolerance": 1}], "min_duration_s": 3, "max_step_s": 1}'

# A modeler uploads a recording, and a simulation that brakes too weakly at one point.
condition='"condition": {"maneuver": "braking", "surface": "dry", "speed_kmh": 100}'
model=$(call POST /models '{"name": "sedan", "version": "1", "vehicle": "P1"}' | field id)
recording=$(call POST /recordings '{"vehicle": "P1", '"$condition"', "series": {
  "times_s": [30, 31, 32, 33, 34],
  "channels": {"pedal": [0, 0.5, 1, 1, 1], "decel": [0, 2, 8, 8, 3]}}}' | field id)
report=$(call POST /models/$model/comparisons '{"recording": "'$recording'", '"$condition"', "series": {
  "times_s": [0, 1, 2, 3, 4],
  "channels": {"pedal": [0, 0.5, 1, 1, 1], "decel": [0, 2, 6.5, 8, 3]}}}')
echo "$report"  # awaiting_rulings, with one stretch

# A specialist rules on the stretch, and a lead signs.
call POST /comparisons/$(field id <<< "$report")/stretches/0/ruling \
  '{"verdict": "accept", "reason": "The brakes were cold."}'
call POST /models/$model/approvals '{"maneuvers": ["braking"], "surfaces": ["dry"], "speeds_kmh": [100]}'

# Another team asks. The study isn't covered, since 100 km/h is approved and 130 isn't.
call POST /models/$model/coverage '{"maneuvers": ["braking"], "surfaces": ["dry"], "speeds_kmh": [100, 130]}'
```

## Routes
Anyone may join, and can see nothing until the admin grants them a role. Other teams get `reader`.
"Engineers" here are modelers, specialists and leads.

| Route | Who | Body |
|-|-|-|
| `POST /join`, `/login` | anyone | `name`, `password`. The reply has a bearer `token` |
| `GET /me`, `POST /logout` | any member | |
| `GET /members`, `PUT /members/:id/roles` | admin | `roles`, which replace the old ones |
| `PUT /criteria/:maneuver` | specialist | `trigger`, `bands`, `min_duration_s`, `max_step_s` |
| `POST /recordings` | modeler, specialist | `vehicle`, `condition`, `series` |
| `POST /models` | modeler | `name`, `version`, `vehicle` |
| `POST /models/:id/comparisons` | modeler | `recording`, `condition`, `series` |
| `POST /comparisons/:id/stretches/:number/ruling` | specialist | `verdict` (`accept` or `reject`), `reason` |
| `POST /comparisons/:id/withdrawal` | lead | `reason` |
| `POST /models/:id/approvals` | lead | a scope |
| `POST /models/:id/revocations` | lead | `scope`, `reason` |
| `POST /models/:id/coverage` | any role | a scope |
| `GET /models`, `/models/:id`, `/models/:id/approvals` | any role | |
| `GET /criteria/:maneuver`, `/recordings`, `/recordings/:id`, `/recordings/:id/series` | engineers | |
| `GET /models/:id/comparisons`, `/comparisons/:id`, `/comparisons/:id/series` | engineers | |

A *scope* has `maneuvers`, `surfaces` and `speeds_kmh`, and means every combination of them. Lists
take `?limit=`, and `?from=` with the last page's `next`. A failure has an `error` code and a
`message`. A write that repeats an `idempotency-key` header is saved once.

## How runs are compared
- **Alignment.** Each run's time 0 is where the trigger channel first reaches the threshold, in
  either direction. The runs may have different clocks and sample rates.
- **The window** is from there to the recording's end, and is at least `min_duration_s` long.
- **Stretches.** Signals are taken to be straight between samples. A stretch is `outside_band` where
  a channel differs by more than its tolerance. It's a `gap` where the recording has a `null`, has
  samples over `max_step_s` apart or has ended, and `not_simulated` where the simulation does.
- **A comparison** is `accepted` if it has no stretches, or all of them are outside the band and
  accepted. Otherwise it's `rejected`, `awaiting_rulings`, `incomplete` (data is missing) or
  `withdrawn`.
- **A study is covered** if each of its conditions is `approved`. Otherwise a condition's `standing`
  is `not_signed`, `no_accepted_comparison`, `awaiting_rulings` or `rejected_comparison`.

A series has up to 100,000 times and 16 channels, in a body of up to 40 MiB. Values are within
±10⁹, and all numbers are kept to six places. A comparison has up to 2,000 stretches. Speeds are
whole km/h, up to 500, and a scope has up to 20 surfaces.

## What's proved, and what's tested
**Proved**, taking the store's tables and indexes on trust:
- For one channel of two aligned runs, every microsecond of the window that's in no stretch was
  recorded, was simulated and is inside the band. Every microsecond that wasn't recorded is in a gap,
  and so is every recorded `null` from time 0 until just before the window's end.
- A comparison is accepted exactly when it isn't withdrawn, nothing in it is a gap or unsimulated,
  and each stretch has its own accepting ruling. A ruling changes no other stretch's.
- A study is called covered exactly when each of its conditions has a signature in force that names
  an accepted comparison of that model and condition, and no comparison there, unless it's withdrawn,
  has a stretch outside the band that's rejected or awaits its ruling.

**Checked on every write:** a signature needs accepted comparisons. A comparison has its recording's
vehicle and condition. Only specialists rule and only leads sign, revoke or withdraw, under their own
names. Uploads, findings, rulings and signatures are never rewritten or removed.

**Only tested:** reading uploads, alignment, choosing the window, gathering the channels' stretches
into a comparison, where one stretch ends and the next begins, that there are no false alarms, the
figures in a report, who may read or upload what, and surviving crashes, retries and races.
