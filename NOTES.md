# Notes

## Open questions
SPEC.md is silent on these. Each has the cautious answer for now.

- **Does approval at 60 and at 100 km/h cover 80?** No. Nothing is interpolated between speeds, or
  carried over between surfaces or from braking to steering.
- **May a specialist accept a gap?** No. A comparison with a gap supports no approval, however short
  the gap is. The run has to be recorded again.
- **Does one accepted comparison outweigh a rejected one for the same condition?** No. A rejected
  stretch, or one that still awaits its ruling, blocks the condition, even after it was signed.
- **Who vouches for a recording's vehicle, speed and surface?** Whoever uploads it. The service
  doesn't check those labels against the samples, nor that a simulation came from the model named.
- **May one person hold several roles?** Yes, if the admin grants them. Someone who is a modeler, a
  specialist and a lead can take a model all the way alone.

## Rules that must always hold
1. A model is never approved, and no study is covered, at a maneuver, surface and speed that has no
   accepted comparison for that model.
2. A comparison isn't accepted until each of its stretches outside the band has its own ruling that
   accepts it.
3. A gap in a recording is never counted as agreement.
4. A good run never hides a bad one: no study is covered at a condition where a comparison has a
   rejected stretch, or one that awaits its ruling, unless a lead has withdrawn it and said why.
5. Only a specialist rules and only a lead signs, each under their own name.
6. What was uploaded, found, ruled or signed is never rewritten or lost.
