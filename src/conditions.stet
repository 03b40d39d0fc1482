// What a run was driven under, and so what it can be evidence for.
import json { Json }

pub type Maneuver = braking | steering
pub Maneuver is Json
