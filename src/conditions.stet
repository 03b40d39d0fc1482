// What a run was driven under, and so what it can be evidence for.
import json { Json }
import ./units { Name }

pub type Maneuver = braking | steering
pub Maneuver is Json

// The nominal speed at which the maneuver begins, in km/h.
pub type Speed = Int where 0 <= it <= 500

pub data Condition { maneuver: Maneuver, surface: Name, speed_kmh: Speed }
pub Condition is Json
