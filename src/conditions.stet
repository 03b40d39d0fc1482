// What a run was driven under, and so what it can be evidence for.
import json { Json }
import ./units { Name }

pub type Maneuver = braking | steering
pub Maneuver is Json

// The nominal speed at which the maneuver begins, in km/h.
pub type Speed = Int where 0 <= it <= 500

pub data Condition { maneuver: Maneuver, surface: Name, speed_kmh: Speed }
pub Condition is Json

// A model and a condition, as an index's key.
pub type CaseKey = (Text, Text, Text, Int)

pub fn Condition.key(self, model: Str) -> CaseKey { (model, @maneuver.name, @surface, @speed_kmh) }

// Every combination of some maneuvers, surfaces and speeds. No list may be empty, or an empty study
// would count as covered.
pub data Scope { maneuvers: Maneuvers, surfaces: Surfaces, speeds_kmh: Speeds }
pub Scope is Json

pub type Maneuvers = List<Maneuver> where is_choice(it, 2), "must list 1 or 2 different maneuvers"
pub type Surfaces = List<Name> where is_choice(it, 20), "must list 1 to 20 different surfaces"
pub type Speeds = List<Speed> where is_choice(it, 501), "must list different speeds, at least 1"

fn is_choice<T: Equal>(items: [T], most: Int) -> Bool {
  1 <= items.size <= most and items.all(item => items.count(other => other == item) == 1)
}

pub fn Scope.conditions(self) -> List<Condition> {
  claim every condition: Condition { result.has(condition) == @includes(condition) }
  claim are_different(result)

  var all = List<Condition>()
  for i, maneuver in @maneuvers {
    for j, surface in @surfaces {
      invariant are_different(all)
      invariant every c: Condition {
        all.has(c)
          == (@includes(c)
            and (@maneuvers[..i].has(c.maneuver)
              or (c.maneuver == maneuver and @surfaces[..j].has(c.surface))))
      }

      all.append(@speeds_kmh.map(speed_kmh => Condition { maneuver, surface, speed_kmh }))
    }
  }

  all
}

pub spec fn Scope.includes(self, condition: Condition) -> Bool {
  @maneuvers.has(condition.maneuver)
    and @surfaces.has(condition.surface)
    and @speeds_kmh.has(condition.speed_kmh)
}

spec fn are_different<T: Exact + Equal>(items: [T]) -> Bool {
  every i, item in items {
    every earlier in 0..i { items[earlier] != item }
  }
}
