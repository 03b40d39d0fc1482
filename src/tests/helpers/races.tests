// Makes requests overlap. These scenes start from `with_lone_admin`, and set up no more than the
// race needs.
import random
import sim
import tasks
import server/scenarios { Reply, set_disk_fault, wait }

// Makes the calls together, with the server's tasks in many orders. The seed staggers their starts
// by about as long as a write takes, so that each seed's orders are new ones.
pub fn race(seed: sim.Seed, count: Int, call: concurrent fn(Int) -> Reply) -> List<Reply> {
  var rng = random.new(seed)
  delays = List.filled_by(count, _ => 1ms * rng.below(4))
  simulate(only: [], () => tasks.map_index(count, i => {
    sim.sleep(delays[i])
    call(i)
  }))
}

// Makes `call` while `change` is on its way to a slow disk. So the call reads the data as it was,
// and is saved after the change.
pub fn overtaken(change: concurrent fn() -> Reply, call: concurrent fn() -> Reply) -> Reply {
  set_disk_fault(:slow(2s))
  (changed, reply) = tasks.all(change, () => {
    wait(1s)
    call()
  })

  set_disk_fault(:ok)
  expect changed.status() == 200
  reply
}
