// Inventing a canyon can take a few seconds, so it's done in a worker if there is one.
import worker
import ../paint/studio { invent_canyon }
import ./invent { CanyonNumber, Invention }

// A worker's script has to be downloaded, and the connection may stall.
const longest_wait_for_a_worker = 3s

pub fn invent_in_background(number: CanyonNumber) -> Invention {
  if not await has_worker() { return invent_canyon(number) }
  await worker.run(() => invent_canyon(number)) else invent_canyon(number)
}

// The time limit is on an empty job, since a worker that's only slow at inventing shouldn't be
// given up on.
fn has_worker() -> Bool {
  await race(
    () => await worker.run(() => true) else false,
    () => {
      await sleep(longest_wait_for_a_worker)
      false
    },
  )
}
