import ../land/samples { straight_canyon }
import ../rock/events { Slab }
import ../rock/samples as rocks { at, fault, pale_beds, red_beds }

// It's in the canyon's north wall.
const pipe = Event { feature: :pipe, shape: :pipe(at(900.0, 1670.0, 200.0)) }

// A level fault that slides what's above it north.
fn raven_fault(height: F64, north: F64) -> Event {
  seam = Slab { center: at(0.0, 0.0, height), normal: at(0.0, 0.0, 1.0), thickness: 6.0 }
  Event { feature: :raven_fault, shape: :fault(seam, at(0.0, north, 0.0)) }
}

test "only the faults that are younger than the pipe move its crown" {
  raven = raven_fault(150.0, 180.0)
  expect trail_of([red_beds, pipe, fault, raven])?.end == at(1100.0, 1850.0, 235.0)
  expect trail_of([red_beds, fault, pipe, raven])?.end == at(900.0, 1850.0, 235.0)
  expect trail_of([red_beds, fault, raven, pipe])?.end == at(900.0, 1670.0, 235.0)
  expect trail_of([red_beds, fault]) is none
}

test "a fault that passes over the crown leaves it where it was" {
  trail = trail_of([red_beds, pipe, raven_fault(300.0, 180.0), fault]) else panic("there's a pipe")
  expect trail.legs.map(leg => leg.length()) == [0.0, 200.0]
  expect trail.movers() == [:quartz_fault]
}

test "a crown is well hidden if it's moved twice, and buried" {
  terrain = straight_canyon()
  inward = raven_fault(150.0, 180.0)
  expect is_well_hidden([red_beds, pipe, fault, inward, pale_beds], terrain)
  expect can_be_struck([red_beds, pipe, fault, inward, pale_beds], terrain)
  expect not is_well_hidden([red_beds, pipe, inward, pale_beds], terrain)
  expect not is_well_hidden([red_beds, pipe, fault, inward], terrain)
  expect not is_well_hidden([red_beds, pipe, raven_fault(150.0, 60.0), fault, pale_beds], terrain)
}

test "a crown that the river has carried away can't be struck" {
  expect not can_be_struck(
    [red_beds, pipe, raven_fault(150.0, -170.0), pale_beds],
    straight_canyon(),
  )
}
