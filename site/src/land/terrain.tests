import ../space { along }
import ./samples { rock_between, straight_canyon }

expect height_at_setback(0.0) == 0.0
expect height_at_setback(135.0) == cliff_foot
expect height_at_setback(205.0) == rim_height
expect height_at_setback(9000.0) == highest_ground

test "the ground never falls away from the water" (near: u16, further: u8) {
  expect height_at_setback(F64(near) / 50.0) <= height_at_setback(F64(near) / 50.0 + F64(further))
}

test "every stream runs along a canyon's floor" {
  var rng = random.new(each(1..=3))
  terrain = Terrain(edit rng)
  expect terrain.rivers.bends.all(bend => terrain.ground_at(bend.place).z < 1.0)
}

test "a line of sight ends on the wall, or in the sky" {
  terrain = straight_canyon()
  eye = Point { x: 900.0, y: 1500.0, z: 182.5 }
  seen = terrain.sight(eye, eye.plus(along(0.0))) else panic("the wall is in the way")
  expect seen.distance_to(Point { x: 900.0, y: 1670.0, z: 182.5 }) < 0.01
  expect terrain.uphill(seen).is_near(0.0, 1e-6)
  expect terrain.is_in_sight(eye, seen)
  expect not terrain.is_in_sight(eye, Point { ..seen, y: 1700.0 })
  expect terrain.sight(eye, Point { x: 900.0, y: 1600.0, z: 400.0 }) is none
}

// Its shortest step is 1.5 m, which can pass two of the points that `rock_between` tries.
test "a line of sight ends on the ground, and does no more than graze rock on its way" (seed: u8) {
  var rng = random.new(seed)
  terrain = Terrain(edit rng)
  for bend in terrain.rivers.bends {
    for _ in 0..5 {
      eye = bend.place.at_height(between(edit rng, 20.0, 400.0))
      aim = along(between(edit rng, 0.0, 6.3)).at_height(between(edit rng, -0.7, 0.7))
      seen = terrain.sight(eye, eye.plus(aim))
      expect rock_between(terrain, eye, seen else eye.plus(aim.times(1000.0))) <= 2
      if seen is some(point) { expect point.z.is_near(terrain.ground_at(point).z, 3.0) }
    }
  }
}
