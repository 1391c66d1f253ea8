import ./features { Feature }
import ./samples { at, dike, fault, fold, pale_beds, pipe, red_beds, sill }

fn feature_at(history: [Event], x: F64, z: F64) -> Feature? {
  rock_at(history, at(x, 0.0, z)).map(rock => history[rock.event].feature)
}

test "beds lie on the basement" {
  expect feature_at([red_beds], 0.0, 1.0) == :red_beds
  expect feature_at([red_beds], 0.0, -1.0) is none
  expect feature_at([], 0.0, 1.0) is none
}

test "where two sheets cross, the younger one is found" {
  expect feature_at([red_beds, dike, sill], 0.0, 150.0) == :sill
  expect feature_at([red_beds, sill, dike], 0.0, 150.0) == :black_dike
}

test "a fault carries off the top of an older pipe, and leaves a younger one whole" {
  sliced = [red_beds, pipe, fault]
  expect feature_at(sliced, 0.0, 50.0) == :pipe
  expect feature_at(sliced, 0.0, 100.0) == :quartz_fault
  expect feature_at(sliced, 0.0, 150.0) == :red_beds
  expect feature_at(sliced, 200.0, 150.0) == :pipe
  expect feature_at([red_beds, fault, pipe], 0.0, each(50.0, 100.0, 150.0)) == :pipe
}

test "a fold bends an older sill, and not a younger one" {
  expect feature_at([red_beds, sill, fold], 0.0, 175.0) == :sill
  expect feature_at([red_beds, sill, fold], 150.0, 125.0) == :sill
  expect feature_at([red_beds, fold, sill], each(0.0, 150.0), 150.0) == :sill
}

test "the crown is wider than the stem, and later beds bury it" {
  history = [red_beds, pipe, pale_beds]
  expect feature_at(history, 50.0, 190.0) == :red_beds
  expect feature_at(history, 50.0, 260.0) == :pipe
  expect feature_at(history, 50.0, 280.0) == :pale_beds
}

test "rock is found wherever the later events carried it" (x: i8, z: u8) {
  history = [red_beds, dike, pipe, fault, sill, fold, pale_beds]
  point = at(F64(x) * 2.0, 5.0, F64(z) + 30.5)
  rock = rock_at(history, point) else panic("the point is above the basement")
  later = history[rock.event + 1..]
  expect carry(later, rock.origin).distance_to(point) < 1e-6
  expect restore(later, point) == rock.origin
}
