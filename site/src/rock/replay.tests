import ./history { carry, rock_at }
import ./samples { at, dike, fault, fold, pale_beds, pipe, red_beds }

const story: List<Event> = [red_beds, fold, dike, pipe, fault, pale_beds]

test "at each whole time, the rock is what the finished events made" (x: i8, z: u8) {
  point = at(F64(x) * 2.0, 0.0, F64(z) + 60.0)
  for done in 1..=story.size {
    era = era_at(story, F64(done))
    expect rock_at(era.history_at(point), point) == rock_at(story[..done], point)
  }
}

test "halfway through a fault, the rock has slipped half as far" {
  expect carry(era_at(story, 4.5).history[4..], at(0.0, 0.0, 200.0)) == at(100.0, 0.0, 200.0)
}

expect era_at(story, 7.0) == Era { history: story, plain: 0.0, is_carving: true }
expect not era_at(story, 6.0).is_carving
