import ../game/samples as canyons { canyon_numbered }
import ../land/samples { straight_canyon }
import ../rock/events { Slab }
import ../rock/history { rock_at }
import ../rock/samples as rocks { at, dike, fold, pale_beds, red_beds, sill }

fn wall_at(x: F64, z: F64) -> Wall {
  Wall { viewpoint: at(x, 1420.0, z), center: at(x, 1665.0, z) }
}

// Every "older, younger" that the wall shows of the last two events, trying both ways round.
fn readings(history: [Event], wall: Wall) -> List<(Feature, Feature)> {
  (a, b) = (history[history.size - 2].feature, history[history.size - 1].feature)
  terrain = straight_canyon()
  [(a, b), (b, a)].filter(
    ((older, younger)) => read_wall(history, terrain, wall, older, younger) is not none
  )
}

test "a crossing is read the right way round, and only that way" {
  expect readings([red_beds, dike, sill], wall_at(0.0, 150.0)) == [(:black_dike, :sill)]
  expect readings([red_beds, sill, dike], wall_at(0.0, 150.0)) == [(:sill, :black_dike)]
  expect readings([red_beds, dike], wall_at(0.0, 150.0)) == [(:red_beds, :black_dike)]
  expect readings([red_beds, dike, rocks.fault], wall_at(0.0, 100.0))
    == [(:black_dike, :quartz_fault)]
  expect readings([red_beds, rocks.fault, dike], wall_at(0.0, 100.0))
    == [(:quartz_fault, :black_dike)]
  expect readings([red_beds, dike, pale_beds], wall_at(0.0, 270.0)) == [(:black_dike, :pale_beds)]
  expect readings([red_beds, pale_beds, dike], wall_at(0.0, 270.0)) == [(:pale_beds, :black_dike)]
}

test "a bent layer is older than the fold, and a level one is younger" {
  expect readings([red_beds, fold], wall_at(0.0, 150.0)) == [(:red_beds, :fold)]
  expect readings([red_beds, sill, fold], wall_at(0.0, 150.0)) == [(:sill, :fold)]
  expect readings([red_beds, fold, sill], wall_at(0.0, 150.0)) == [(:fold, :sill)]
  expect readings([red_beds, fold, pale_beds], wall_at(0.0, 270.0)) == [(:fold, :pale_beds)]
}

// The cliff here runs along a trough of the fold. The sill bends only on another, seen past its
// end.
test "a sill that lies flat across a wall isn't read as older than the fold" {
  canyon = canyon_numbered(252)
  wall = Wall { viewpoint: at(1274.7, 833.1, 147.2), center: at(1485.0, 688.9, 147.2) }
  expect read_wall(canyon.history, canyon.terrain, wall, :sill, :fold) is none
}

test "a wall shows nothing if the two meet somewhere else" {
  expect readings([red_beds, dike, sill], wall_at(300.0, 150.0)) == []
  expect readings([red_beds, sill, dike], wall_at(0.0, 260.0)) == []
  expect readings([red_beds, sill, fold], wall_at(0.0, 270.0)) == []
}

test "two features that are both in view, but never touch, show nothing" {
  expect readings([red_beds, sill, rocks.fault], wall_at(0.0, 125.0)) == []
}

test "a crossing that's buried behind the wall shows nothing" {
  exposed = Event { feature: :pipe, shape: :pipe(at(0.0, 1662.0, 300.0)) }
  buried = Event { feature: :pipe, shape: :pipe(at(0.0, 1720.0, 300.0)) }
  expect readings([red_beds, sill, exposed], wall_at(0.0, 150.0)) == [(:sill, :pipe)]
  expect readings([red_beds, sill, buried], wall_at(0.0, 150.0)) == []
}

test "a third feature makes a wall too cluttered to ask about" {
  slab = Slab { center: at(20.0, 0.0, 0.0), normal: at(1.0, 0.0, 0.0), thickness: 10.0 }
  third = Event { feature: :violet_dike, shape: :sheet(slab) }
  expect readings([red_beds, third, dike, sill], wall_at(0.0, 150.0)) == []
}

test "each label points at its own feature" {
  history = [red_beds, dike, sill]
  outcrop = read_wall(history, straight_canyon(), wall_at(0.0, 150.0), :black_dike, :sill)
    else panic("they cross there")
  expect rock_at(history, outcrop.older.point)?.event == 1
  expect rock_at(history, outcrop.younger.point)?.event == 2
}
