// Paints a round block of the land with a wedge cut out, like a cake. The two cuts follow the two
// legs of the crown's trail, so the crown stays in view as it slides.
import math { pi }
import ../rock/history { rock_at }
import ../rock/replay { Era }
import ../space { Point, along }
import ../survey/crown { Trail }
import ./color { Color, Picture, hex }
import ./scene { Scene, shore, water }
import ./stone { stone_color }

const radius = 480.0
const underside = -50.0

// The picture covers this many meters across and down.
const frame_width = 1000.0
const frame_height = 860.0

// How far up the picture a meter of height goes, and a meter of distance.
const height_rise = 0.9
const distance_rise = 0.42

// `away` points from the viewer into the wedge's tip, and `half_angle` is half its opening.
type Cake { center: Point, away: Point, right: Point, half_angle: F64 }

fn Cake.new(trail: Trail) -> Cake {
  center = trail.legs.first()?.to else trail.start
  back = trail.start.minus(center).bearing()
  opening = (trail.end.minus(center).bearing() - back + pi).floor_mod(2.0 * pi) - pi
  facing = back + opening / 2.0 + pi
  Cake {
    center,
    away: along(facing),
    right: along(facing + pi / 2.0),
    half_angle: opening.abs() / 2.0,
  }
}

pub fn paint_cutaway(scene: Scene, trail: Trail, era: Era, width: Int) -> Picture {
  cake = Cake(trail)
  var picture = Picture(width, (F64(width) * frame_height / frame_width).to_int_clamped(1))
  for column in 0..width { paint_column(edit picture, column, scene, cake, era) }
  picture
}

// Paints the upright face at the front, and then the ground from there to the back.
fn paint_column(edit picture: Picture, column: Int, scene: Scene, cake: Cake, era: Era) {
  pixel = frame_width / F64(picture.width)
  aside = (F64(column) + 0.5) * pixel - frame_width / 2.0
  if aside.abs() >= radius { return }
  back = (radius * radius - aside * aside).sqrt()
  front = -min(back, aside.abs() / cake.half_angle.tan())
  shade = if front == -back {
    0.7 - 0.15 * aside / radius
  } else if aside < 0.0 {
    0.88
  } else {
    1.0
  }

  // A narrow wedge leaves more cake in front, so the picture is moved up to make room.
  river_level = 710.0 - radius * cake.half_angle.cos() * distance_rise / 2.0
  var distance = front
  var skyline = (
    (river_level - front * distance_rise - underside * height_rise) / pixel
  ).to_int_clamped(0, picture.height)
  while distance <= back {
    place = cake.center.plus(cake.right.times(aside)).plus(cake.away.times(distance))
    ground =
      max(era.plain, if era.is_carving { scene.terrain.ground_at(place).z } else { underside })
    baseline = river_level - distance * distance_rise
    top = ((baseline - ground * height_rise) / pixel).to_int_clamped(0, skyline)
    for row in top..skyline {
      point = place.at_height(min((baseline - F64(row) * pixel) / height_rise, ground))
      picture.put(
        column,
        row,
        if distance == front {
          bare_color(era, point).times(shade)
        } else {
          top_color(scene, era, point, ground)
        },
      )
    }

    skyline = top
    distance += pixel
  }
}

fn bare_color(era: Era, point: Point) -> Color {
  stone_color(era.history, rock_at(era.history_at(point), point))
}

fn top_color(scene: Scene, era: Era, point: Point, height: F64) -> Color {
  if era.is_carving {
    var ground = scene.ground_at(point.x, point.y)
    ground.point = point
    if height > era.plain { return scene.color_of(ground) }
    if ground.setback < shore { return hex(water) }
  }

  bare_color(era, point.at_height(height)).toward(hex(0xffe9c4), 0.22)
}
