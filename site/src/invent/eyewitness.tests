// A slow second opinion on `read_wall`, which shares none of its code. It looks three times as
// closely, and goes only by the wall's own bare rock and the heights at which that's seen.
import math { pi }
import ../rock/beds { bed_at }
import ../rock/features { Feature }
import ../rock/history { rock_at }
import ../space { Point, along }
import ../survey/canyon { Canyon }
import ../survey/outcrop { Outcrop }
import ../survey/sketch { Wall }

data Sample { point: Point, feature: Feature, bed: Int }

// Two features are seen to touch, or else a layer that the fold bent is seen to rise and fall.
pub fn expect_to_be_plain(canyon: Canyon, outcrop: Outcrop) {
  (older, younger) = (outcrop.older.feature, outcrop.younger.feature)
  if older == :fold or younger == :fold {
    bent = if older == :fold { Feature.red_beds } else { older }
    expect greatest_rise(look_at(canyon, outcrop.wall, 240.0, 110.0), bent) > 30.0
  } else {
    samples = look_at(canyon, outcrop.wall, 90.0, 90.0).flat_map(column => column)
    cutter = samples.filter(sample => sample.feature == younger)
    expect samples.any(
      sample => sample.feature == older
        and cutter.any(other => other.point.distance_to(sample.point) < 4.0)
    )
  }
}

// Columns of samples from left to right, each from the top down.
fn look_at(canyon: Canyon, wall: Wall, width: F64, height: F64) -> List<List<Sample>> {
  right = along(wall.center.minus(wall.viewpoint).bearing() + pi / 2.0)
  shares = List.filled_by(91, step => F64(step) / 90.0 - 0.5)
  shares.map(across => shares.filter_map(down => {
    offset = right.times(across * width).at_height(-down * height)
    sample_toward(canyon, wall, wall.center.plus(offset))
  }))
}

fn sample_toward(canyon: Canyon, wall: Wall, target: Point) -> Sample? {
  point = try canyon.terrain.sight(wall.viewpoint, target)
  if not 30.0 <= point.z <= 335.0 or point.distance_to(wall.center) > 200.0 { return none }
  rock = try rock_at(canyon.history, point)
  event = canyon.history[rock.event]
  bed = if event.shape is :beds(base) { bed_at(rock.origin.z - base).number } else { 0 }
  Sample { point, feature: event.feature, bed }
}

// The most that the top or the bottom of one layer rises, as far as it can be followed unbroken.
fn greatest_rise(columns: [List<Sample>], feature: Feature) -> F64 {
  var greatest = 0.0
  for bed in 0..60 {
    layer = columns.map(column => column.filter(it => it.feature == feature and it.bed == bed))
    for edge in [
      layer.map(column => column.first()?.point),
      layer.map(column => column.last()?.point),
    ] {
      var run = List<Point>()
      for seen in edge {
        point = seen else continue
        if run.last() is some(last) and last.distance_to(point) > 20.0 { run.clear() }
        run.push(point)
        for earlier in run { greatest = max(greatest, (point.z - earlier.z).abs()) }
      }
    }
  }

  greatest
}
