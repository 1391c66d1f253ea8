// Paints the view from the air. Each column of pixels follows one bearing outward over the ground,
// and fills upward with whatever rises above all that's nearer.
import ../chance { noise }
import ../flight/camera { Camera, Lens, Pixel }
import ../land/terrain { highest_ground }
import ../space { Point, ease }
import ./color { Color, Picture, hex }
import ./scene { Scene }

const farthest = 2800.0
const haze = hex(0xf0d9c0)

// Some of the columns of a picture that has this width and height.
pub data Strip { width: Int, height: Int, left: Int, columns: Int }

pub fn paint_vista(scene: Scene, camera: Camera, strip: Strip) -> Picture {
  lens = camera.lens(F64(strip.width), F64(strip.height))
  var picture = Picture(strip.columns, strip.height)
  for column in 0..strip.columns {
    ray = lens.ray(Pixel { x: F64(strip.left + column) + 0.5, y: lens.horizon })
    skyline = paint_ground(edit picture, column, scene, lens, ray)
    for row in 0..skyline {
      slope = (lens.horizon - F64(row) - 0.5) / lens.focal_length
      picture.put(column, row, sky_color(ray.at_height(slope)))
    }
  }

  picture
}

// Returns how many rows are left for the sky.
fn paint_ground(edit picture: Picture, column: Int, scene: Scene, lens: Lens, ray: Point) -> Int {
  var skyline = picture.height
  var depth = 4.0, near = lens.eye, near_y = 1e6
  while depth < farthest and skyline > 0 {
    far = lens.eye.plus(ray.times(depth))
    scale = lens.focal_length / depth
    far_y = lens.horizon - (scene.terrain.height_at(far.x, far.y) - lens.eye.z) * scale
    top = (far_y + 0.5).to_int_clamped(0, skyline)
    if top < skyline {
      (upper, lower) = (scene.ground_at(far.x, far.y), scene.ground_at(near.x, near.y))
      mist = mist_at(depth)
      for row in top..skyline {
        ground = upper.toward(lower, (F64(row) + 0.5 - far_y) / (near_y - far_y))
        picture.put(column, row, scene.color_of(ground).toward(haze, mist))
      }

      skyline = top
    }

    can_see_more = lens.horizon - max(highest_ground - lens.eye.z, 0.0) * scale < F64(skyline)
    if not can_see_more { break }
    (near, near_y) = (far, far_y)
    depth += 0.5 + depth * 0.006
  }

  skyline
}

fn mist_at(depth: F64) -> F64 {
  share = depth / farthest
  0.45 * share + 0.55 * share * share
}

fn sky_color(ray: Point) -> Color {
  if ray.z <= 0.0 { return haze }
  blue =
    haze.toward(hex(0x9cc4de), ease(0.0, 0.24, ray.z)).toward(hex(0x3f7fc4), ease(0.1, 0.9, ray.z))
  over = ray.times(2.0 / (ray.z + 0.12))
  cloud = noise(over.x, over.y * 0.6)
    + 0.45 * noise(over.x * 2.7, over.y * 2.1)
    + 0.2 * noise(over.y * 6.1, over.x * 7.3)
  blue.toward(hex(0xfff6ea), 0.8 * ease(0.15, 1.0, cloud) * ease(0.02, 0.2, ray.z))
}
