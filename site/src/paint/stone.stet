// The color of bare rock. Cliffs, maps, cores and the replay all get theirs from `stone_color`.
import ../chance { noise }
import ../rock/beds { bed_at }
import ../rock/core { material_of }
import ../rock/events { Event }
import ../rock/features { Feature }
import ../rock/history { Rock }
import ../space { Point, ease }
import ./color { Color, hex }

pub const basement_color = 0x908e98
pub const ore_color = 0x3f8ee5

// Between its pale lumps, the stem is darker than the pipe's overall color.
const stem_color = 0x32824c

const reds = [0xb64f27, 0xe39d62, 0xcf5812, 0xa23a16, 0xeab982, 0xdb7019, 0xab401f, 0xdd8c4e]
const creams = [0xefdcae, 0xb4aa84, 0xefc78d, 0xcdb07c, 0xf4e8c6]

pub fn stone_color(history: [Event], found: Rock?) -> Color {
  rock = found else return hex(basement_color)
  event = history[rock.event]
  color = hex(event.feature.color)
  match event.shape {
    :beds(base) => bed_color(event.feature, rock.origin, base)
    :pipe(_) => {
      // The pipe is full of pale lumps that it tore from the rock on its way up.
      ground = hex(if material_of(history, rock) == :ore { ore_color } else { stem_color })
      ground.toward(hex(0xe4f2e0), 0.55 * ease(0.45, 0.6, grain(rock.origin, 3.0)))
    }
    :sheet(_) => color.times(1.0 + 0.12 * grain(rock.origin, 1.6))
    :fault(_, _) | :fold(_) => color.times(1.0 + 0.07 * grain(rock.origin, 1.2))
  }
}

fn grain(point: Point, size: F64) -> F64 {
  at = point.times(1.0 / size)
  0.7 * (noise(at.x + 0.3 * at.y, at.z + 0.4 * at.x) + noise(at.z - 0.4 * at.y, at.y - 0.3 * at.x))
}

// Each bed is cracked into blocks of its own, and has a shadow under the bed above.
fn bed_color(feature: Feature, origin: Point, base: F64) -> Color {
  bed = bed_at(origin.z - base)
  code = if feature == :red_beds {
    reds[bed.number % reds.size]
  } else {
    creams[bed.number % creams.size]
  }

  blocks = noise(origin.x * 0.085 + F64(bed.number) * 7.3 + origin.z * 0.012, origin.y * 0.085)
  face = if blocks > 0.0 { 1.045 - 0.09 * blocks } else { 0.95 - 0.07 * blocks }
  depth_in_bed = bed.bottom + bed.thickness - (origin.z - base)
  overhang = 0.74 + 0.26 * ease(0.0, 2.2 + 1.6 * blocks, depth_in_bed)
  laminae = 1.0 + 0.05 * noise((origin.x + origin.y) * 0.03, origin.z * 0.9)
  hex(code).times(face * overhang * laminae)
}
