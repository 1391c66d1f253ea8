// `read_wall` tells features apart by name, and the player only by color.
import ../land/samples { straight_canyon }
import ../rock/beds { bed_at }
import ../rock/core { Material }
import ../rock/events { Shape, Slab }
import ../rock/features { Feature }
import ../rock/samples as rocks { at }
import ./eyes { Vision, as_seen, average, chroma, noticeable, plain }

// A shape that fills all of the wall that's sampled.
fn shape_of(feature: Feature) -> Shape {
  slab = Slab { center: at(0.0, 0.0, 0.0), normal: at(0.0, 0.0, 1.0), thickness: 2000.0 }
  match feature.kind {
    :beds => :beds(0.0)
    :sill | :dike => :sheet(slab)
    :fault => :fault(slab, at(0.0, 0.0, 0.0))
    :pipe => :pipe(at(0.0, 0.0, 1000.0))
    :fold => panic("a fold has no rock of its own")
  }
}

fn history_of(material: Material) -> List<Event> {
  match material {
    :basement => []
    :ore => [Event { feature: :pipe, shape: :pipe(at(0.0, 0.0, -1000.0)) }]
    :part_of(feature) => [Event { feature, shape: shape_of(feature) }]
  }
}

fn is_beds(material: Material) -> Bool { material is :part_of(feature) and feature.kind == :beds }

fn all_materials() -> List<Material> {
  var materials: List<Material> = [:basement, :ore]
  for feature in Feature.all {
    if feature != :fold { materials.push(:part_of(feature)) }
  }

  materials
}

// `facing` is how squarely a cliff faces the sun. The middle of a core shows the stone unlit.
table Setting | facing: F64? {
  deep_shade  | -0.5
  half_light  | 0.2
  full_sun    | 0.8
  in_a_core   | none
}

// A material's average color across each of its first 20 beds, at the bed's middle.
fn shades_of(edit scene: Scene, material: Material, setting: Setting) -> List<Color> {
  scene.history = history_of(material)
  var shades = List<Color>()
  var bed = bed_at(cliff_foot + 10.0)
  for _ in 0..20 {
    var row = List<Color>()
    for step in 0..50 {
      point = at(F64(step) - 25.0, 0.0, bed.bottom + bed.thickness / 2.0)
      row.push(
        if setting.facing is some(facing) {
          scene.color_of(Ground { point, setback: 170.0, facing, level: 0.2, shadow_top: -100.0 })
        } else {
          stone_color(scene.history, rock_at(scene.history, point))
        }
      )
    }

    shades.push(average(row))
    bed = bed_at(bed.bottom + bed.thickness)
  }

  shades
}

// How different two materials look, over every pair of their shades.
data Gap { first: Material, second: Material, least: F64, median: F64 }

fn gaps(setting: Setting, vision: Vision) -> List<Gap> {
  var scene = Scene([], straight_canyon())
  materials = all_materials()
  shades = materials.map(
    material => shades_of(edit scene, material, setting).map(shade => as_seen(shade, vision))
  )
  var found = List<Gap>()
  for later, second in materials {
    for earlier, first in materials[..later] {
      distances = shades[earlier]
        .flat_map(shade => shades[later].map(other => shade.distance_to(other)))
        .sorted()
      found.push(Gap { first, second, least: distances[0], median: distances[distances.size / 2] })
    }
  }

  found
}

// One bed of a stack may be much like another feature, as long as most of them plainly aren't.
fn Gap.is_plain(self) -> Bool {
  @median > plain and (is_beds(@first) and is_beds(@second) or @least > noticeable)
}

fn lookalikes(setting: Setting, vision: Vision) -> List<(Material, Material)> {
  gaps(setting, vision).filter(gap => not gap.is_plain()).map(gap => (gap.first, gap.second))
}

test "any two kinds of rock can be told apart in any light, without red or green cones too" {
  expect lookalikes(each(Setting.all), each(Vision.ordinary, :no_red, :no_green)) == []
}

test "without blue cones, only the Pale Beds and the Sulfur Fault may look alike" {
  expect lookalikes(each(Setting.all), :no_blue)
      .filter(pair => pair != (:part_of(:pale_beds), :part_of(:sulfur_fault)))
    == []
}

// Each line has a pair's median gap in each setting, in thousandths, as it was while the colors
// were chosen for ordinary vision alone.
const ordinary_gaps: [u8] = embed "ordinary_gaps.txt"

test "suiting the color-blind brings no two kinds of rock closer for ordinary vision" {
  setting = each(Setting.all)
  lines = ordinary_gaps.utf8_lossy().lines()
  found = gaps(setting, :ordinary)
  expect found.size == lines.size
  for index, gap in found {
    (pair, some(floors)) = lines[index].cut(':') else panic("a line names its pair")
    floor = floors.words().list()[Int(setting)].to_int() else panic("a gap is a number")
    expect pair == "{gap.first.title()}, {gap.second.title()}" and gap.median * 1000.0 >= F64(floor)
  }
}

// The color that its name gives it, or that the page and its swatch have always given it.
fn is_its_own_color(material: Material, color: Color) -> Bool {
  seen = as_seen(color, :ordinary)
  (lightness, strength, hue) =
    (seen.x, chroma(seen), seen.z.atan2(seen.y).to_degrees().floor_mod(360.0))
  match material {
    :part_of(:quartz_fault) => lightness > 0.75 and strength < noticeable / 2.0
    :part_of(:pale_beds) => lightness > 0.6 and strength < 0.08
    :basement => lightness > 0.5 and strength < 0.025
    :part_of(:black_dike | :raven_fault) => lightness < 0.5 and strength < noticeable
    :part_of(:red_beds) => 25.0 < hue < 50.0 and strength > plain
    :part_of(:sulfur_fault) => 90.0 < hue < 110.0 and strength > plain
    :part_of(:pipe) => 135.0 < hue < 170.0 and strength > noticeable
    :part_of(:turquoise_fault) => 175.0 < hue < 210.0 and strength > plain
    :ore => 240.0 < hue < 270.0 and strength > plain
    :part_of(:sill) => 245.0 < hue < 280.0 and noticeable < strength < plain
    :part_of(:violet_dike) => 290.0 < hue < 320.0 and strength > plain
    :part_of(:fold) => panic("a fold has no rock of its own")
  }
}

test "each kind of rock is its own color in any light, and so is its swatch" {
  setting = each(Setting.all)
  var scene = Scene([], straight_canyon())
  untrue = all_materials().filter(
    material => not is_its_own_color(material, average(shades_of(edit scene, material, setting)))
      or material is :part_of(feature) and not is_its_own_color(material, hex(feature.color))
  )
  expect untrue == []
}

test "in a core, the rock that looks most like a swatch is its own" {
  vision = each(Vision.ordinary, :no_red, :no_green)
  var scene = Scene([], straight_canyon())
  looks = all_materials().map(
    material => (material, as_seen(average(shades_of(edit scene, material, :in_a_core)), vision))
  )
  for (material, _) in looks {
    :part_of(feature) = material else continue
    swatch = as_seen(hex(feature.color), vision)
    expect looks.min_by(((_, seen)) => seen.distance_to(swatch))?.0 == material
  }
}
