// `read_wall` tells features apart by name, and the player only by color.
import ../land/samples { straight_canyon }
import ../rock/beds { bed_at }
import ../rock/core { Material }
import ../rock/events { Shape, Slab }
import ../rock/features { Feature }
import ../rock/samples as rocks { at }
import ./eyes { as_seen, noticeable, plain }

// A shape that fills all of the wall that's sampled.
fn shape_of(feature: Feature) -> Shape {
  slab = Slab { center: at(0.0, 0.0, 0.0), normal: at(0.0, 0.0, 1.0), thickness: 2000.0 }
  match feature.kind {
    :beds => :beds(0.0)
    :sill | :dike => :sheet(slab)
    :fault => :fault(slab, at(0.0, 0.0, 0.0))
    :pipe => :pipe(at(0.0, 0.0, 1000.0))
    :fold => panic("a fold has no rock of its own")
  }
}

fn history_of(material: Material) -> List<Event> {
  match material {
    :basement => []
    :ore => [Event { feature: :pipe, shape: :pipe(at(0.0, 0.0, -1000.0)) }]
    :part_of(feature) => [Event { feature, shape: shape_of(feature) }]
  }
}

fn is_beds(material: Material) -> Bool { material is :part_of(feature) and feature.kind == :beds }

// A material's average color along a cliff, at the middle of each of its first 20 beds.
fn shades_of(edit scene: Scene, material: Material, facing: F64) -> List<Color> {
  scene.history = history_of(material)
  var shades = List<Color>()
  var bed = bed_at(cliff_foot + 10.0)
  for _ in 0..20 {
    var average = hex(0)
    for step in 0..50 {
      point = at(F64(step) - 25.0, 0.0, bed.bottom + bed.thickness / 2.0)
      ground = Ground { point, setback: 170.0, facing, level: 0.2, shadow_top: -100.0 }
      average = average.toward(scene.color_of(ground), 1.0 / F64(step + 1))
    }

    shades.push(average)
    bed = bed_at(bed.bottom + bed.thickness)
  }

  shades
}

// One bed of a stack may be much like another feature, as long as most of them plainly aren't.
fn can_tell_apart(first: [Point], second: [Point], are_both_beds: Bool) -> Bool {
  gaps = first.flat_map(shade => second.map(other => shade.distance_to(other))).sorted()
  gaps[gaps.size / 2] > plain and (are_both_beds or gaps[0] > noticeable)
}

fn lookalikes(facing: F64) -> List<(Material, Material)> {
  var scene = Scene([], straight_canyon())
  var materials: List<Material> = [:basement, :ore]
  for feature in Feature.all {
    if feature != :fold { materials.push(:part_of(feature)) }
  }

  shades = materials.map(
    material => shades_of(edit scene, material, facing).map(shade => as_seen(shade, :ordinary))
  )
  var pairs = List<(Material, Material)>()
  for later, second in materials {
    for earlier, first in materials[..later] {
      are_both_beds = is_beds(first) and is_beds(second)
      if not can_tell_apart(shades[earlier], shades[later], are_both_beds) {
        pairs.push((first, second))
      }
    }
  }

  pairs
}

test "any two kinds of rock can be told apart, in deep shade or full sun" {
  expect lookalikes(each(-0.5, 0.2, 0.8)) == []
}
