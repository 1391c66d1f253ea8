// A drill core: the rock under one spot, a meter at a time.
import ../land/terrain { highest_ground }
import ../space { Point }
import ./events { Event }
import ./features { Feature }
import ./history { Rock, rock_at }

// Every hole goes down at least to this height, which is a little below the river.
pub const hole_bottom = -20.0

// From low ground, the rig goes on until the hole is this many meters deep.
pub const rig_least_depth = 150

// What a geologist would call a piece of rock. The pipe's stem is `:part_of(:pipe)`.
pub type Material = basement | part_of(Feature) | ore

pub fn material_of(history: [Event], found: Rock?) -> Material {
  rock = found else return :basement
  event = history[rock.event]
  if event.shape is :pipe(neck) and rock.origin.z >= neck.z { return :ore }
  :part_of(event.feature)
}

pub fn Material.title(self) -> Text {
  match self {
    :basement => "Ancient basement"
    :ore => "Diamond ore"
    :part_of(:pipe) => "Diamond Pipe (barren stem)"
    :part_of(feature) => feature.title
  }
}

pub data Core { top: Point, slices: List<Rock?> }

// How many meters down a hole goes from this point on the ground. A saved hole has a least depth of
// its own, which may not be the rig's.
pub fn hole_depth(top: Point, least_depth: Int = rig_least_depth) -> Int {
  max((top.z - hole_bottom).to_int_clamped(0, 1000), least_depth)
}

pub fn drill(history: [Event], top: Point, least_depth: Int = rig_least_depth) -> Core {
  claim identical(result.top, top) and result.slices.size == hole_depth(top, least_depth)
  claim result.slices.size >= least_depth

  // From any height that the ground can have, it reaches 20 m below the river, to within a meter.
  // It goes further only to make up its least depth.
  claim if 0.0 <= top.z <= highest_ground {
    top.z + 18.99 <= F64(result.slices.size)
      and (result.slices.size == least_depth or F64(result.slices.size) <= top.z + 20.01)
  }

  // Each slice is the rock that a cliff would show at that depth.
  claim every depth in 0..result.slices.size {
    identical(result.slices[depth], rock_at(history, Point { ..top, z: top.z - F64(depth) - 0.5 }))
  }

  Core {
    top,
    slices: List.filled_by(
      hole_depth(top, least_depth),
      depth => rock_at(history, top.at_height(top.z - F64(depth) - 0.5)),
    ),
  }
}

// What each meter is, from the ground down.
pub fn Core.materials(self, history: [Event]) -> List<Material> {
  @slices.map(slice => material_of(history, slice))
}

pub fn Core.meters_of_ore(self, history: [Event]) -> Int {
  claim (result > 0) == any slice in @slices { material_of(history, slice) == :ore }

  @slices.count(slice => material_of(history, slice) == :ore)
}

// A stretch of a core that's all one material, in meters below the ground.
pub data Run { material: Material, key from: Int, to: Int }

pub fn Core.log(self, history: [Event]) -> List<Run> {
  var runs = List<Run>()
  for depth, slice in @slices {
    material = material_of(history, slice)
    if runs.last()?.material != material { runs.push(Run { material, from: depth, to: depth }) }
    runs[runs.size - 1].to += 1
  }

  runs
}
