// A drill core: the rock under one spot, a meter at a time.
import ../space { Point }
import ./bore { Bore }
import ./events { Event }
import ./features { Feature }
import ./history { Rock, rock_at }

// What a geologist would call a piece of rock. The pipe's stem is `:part_of(:pipe)`.
pub type Material = basement | part_of(Feature) | ore

pub fn material_of(history: [Event], found: Rock?) -> Material {
  rock = found else return :basement
  event = history[rock.event]
  if event.shape is :pipe(neck) and rock.origin.z >= neck.z { return :ore }
  :part_of(event.feature)
}

pub fn Material.title(self) -> Text {
  match self {
    :basement => "Ancient basement"
    :ore => "Diamond ore"
    :part_of(:pipe) => "Diamond Pipe (barren stem)"
    :part_of(feature) => feature.title
  }
}

pub data Core { top: Point, slices: List<Rock?> }

pub fn drill(history: [Event], bore: Bore) -> Core {
  claim identical(result.top, bore.top) and result.slices.size == bore.depth

  // Each slice is the rock that a cliff would show at that depth.
  claim every depth in 0..result.slices.size {
    identical(result.slices[depth], rock_at(history, Point {
      ..bore.top,
      z: bore.top.z - F64(depth) - 0.5,
    }))
  }

  top = bore.top
  slices =
    List.filled_by(bore.depth, depth => rock_at(history, top.at_height(top.z - F64(depth) - 0.5)))
  Core { top, slices }
}

// What each meter is, from the ground down.
pub fn Core.materials(self, history: [Event]) -> List<Material> {
  @slices.map(slice => material_of(history, slice))
}

pub fn Core.meters_of_ore(self, history: [Event]) -> Int {
  claim (result > 0) == any slice in @slices { material_of(history, slice) == :ore }

  @slices.count(slice => material_of(history, slice) == :ore)
}

// A stretch of a core that's all one material, in meters below the ground.
pub data Run { material: Material, key from: Int, to: Int }

pub fn Core.log(self, history: [Event]) -> List<Run> {
  var runs = List<Run>()
  for depth, slice in @slices {
    material = material_of(history, slice)
    if runs.last()?.material != material { runs.push(Run { material, from: depth, to: depth }) }
    runs[runs.size - 1].to += 1
  }

  runs
}
