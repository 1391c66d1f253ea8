// A forecast beside the core that it predicted. A meter matches when both logs give it one name.
import ../rock/core { Material }
import ../rock/features { Feature }
import ../survey/canyon { Canyon }
import ./drilling { Hole }

pub data Meter { expected: Material, found: Material }

spec fn is_named_alike(meter: Meter) -> Bool { meter.expected.title() == meter.found.title() }

// The meters go from the ground down.
pub data Comparison { meters: List<Meter> }

// Returns none if the order makes no forecast.
pub fn compare(canyon: Canyon, order: [Feature], hole: Hole) -> Comparison? {
  claim (result is none) == (hole.forecast_by(canyon, order) is none)
  claim if result is some(comparison) and hole.forecast_by(canyon, order) is some(forecast) {
    comparison.meters.map(meter => meter.expected) == forecast.core.materials(forecast.theory)
      and comparison.meters.map(meter => meter.found) == hole.core(canyon).materials(canyon.history)
  }

  forecast = try hole.forecast_by(canyon, order)
  expected = forecast.core.materials(forecast.theory)
  found = hole.core(canyon).materials(canyon.history)
  Comparison {
    meters: List.filled_by(found.size, depth => Meter {
      expected: expected[depth],
      found: found[depth],
    }),
  }
}

pub fn Comparison.matching(self) -> Int {
  claim result == @meters.count(meter => is_named_alike(meter))

  @meters.count(meter => meter.expected == meter.found)
}

// Its depth, or none if every meter matches.
pub fn Comparison.first_difference(self) -> Size? {
  claim every depth in 0..(result else @meters.size) { is_named_alike(@meters[depth]) }
  claim if result is some(depth) { depth < @meters.size and not is_named_alike(@meters[depth]) }

  @meters.find_where(meter => meter.expected != meter.found)
}

// In meters below the ground.
pub data Stretch { key from: Int, to: Int }

pub fn Comparison.differences(self) -> List<Stretch> {
  // Just the meters that differ are marked.
  claim every depth in 0..@meters.size {
    is_named_alike(@meters[depth]) != any stretch in result { stretch.from <= depth < stretch.to }
  }

  var stretches = List<Stretch>()
  for depth, meter in @meters {
    invariant every stretch in stretches { stretch.from <= stretch.to <= depth }

    // The claim holds of the meters that have been passed.
    invariant every above in 0..depth {
      is_named_alike(@meters[above]) != any it in stretches { it.from <= above < it.to }
    }

    if meter.expected == meter.found { continue }
    if stretches.last()?.to != depth { stretches.push(Stretch { from: depth, to: depth }) }
    stretches[stretches.size - 1].to += 1
  }

  stretches
}
