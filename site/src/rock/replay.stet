// The land partway through its history. Time counts events, so at 2.5 the third is half done. The
// carving of the canyons takes one more unit, after the last event.
import ../land/terrain { highest_ground }
import ../space { Point, ease, mix }
import ./events { Event, Shape, Slab, Wave }

const top_of_red_beds = 340.0

pub data Era {
  history: List<Event>,
  // The height of the level plain, which rivers lower once they start to carve it.
  plain: F64,
  is_carving: Bool = false,
  // The height that an erupting pipe has reached.
  magma_top: F64? = none,
}

pub fn era_at(history: [Event], time: F64) -> Era {
  done = time.to_int_clamped(0, history.size)
  share = ease(0.1, 0.9, time - F64(done))
  if done == history.size {
    return Era { history, plain: mix(highest_ground, 0.0, share), is_carving: share > 0.0 }
  }

  is_capped = history[..done].any(event => event.feature == :pale_beds)
  var era = Era {
    history: history[..done],
    plain: if is_capped { highest_ground } else { top_of_red_beds },
  }

  event = history[done]
  match event.shape {
    :beds(base) if done == 0 => era.plain = mix(base, top_of_red_beds, share)
    :beds(base) if share < 0.4 => return Era {
      ..era,
      plain: mix(top_of_red_beds, base, share / 0.4),
    }
    :beds(base) => era.plain = mix(base, highest_ground, (share - 0.4) / 0.6)
    :pipe(_) => era.magma_top = mix(-100.0, highest_ground, share)
    :fold(_) | :sheet(_) | :fault(_, _) => {}
  }

  era.history.push(Event { ..event, shape: partly(event.shape, share) })
  era
}

fn partly(shape: Shape, share: F64) -> Shape {
  match shape {
    :fold(wave) => :fold(Wave { ..wave, height: wave.height * share })
    :sheet(slab) => :sheet(Slab { ..slab, thickness: slab.thickness * share })
    :fault(seam, slip) =>
      :fault(Slab { ..seam, thickness: seam.thickness * min(share * 20.0, 1.0) }, slip.times(share))
    :beds(_) | :pipe(_) => shape
  }
}

// The events that have reached a point so far.
pub fn Era.history_at(self, point: Point) -> [Event] {
  is_ahead_of_magma = @magma_top is some(top) and point.z > top
  @history[..@history.size - (if is_ahead_of_magma { 1 } else { 0 })]
}
