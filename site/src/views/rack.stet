// The cores, hanging side by side against a scale of depth.
import browser
import ../expedition
import ../game/drilling { Hole, hole_limit }
import ../land/terrain { highest_ground }
import ../paint/core_picture { paint_core }
import ../rig
import ../rock/bore { hole_bottom }
import ./canvases { show_picture }

fn percent_of_rack(meters: Int) -> F64 { F64(meters) / (highest_ground - hole_bottom) * 100.0 }

pub view CoreRack() {
  <div class="rack">
    <div class="depths" aria-hidden="true">
      for depth in 0..500 by 100 {
        <small style.top="{percent_of_rack(depth)}%">"{depth} m"</small>
      }
    </div>
    for index in 0..hole_limit {
      <div class="slot">
        <small>"{index + 1}"</small>
        if expedition.drilling.holes.get(index) is some(hole) {
          <CoreStripes key={hole.core_key()} index={index} hole={hole}/>
        }
      </div>
    }
  </div>
}

view CoreStripes(index: Int, hole: Hole) {
  live sample = hole.core(expedition.canyon)

  <canvas
    role="img"
    aria-label="Core {index + 1}"
    class.rising={index >= rig.finished_holes}
    style.height="{percent_of_rack(@sample.slices.size)}%"
    on.mount={show_picture(element, paint_core(expedition.canyon.history, @sample))}
  ></canvas>
}
