// A core, beside the forecast that stood when it was drilled.
import browser
import ../expedition
import ../game/comparison { Comparison, compare }
import ../game/drilling { Hole }
import ../game/forecast { Forecast }
import ../paint/core_picture { paint_core }
import ../rock/core { Core }
import ./canvases { show_picture }
import ./log { Log }
import ./stripes { ForecastStripes }

pub view SideBySide(number: Int, hole: Hole, forecast: Forecast, core: Core) {
  comparison = compare(expedition.canyon, hole.order, hole) else return
  depth = comparison.meters.size
  percent = 100.0 / F64(depth)

  <div class="comparison">
    <div class="pair">
      <small class="over-forecast">"Forecast"</small>
      <small class="over-core">"Core"</small>
      <div class="depths" aria-hidden="true">
        for tick in 0..depth by (if depth > 150 { 100 } else { 20 }) {
          <small style.top="{F64(tick) * percent}%">"{tick} m"</small>
        }
      </div>
      <ForecastStripes forecast={forecast} label="The forecast for hole {number}"/>
      <div class="marks">
        for stretch in comparison.differences() {
          <span
            role="img"
            aria-label="Differs at {stretch.from}–{stretch.to} m"
            style.top="{F64(stretch.from) * percent}%"
            style.height="{F64(stretch.to - stretch.from) * percent}%"
          ></span>
        }
      </div>
      <canvas
        role="img"
        aria-label="The core from hole {number}"
        on.mount={show_picture(element, paint_core(expedition.canyon.history, core))}
      ></canvas>
    </div>
    <Findings comparison={comparison}/>
    <div class="logs">
      <div><h4>"You expected"</h4><Log class="expected" runs={forecast.log()}/></div>
      <div><h4>"You found"</h4><Log class="log" runs={core.log(expedition.canyon.history)}/></div>
    </div>
  </div>
}

view Findings(comparison: Comparison) {
  <div class="findings">
    <p><strong>"{comparison.matching()} of {comparison.meters.size} m match."</strong></p>
    if comparison.first_difference() is some(depth) {
      meter = comparison.meters[depth]
      <p>
        "The first difference is at {depth} m, where you expected {meter.expected.title()} and "
        "found {meter.found.title()}."
      </p>
      <p>
        "≠ marks where they differ"
        for index, stretch in comparison.differences() {
          if index == 0 { ": " } else { ", " }
          <span>"{stretch.from}–{stretch.to} m"</span>
        }
        "."
      </p>
    } else {
      <p>"A wrong order can match every meter too."</p>
    }
  </div>
}
