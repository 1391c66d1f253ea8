// The notebook's page for drilling: the crown's trail, the news from the last hole, and the logs.
import ../expedition
import ../game/drilling { Advice, Hole, hole_limit }
import ../rig
import ../screens
import ../space { Point, compass_point }
import ../survey/crown { Trail }
import ./comparison { SideBySide }
import ./log { Log }
import ./names { Name }
import ./theory { ore_expected }

fn course(from: Point, to: Point) -> Text {
  "{to.map_distance_to(from).to_fixed(0)} m {compass_point(to.minus(from).bearing())}"
}

pub view DrillNotes() {
  live holes: List<Hole> = expedition.drilling.holes[..rig.finished_holes]

  <aside class="notebook light" aria-label="Notebook">
    <h2>"Where did the crown go?"</h2>
    if rig.trail is some(trail) {
      <TrailNotes trail={trail}/>
    } else {
      <p>"The vent is where the pipe erupted. To trace its crown, find the pipe on a wall."</p>
    }
    if not expedition.drilling.is_over() or rig.drill.running {
      <RigControls holes_left={hole_limit - @holes.size}/>
    }
    <div role="status">
      if rig.drill.running {
        <p class="news">"Drilling…"</p>
      } else if @holes.last() is some(hole) {
        <News hole={hole}/>
      }
    </div>
    if rig.is_finished {
      <button class="primary" on.click={screens.enter(:story)}>"See what really happened"</button>
    }
    for index, hole in @holes key index {
      <CoreLog
        key={hole.core_key()}
        number={index + 1}
        hole={hole}
        is_open={index == @holes.size - 1}
      />
    }
  </aside>
}

view TrailNotes(trail: Trail) {
  <p>
    "The vent is where the pipe erupted. Only a fault that's younger than the pipe can have moved "
    "its crown from there. By your order"
    if trail.legs.is_empty() { ", none is." } else { ":" }
  </p>
  <ol class="legs">
    for leg in trail.legs {
      <li>
        <Name feature={leg.feature}/>
        if leg.length() > 0.0 {
          " moved it {course(leg.from, leg.to)}."
        } else {
          " passed above it."
        }
      </li>
    }
  </ol>
}

view RigControls(holes_left: Int) {
  <p class="rig-place">
    if rig.place is some(place) {
      if place.map_distance_to(rig.vent) < 1.0 {
        "The rig is at the vent."
      } else {
        "The rig is {course(rig.vent, place)} of the vent."
      }
      if not rig.can_drill and not rig.drill.running { " Move it to drill again." }
    } else {
      "Click the map to place the rig, or use the arrow keys."
    }
  </p>
  <Outlook/>
  <div class="row">
    <button class="primary" disabled={not rig.can_drill} on.click={rig.drill()}>
      "Drill here"
    </button>
    if rig.guess is some(end) {
      <button on.click={rig.move_to(end)}>"Follow my trail"</button>
    }
    <span>"{holes_left.with_noun("hole", "holes")} left"</span>
  </div>
}

// What she can know of a hole before it's drilled.
view Outlook() {
  <div class="outlook" aria-live="polite">
    if rig.bore is some(bore) {
      <p class="depth">"The hole would go {bore.depth} m deep."</p>
    }
    if rig.forecast is some(forecast) {
      <p>"Your order expects {ore_expected(forecast)}."</p>
    } else if rig.missing_events > 0 {
      <p>
        "{rig.missing_events.with_noun("event is", "events are")} missing from your order, so "
        "there's no forecast."
      </p>
    }
  </div>
}

view News(hole: Hole) {
  <div class="news" class.strike={hole.is_strike()}>
    if hole.is_strike() {
      <h3>"Diamonds!"</h3>
      <p>"The core has {hole.meters_of_ore} m of blue ore from the pipe's crown."</p>
    } else {
      <h3>"No diamonds"</h3>
      if expedition.drilling.is_over() {
        <p>"That was your last hole."</p>
      } else if hole.advice is some(advice) {
        <Tip advice={advice}/>
      }
    }
  </div>
}

view Tip(advice: Advice) {
  match advice {
    :follow_your_trail => <p>"Your trail was sound, but this hole was too far from its end."</p>
    :look_again(wall) => {
      <p>"The driller leafs through your notes, and frowns at wall {wall + 1}."</p>
      <button on.click={screens.visit(wall)}>"Look at it again"</button>
    }
    :read_more_walls => {
      <p>"There were walls that you hadn't read."</p>
      <button on.click={screens.enter(:walls)}>"Back to the walls"</button>
    }
    :mend_your_order => {
      <p>"Your notes were right, but your order went against them."</p>
      <button on.click={screens.enter(:order)}>"Back to your order"</button>
    }
  }
}

view CoreLog(number: Int, hole: Hole, is_open: Bool) {
  live core = hole.core(expedition.canyon)
  live forecast = hole.forecast_by(expedition.canyon, hole.order)

  <details open={is_open}>
    if @forecast is some(kept) {
      <summary>"Core {number}, and its forecast"</summary>
      <SideBySide number={number} hole={hole} forecast={kept} core={@core}/>
    } else {
      <summary>"Log of core {number}"</summary>
      <Log class="log" runs={@core.log(expedition.canyon.history)}/>
      <p class="muted">"This hole has no forecast."</p>
    }
  </details>
}
