// The core that an order of events predicts. An order is oldest first.
import ../rock/core { Core, Run, drill }
import ../rock/events { Event }
import ../rock/features { Feature }
import ../space { Point }
import ../survey/canyon { Canyon }

// `theory` is the history as the order has it, which the core's slices refer to.
pub data Forecast { theory: List<Event>, core: Core }

pub fn Forecast.log(self) -> List<Run> { @core.log(@theory) }
pub fn Forecast.meters_of_ore(self) -> Int { @core.meters_of_ore(@theory) }

pub fn events_missing(canyon: Canyon, order: [Feature]) -> Int {
  canyon.history.count(event => not order.has(event.feature))
}

pub fn forecast_at(canyon: Canyon, order: [Feature], place: Point) -> Forecast? {
  claim (result is none) == any event in canyon.history { not order.has(event.feature) }

  // It's as long as the core that it predicts.
  claim if result is some(forecast) {
    forecast.core.slices.size == canyon.core_at(place).slices.size
  }

  if events_missing(canyon, order) > 0 { return none }
  theory = canyon.events_in(order)
  Forecast { core: drill(theory, canyon.terrain.ground_at(place)), theory }
}
