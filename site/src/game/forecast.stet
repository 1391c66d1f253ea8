// The core that an order of events predicts. An order is oldest first.
import ../rock/bore { Bore }
import ../rock/core { Core, Run, drill }
import ../rock/events { Event }
import ../rock/features { Feature }
import ../survey/canyon { Canyon, features_differ }

// `theory` is the history as the order has it, which the core's slices refer to.
pub data Forecast { theory: List<Event>, core: Core }

pub fn Forecast.log(self) -> List<Run> { @core.log(@theory) }
pub fn Forecast.meters_of_ore(self) -> Int { @core.meters_of_ore(@theory) }

pub fn events_missing(canyon: Canyon, order: [Feature]) -> Int {
  canyon.history.count(event => not order.has(event.feature))
}

pub fn forecast_at(canyon: Canyon, order: [Feature], bore: Bore) -> Forecast? {
  claim (result is none) == any event in canyon.history { not order.has(event.feature) }

  // It's that hole, drilled through the canyon's own events in her order.
  claim if result is some(forecast) {
    identical(forecast.theory, canyon.events_in(order))
      and identical(forecast.core, drill(forecast.theory, bore))
      and forecast.core.slices.size == bore.depth
  }

  if events_missing(canyon, order) > 0 { return none }
  theory = canyon.events_in(order)
  Forecast { core: drill(theory, bore), theory }
}

// With the true order, the forecast is the core, meter for meter.
pub proof fn the_true_order_forecasts_the_core(canyon: Canyon, bore: Bore) {
  claim if forecast_at(canyon, canyon.history.map(event => event.feature), bore) returns made {
    made is some(forecast)
      and identical(forecast.theory, canyon.history)
      and identical(forecast.core, drill(canyon.history, bore))
  }

  the_true_order_gives_the_history(canyon, canyon.history.size)
}

// Had the same events truly come in any other order, her forecast would be just the same. A section
// is painted from its `theory`.
pub proof fn forecasts_ignore_the_true_order(
  canyon: Canyon,
  other: Canyon,
  order: [Feature],
  bore: Bore,
) {
  require is_permutation(canyon.history, other.history)
  claim if forecast_at(canyon, order, bore) returns here
      and forecast_at(other, order, bore) returns there {
    identical(here, there)
  }

  prove every wanted in order {
    identical(
      canyon.history.filter(event => event.feature == wanted),
      other.history.filter(event => event.feature == wanted),
    )
  } by {
    permutation_filter(canyon.history, other.history, event => event.feature == wanted)
    if canyon.history.find_where(event => event.feature == wanted) is some(index) {
      a_feature_names_one_event(canyon, index)
    }
  }

  flat_map_same(
    order,
    feature => canyon.history.filter(event => event.feature == feature),
    order,
    feature => other.history.filter(event => event.feature == feature),
  )

  prove identical(canyon.events_in(order), other.events_in(order))
  prove (events_missing(canyon, order) > 0) == (events_missing(other, order) > 0)
}

proof fn the_true_order_gives_the_history(canyon: Canyon, count: Size) {
  require count <= canyon.history.size
  claim identical(
    canyon.history[..count]
      .map(event => event.feature)
      .flat_map(feature => canyon.history.filter(event => event.feature == feature))[..],
    canyon.history[..count],
  )

  if count > 0 {
    the_true_order_gives_the_history(canyon, count - 1)
    a_feature_names_one_event(canyon, count - 1)
  }
}

proof fn a_feature_names_one_event(canyon: Canyon, index: Size) {
  require index < canyon.history.size

  spec wanted = canyon.history[index].feature
  claim identical(
    canyon.history.filter(event => event.feature == wanted)[..],
    canyon.history[index..index + 1],
  )

  prove every earlier in 0..index { canyon.history[earlier].feature != wanted } by {
    features_differ(canyon, earlier, index)
  }

  prove every later in index + 1..canyon.history.size {
    canyon.history[later].feature != wanted
  } by {
    features_differ(canyon, index, later)
  }

  filter_none(canyon.history[..index], event => event.feature == wanted)
  filter_none(canyon.history[index + 1..], event => event.feature == wanted)
}
