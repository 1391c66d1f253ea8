import random
import ../space { Point }
import ./samples { canyon_numbered, end_of_trail, raven_too_late, sill_too_early, true_order }

fn forecast_by(canyon: Canyon, order: [Feature]) -> Forecast {
  bore = Bore(canyon.terrain, end_of_trail(canyon, order))
  forecast_at(canyon, order, bore) else panic("the order has every event")
}

fn stretches_of(forecast: Forecast, title: Str) -> List<(Int, Int)> {
  forecast.log().filter(run => run.material.title() == title).map(run => (run.from, run.to))
}

test "a forecast is of her order, whether it's right or wrong" {
  canyon = canyon_numbered(1)
  sill = "Slate-blue Sill"
  expect stretches_of(forecast_by(canyon, true_order), sill) == [(253, 269)]
  expect stretches_of(forecast_by(canyon, sill_too_early), sill) == [(278, 294)]

  hopeful = forecast_by(canyon_numbered(2), raven_too_late)
  expect hopeful.meters_of_ore() == 96 and stretches_of(hopeful, "Diamond ore") == [(84, 180)]
}

test "there's no forecast while any one event is missing" {
  canyon = canyon_numbered(1)
  for missing in true_order {
    order = true_order.filter(feature => feature != missing)
    expect events_missing(canyon, order) == 1
    expect forecast_at(canyon, order, Bore(canyon.terrain, canyon.true_trail().end)) is none
  }

  expect events_missing(canyon, []) == 7
}

test "any order at all is followed event for event, and gives a log from top to bottom" {
  set_time_limit(120s)
  canyon = canyon_numbered(each(1, 8))
  var rng = random.new(1), events = copy canyon.history
  for _ in 0..40 {
    rng.shuffle(edit events)
    bore = Bore(canyon.terrain, Point { x: rng.float() * 3000.0, y: rng.float() * 3000.0 })
    forecast =
      forecast_at(canyon, events.map(event => event.feature), bore) else panic("it's whole")
    expect forecast.theory == events
    expect forecast.log().sum(run => run.to - run.from) == drill(canyon.history, bore).slices.size
  }
}
