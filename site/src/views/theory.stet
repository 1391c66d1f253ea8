// The sheet of drafting paper on which her order's predictions are drawn.
import ../game/forecast { Forecast }
import ../rig
import ./log { Log }
import ./section { SectionFigure }
import ./stripes { ForecastStripes }

pub fn ore_expected(forecast: Forecast) -> Text {
  meters = forecast.meters_of_ore()
  if meters == 0 { "no ore" } else { "{meters} m of ore" }
}

pub view TheorySheet() {
  <section class="theory light" aria-label="Your theory" tabindex="0">
    <hgroup>
      <h2>"Your theory"</h2>
      <p>"Drawn from your order, and not from the rock. It costs no hole."</p>
    </hgroup>
    if rig.forecast is some(forecast) and rig.section is some(section) {
      <SectionFigure theory={forecast.theory} section={section}/>
      <figure class="forecast">
        <figcaption>"Forecast at the rig: {ore_expected(forecast)}"</figcaption>
        <ForecastStripes forecast={forecast} label="The forecast at the rig"/>
        <Log runs={forecast.log()}/>
      </figure>
    } else {
      <p class="blank">"Place the rig to see the rock that your order predicts under it."</p>
    }
  </section>
}
