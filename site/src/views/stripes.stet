// A forecast's stripes. They're flat, hatched and dashed like a drawing, where a core is round.
import browser
import ../game/forecast { Forecast }
import ../paint/core_picture { paint_forecast }
import ./canvases { show_picture }

pub view ForecastStripes(forecast: Forecast, label: Str) {
  live wanted = forecast

  fn keep_painted(canvas: HTMLCanvasElement) {
    loop {
      painted = @wanted
      show_picture(canvas, paint_forecast(painted.theory, painted.core))
      await until painted != @wanted
    }
  }

  <div class="drawn">
    <canvas role="img" aria-label={label} on.mount={await keep_painted(element)}></canvas>
  </div>
}
